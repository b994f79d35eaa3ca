// A segment's index by key: who read each key, and each value that was written to it.
//
// The file is a directory, an overview and then blocks of entries in order of key, each in a frame.
// A lookup reads the directory, and only those blocks whose range of keys it wants.
import bytes { Bytes }
import io
import ./frame
import ./records { Value }
import ./transaction { Transaction, Undo }

const block_size = 4096

// The transactions that a segment holds. It's empty if `last_id` is below `first_id`.
pub data Span { first_id: Int, last_id: Int }

pub data Version { id: Int, value: Value }

// Both lists have the oldest first.
pub data Entry { key: Text, readers: List<Int> = [], versions: List<Version> = [] }

// What can't be filed under one key.
pub data Overview {
  scanners: Map<Text, List<Int>> = Map(),  // Who scanned each prefix.
  undos: Map<Int, Undo> = Map(),           // The compensating transactions, by number.
}

// Where a frame is, counted from the end of the directory.
data Extent { offset: Size, size: Size }
data Block { first_key: Text, last_key: Text, extent: Extent }
data Directory { span: Span, overview: Extent, blocks: List<Block> }

Entry is Bytes { is_saved = true }
Overview is Bytes { is_saved = true }
Directory is Bytes { is_saved = true }

pub data Damage {}

// Returns the entries of the wanted keys, in order. `wants(first, last)` says whether any key in
// that range is wanted.
pub fn entries_of(transactions: [Transaction], wants: fn(Str, Str) -> Bool) -> List<Entry> {
  var by_key = Map<Text, Entry>()
  for transaction in transactions {
    id = transaction.id
    for key, _ in transaction.footprint.reads {
      if wants(key, key) {
        by_key.get_or_insert_by(key, () => Entry { key }).readers.push(id)
      }
    }

    for key, value in transaction.footprint.writes {
      if not wants(key, key) { continue }
      by_key.get_or_insert_by(key, () => Entry { key }).versions.push(Version { id, value })
    }
  }

  var entries = by_key.values()
  entries.sort_by(entry => entry.key[..])
  entries
}

pub fn overview_of(transactions: [Transaction]) -> Overview {
  var overview = Overview {}
  for transaction in transactions {
    if transaction.action is :undo(undo) { overview.undos[transaction.id] = undo }
    for scan in transaction.footprint.scans {
      overview.scanners.get_or_insert(scan.prefix, []).push(transaction.id)
    }
  }

  overview
}

fn seed_for(span: Span, offset: Size) -> u32 { u32.wrap(span.first_id) +% u32.wrap(offset) }

fn put_frame(edit body: List<u8>, span: Span, payload: [u8]) -> Extent {
  offset = body.size
  _ = frame.put(edit body, payload, seed_for(span, offset))
  Extent { offset, size: body.size - offset }
}

// Returns the index file of a segment.
pub fn encode(span: Span, transactions: [Transaction]) -> List<u8> {
  var body = List<u8>(), blocks = List<Block>(), payload = List<u8>(), first = 0
  overview = put_frame(edit body, span, bytes.encode(overview_of(transactions)))

  entries = entries_of(transactions, (_, _) => true)
  for at, entry in entries {
    bytes.encode_to(entry, edit payload)
    if payload.size < block_size and at < entries.size - 1 { continue }

    extent = put_frame(edit body, span, payload)
    blocks.push(Block { first_key: entries[first].key, last_key: entry.key, extent })
    payload.clear()
    first = at + 1
  }

  var file = List<u8>()
  _ = frame.put(edit file, bytes.encode(Directory { span, overview, blocks }), 0)
  file + body
}

// An open index file.
pub unique type Reader { file: io.File, body_start: Size, directory: Directory }

fn read_payload(file: io.File, at: Int, size: Int, seed: u32) -> List<u8> {
  data = file.read_exact(at, size) else fail Damage {}
  copy (frame.first(data, seed) else fail Damage {}).payload
}

pub fn Reader.open(take file: io.File, span: Span) -> Reader {
  header = file.read_exact(0, frame.header_size) else fail Damage {}
  claimed_size = header.load_le64(0)
  if claimed_size > u64(file.size()) { fail Damage {} }

  body_start = frame.header_size + Int(claimed_size)
  payload = read_payload(file, 0, body_start, 0)
  directory = bytes.try_decode<Directory>(payload) else fail Damage {}
  if directory.span != span { fail Damage {} }
  Reader { file, body_start, directory }
}

fn Reader.payload_at(self, extent: Extent) -> List<u8> {
  seed = seed_for(@directory.span, extent.offset)
  read_payload(@file, @body_start + extent.offset, extent.size, seed)
}

// Returns what `overview_of` did.
pub fn Reader.overview(self) -> Overview {
  bytes.try_decode<Overview>(@payload_at(@directory.overview)) else fail Damage {}
}

// Returns what `entries_of` would.
pub fn Reader.entries(self, wants: fn(Str, Str) -> Bool) -> List<Entry> {
  var entries = List<Entry>()
  for block in @directory.blocks {
    if not wants(block.first_key, block.last_key) { continue }

    payload = @payload_at(block.extent)
    var at = 0
    while at < payload.size {
      entry = bytes.try_decode_at<Entry>(payload, edit at) else fail Damage {}
      if wants(entry.key, entry.key) { entries.push(entry) }
    }
  }

  entries
}
