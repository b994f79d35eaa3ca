// A segment's index by key: who read each key, and each value that was written to it.
//
// The file is a directory, an overview and then blocks of entries in order of key, each in a frame.
// A lookup reads the directory, and only those blocks whose range of keys it wants.
import bytes { Bytes }
import io
import ./frame
import ./records { Value }
import ./transaction { Transaction, Undo }

const block_size = 4096

// The transactions that a segment holds. It's empty if `last_id` is below `first_id`.
pub data Span { first_id: Int, last_id: Int }

pub spec fn Span.is_in(self, history: [Transaction]) -> Bool {
  0 <= @first_id - 1 <= @last_id <= history.size
}

// The part of a store's history that's in a span.
pub spec fn Span.of(self, history: [Transaction]) -> [Transaction] {
  if @is_in(history) { history[@first_id - 1..@last_id] } else { [] }
}

// Returns those of the numbers that are in a span. They have to be in order.
pub fn Span.part_of(self, ids: [Int]) -> [Int] {
  claim every id in result { ids.has(id) }

  rest = ids[ids.partition_point(id => id < @first_id)..]
  rest[..rest.partition_point(id => id <= @last_id)]
}

pub data Version { id: Int, value: Value }

// Both lists have the oldest first.
pub data Entry { key: Text, readers: List<Int> = [], versions: List<Version> = [] }

// What can't be filed under one key.
pub data Overview {
  scanners: Map<Text, List<Int>> = Map(),  // Who scanned each prefix.
  undos: Map<Int, Undo> = Map(),           // The compensating transactions, by number.
  redos: Map<Int, List<Int>> = Map(),      // Which transactions each redo ran again.
}

// Where a frame is, counted from the end of the directory.
data Extent { offset: Size, size: Size }
data Block { first_key: Text, last_key: Text, extent: Extent }
data Directory { span: Span, overview: Extent, blocks: List<Block> }

Entry is Bytes { is_saved = true }
Overview is Bytes { is_saved = true }
Directory is Bytes { is_saved = true }

pub data Damage {}

// Each value that the transactions wrote to a key.
pub spec fn versions_of(transactions: [Transaction], key: Str) -> [Version] {
  last = transactions.last() else return []
  before = versions_of(transactions[..transactions.size - 1], key)
  value = last.footprint.writes.get(key) else return before
  before + [Version { id: last.id, value }]
}

// Whether any of the transactions read a key by its name, or wrote it.
pub spec fn mentions(transactions: [Transaction], key: Str) -> Bool {
  any each in transactions {
    each.footprint.reads.has(key) or each.footprint.writes.has(key)
  }
}

pub spec fn has_key(entries: [Entry], key: Str) -> Bool {
  any entry in entries { entry.key == key }
}

// Whether an overview has each prefix that the transactions scanned, each of their reruns, and just
// their undos.
pub spec fn is_overview_of(overview: Overview, transactions: [Transaction]) -> Bool {
  (every each in transactions {
    every scan in each.footprint.scans { overview.scanners.has(scan.prefix) }
  })
    and (every each in transactions {
      if each.action.as_undo() is some(undo) { overview.undos.get(each.id) == undo }
    })
    and (every each in transactions {
      if each.action is :redo(_, reruns) { overview.redos.get(each.id) == reruns.keys() }
    })
    and every id, undo in overview.undos {
      any each in transactions { each.id == id and each.action.as_undo() == undo }
    }
}

// Returns the entries of the wanted keys, in order. `wants(first, last)` says whether any key in
// that range is wanted.
pub fn entries_of(transactions: [Transaction], wants: fn(Str, Str) -> Bool) -> List<Entry> {
  claim every entry in result {
    wants(entry.key, entry.key) and entry.versions == versions_of(transactions, entry.key)
  }

  claim every key: Text {
    if wants(key, key) and mentions(transactions, key) { has_key(result, key) }
  }

  var by_key = Map<Text, Entry>()
  for at, transaction in transactions {
    spec done = transactions[..at]

    invariant every key, entry in by_key { entry.key == key and wants(key, key) }
    invariant every key: Text {
      if wants(key, key) { versions_in(by_key, key) == versions_of(done, key) }
    }

    invariant every key: Text {
      if wants(key, key) and mentions(done, key) { by_key.has(key) }
    }

    add_entries(edit by_key, transaction, wants)
  }

  var entries = by_key.values()
  entries.sort_by(entry => entry.key[..])
  entries
}

spec fn versions_in(by_key: Map<Text, Entry>, key: Str) -> [Version] {
  if by_key.get(key) is some(entry) { entry.versions } else { [] }
}

fn add_entries(
  edit by_key: Map<Text, Entry>,
  transaction: Transaction,
  wants: fn(Str, Str) -> Bool,
) {
  spec footprint = transaction.footprint
  claim every key: Text {
    by_key.has(key)
      == ((old by_key).has(key)
        or (wants(key, key) and (footprint.reads.has(key) or footprint.writes.has(key))))
  }

  claim if every key, entry in old by_key { entry.key == key } {
    every key, entry in by_key { entry.key == key }
  }

  claim every key: Text {
    versions_in(by_key, key)
      == versions_in(old by_key, key)
        + if wants(key, key) and footprint.writes.get(key) is some(value) {
          [Version { id: transaction.id, value }]
        } else {
          []
        }
  }

  id = transaction.id
  for key, _ in transaction.footprint.reads {
    invariant every each: Text {
      by_key.has(each)
        == ((old by_key).has(each)
          or (wants(each, each) and footprint.reads.has(each) and not _rest.has(each)))
    }

    invariant every each: Text { versions_in(by_key, each) == versions_in(old by_key, each) }

    if wants(key, key) {
      by_key.get_or_insert_by(key, () => Entry { key }).readers.push(id)
    }
  }

  for key, value in transaction.footprint.writes {
    invariant every each: Text {
      by_key.has(each)
        == ((old by_key).has(each)
          or (wants(each, each)
            and (footprint.reads.has(each)
              or (footprint.writes.has(each) and not _rest.has(each)))))
    }

    invariant every each: Text {
      versions_in(by_key, each)
        == versions_in(old by_key, each)
          + if wants(each, each)
              and not _rest.has(each)
              and footprint.writes.get(each) is some(new) {
                [Version { id, value: new }]
              } else {
                []
              }
    }

    if not wants(key, key) { continue }
    by_key.get_or_insert_by(key, () => Entry { key }).versions.push(Version { id, value })
  }
}

pub fn overview_of(transactions: [Transaction]) -> Overview {
  claim if transactions.all_distinct(each => each.id) { is_overview_of(result, transactions) }

  var overview = Overview {}
  for transaction in transactions {
    if transaction.action.as_undo() is some(undo) { overview.undos[transaction.id] = undo }
    if transaction.action is :redo(_, reruns) { overview.redos[transaction.id] = reruns.keys() }
    for scan in transaction.footprint.scans {
      overview.scanners.get_or_insert(scan.prefix, []).push(transaction.id)
    }
  }

  overview
}

fn seed_for(span: Span, offset: Size) -> u32 { u32.wrap(span.first_id) +% u32.wrap(offset) }

fn put_frame(edit body: List<u8>, span: Span, payload: [u8]) -> Extent {
  offset = body.size
  _ = frame.put(edit body, payload, seed_for(span, offset))
  Extent { offset, size: body.size - offset }
}

// Returns the index file of a segment.
pub fn encode(span: Span, transactions: [Transaction]) -> List<u8> {
  var body = List<u8>(), blocks = List<Block>(), payload = List<u8>(), first = 0
  overview = put_frame(edit body, span, bytes.encode(overview_of(transactions)))

  entries = entries_of(transactions, (_, _) => true)
  for at, entry in entries {
    bytes.encode_to(entry, edit payload)
    if payload.size < block_size and at < entries.size - 1 { continue }

    extent = put_frame(edit body, span, payload)
    blocks.push(Block { first_key: entries[first].key, last_key: entry.key, extent })
    payload.clear()
    first = at + 1
  }

  var file = List<u8>()
  _ = frame.put(edit file, bytes.encode(Directory { span, overview, blocks }), 0)
  file + body
}

// An open index file.
pub unique type Reader { file: io.File, body_start: Size, directory: Directory }

fn read_payload(file: io.File, at: Int, size: Int, seed: u32) -> List<u8> {
  data = file.read_exact(at, size) else fail Damage {}
  copy (frame.first(data, seed) else fail Damage {}).payload
}

pub fn Reader.open(take file: io.File, span: Span) -> Reader {
  header = file.read_exact(0, frame.header_size) else fail Damage {}
  claimed_size = header.load_le64(0)
  if claimed_size > u64(file.size()) { fail Damage {} }

  body_start = frame.header_size + Int(claimed_size)
  payload = read_payload(file, 0, body_start, 0)
  directory = bytes.try_decode<Directory>(payload) else fail Damage {}
  if directory.span != span { fail Damage {} }
  Reader { file, body_start, directory }
}

fn Reader.payload_at(self, extent: Extent) -> List<u8> {
  seed = seed_for(@directory.span, extent.offset)
  read_payload(@file, @body_start + extent.offset, extent.size, seed)
}

// Returns what `overview_of` did.
pub fn Reader.overview(self) -> Overview {
  bytes.try_decode<Overview>(@payload_at(@directory.overview)) else fail Damage {}
}

fn Reader.entries_in(self, block: Block) -> List<Entry> {
  payload = @payload_at(block.extent)
  var entries = List<Entry>(), at = 0
  while at < payload.size {
    entries.push(bytes.try_decode_at<Entry>(payload, edit at) else fail Damage {})
  }

  entries
}

// Returns true if a block that's still intact doesn't have what the transactions give.
pub fn Reader.contradicts(self, transactions: [Transaction]) -> Bool {
  expected = entries_of(transactions, (_, _) => true)
  @directory.blocks.any(block => {
    found = @entries_in(block) catch Damage {} { return false }
    rest = expected[expected.partition_point(entry => entry.key < block.first_key)..]
    rest.first_items(found.size) != found
  })
}

spec fn Block.spans(self, key: Str) -> Bool { @first_key <= key <= @last_key }

// What the proofs take on trust: that each part of an index file which has been read so far is as
// `encode` should have written it for this history. The tests try that, and so does `verify`.
pub spec fn files_agree(history: [Transaction]) -> Bool {
  (every Reader.open(_, span) returned reader { reader.is_for(span, history) })
    and (every Reader.overview(reader) returned overview {
      is_overview_of(overview, reader.directory.span.of(history))
    })
    and every Reader.entries_in(reader, block) returned entries {
      is_block_of(entries, block, reader.directory.span.of(history))
    }
}

pub spec fn Reader.is_for(self, span: Span, history: [Transaction]) -> Bool {
  @directory.span == span and every key: Text {
    if mentions(span.of(history), key) {
      any block in @directory.blocks { block.spans(key) }
    }
  }
}

spec fn is_block_of(entries: [Entry], block: Block, transactions: [Transaction]) -> Bool {
  (every entry in entries { entry.versions == versions_of(transactions, entry.key) })
    and every key: Text {
      if block.spans(key) and mentions(transactions, key) { has_key(entries, key) }
    }
}

// Whether `entries` has the versions of the wanted keys, and of no others. It may leave out a key
// that the transactions don't mention, or that's in a range which isn't wanted.
pub spec fn are_entries_of(
  entries: [Entry],
  transactions: [Transaction],
  wants: fn(Str, Str) -> Bool,
) -> Bool {
  (every entry in entries {
    wants(entry.key, entry.key) and entry.versions == versions_of(transactions, entry.key)
  })
    and every key: Text {
      if mentions(transactions, key) and is_wanted(key, wants) { has_key(entries, key) }
    }
}

pub spec fn is_wanted(key: Str, wants: fn(Str, Str) -> Bool) -> Bool {
  every first: Text, last: Text {
    if first <= key <= last { wants(first, last) }
  }
}

// Returns what `entries_of` would.
pub fn Reader.entries(self, wants: fn(Str, Str) -> Bool) -> List<Entry> {
  claim every history: List<Transaction> {
    if succeeds and files_agree(history) and @is_for(@directory.span, history) {
      are_entries_of(result, @directory.span.of(history), wants)
    }
  }

  var entries = List<Entry>()
  for at, block in @directory.blocks {
    invariant every history: List<Transaction> {
      if files_agree(history) {
        every entry in entries {
          entry.versions == versions_of(@directory.span.of(history), entry.key)
        }
      }
    }

    invariant every history: List<Transaction>, key: Text {
      if files_agree(history)
          and mentions(@directory.span.of(history), key)
          and is_wanted(key, wants)
          and (any i in 0..at { @directory.blocks[i].spans(key) }) {
        has_key(entries, key)
      }
    }

    if not wants(block.first_key, block.last_key) { continue }

    var found = @entries_in(block)
    found.retain(entry => wants(entry.key, entry.key))
    entries.append(found)
  }

  entries
}
