// The files of a store. No other module opens them.
//
//   settings                makes the folder a store, and is the gate to its lock
//   000000000001.log        a sealed segment, named after its first transaction
//   000000000001.index      its index, which is made again from the log if it's missing
//   000000004711.log        the active segment, which is the last one and has no index file
//   000000004800.committed  the witness: an empty file, named after the latest commit
//
// Starting the next log is what seals a segment. Its files never change after that.
//
// This file has a store's segments and their logs. Its parts find the folder, take turns, recover
// from a crash, use the indexes and write. All of them may reach the files, so code that needn't
// belongs in another module.
part store/place, store/turns, store/recovery, store/indexes, store/writer

import bytes { Bytes }
import io
import ./frame
import ./history { is_numbered }
import ./index { Entry, Overview, Span }
import ./log
import ./transaction { Action, Footprint, Transaction }

pub type Problem =
  | not_a_store
  | already_a_store
  | no_transaction(Int)
  | damaged(file: Text, detail: Text)

pub type SegmentSize = Int where it >= 1

// A segment is sealed once its log has `segment_size` bytes.
data Settings { segment_size: SegmentSize }
Settings is Bytes { is_saved = true }

const settings_name = "settings"

fn log_name(first_id: Int) -> Text { "{first_id.zero_pad(12)}.log" }
fn index_name(first_id: Int) -> Text { "{first_id.zero_pad(12)}.index" }
fn witness_name(last_id: Int) -> Text { "{last_id.zero_pad(12)}.committed" }

pub data Segment { span: Span, has_index: Bool }

// The store as it was when it was opened. The active segment is in memory.
pub type Store {
  folder: io.Folder,
  settings: Settings,
  sealed: List<Segment>,
  recent: List<Transaction>,
  tail: log.Tail,
  witnessed_id: Int?,
}

// What the proofs of an undo take on trust: that this store, and all that's been read from its
// files so far, are true to `history`. That's the job of the formats and their checksums, which are
// tested.
pub spec fn Store.holds(self, history: [Transaction]) -> Bool {
  @was_opened_on(history)
    and index.files_agree(history)
    and every Store.read_sealed(_, span) returned read { identical(read, span.of(history)) }
}

spec fn Store.was_opened_on(self, history: [Transaction]) -> Bool {
  is_numbered(history)
    and divides(@segments(), history)
    and identical(@recent, @active_span().of(history))
}

// How many transactions there are in the first `count` segments.
pub spec fn count_in(segments: [Segment], count: Int) -> Int {
  if 1 <= count <= segments.size { segments[count - 1].span.last_id } else { 0 }
}

// Whether the segments follow each other with no gap, from the first transaction to the last.
pub spec fn divides(segments: [Segment], history: [Transaction]) -> Bool {
  segments.size > 0
    and segments[0].span.first_id == 1
    and segments[segments.size - 1].span.last_id == history.size
    and (every each in segments { each.span.is_in(history) })
    and every at in 1..segments.size {
      segments[at].span.first_id == segments[at - 1].span.last_id + 1
    }
}

fn read_log(folder: io.Folder, first_id: Int) -> log.Contents {
  name = log_name(first_id)
  log.parse(folder.read(name), first_id) catch log.Damage(damage) {
    fail Problem.damaged(name, "the transaction at byte {damage.offset} can't be read")
  }
}

// Returns the number of the latest transaction, or 0 if there's none.
pub fn Store.last_id(self) -> Int { @tail.next_id - 1 }

fn Store.active_span(self) -> Span {
  Span { first_id: @tail.next_id - @recent.size, last_id: @last_id() }
}

fn Store.active_log(self) -> Text { log_name(@active_span().first_id) }

// Returns all the segments, with the oldest first.
pub fn Store.segments(self) -> List<Segment> {
  @sealed + [Segment { span: @active_span(), has_index: false }]
}

fn Store.read_sealed(self, span: Span) -> List<Transaction> {
  contents = read_log(@folder, span.first_id)
  if contents.tail.next_id - 1 != span.last_id {
    detail =
      "it ends at #{contents.tail.next_id - 1}, and the next log starts at #{span.last_id + 1}"
    fail Problem.damaged(log_name(span.first_id), detail)
  }

  take contents.transactions
}

// Lends a segment's transactions to `use`.
pub fn Store.with_transactions<R: Owned, E>(
  self,
  segment: Segment,
  use: fn([Transaction]) -> R fails E,
) -> R {
  if segment.span == @active_span() { use(@recent) } else { use(@read_sealed(segment.span)) }
}

pub fn Store.transaction(self, id: Int) -> Transaction {
  claim every history: List<Transaction> {
    if succeeds and @holds(history) {
      1 <= id <= history.size and identical(result, history[id - 1])
    }
  }

  segments = @segments()
  segment = segments.first_where(each => each.span.first_id <= id <= each.span.last_id)
    else fail Problem.no_transaction(id)
  @with_transactions(segment, transactions => copy transactions[id - segment.span.first_id])
}

// Lends each of these transactions to `use`. The numbers have to be in order.
pub fn Store.for_each_of<E>(self, ids: [Int], use: fn(Transaction) fails E) {
  for segment in @segments() {
    wanted = segment.span.part_of(ids)
    if wanted.is_empty() { continue }
    @with_transactions(
      segment,
      transactions => for id in wanted { use(transactions[id - segment.span.first_id]) },
    )
  }
}
