// The files of a store. No other module opens them.
//
//   settings                makes the folder a store, and is the gate to its lock
//   000000000001.log        a sealed segment, named after its first transaction
//   000000000001.index      its index, which is made again from the log if it's missing
//   000000004711.log        the active segment, which is the last one and has no index file
//   000000004800.committed  the witness: an empty file, named after the latest commit
//
// Starting the next log is what seals a segment. Its files never change after that.
//
// A log that has lost its end looks like one that a crash tore, so only the witness can tell them
// apart. It's renamed after each sync, so it may lag behind the log, but is never ahead of it.
// Whoever finds it behind makes the log safe, and catches it up, before anything is shown or added.
part store/place, store/turns

import bytes { Bytes }
import io
import ./frame
import ./history { is_numbered }
import ./index { Entry, Overview, Span }
import ./log
import ./transaction { Action, Footprint, Transaction }

pub type Problem =
  | not_a_store
  | already_a_store
  | no_transaction(Int)
  | damaged(file: Text, detail: Text)

pub type SegmentSize = Int where it >= 1

// A segment is sealed once its log has `segment_size` bytes.
data Settings { segment_size: SegmentSize }
Settings is Bytes { is_saved = true }

const settings_name = "settings"

fn log_name(first_id: Int) -> Text { "{first_id.zero_pad(12)}.log" }
fn index_name(first_id: Int) -> Text { "{first_id.zero_pad(12)}.index" }
fn witness_name(last_id: Int) -> Text { "{last_id.zero_pad(12)}.committed" }

pub data Segment { span: Span, has_index: Bool }

// The store as it was when it was opened. The active segment is in memory.
pub type Store {
  folder: io.Folder,
  settings: Settings,
  sealed: List<Segment>,
  recent: List<Transaction>,
  tail: log.Tail,
  witnessed_id: Int?,
}

// What the proofs of an undo take on trust: that this store, and all that's been read from its
// files so far, are true to `history`. That's the job of the formats and their checksums, which are
// tested.
pub spec fn Store.holds(self, history: [Transaction]) -> Bool {
  @was_opened_on(history)
    and index.files_agree(history)
    and every Store.read_sealed(_, span) returned read { identical(read, span.of(history)) }
}

spec fn Store.was_opened_on(self, history: [Transaction]) -> Bool {
  is_numbered(history)
    and divides(@segments(), history)
    and identical(@recent, @active_span().of(history))
}

// How many transactions there are in the first `count` segments.
pub spec fn count_in(segments: [Segment], count: Int) -> Int {
  if 1 <= count <= segments.size { segments[count - 1].span.last_id } else { 0 }
}

// Whether the segments follow each other with no gap, from the first transaction to the last.
pub spec fn divides(segments: [Segment], history: [Transaction]) -> Bool {
  segments.size > 0
    and segments[0].span.first_id == 1
    and segments[segments.size - 1].span.last_id == history.size
    and (every each in segments { each.span.is_in(history) })
    and every at in 1..segments.size {
      segments[at].span.first_id == segments[at - 1].span.last_id + 1
    }
}

fn read_settings(folder: io.Folder) -> Settings {
  data = folder.read(settings_name)
  found = frame.first(data, 0) else fail Problem.damaged(settings_name, "its checksum is wrong")
  bytes.try_decode<Settings>(found.payload)
    else fail Problem.damaged(settings_name, "it isn't in this version's format")
}

fn read_log(folder: io.Folder, first_id: Int) -> log.Contents {
  name = log_name(first_id)
  log.parse(folder.read(name), first_id) catch log.Damage(damage) {
    fail Problem.damaged(name, "the transaction at byte {damage.offset} can't be read")
  }
}

// Returns the numbers, in order, of the files that `name_of` would have named.
fn numbers_of(names: [Text], name_of: fn(Int) -> Text) -> List<Int> {
  names
    .filter_map(name => {
      number = try name.cut('.').0.parse_digits(10)
      if name == name_of(number) { number } else { none }
    })
    .sorted()
}

// The caller has to hold the lock.
fn load(take folder: io.Folder) -> Store {
  settings = read_settings(folder)
  names = folder.list_names()
  logs = numbers_of(names, log_name)
  indexes = Set.of(numbers_of(names, index_name))
  if logs.first() != 1 { fail Problem.damaged(log_name(1), "it's missing") }
  if indexes.difference(Set.of(logs)).keys().min() is some(first_id) {
    fail Problem.damaged(log_name(first_id), "it's missing")
  }

  active_id = logs[logs.size - 1]
  if indexes.has(active_id) {
    fail Problem.damaged(log_name(active_id), "it was sealed, and the log after it is missing")
  }

  sealed = List.filled_by(logs.size - 1, at => Segment {
    span: Span { first_id: logs[at], last_id: logs[at + 1] - 1 },
    has_index: indexes.has(logs[at]),
  })

  log.Contents { transactions, tail } = read_log(folder, active_id)
  witnessed_id = numbers_of(names, witness_name).last()
  if witnessed_id is some(id) and id >= tail.next_id {
    loss = "it ends at #{tail.next_id - 1}, but #{id} was committed"
    advice = "restore it, or remove {witness_name(id)} to go on without what's lost"
    fail Problem.damaged(log_name(active_id), "{loss}; {advice}")
  }

  Store { folder, settings, sealed, recent: transactions, tail, witnessed_id }
}

// Whether all of the transactions are known to be on the disk.
fn Store.is_witnessed(self) -> Bool { @recent.is_empty() or @witnessed_id == @last_id() }

// Like `load`, but first makes safe what a writer that was killed, or that failed, may have left
// unsynced. The caller has to hold the lock alone.
fn recover(take folder: io.Folder) -> Store {
  found = load(folder)
  if found.is_witnessed() { return found }

  // Bytes whose sync has failed still read back, and only a copy can save them.
  name = found.active_log()
  found.folder.save(name, found.folder.read(name)) catch io.Error {
    reason: :denied | :read_only | :full,
    ..,
  } {
    found.folder.sync(name)
    found.folder.sync()
    return found
  }

  var saved = load(take found.folder)
  saved.note_latest_commit()
  saved
}

// Returns the number of the latest transaction, or 0 if there's none.
pub fn Store.last_id(self) -> Int { @tail.next_id - 1 }

fn Store.active_span(self) -> Span {
  Span { first_id: @tail.next_id - @recent.size, last_id: @last_id() }
}

fn Store.active_log(self) -> Text { log_name(@active_span().first_id) }

// Returns all the segments, with the oldest first.
pub fn Store.segments(self) -> List<Segment> {
  @sealed + [Segment { span: @active_span(), has_index: false }]
}

fn Store.read_sealed(self, span: Span) -> List<Transaction> {
  contents = read_log(@folder, span.first_id)
  if contents.tail.next_id - 1 != span.last_id {
    detail =
      "it ends at #{contents.tail.next_id - 1}, and the next log starts at #{span.last_id + 1}"
    fail Problem.damaged(log_name(span.first_id), detail)
  }

  take contents.transactions
}

// Lends a segment's transactions to `use`.
pub fn Store.with_transactions<R: Owned, E>(
  self,
  segment: Segment,
  use: fn([Transaction]) -> R fails E,
) -> R {
  if segment.span == @active_span() { use(@recent) } else { use(@read_sealed(segment.span)) }
}

fn Store.open_index(self, span: Span) -> index.Reader {
  index.Reader.open(@folder.open(index_name(span.first_id)), span)
}

// A bad index may still be the only copy of some records, so its removal is only advised if the log
// has all that it does. If the log is damaged too, this fails with that.
fn Store.damaged_index(self, span: Span) -> Problem {
  transactions = @read_sealed(span)
  is_disputed = @open_index(span).contradicts(transactions) catch index.Damage {} { false }
  advice = if is_disputed {
    "either it or {log_name(span.first_id)} may be from another store, so keep both"
  } else {
    "remove it, and it's made again"
  }

  :damaged(index_name(span.first_id), "it doesn't match its log; {advice}")
}

// Returns a segment's index entries for the wanted keys, as `index.entries_of` does.
pub fn Store.entries(self, segment: Segment, wants: fn(Str, Str) -> Bool) -> List<Entry> {
  claim every history: List<Transaction> {
    if succeeds and @holds(history) {
      index.are_entries_of(result, segment.span.of(history), wants)
    }
  }

  if not segment.has_index {
    return @with_transactions(segment, transactions => index.entries_of(transactions, wants))
  }

  @open_index(segment.span).entries(wants) catch index.Damage {} {
    fail @damaged_index(segment.span)
  }
}

pub fn Store.overview(self, segment: Segment) -> Overview {
  claim every history: List<Transaction> {
    if succeeds and @holds(history) { index.is_overview_of(result, segment.span.of(history)) }
  }

  if not segment.has_index { return @with_transactions(segment, index.overview_of) }
  @open_index(segment.span).overview() catch index.Damage {} { fail @damaged_index(segment.span) }
}

// Fails unless a segment's index is the one that its transactions give.
pub fn Store.check_index(self, segment: Segment, transactions: [Transaction]) {
  is_right = @overview(segment) == index.overview_of(transactions)
    and @entries(segment, (_, _) => true) == index.entries_of(transactions, (_, _) => true)
  if not is_right { fail @damaged_index(segment.span) }
}

pub fn Store.transaction(self, id: Int) -> Transaction {
  claim every history: List<Transaction> {
    if succeeds and @holds(history) {
      1 <= id <= history.size and identical(result, history[id - 1])
    }
  }

  segments = @segments()
  segment = segments.first_where(each => each.span.first_id <= id <= each.span.last_id)
    else fail Problem.no_transaction(id)
  @with_transactions(segment, transactions => copy transactions[id - segment.span.first_id])
}

// Lends each of these transactions to `use`. The numbers have to be in order.
pub fn Store.for_each_of<E>(self, ids: [Int], use: fn(Transaction) fails E) {
  for segment in @segments() {
    wanted = segment.span.part_of(ids)
    if wanted.is_empty() { continue }
    @with_transactions(
      segment,
      transactions => for id in wanted { use(transactions[id - segment.span.first_id]) },
    )
  }
}

// The right to add transactions. Other runs wait until it's dropped. If one of its methods fails,
// it may be behind the files, so don't use it again.
pub unique type Writer {
  pub readonly store: Store,
  gate: io.File,
  lock: io.Lock,
  // The transactions that wait for `commit`, their bytes, and the log's tail after them.
  pending: List<Transaction> = [],
  pending_bytes: List<u8> = [],
  tail: log.Tail,
}

fn save_index(folder: io.Folder, span: Span, transactions: [Transaction]) {
  folder.save(index_name(span.first_id), index.encode(span, transactions))
}

fn Store.restore_indexes(edit self) {
  for at in 0..@sealed.size {
    Segment { span, has_index } = @sealed[at]
    if has_index { continue }

    // A log that can't be read is left for the commands that need it to report.
    transactions = @read_sealed(span) catch _ { continue }

    // An index says that there's a later log, so that log's name has to be durable first.
    @folder.sync()
    save_index(@folder, span, transactions)
    @sealed[at].has_index = true
  }
}

// Queues a transaction for the next commit, and returns its number.
pub fn Writer.add(edit self, author: Text?, take action: Action, take footprint: Footprint) -> Int {
  // What goes into the log's bytes is the next number, with this very action and footprint.
  claim not @pending.is_empty() and result == old @tail.next_id and log.Tail.put called
  claim before log.Tail.put(_, _, logged) {
    logged.id == old @tail.next_id
      and logged.action == action
      and identical(logged.footprint, footprint)
  }

  id = @tail.next_id
  transaction = Transaction { id, time: Clock.now(), author, action, footprint }
  @tail.put(edit @pending_bytes, transaction)
  @pending.push(transaction)
  id
}

// This isn't synced, since each commit would then wait for the disk once more.
fn Store.move_witness(edit self) {
  name = witness_name(@last_id())
  match @witnessed_id {
    some(id) => @folder.rename(witness_name(id), name, durable: false)
    none => _ = @folder.open_to_write(name, durable: false)
  }

  @witnessed_id = @last_id()
}

fn Store.note_latest_commit(edit self) {
  @move_witness() catch e {
    Log.line("retract: noting the latest commit is left to the next command: {e}")
  }
}

// Makes the queued transactions durable.
pub fn Writer.commit(edit self) {
  // It only succeeds after a sync that came when the last mark and the queued bytes, and no others,
  // had been added.
  claim if succeeds and not (old @pending).is_empty() {
    any io.Appender.sync(synced) returned _ {
      synced.added == (old @store.tail).last_marks() + old @pending_bytes
    }
  }

  // It cuts off nothing but what follows the log's last transaction, and does that before it adds.
  claim before io.Appender.cut_to(_, size) {
    size == old @store.tail.frames_end and not io.Appender.add called
  }

  // The witness and the mark say that the log was synced, so neither comes before that.
  claim before Store.move_witness(_) { io.Appender.sync returned _ }
  claim before io.Appender.add(_, _) { not io.Appender.add called or io.Appender.sync returned _ }

  if @pending.is_empty() { return }
  var file = @store.folder.open_appender(@store.active_log())

  // A crash may have left a torn end. The last mark is written again too, since it wasn't synced:
  // a sync that failed would lose it, and only what this turn has added is then cut back.
  file.cut_to(@store.tail.frames_end)
  file.add(@store.tail.last_marks() + @pending_bytes)
  file.sync()
  @store.recent.append(replace(edit @pending, []))
  @store.tail = @tail
  @pending_bytes.clear()

  // The transactions are safe without a witness or a mark, so neither may fail the commit.
  @store.note_latest_commit()
  var marked = @tail
  file.add(marked.mark()) catch _ { return }
  (@tail, @store.tail) = (marked, marked)
}

// Returns true if the queued transactions fill the active segment.
pub fn Writer.is_due_to_seal(self) -> Bool {
  not @pending.is_empty() and @tail.size >= @store.settings.segment_size
}

// Seals the active segment. This has to follow a commit, which has synced all that's in its log.
pub fn Writer.seal(edit self) {
  require @pending.is_empty(), not @store.recent.is_empty()

  span = @store.active_span()
  _ = @store.folder.open_to_write(log_name(@tail.next_id))
  save_index(@store.folder, span, @store.recent)

  @tail = log.Tail.of_empty_log(@tail.next_id)
  @store.tail = @tail
  @store.sealed.push(Segment { span, has_index: true })
  @store.recent.clear()
}

// Lets other runs in, and returns the number of the latest commit.
pub fn Writer.close(take self) -> Int { @store.last_id() }
