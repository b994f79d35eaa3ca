// Works out what undoing a transaction would do, without changing anything.
part proofs/preview

import ./amendments { Amendments }
import ./history {
  a_revision_retracts_the_same, is_as_last_run, is_numbered, is_retracted, is_revision, record,
  retracted, source, was_read, writer, written,
}
import ./index { Span }
import ./records { Records }
import ./redo { Redo }
import ./report
import ./selection { Selection }
import ./store { Segment, Store, count_in }
import ./timeline { Timeline }
import ./trace { Cause, Change, Taint, Trace }
import ./transaction { Action, Footprint, Transaction }

// What an undo does with the dependents.
pub type Plan = omit | redo(skipped: Set<Int>)

// A transaction, as a preview names it.
pub data Mention { id: Int, headline: Text }

spec fn Mention.names(self, transaction: Transaction) -> Bool {
  if report.headline(transaction) returns headline { @headline == headline }
}

pub data Preview {
  bad: Mention,
  dependents: List<(Mention, Cause)>,
  survivors: List<(Mention, List<Text>)>,  // Each comes with the tainted keys that it overwrote.
  changes: Map<Text, Change>,
  redo: Redo? = none,
}

pub spec fn Preview.dependent_ids(self) -> [Int] { @dependents.map(((each, _)) => each.id) }

pub spec fn Preview.omits(self, id: Int) -> Bool { id == @bad.id or @dependent_ids().has(id) }

pub spec fn Preview.rerun_of(self, id: Int) -> Footprint? {
  if @redo is some(redo) { redo.reruns.get(id) } else { none }
}

// The dependents are just the transactions up to `upto` that read from the bad one or a dependent,
// and that no earlier undo omitted. Each is listed once, in order, with such a read.
pub spec fn Preview.has_the_dependents(self, history: [Transaction], upto: Int) -> Bool {
  (every (dependent, cause) in @dependents {
    @bad.id < dependent.id <= upto
      and not is_retracted(history, dependent.id)
      and was_read(history, dependent.id, cause.key)
      and cause.writer == source(history, dependent.id, cause.key)
      and @omits(cause.writer)
      and dependent.names(history[dependent.id - 1])
  })
    and (every at in 1..@dependents.size { @dependents[at - 1].0.id < @dependents[at].0.id })
    and every id: Int, key: Text {
      if id <= upto
          and not is_retracted(history, id)
          and was_read(history, id, key)
          and @omits(source(history, id, key)) {
        @dependent_ids().has(id)
      }
    }
}

spec fn Preview.shows_overwrite(self, id: Int, key: Str) -> Bool {
  any (survivor, keys) in @survivors { survivor.id == id and keys.has(key) }
}

// The survivors that are shown are just those up to `upto` that overwrote an omitted transaction's
// write, each with all such keys.
pub spec fn Preview.has_the_survivors(self, history: [Transaction], upto: Int) -> Bool {
  (every (_, keys) in @survivors { not keys.is_empty() }) and every id: Int, key: Text {
    @shows_overwrite(id, key)
      == (id <= upto
        and not is_retracted(history, id)
        and not @omits(id)
        and written(history, id, key) is not none
        and @omits(source(history, id, key)))
  }
}

// All that a replay leaves out, once this undo is done without --redo.
pub spec fn Preview.left_out(self, history: [Transaction]) -> [Int] {
  retracted(history) + [@bad.id] + @dependent_ids()
}

// The changes are just the differences between two replays: of what has survived so far, and of
// what survives this undo too.
pub spec fn Preview.has_the_changes(self, history: [Transaction]) -> Bool {
  every key: Text {
    from = record(history, retracted(history), key, history.size)
    to = record(history, @left_out(history), key, history.size)
    @changes.get(key) == if from == to { none } else { some(Change { from, to }) }
  }
}

spec fn Preview.is_traced(self, history: [Transaction]) -> Bool {
  1 <= @bad.id <= history.size
    and not is_retracted(history, @bad.id)
    and @has_the_dependents(history, history.size)
    and @has_the_survivors(history, history.size)
}

pub spec fn Preview.is_exact(self, history: [Transaction]) -> Bool {
  @redo is none and @is_traced(history) and @has_the_changes(history)
}

// All that a replay leaves out, once this redo is done.
pub spec fn Preview.left_out_of_redo(self, history: [Transaction]) -> [Int] {
  opaque

  claim every id: Int {
    result.has(id) == ((is_retracted(history, id) or @omits(id)) and @rerun_of(id) is none)
  }

  @left_out(history).filter(id => @rerun_of(id) is none)
}

// Whether `corrected` is the history with this redo's reruns in their places.
pub spec fn Preview.corrects(self, history: [Transaction], corrected: [Transaction]) -> Bool {
  @redo is some(redo) and is_revision(corrected, history, redo.reruns)
}

// A redo's changes lead to a replay of the corrected history.
pub spec fn Preview.has_the_corrections(
  self,
  history: [Transaction],
  corrected: [Transaction],
) -> Bool {
  every key: Text {
    from = record(history, retracted(history), key, history.size)
    to = record(corrected, @left_out_of_redo(history), key, history.size)
    @changes.get(key) == if from == to { none } else { some(Change { from, to }) }
  }
}

pub spec fn Preview.is_exact_redo(self, history: [Transaction], corrected: [Transaction]) -> Bool {
  @is_traced(history)
    and (every id: Int { @rerun_of(id) is none or @dependent_ids().has(id) })
    and @has_the_corrections(history, corrected)
}

// Whether a transaction records the bad one, the omitted dependents and the reruns, and writes just
// the changes.
pub spec fn Preview.is_done_by(self, action: Action, footprint: Footprint) -> Bool {
  action.as_undo() is some(undo)
    and undo.bad == @bad.id
    and undo.omitted_dependents == @dependent_ids().filter(id => @rerun_of(id) is none)
    and (every id: Int { identical(action.rerun_of(id), @rerun_of(id)) })
    and every key: Text { footprint.writes.get(key) == @changes.get(key)?.to }
}

// Why a transaction can't be undone.
pub type Obstacle =
  | is_an_undo(id: Int)
  | already_undone(id: Int, by: Int)
  | preview_changed(command: Text)

pub Obstacle is Shown {
  fn text(self) -> Text {
    match self {
      :is_an_undo(id) => "#{id} is an undo, which can't be undone; enter its work again instead"
      :already_undone(id, by) => "#{id} was already undone by #{by}"
      :preview_changed(request) => {
        "the preview has changed, or that isn't its code, so nothing was undone; see {request} again"
      }
    }
  }
}

// These were to be skipped.
pub data NotDependents { ids: List<Int> }

pub NotDependents is Shown {
  fn text(self) -> Text {
    "only a dependent can be skipped, and not {@ids.map(id => "#{id}").join(", ")}"
  }
}

fn mention(transaction: Transaction) -> Mention {
  Mention { id: transaction.id, headline: report.headline(transaction) }
}

// A trace needs a segment's log if anything in it read or wrote a key that's tainted so far. If
// not, nothing in it can spread the taint or clean it.
fn needs_log(timeline: Timeline, segment: Segment, traced: Trace) -> Bool {
  claim every logged: List<Transaction>, history: List<Transaction> {
    if succeeds and not result and timeline.holds(logged, history) and segment.span.is_in(history) {
      is_untouched(history, segment.span, traced)
    }
  }

  timeline.any_rerun_in(segment, rerun => traced.is_touched_by(rerun))
    or timeline.store.has_scan_in(segment, prefix => traced.has_taint_under(prefix))
    or timeline.store.has_key_in(segment, (first, last) => traced.has_taint_between(first, last))
}

// A preview in the making. It has no changes yet.
type Search { found: Preview, traced: Trace, omitted: Set<Int> }

fn Search.from(bad: Transaction, earlier: Amendments) -> Search {
  claim result.found.bad.id == bad.id
  claim every history: List<Transaction> {
    if is_numbered(history)
        and history.has(bad)
        and not earlier.is_retracted(bad.id)
        and every id: Int { earlier.is_retracted(id) == is_retracted(history, id) } {
      result.has_reached(history, bad.id)
    }
  }

  Search {
    found: Preview { bad: mention(bad), dependents: [], survivors: [], changes: Map() },
    traced: Trace.from(bad.id, bad.footprint),
    // Earlier undos are left out along with what they omitted. Each only wrote values that
    // surviving transactions had written, so whoever read one of those depends on its first writer.
    omitted: Set.of(earlier.undone_by.keys() + earlier.undos.keys() + [bad.id]),
  }
}

fn Search.follow(edit self, later: Transaction) {
  claim @found.bad.id == old @found.bad.id
  claim every history: List<Transaction> {
    if 1 <= later.id <= history.size
        and identical(history[later.id - 1], later)
        and (old self).has_reached(history, max(later.id - 1, @found.bad.id)) {
      @has_reached(history, max(later.id, @found.bad.id))
    }
  }

  if later.id <= @found.bad.id or @omitted.has(later.id) { return }
  match @traced.follow(later.id, later.footprint) {
    :depends(cause) => {
      @omitted.add(later.id)
      @found.dependents.push((mention(later), cause))
      prove every history: List<Transaction> {
        if 1 <= later.id <= history.size
            and identical(history[later.id - 1], later)
            and (old self).has_reached(history, later.id - 1) {
          @has_reached(history, later.id)
        }
      } by {
        passes_dependent(old self, self, history, later.id)
      }
    }
    :survives(keys) => if not keys.is_empty() { @found.survivors.push((mention(later), keys)) }
  }
}

fn Search.follow_all(edit self, transactions: [Transaction], timeline: Timeline) {
  spec bad_id = old @found.bad.id
  claim @found.bad.id == bad_id
  claim every logged: List<Transaction>, history: List<Transaction>, span: Span {
    if is_numbered(history)
        and span.is_in(history)
        and is_revision(history, logged, timeline.reruns)
        and identical(transactions, span.of(logged))
        and (old self).has_reached(history, max(span.first_id - 1, bad_id)) {
      @has_reached(history, max(span.last_id, bad_id))
    }
  }

  for at, later in transactions {
    invariant every logged: List<Transaction>, history: List<Transaction>, span: Span {
      if is_numbered(history)
          and span.is_in(history)
          and is_revision(history, logged, timeline.reruns)
          and identical(transactions, span.of(logged))
          and (old self).has_reached(history, max(span.first_id - 1, bad_id)) {
        @has_reached(history, max(span.first_id - 1 + at, bad_id))
      }
    }

    // Only a transaction that was run again has to be copied.
    if timeline.reruns.has(later.id) {
      @follow(timeline.as_last_run(later))
    } else {
      @follow(later)
    }
  }
}

// `replayed` has the tainted keys' records, as the surviving transactions left them.
fn Search.finish(take self, replayed: Records) -> Preview {
  claim identical(result, Preview { ..@found, changes: result.changes })
  claim every history: List<Transaction> {
    if @has_reached(history, history.size) and @has_replayed(history, replayed) {
      result.has_the_changes(history)
    }
  }

  prove every history: List<Transaction>, key: Text {
    if @has_reached(history, history.size) { @knows_the_records(history, key) }
  } by {
    records_are_known(self, history, key)
  }

  changes = @traced.changes(replayed)
  Preview { ..take @found, changes }
}

// Returns those of the keys whose records differ, in order.
fn changes_between(before: Records, after: Records, keys: [Text]) -> Map<Text, Change> {
  claim every key: Text {
    (from, to) = (before.get(key) else :absent, after.get(key) else :absent)
    result.get(key) == if keys.has(key) and from != to { some(Change { from, to }) } else { none }
  }

  var changes = Map<Text, Change>()
  for key in keys.sorted() {
    change = Change { from: before.get(key) else :absent, to: after.get(key) else :absent }
    if change.from != change.to { changes[key] = change }
  }

  changes
}

// Returns the keys whose records a redo may change.
fn affected_keys(traced: Trace, redo: Redo) -> List<Text> {
  claim every key: Text { traced.taint_of(key) is none or result.has(key) }
  claim every id: Int, key: Text {
    if redo.reruns.get(id) is some(rerun) and rerun.writes.has(key) { result.has(key) }
  }

  var keys = Set.of(traced.tainted_keys())
  for _, rerun in redo.reruns { keys.extend(rerun.writes.keys()) }
  keys.keys()
}

// Returns what a redo's compensation has to write, in order of key.
fn Search.corrections(
  self,
  take timeline: Timeline,
  earlier: Amendments,
  redo: Redo,
) -> Map<Text, Change> {
  claim every logged: List<Transaction>, history: List<Transaction>, corrected: List<Transaction> {
    if succeeds
        and (old timeline).holds(logged, history)
        and @is_redone(history, corrected, earlier, redo) {
      Preview { ..@found, changes: result, redo }.has_the_corrections(history, corrected)
    }
  }

  keys = affected_keys(@traced, redo)
  affected = Selection.of_keys(keys)
  last_id = timeline.store.last_id()
  (omitted_before, omitted_after) =
    (earlier.retracted_ids(), @omitted.difference(Set.of(redo.reruns.keys())))
  before = timeline.records_without(affected, omitted_before, last_id)
  redone = timeline.with_reruns(redo.reruns)
  after = redone.records_without(affected, omitted_after, last_id)
  changes = changes_between(before, after, keys)

  proof lookups_are_replays(self, earlier, redo, keys, omitted_before, omitted_after, changes)
  changes
}

// Like `finish`, but first runs the dependents again.
fn Search.finish_redo(
  take self,
  take timeline: Timeline,
  earlier: Amendments,
  skipped: Set<Int>,
) -> Preview {
  claim if succeeds {
    result.redo is not none
      and identical(result, Preview { ..@found, changes: result.changes, redo: result.redo })
  }

  claim every id: Int {
    if succeeds and result.rerun_of(id) is not none {
      result.dependent_ids().has(id) and not skipped.has(id)
    }
  }

  claim every logged: List<Transaction>, history: List<Transaction>, corrected: List<Transaction> {
    if succeeds
        and timeline.holds(logged, history)
        and @has_reached(history, history.size)
        and not is_retracted(history, @found.bad.id)
        and result.corrects(history, corrected)
        and every id: Int { earlier.is_retracted(id) == is_retracted(history, id) } {
      result.is_exact_redo(history, corrected)
    }
  }

  dependents = @found.dependents.map(((each, _)) => each.id)
  strays = skipped.difference(Set.of(dependents)).keys().sorted()
  if not strays.is_empty() { fail NotDependents { ids: strays } }

  redo = Redo.of(timeline, dependents, @omitted, skipped)
  changes = @corrections(timeline, earlier, redo)

  spec done = Preview { ..@found, changes, redo }
  prove every history: List<Transaction> {
    if @has_reached(history, history.size) and not is_retracted(history, @found.bad.id) {
      done.is_traced(history)
    }
  } by {
    stays_traced(self, done, history)
  }

  Preview { ..take @found, changes, redo }
}

// In its claims, `logged` is what the store's logs hold, and `history` has the latest reruns in
// place.
pub fn Preview.of(opened: Store, bad_id: Int, plan: Plan) -> Preview {
  claim if succeeds { (result.redo is none) == (plan is :omit) }

  claim every logged: List<Transaction>, history: List<Transaction> {
    if succeeds and opened.holds(logged) and is_as_last_run(history, logged) {
      result.bad.id == bad_id and (plan is :redo(_) or result.is_exact(history))
    }
  }

  claim every logged: List<Transaction>, history: List<Transaction>, corrected: List<Transaction> {
    if succeeds
        and opened.holds(logged)
        and is_as_last_run(history, logged)
        and result.corrects(history, corrected) {
      result.is_exact_redo(history, corrected)
    }
  }

  claim every id: Int {
    if succeeds and plan is :redo(skipped) and skipped.has(id) { result.rerun_of(id) is none }
  }

  // It only objects to an undo, or to a transaction that one has omitted.
  claim every logged: List<Transaction> {
    if fails Obstacle and opened.holds(logged) { is_retracted(logged, bad_id) }
  }

  bad = opened.transaction(bad_id)
  earlier = Amendments.of(opened)
  if earlier.undos.has(bad_id) { fail Obstacle.is_an_undo(bad_id) }
  if earlier.undone_by.get(bad_id) is some(by) { fail Obstacle.already_undone(bad_id, by) }

  segments = opened.segments()
  timeline = Timeline.of(opened)
  prove every logged: List<Transaction>, history: List<Transaction> {
    if timeline.holds(logged, history) {
      is_numbered(history)
        and every id: Int { earlier.is_retracted(id) == is_retracted(history, id) }
    }
  } by {
    a_revision_retracts_the_same(history, logged, timeline.reruns)
  }

  var search = Search.from(timeline.as_last_run(bad), earlier)
  for at, segment in segments {
    invariant search.found.bad.id == bad.id
    invariant every logged: List<Transaction>, history: List<Transaction> {
      if timeline.holds(logged, history) {
        search.has_reached(history, max(count_in(segments, at), bad_id))
      }
    }

    if segment.span.last_id <= bad_id { continue }
    if needs_log(timeline, segment, search.traced) {
      opened.with_transactions(segment, transactions => search.follow_all(transactions, timeline))
    } else {
      prove every logged: List<Transaction>, history: List<Transaction> {
        if timeline.holds(logged, history) { search.has_reached(history, segment.span.last_id) }
      } by {
        passes_untouched(search, history, segment.span, segment.span.last_id)
      }
    }
  }

  if plan is :redo(skipped) { return search.finish_redo(timeline, earlier, skipped) }

  tainted = Selection.of_keys(search.traced.tainted_keys())
  replayed = timeline.records_without(tainted, search.omitted, opened.last_id())
  search.finish(replayed)
}

pub fn Preview.runs_again(self, id: Int) -> Bool { @redo is some(redo) and redo.reruns.has(id) }

// Returns the dependents that the undo omits.
pub fn Preview.to_enter_again(self) -> List<Mention> {
  claim result.map(each => each.id) == @dependent_ids().filter(id => @rerun_of(id) is none)

  @dependents.filter(((each, _)) => not @runs_again(each.id)).map(((each, _)) => each)
}
