// A store's history, with what each rerun read and wrote in its transaction's original place.
import ./execute
import ./history {
  is_as_last_run, is_revised, is_revision, is_version, latest_rerun, record, writer, written,
}
import ./index { Span, Version }
import ./lookup { records_in, versions_without }
import ./records { Records }
import ./selection { Selection }
import ./store { Segment, Store, count_in }
import ./transaction { Footprint, Reruns, Transaction }

pub data Timeline { store: read Store, reruns: Reruns }

// Whether the store's files are true to `logged`, and `history` is that with these reruns.
pub spec fn Timeline.holds(self, logged: [Transaction], history: [Transaction]) -> Bool {
  @store.holds(logged) and is_revision(history, logged, @reruns)
}

// Whether these are the latest reruns, of the redos after number `since`.
spec fn are_latest(reruns: Reruns, logged: [Transaction], since: Int) -> Bool {
  every id: Int { identical(reruns.get(id), latest_rerun(logged, id, since)) }
}

// Takes in an older transaction's reruns, apart from those that have been run again since.
fn add_older(edit latest: Reruns, older: Transaction) {
  claim every id: Int {
    identical(latest.get(id), (old latest).get(id) else older.action.rerun_of(id))
  }

  :redo(_, reruns) = older.action else return
  for id, rerun in reruns {
    if not latest.has(id) { latest[id] = rerun }
  }
}

fn add_all_older(edit latest: Reruns, transactions: [Transaction]) {
  claim every logged: List<Transaction>, span: Span {
    if span.is_in(logged)
        and identical(transactions, span.of(logged))
        and are_latest(old latest, logged, span.last_id) {
      are_latest(latest, logged, span.first_id - 1)
    }
  }

  for at, older in reverse transactions {
    invariant every logged: List<Transaction>, span: Span {
      if span.is_in(logged)
          and identical(transactions, span.of(logged))
          and are_latest(old latest, logged, span.last_id) {
        are_latest(latest, logged, span.first_id - 1 + at)
      }
    }

    add_older(edit latest, older)
  }
}

proof fn passes_superseded(reruns: Reruns, logged: [Transaction], since: Int, last_id: Int) {
  require 0 <= since <= last_id <= logged.size, are_latest(reruns, logged, last_id)
  require every at in since..last_id {
    every id: Int { logged[at].action.rerun_of(id) is none or reruns.has(id) }
  }

  decreases last_id - since
  claim are_latest(reruns, logged, since)

  if since < last_id { passes_superseded(reruns, logged, since + 1, last_id) }
}

// Finds each transaction's latest rerun. Those are only in the redos' logs, and not in the indexes,
// so that they cost a lookup of the current records nothing.
pub fn Timeline.of(opened: Store) -> Timeline {
  claim if succeeds { identical(result.store, opened) }
  claim every logged: List<Transaction>, history: List<Transaction> {
    if succeeds and opened.holds(logged) and is_as_last_run(history, logged) {
      result.holds(logged, history)
    }
  }

  segments = opened.segments()
  var reruns: Reruns = Map()
  for at, segment in reverse segments {
    invariant every logged: List<Transaction> {
      if opened.holds(logged) { are_latest(reruns, logged, count_in(segments, at)) }
    }

    if opened.overview(segment).redos.any((_, ids) => ids.any(id => not reruns.has(id))) {
      opened.with_transactions(segment, transactions => add_all_older(edit reruns, transactions))
    } else {
      prove every logged: List<Transaction> {
        if opened.holds(logged) { are_latest(reruns, logged, segment.span.first_id - 1) }
      } by {
        passes_superseded(reruns, logged, segment.span.first_id - 1, segment.span.last_id)
      }
    }
  }

  Timeline { store: opened, reruns }
}

// Returns a transaction's latest reads and writes.
pub fn Timeline.footprint_of(self, logged: Transaction) -> read Footprint {
  @reruns.get(logged.id) else logged.footprint
}

pub fn Timeline.as_last_run(self, logged: Transaction) -> Transaction {
  Transaction { ..logged, footprint: @footprint_of(logged) }
}

// Returns true if `test` is true of any rerun of a segment's transactions.
pub fn Timeline.any_rerun_in(self, segment: Segment, test: fn(Footprint) -> Bool) -> Bool {
  claim every id in segment.span.first_id..=segment.span.last_id {
    if @reruns.get(id) is some(rerun) and test(rerun) { result }
  }

  if @reruns.is_empty() { return false }
  for id in segment.span.first_id..segment.span.last_id + 1 {
    if @reruns.get(id) is some(rerun) and test(rerun) { return true }
  }

  false
}

// Returns the timeline as it is once these reruns are added.
pub fn Timeline.with_reruns(take self, newer: Reruns) -> Timeline {
  claim identical(result.store, old @store)
  claim every id: Int {
    identical(result.reruns.get(id), newer.get(id) else (old @reruns).get(id))
  }

  for id, rerun in newer { @reruns[id] = rerun }
  self
}

// Takes in a transaction's writes to the selected keys, apart from those that have a later version.
fn add_newer(edit latest: Map<Text, Version>, id: Int, footprint: Footprint, selection: Selection) {
  claim every key: Text {
    if selection.selects(key) {
      latest.get(key)
        == if footprint.writes.get(key) is some(value)
            and not ((old latest).get(key) is some(version) and version.id > id) {
              some(Version { id, value })
            } else {
              (old latest).get(key)
            }
    }
  }

  for key, value in footprint.writes {
    is_overwritten = latest.get(key) is some(version) and version.id > id
    if not is_overwritten and selection.has(key) { latest[key] = Version { id, value } }
  }
}

// Returns the selected records, as the transactions up to `upto` leave them if some are left out.
pub fn Timeline.records_without(
  self,
  selection: Selection,
  omitted: Set<Int>,
  upto: Int,
) -> Records {
  claim every logged: List<Transaction>, history: List<Transaction>, key: Text {
    if succeeds and @holds(logged, history) and selection.selects(key) and upto <= history.size {
      (result.get(key) else :absent) == record(history, omitted.keys(), key, upto)
    }
  }

  claim if succeeds { result.is_valid() }

  // The indexes only have what a transaction first wrote, which a rerun replaces.
  var latest = versions_without(@store, selection, omitted.union(Set.of(@reruns.keys())), upto)
  for id, rerun in @reruns {
    // Each selected key has a live write, and there's no later one but in the reruns that remain.
    invariant every logged: List<Transaction>, history: List<Transaction>, key: Text {
      if @holds(logged, history)
          and selection.selects(key)
          and upto <= history.size
          and latest.get(key) is some(version) {
        version.id <= upto
          and not omitted.has(version.id)
          and written(history, version.id, key) == version.value
      }
    }

    invariant every logged: List<Transaction>, history: List<Transaction>, key: Text, each: Int {
      if @holds(logged, history)
          and selection.selects(key)
          and each <= upto
          and not omitted.has(each)
          and not _rest.has(each)
          and written(history, each, key) is not none {
        latest.get(key) is some(version) and version.id >= each
      }
    }

    if 1 <= id <= upto and not omitted.has(id) { add_newer(edit latest, id, rerun, selection) }
  }

  records_in(latest)
}
