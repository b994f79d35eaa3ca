// A store's history, with what each rerun read and wrote in its transaction's original place.
import ./execute
import ./index { Version }
import ./records { Records }
import ./selection { Selection }
import ./store { Segment, Store, records_in }
import ./transaction { Footprint, Reruns, Transaction }

pub data Timeline { store: read Store, reruns: Reruns }

// Takes in an older transaction's reruns, apart from those that have been run again since.
fn add_older(edit latest: Reruns, older: Transaction) {
  :redo(_, reruns) = older.action else return
  for id, rerun in reruns {
    if not latest.has(id) { latest[id] = rerun }
  }
}

// Finds each transaction's latest rerun. Those are only in the redos' logs, and not in the indexes,
// so that they cost a lookup of the current records nothing.
pub fn Timeline.of(opened: Store) -> Timeline {
  segments = opened.segments()
  var reruns: Reruns = Map()
  for segment in reverse segments {
    if opened.overview(segment).redos.all((_, ids) => ids.all(id => reruns.has(id))) { continue }
    opened.with_transactions(
      segment,
      transactions => for older in reverse transactions { add_older(edit reruns, older) },
    )
  }

  Timeline { store: opened, reruns }
}

// Returns a transaction's latest reads and writes.
pub fn Timeline.footprint_of(self, logged: Transaction) -> read Footprint {
  @reruns.get(logged.id) else logged.footprint
}

pub fn Timeline.as_last_run(self, logged: Transaction) -> Transaction {
  Transaction { ..logged, footprint: @footprint_of(logged) }
}

// Returns true if `test` is true of any rerun of a segment's transactions.
pub fn Timeline.any_rerun_in(self, segment: Segment, test: fn(Footprint) -> Bool) -> Bool {
  if @reruns.is_empty() { return false }
  for id in segment.span.first_id..segment.span.last_id + 1 {
    if @reruns.get(id) is some(rerun) and test(rerun) { return true }
  }

  false
}

// Returns the timeline as it is once these reruns are added.
pub fn Timeline.with_reruns(take self, newer: Reruns) -> Timeline {
  for id, rerun in newer { @reruns[id] = rerun }
  self
}

// Takes in a transaction's writes to the selected keys, apart from those that have a later version.
fn add_newer(edit latest: Map<Text, Version>, id: Int, footprint: Footprint, selection: Selection) {
  for key, value in footprint.writes {
    is_overwritten = latest.get(key) is some(version) and version.id > id
    if not is_overwritten and selection.overlaps(key, key) { latest[key] = Version { id, value } }
  }
}

// Returns the selected records, as the transactions up to `upto` leave them if some are left out.
pub fn Timeline.records_without(
  self,
  selection: Selection,
  omitted: Set<Int>,
  upto: Int,
) -> Records {
  // The indexes only have what a transaction first wrote, which a rerun replaces.
  var latest = @store.versions_without(selection, omitted.union(Set.of(@reruns.keys())), upto)
  for id, rerun in @reruns {
    if id <= upto and not omitted.has(id) { add_newer(edit latest, id, rerun, selection) }
  }

  records_in(latest)
}
