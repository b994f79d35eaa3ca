// A store's history, with what each rerun read and wrote in its transaction's original place.
import ./execute
import ./index { Version }
import ./records { Records }
import ./selection { Selection }
import ./store { Store, records_in }
import ./transaction { Footprint }

pub data Timeline { store: read Store, reruns: Map<Int, Footprint> }

// Takes in a transaction's writes to the selected keys, apart from those that have a later version.
fn add_newer(edit latest: Map<Text, Version>, id: Int, footprint: Footprint, selection: Selection) {
  for key, value in footprint.writes {
    is_overwritten = latest.get(key) is some(version) and version.id > id
    if not is_overwritten and selection.overlaps(key, key) { latest[key] = Version { id, value } }
  }
}

// Returns the selected records, as the transactions up to `upto` leave them if some are left out.
pub fn Timeline.records_without(
  self,
  selection: Selection,
  omitted: Set<Int>,
  upto: Int,
) -> Records {
  // The indexes only have what a transaction first wrote, which a rerun replaces.
  var latest = @store.versions_without(selection, omitted.union(Set.of(@reruns.keys())), upto)
  for id, rerun in @reruns {
    if id <= upto and not omitted.has(id) { add_newer(edit latest, id, rerun, selection) }
  }

  records_in(latest)
}
