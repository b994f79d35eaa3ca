// Runs an undo's dependents again, each in its original place, without changing anything.
//
// The work in between isn't run again. It read nothing tainted, so it would write what it logged.
// That holds even where a pattern now matches other keys: a rerun only gains or loses a write if
// that key's record differs, and such a key was tainted already.
import ./execute { Refusal }
import ./records { Records, Target, Value }
import ./script { Script }
import ./selection { Selection }
import ./store { Segment }
import ./timeline { Timeline }
import ./transaction { Footprint, Transaction }

// What two runs of a script wrote to a key. It's none for a run that didn't write it.
pub data Difference { key: Text, from: Value?, to: Value? }

pub type Fate = run_again(List<Difference>) | skipped | rolled_back(Refusal)

pub data Redo {
  fates: Map<Int, Fate> = Map(),        // What becomes of each dependent.
  reruns: Map<Int, Footprint> = Map(),  // What those that are run again now read and write.
}

fn script_of(dependent: Transaction) -> Script {
  :script(source) = dependent.action else panic("an undo is never a dependent")
  script.parse_logged(source)
}

// Returns the writes that differ, in order of key.
fn differences(from: Map<Text, Value>, to: Map<Text, Value>) -> List<Difference> {
  keys = from.keys() + to.keys().filter(key => not from.has(key))
  keys.sorted()
    .map(key => Difference { key, from: from.get(key), to: to.get(key) })
    .filter(each => each.from != each.to)
}

// A redo in the making.
type Replay {
  selection: Selection,  // All that the dependents may read.
  corrected: Records,    // The selected records, as they stand at this point in the history.
  redo: Redo = Redo {},
}

fn Replay.apply(edit self, footprint: Footprint) {
  execute.apply(edit @corrected, footprint.writes.filter((key, _) => @selection.has(key)))
}

fn Replay.run_again(edit self, dependent: Transaction, latest: Footprint) -> Fate {
  outcome = execute.run(script_of(dependent), @corrected) catch Refusal(refusal) {
    return :rolled_back(refusal)
  }

  @apply(outcome.footprint)
  changed = differences(latest.writes, outcome.footprint.writes)
  @redo.reruns[dependent.id] = outcome.footprint
  :run_again(changed)
}

// Apart from its dependents, a redo only needs a segment's log for writes to the selected keys. So
// scans don't matter here.
fn needs_log(timeline: Timeline, segment: Segment, selection: Selection) -> Bool {
  timeline.any_rerun_in(segment, rerun => rerun.writes.any((key, _) => selection.has(key)))
    or timeline.store.has_key_in(segment, (first, last) => selection.overlaps(first, last))
}

// `dependents` has to be in order. `omitted` has all that a plain undo's replay would leave out.
pub fn Redo.of(
  timeline: Timeline,
  dependents: [Int],
  omitted: Set<Int>,
  skipped: Set<Int>,
) -> Redo {
  // Only a dependent is run again, and never one that's skipped.
  claim every id: Int {
    if succeeds and result.reruns.has(id) { dependents.has(id) and not skipped.has(id) }
  }

  (some(first_id), some(last_id)) = (dependents.first(), dependents.last()) else return Redo {}

  opened = timeline.store
  var targets = Set<Target>()
  opened.for_each_of(dependents, dependent => script_of(dependent).add_reads(edit targets))
  selection = Selection.of(targets.keys())
  corrected = timeline.records_without(selection, omitted, first_id - 1)

  var replay = Replay { selection, corrected }
  for segment in opened.segments() {
    invariant every id: Int {
      if replay.redo.reruns.has(id) { dependents.has(id) and not skipped.has(id) }
    }

    if segment.span.last_id < first_id or segment.span.first_id > last_id { continue }
    due = Set.of(segment.span.part_of(dependents))
    if due.is_empty() and not needs_log(timeline, segment, replay.selection) { continue }

    opened.with_transactions(
      segment,
      transactions => for later in transactions {
        invariant every id: Int {
          if replay.redo.reruns.has(id) { dependents.has(id) and not skipped.has(id) }
        }

        latest = timeline.footprint_of(later)
        if due.has(later.id) {
          fate = if skipped.has(later.id) { Fate.skipped } else { replay.run_again(later, latest) }
          replay.redo.fates[later.id] = fate
        } else if later.id > first_id and not omitted.has(later.id) {
          replay.apply(latest)
        }
      },
    )
  }

  take replay.redo
}
