// Checks a whole store: every checksum, every index, and that its records are those of a replay.
import io
import sorted { SortedMap }
import ./amendments { Amendments }
import ./execute
import ./lookup
import ./records { Records, Target }
import ./script
import ./selection { Selection }
import ./store { Place }
import ./timeline { Timeline }
import ./transaction { Footprint, Transaction }

pub type Mismatch = transaction(Int) | rerun(id: Int, by: Int) | records

// Runs a script again. It has to read and write just what it did in its latest run.
fn replay(edit replayed: Records, logged: Transaction, latest: Footprint) {
  :script(source) = logged.action else return
  outcome = execute.run(script.parse_logged(source), replayed) catch _ {
    fail Mismatch.transaction(logged.id)
  }

  if outcome.footprint != latest { fail Mismatch.transaction(logged.id) }
  execute.apply(edit replayed, outcome.footprint.writes)
}

// A redo can only have run a script between the bad one and itself, which it didn't leave undone.
fn check_reruns(logged: Transaction, amendments: Amendments) {
  :redo(undo, reruns) = logged.action else return
  for id, _ in reruns {
    was_undone = amendments.undone_by.get(id) is some(by) and by <= logged.id
    if was_undone or amendments.undos.has(id) or not (undo.bad < id < logged.id) {
      fail Mismatch.rerun(id, logged.id)
    }
  }
}

pub fn verify(take place: Place) {
  opened = store.open(place)
  amendments = Amendments.of(opened)
  undone_by = amendments.undone_by
  timeline = Timeline.of(opened)
  var replayed: Records = SortedMap.new()
  for segment in opened.segments() {
    opened.with_transactions(segment, transactions => {
      opened.check_index(segment, transactions)
      for logged in transactions {
        check_reruns(logged, amendments)
        if not undone_by.has(logged.id) {
          replay(edit replayed, logged, timeline.footprint_of(logged))
        }
      }
    })
  }

  current = lookup.current_records(opened, Selection.of([Target { name: "", is_prefix: true }]))
  is_same =
    current.size == replayed.size and current.iter().all((key, value) => replayed.get(key) == value)
  if not is_same { fail Mismatch.records }

  summary = "{opened.last_id().with_noun("transaction", "transactions")}, {undone_by.size} undone"
  io.with_stdout(print => print("ok: {summary}, and every record equals a replay of the rest\n"))
}
