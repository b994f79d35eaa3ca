// Checks a whole store: every checksum, every index, and that its records are those of a replay.
import io
import sorted { SortedMap }
import ./execute
import ./records { Records, Target }
import ./script
import ./selection { Selection }
import ./store
import ./transaction { Transaction }

pub type Mismatch = transaction(Int) | records

// Runs a script again. It has to read and write just what it did the first time.
fn replay(edit replayed: Records, logged: Transaction) {
  :script(source) = logged.action else return
  outcome = execute.run(script.parse_logged(source), replayed) catch _ {
    fail Mismatch.transaction(logged.id)
  }

  if outcome.footprint != logged.footprint { fail Mismatch.transaction(logged.id) }
  execute.apply(edit replayed, outcome.footprint.writes)
}

pub fn verify(folder: Path) {
  opened = store.open(folder)
  undone_by = opened.retracted().undone_by
  var replayed: Records = SortedMap.new()
  for segment in opened.segments() {
    opened.with_transactions(segment, transactions => {
      opened.check_index(segment, transactions)
      for logged in transactions {
        if not undone_by.has(logged.id) { replay(edit replayed, logged) }
      }
    })
  }

  current = opened.records(Selection.of([Target { name: "", is_prefix: true }]))
  is_same =
    current.size == replayed.size and current.iter().all((key, value) => replayed.get(key) == value)
  if not is_same { fail Mismatch.records }

  summary = "{opened.last_id().with_noun("transaction", "transactions")}, {undone_by.size} undone"
  io.with_stdout(print => print("ok: {summary}, and every record equals a replay of the rest\n"))
}
