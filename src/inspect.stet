// The commands that only look. They aren't transactions, so they aren't logged.
import io
import ./preview { Plan, Preview }
import ./report
import ./script
import ./selection { Selection }
import ./store { Store }

pub fn list(folder: Path, pattern: Str) {
  selection = Selection.of([script.parse_target(pattern)])
  found = store.open(folder).records(selection)
  io.with_stdout(
    print => for entry in found.iter() { print(report.record(entry.key, entry.value)) }
  )
}

pub fn log(folder: Path, from: Int) {
  opened = store.open(folder)
  undone_by = opened.retracted().undone_by
  io.with_stdout(
    print => for segment in opened.segments() {
      if segment.span.last_id < from { continue }
      opened.with_transactions(
        segment,
        transactions => for transaction in transactions {
          if transaction.id < from { continue }
          print(report.headline(transaction))
          print(report.fate(undone_by.get(transaction.id)))
        },
      )
    }
  )
}

// `ids` has to be in order.
fn headlines_of(opened: Store, ids: [Int]) -> List<Text> {
  var headlines = List<Text>()
  opened.for_each_of(ids, each => headlines.push(report.headline(each)))
  headlines
}

pub fn show(folder: Path, id: Int) {
  opened = store.open(folder)
  transaction = opened.transaction(id)
  var text = report.headline(transaction) + report.fate(opened.retracted().undone_by.get(id))
  text.add(report.footprint(transaction.footprint))
  if transaction.action.as_undo() is some(undo) {
    text.add(report.work_to_redo(headlines_of(opened, undo.dependents)))
  }

  io.with_stdout(print => print(text))
}

pub fn history(folder: Path, key_text: Str) {
  key = script.parse_key(key_text)
  opened = store.open(folder)
  undone_by = opened.retracted().undone_by
  io.with_stdout(
    print => for segment in opened.segments() {
      is_touched = not opened.entries(segment, (first, last) => first <= key <= last).is_empty()
        or opened.overview(segment).scanners.any((prefix, _) => key.starts_with(prefix))
      if not is_touched { continue }

      opened.with_transactions(
        segment,
        transactions => for transaction in transactions {
          lines = report.footprint_on(transaction.footprint, key)
          if lines.is_empty() { continue }
          print(report.headline(transaction) + report.fate(undone_by.get(transaction.id)) + lines)
        },
      )
    }
  )
}

pub fn preview_undo(folder: Path, id: Int, plan: Plan) {
  previewed = Preview.of(store.open(folder), id, plan)
  command = "undo {id}{plan.options()} --confirm {previewed.code()}"
  io.with_stdout(print => {
    print(previewed.text())
    print("\nNothing has changed yet. To go ahead: {command}\n")
  })
}
