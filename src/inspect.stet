// The commands that only look. They aren't transactions, so they aren't logged.
import io
import ./preview { Preview }
import ./report
import ./script
import ./selection { Selection }
import ./store

pub fn list(folder: Path, pattern: Str) {
  selection = Selection.of([script.parse_target(pattern)])
  found = store.open(folder).records(selection)
  io.with_stdout(
    print => for entry in found.iter() { print(report.record(entry.key, entry.value)) }
  )
}

pub fn log(folder: Path, from: Int) {
  opened = store.open(folder)
  io.with_stdout(
    print => for segment in opened.segments() {
      if segment.span.last_id < from { continue }
      opened.with_transactions(
        segment,
        transactions => for transaction in transactions {
          if transaction.id >= from { print(report.headline(transaction)) }
        },
      )
    }
  )
}

pub fn show(folder: Path, id: Int) {
  transaction = store.open(folder).transaction(id)
  io.with_stdout(print => {
    print(report.headline(transaction))
    print(report.footprint(transaction.footprint))
  })
}

pub fn history(folder: Path, key_text: Str) {
  key = script.parse_key(key_text)
  opened = store.open(folder)
  io.with_stdout(
    print => for segment in opened.segments() {
      is_touched = not opened.entries(segment, (first, last) => first <= key <= last).is_empty()
        or opened.overview(segment).scanners.any((prefix, _) => key.starts_with(prefix))
      if not is_touched { continue }

      opened.with_transactions(
        segment,
        transactions => for transaction in transactions {
          lines = report.footprint_on(transaction.footprint, key)
          if not lines.is_empty() { print(report.headline(transaction) + lines) }
        },
      )
    }
  )
}

pub fn preview_undo(folder: Path, id: Int) {
  previewed = Preview.of(store.open(folder), id)
  io.with_stdout(print => print(previewed.text()))
}
