// The commands that only look. They aren't transactions, so they aren't logged.
import io
import ./amendments { Amendments }
import ./lookup
import ./preview { Plan, Preview }
import ./report
import ./script
import ./selection { Selection }
import ./store { Place, Segment, Store }
import ./transaction { Footprint, Transaction }
import ./undo_report { Length }

pub fn list(take place: Place, pattern: Str) {
  selection = Selection.of([script.parse_target(pattern)])
  found = lookup.current_records(store.open(place), selection)
  io.with_stdout(
    print => for entry in found.iter() { print(report.record(entry.key, entry.value)) }
  )
}

pub fn log(take place: Place, from: Int) {
  opened = store.open(place)
  amendments = Amendments.of(opened)
  io.with_stdout(
    print => for segment in opened.segments() {
      if segment.span.last_id < from { continue }
      opened.with_transactions(
        segment,
        transactions => for transaction in transactions {
          if transaction.id < from { continue }
          print(report.headline(transaction))
          for redo_id in amendments.redos_of(transaction.id) { print(report.rerun_mark(redo_id)) }
          print(report.undone_mark(amendments.undone_by.get(transaction.id)))
        },
      )
    }
  )
}

// `ids` has to be in order.
fn headlines_of(opened: Store, ids: [Int]) -> List<Text> {
  var headlines = List<Text>()
  opened.for_each_of(ids, each => headlines.push(report.headline(each)))
  headlines
}

// Passes on each rerun in these redos, after the numbers of its redo and of its transaction.
fn for_each_rerun(opened: Store, redo_ids: [Int], use: fn(Int, Int, Footprint)) {
  opened.for_each_of(redo_ids, redo => {
    :redo(_, reruns) = redo.action else return
    for id, rerun in reruns { use(redo.id, id, rerun) }
  })
}

pub fn show(take place: Place, id: Int) {
  opened = store.open(place)
  transaction = opened.transaction(id)
  amendments = Amendments.of(opened)
  var text = report.headline(transaction) + report.undone_mark(amendments.undone_by.get(id))
  text.add(report.footprint(transaction.footprint))
  for_each_rerun(opened, amendments.redos_of(id), (redo_id, rerun_id, rerun) => {
    if rerun_id == id {
      text.add(report.rerun_mark(redo_id, report.footprint(rerun)))
    }
  })

  if transaction.action is :redo(_, reruns) {
    text.add(undo_report.rerun_count(reruns.size))
    for headline in headlines_of(opened, reruns.keys().sorted()) { text.add("  {headline}") }
  }

  if transaction.action.as_undo() is some(undo) {
    text.add(undo_report.work_to_enter_again(headlines_of(opened, undo.omitted_dependents), :full))
  }

  io.with_stdout(print => print(text))
}

// What each rerun that touched a key did to it, by the numbers of its transaction and its redo.
type RerunLines = Map<(Int, Int), Text>

fn reruns_on(opened: Store, amendments: Amendments, key: Str) -> RerunLines {
  var found: RerunLines = Map()
  for_each_rerun(opened, amendments.all_redos(), (redo_id, id, rerun) => {
    lines = report.footprint_on(rerun, key)
    if not lines.is_empty() { found[(id, redo_id)] = lines }
  })

  found
}

// A key's history needs a segment's log if anything in it read or wrote that key. The key's entry
// is asked for first, so that damage to it is always reported.
fn needs_log(opened: Store, segment: Segment, key: Str, rerun_ids: [Int]) -> Bool {
  opened.has_key_in(segment, (first, last) => first <= key <= last)
    or opened.has_scan_in(segment, prefix => key.starts_with(prefix))
    or not segment.span.part_of(rerun_ids).is_empty()
}

// Returns a transaction's part in a key's history, if any of its runs touched that key.
fn history_entry(
  transaction: Transaction,
  key: Str,
  amendments: Amendments,
  rerun_lines: RerunLines,
) -> Text? {
  id = transaction.id
  lines = report.footprint_on(transaction.footprint, key)
  redo_ids = amendments.redos_of(id)
  if lines.is_empty() and not redo_ids.any(by => rerun_lines.has((id, by))) { return none }

  var text = report.headline(transaction) + report.undone_mark(amendments.undone_by.get(id)) + lines
  for by in redo_ids {
    text.add(report.rerun_mark(by, rerun_lines.get((id, by)) else ""))
  }

  text
}

pub fn history(take place: Place, key_text: Str) {
  key = script.parse_key(key_text)
  opened = store.open(place)
  amendments = Amendments.of(opened)
  rerun_lines = reruns_on(opened, amendments, key)
  rerun_ids = rerun_lines.map(((id, _), _) => id).sorted()
  io.with_stdout(
    print => for segment in opened.segments() {
      if not needs_log(opened, segment, key, rerun_ids) { continue }
      opened.with_transactions(
        segment,
        transactions => for each in transactions {
          if history_entry(each, key, amendments, rerun_lines) is some(entry) { print(entry) }
        },
      )
    }
  )
}

pub fn preview_undo(take place: Place, id: Int, plan: Plan, length: Length) {
  previewed = Preview.of(store.open(place), id, plan)
  io.with_stdout(print => print(undo_report.preview_text(previewed, plan, length)))
}
