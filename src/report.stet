// The wording of records and transactions. undo_report.stet has that of previews and their
// receipts.
import time
import ./records { Value }
import ./transaction { Footprint, Scan, Transaction }

pub fn record(key: Str, value: Value) -> Text {
  if value is :absent { "{key} is absent\n" } else { "{key} = {value}\n" }
}

pub fn receipt(id: Int, results: [(Text, Value)]) -> Text {
  var text = ""
  for (key, value) in results { text.add(record(key, value)) }
  text.add("committed #{id}\n")
  text
}

// Says on one line who ran what, and when.
pub fn headline(transaction: Transaction) -> Text {
  when = time.Timestamp.of(transaction.time).format_fixed(0)
  who = if transaction.author is some(author) { " by {author}" } else { "" }
  what = match transaction.action {
    :script(source) => source
    :undo(undo) | :redo(undo, _) =>
      "undo #{undo.bad} and {undo.omitted_dependents.size.with_noun("dependent", "dependents")}"
  }

  "#{transaction.id} {when}{who}: {what}\n"
}

// Returns the line that goes below a headline, if an undo has omitted that transaction.
pub fn undone_mark(undone_by: Int?) -> Text {
  if undone_by is some(id) { "  undone by #{id}\n" } else { "" }
}

// Marks a transaction as run again. What that run did goes below the mark, further in.
pub fn rerun_mark(redo_id: Int, details: Str = "") -> Text {
  "  run again by #{redo_id}\n" + details.lines().map(line => "  {line}\n").join("")
}

fn scan_line(scan: Scan) -> Text { "  scanned {scan.prefix}*\n" }

pub fn footprint(touched: Footprint) -> Text {
  var text = ""
  for key, value in touched.reads { text.add("  read {key}: {value}\n") }
  for scan in touched.scans { text.add(scan_line(scan)) }
  for key, value in touched.writes { text.add("  wrote {key}: {value}\n") }
  text
}

// Returns the part of a footprint that's about one key, which may be nothing.
pub fn footprint_on(touched: Footprint, key: Str) -> Text {
  var text = ""
  if touched.reads.get(key) is some(value) { text.add("  read {value}\n") }
  if touched.scans.first_where(scan => scan.has_read(key)) is some(scan) {
    text.add(scan_line(scan))
  }

  if touched.writes.get(key) is some(value) { text.add("  wrote {value}\n") }
  text
}
