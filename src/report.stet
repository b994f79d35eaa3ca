// The wording of what the commands print.
import time
import ./records { Value }
import ./transaction { Footprint, Scan, Transaction }

// How much of each list an undo prints: all of it, or at most this many entries.
pub type Length = full | brief(u64)

// Returns what asks for this length on a command line.
pub fn Length.option(self) -> Text {
  if self is :brief(most) { " --brief {most}" } else { "" }
}

// Returns how many of a list's entries are printed.
pub fn Length.shown(self, total: Size) -> Size {
  if self is :brief(most) and most < u64(total) { Int(most) } else { total }
}

// Returns the line that ends a list, if any of its entries are left out.
pub fn Length.more_line(self, total: Size, indent: Str = "  ") -> Text {
  left_out = total - @shown(total)
  if left_out > 0 { "{indent}... and {left_out} more\n" } else { "" }
}

pub fn record(key: Str, value: Value) -> Text {
  if value is :absent { "{key} is absent\n" } else { "{key} = {value}\n" }
}

pub fn receipt(id: Int, results: [(Text, Value)]) -> Text {
  var text = ""
  for (key, value) in results { text.add(record(key, value)) }
  text.add("committed #{id}\n")
  text
}

// Says on one line who ran what, and when.
pub fn headline(transaction: Transaction) -> Text {
  when = time.Timestamp.of(transaction.time).format_fixed(0)
  who = if transaction.author is some(author) { " by {author}" } else { "" }
  what = match transaction.action {
    :script(source) => source
    :undo(undo) | :redo(undo, _) =>
      "undo #{undo.bad} and {undo.omitted_dependents.size.with_noun("dependent", "dependents")}"
  }

  "#{transaction.id} {when}{who}: {what}\n"
}

// Returns the line that goes below a headline, if an undo has omitted that transaction.
pub fn undone_mark(undone_by: Int?) -> Text {
  if undone_by is some(id) { "  undone by #{id}\n" } else { "" }
}

// Marks a transaction as run again. What that run did goes below the mark, further in.
pub fn rerun_mark(redo_id: Int, details: Str = "") -> Text {
  "  run again by #{redo_id}\n" + details.lines().map(line => "  {line}\n").join("")
}

pub fn rerun_count(count: Int) -> Text { "Transactions run again: {count}\n" }

// Each of the lines once, in order and indented.
spec fn listing(lines: [Text]) -> [u8] { lines.flat_map(line => "  {line}".bytes) }

pub fn work_to_enter_again(headlines: [Text], length: Length) -> Text {
  claim result
    == "Transactions to enter again: {headlines.size}\n"
      + if length is :brief(most) and most < headlines.size {
        listing(headlines[..most]) + "  ... and {headlines.size - most} more\n"
      } else {
        listing(headlines)
      }

  var text = "Transactions to enter again: {headlines.size}\n"
  for line in headlines[..length.shown(headlines.size)] { text.add("  {line}") }
  text.add(length.more_line(headlines.size))
  text
}

fn scan_line(scan: Scan) -> Text { "  scanned {scan.prefix}*\n" }

pub fn footprint(touched: Footprint) -> Text {
  var text = ""
  for key, value in touched.reads { text.add("  read {key}: {value}\n") }
  for scan in touched.scans { text.add(scan_line(scan)) }
  for key, value in touched.writes { text.add("  wrote {key}: {value}\n") }
  text
}

// Returns the part of a footprint that's about one key, which may be nothing.
pub fn footprint_on(touched: Footprint, key: Str) -> Text {
  var text = ""
  if touched.reads.get(key) is some(value) { text.add("  read {value}\n") }
  if touched.scans.first_where(scan => scan.has_read(key)) is some(scan) {
    text.add(scan_line(scan))
  }

  if touched.writes.get(key) is some(value) { text.add("  wrote {value}\n") }
  text
}
