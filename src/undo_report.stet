// The wording of an undo: its preview, the code that confirms that, and its receipt.
import codec
import sha256
import ./preview { Plan, Preview }
import ./records { Value }
import ./redo { Fate }

// How much of each list an undo prints: all of it, or at most this many entries.
pub type Length = full | brief(u64)

// Returns what asks for this length on a command line.
pub fn Length.option(self) -> Text {
  if self is :brief(most) { " --brief {most}" } else { "" }
}

// Returns how many of a list's entries are printed.
pub fn Length.shown(self, total: Size) -> Size {
  if self is :brief(most) and most < u64(total) { Int(most) } else { total }
}

// Returns the line that ends a list, if any of its entries are left out.
pub fn Length.more_line(self, total: Size, indent: Str = "  ") -> Text {
  left_out = total - @shown(total)
  if left_out > 0 { "{indent}... and {left_out} more\n" } else { "" }
}

// Returns what follows `undo ID` on a command line.
fn options_of(plan: Plan) -> Text {
  match plan {
    :omit => ""
    :redo(skipped) if skipped.is_empty() => " --redo"
    :redo(skipped) => " --redo --skip {skipped.keys().sorted().map(id => "{id}").join(",")}"
  }
}

// Returns the command that previews an undo.
pub fn command(bad_id: Int, plan: Plan, length: Length) -> Text {
  "undo {bad_id}{options_of(plan)}{length.option()}"
}

fn side_of(write: Value?) -> Text {
  if write is some(value) { "{value}" } else { "unwritten" }
}

fn lines_of(fate: Fate, length: Length) -> Text {
  match fate {
    :run_again(differences) => {
      shown = differences[..length.shown(differences.size)]
      lines = shown.map(each => "    {each.key}: {side_of(each.from)} -> {side_of(each.to)}\n")
      lines.join("") + length.more_line(differences.size, indent: "    ")
    }
    :skipped => "    skipped\n"
    :rolled_back(refusal) => "    rolled back: {refusal}\n"
  }
}

// Lists the dependents that are run again, or those that aren't.
fn section(preview: Preview, heading: Str, is_run_again: Bool, length: Length) -> Text {
  var count = 0, lines = ""
  for (dependent, cause) in preview.dependents {
    if preview.runs_again(dependent.id) != is_run_again { continue }
    count += 1
    if length.shown(count) < count { continue }
    lines.add("  {dependent.headline}    read {cause.key} from #{cause.writer}\n")
    if preview.redo is some(redo) { lines.add(lines_of(redo.fates[dependent.id], length)) }
  }

  "\nDependent transactions, which {heading}: {count}\n{lines}{length.more_line(count)}"
}

// Returns all of a preview but its last line.
fn findings(preview: Preview, length: Length) -> Text {
  var text = "To undo: {preview.bad.headline}"
  if preview.redo is not none {
    text.add(section(preview, "would be run again", is_run_again: true, length))
  }

  text.add(section(preview, "would have to be entered again", is_run_again: false, length))

  text.add(
    "\nLater transactions that overwrote a tainted record, and stay: {preview.survivors.size}\n"
  )
  for (survivor, keys) in preview.survivors[..length.shown(preview.survivors.size)] {
    text.add("  {survivor.headline}    overwrote {keys.join(", ")}\n")
  }

  text.add(length.more_line(preview.survivors.size))

  text.add("\nRecords that would change: {preview.changes.size}\n")
  for at in 0..length.shown(preview.changes.size) {
    (key, change) = (preview.changes.key_at(at), preview.changes.value_at(at))
    text.add("  {key}: {change.from} -> {change.to}\n")
  }

  text.add(length.more_line(preview.changes.size))
  text
}

// Returns the code that confirms a preview. It's a hash of all that the full preview shows, so a
// new transaction changes the code exactly when it changes that, even where --brief leaves it out.
pub fn code_of(preview: Preview) -> Text {
  // With 64 bits, a changed preview won't keep its code by chance.
  claim result.size == 16

  codec.hex(sha256.sha256(findings(preview, :full))[..8])
}

pub fn preview_text(preview: Preview, plan: Plan, length: Length) -> Text {
  confirmation = "{command(preview.bad.id, plan, length)} --confirm {code_of(preview)}"
  var text = findings(preview, length)
  text.add("\nNothing has changed yet. To go ahead: {confirmation}\n")
  text
}

// Each of the lines once, in order and indented.
spec fn listing(lines: [Text]) -> [u8] { lines.flat_map(line => "  {line}".bytes) }

pub fn work_to_enter_again(headlines: [Text], length: Length) -> Text {
  claim result
    == "Transactions to enter again: {headlines.size}\n"
      + if length is :brief(most) and most < headlines.size {
        listing(headlines[..most]) + "  ... and {headlines.size - most} more\n"
      } else {
        listing(headlines)
      }

  var text = "Transactions to enter again: {headlines.size}\n"
  for line in headlines[..length.shown(headlines.size)] { text.add("  {line}") }
  text.add(length.more_line(headlines.size))
  text
}

pub fn rerun_count(count: Int) -> Text { "Transactions run again: {count}\n" }

// Returns the second line of a redo's receipt. A plain undo has no such line.
fn rerun_line(done: Preview) -> Text {
  if done.redo is some(redo) { rerun_count(redo.reruns.size) } else { "" }
}

pub fn receipt(id: Int, bad_id: Int, done: Preview, length: Length) -> Text {
  claim result
    == "committed #{id}, which undoes #{bad_id}\n"
      + rerun_line(done)
      + work_to_enter_again(done.to_enter_again().map(each => each.headline), length)

  work = work_to_enter_again(done.to_enter_again().map(each => each.headline), length)
  "committed #{id}, which undoes #{bad_id}\n{rerun_line(done)}{work}"
}
