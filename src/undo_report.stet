// The wording of an undo: its preview, the code that confirms that, and its receipt.
import codec
import sha256
import ./preview { Mention, Plan, Preview }
import ./records { Value }
import ./redo { Difference, Fate }

// How much of each list an undo prints: all of it, or at most this many entries.
pub type Length = full | brief(u64)

// Returns what asks for this length on a command line.
pub fn Length.option(self) -> Text {
  if self is :brief(most) { " --brief {most}" } else { "" }
}

// Adds as many of a list's `count` entries as `length` allows, and says how many others there are.
// `add_entry` is given an entry's position, so those that are left out are never worded.
fn add_list(
  edit text: Text,
  count: Size,
  length: Length,
  indent: Str = "  ",
  add_entry: fn(edit Text, Int),
) {
  shown = if length is :brief(most) and most < u64(count) { Int(most) } else { count }
  for at in 0..shown { add_entry(edit text, at) }
  if shown < count { text.add("{indent}... and {count - shown} more\n") }
}

// Returns what follows `undo ID` on a command line.
fn options_of(plan: Plan) -> Text {
  match plan {
    :omit => ""
    :redo(skipped) if skipped.is_empty() => " --redo"
    :redo(skipped) => " --redo --skip {skipped.keys().sorted().map(id => "{id}").join(",")}"
  }
}

// Returns the command that previews an undo.
pub fn command(bad_id: Int, plan: Plan, length: Length) -> Text {
  "undo {bad_id}{options_of(plan)}{length.option()}"
}

fn side_of(write: Value?) -> Text {
  if write is some(value) { "{value}" } else { "unwritten" }
}

fn add_fate(edit text: Text, fate: Fate, length: Length) {
  match fate {
    :run_again(differences) => {
      add_list(edit text, differences.size, length, indent: "    ", (edit list, at) => {
        Difference { key, from, to } = differences[at]
        list.add("    {key}: {side_of(from)} -> {side_of(to)}\n")
      })
    }
    :skipped => text.add("    skipped\n")
    :rolled_back(refusal) => text.add("    rolled back: {refusal}\n")
  }
}

// Lists the dependents that are run again, or those that aren't.
fn add_dependents(edit text: Text, preview: Preview, are_run_again: Bool, length: Length) {
  var positions = List<Int>()
  for at, (dependent, _) in preview.dependents {
    if preview.runs_again(dependent.id) == are_run_again { positions.push(at) }
  }

  outcome = if are_run_again { "would be run again" } else { "would have to be entered again" }
  text.add("\nDependent transactions, which {outcome}: {positions.size}\n")
  add_list(edit text, positions.size, length, (edit list, at) => {
    (dependent, cause) = preview.dependents[positions[at]]
    list.add("  {dependent.headline}    read {cause.key} from #{cause.writer}\n")
    if preview.redo is some(redo) { add_fate(edit list, redo.fates[dependent.id], length) }
  })
}

// Returns all of a preview but its last line.
fn findings(preview: Preview, length: Length) -> Text {
  Preview { bad, survivors, changes, .. } = preview
  var text = "To undo: {bad.headline}"
  if preview.redo is not none {
    add_dependents(edit text, preview, are_run_again: true, length)
  }

  add_dependents(edit text, preview, are_run_again: false, length)

  text.add("\nLater transactions that overwrote a tainted record, and stay: {survivors.size}\n")
  add_list(edit text, survivors.size, length, (edit list, at) => {
    (survivor, keys) = survivors[at]
    list.add("  {survivor.headline}    overwrote {keys.join(", ")}\n")
  })

  text.add("\nRecords that would change: {changes.size}\n")
  add_list(edit text, changes.size, length, (edit list, at) => {
    change = changes.value_at(at)
    list.add("  {changes.key_at(at)}: {change.from} -> {change.to}\n")
  })

  text
}

// Returns the code that confirms a preview. It's a hash of all that the full preview shows, so a
// new transaction changes the code exactly when it changes that, even where --brief leaves it out.
pub fn code_of(preview: Preview) -> Text {
  // With 64 bits, a changed preview won't keep its code by chance.
  claim result.size == 16

  codec.hex(sha256.sha256(findings(preview, :full))[..8])
}

pub fn preview_text(preview: Preview, plan: Plan, length: Length) -> Text {
  confirmation = "{command(preview.bad.id, plan, length)} --confirm {code_of(preview)}"
  var text = findings(preview, length)
  text.add("\nNothing has changed yet. To go ahead: {confirmation}\n")
  text
}

// Each of the lines once, in order and indented.
spec fn listing(lines: [Text]) -> [u8] { lines.flat_map(line => "  {line}".bytes) }

pub fn work_to_enter_again(headlines: [Text], length: Length) -> Text {
  claim result
    == "Transactions to enter again: {headlines.size}\n"
      + if length is :brief(most) and most < headlines.size {
        listing(headlines[..most]) + "  ... and {headlines.size - most} more\n"
      } else {
        listing(headlines)
      }

  var text = "Transactions to enter again: {headlines.size}\n"
  add_list(edit text, headlines.size, length, (edit list, at) => list.add("  {headlines[at]}"))
  text
}

pub fn rerun_count(count: Int) -> Text { "Transactions run again: {count}\n" }

// Returns the second line of a redo's receipt. A plain undo has no such line.
fn rerun_line(done: Preview) -> Text {
  if done.redo is some(redo) { rerun_count(redo.reruns.size) } else { "" }
}

// `omitted` is `done.to_enter_again()`, which the caller has already copied.
pub fn receipt(id: Int, bad_id: Int, done: Preview, omitted: [Mention], length: Length) -> Text {
  claim result
    == "committed #{id}, which undoes #{bad_id}\n"
      + rerun_line(done)
      + work_to_enter_again(omitted.map(each => each.headline), length)

  work = work_to_enter_again(omitted.map(each => each.headline), length)
  "committed #{id}, which undoes #{bad_id}\n{rerun_line(done)}{work}"
}
