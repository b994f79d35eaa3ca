// The commands that add transactions.
import io
import scan
import ./execute { Refusal }
import ./history { is_as_last_run }
import ./lookup
import ./outbox { Outbox }
import ./preview { Obstacle, Plan, Preview }
import ./records { Target, Value }
import ./report
import ./script
import ./selection { Selection }
import ./store { Place, Writer }
import ./transaction { Action, Footprint, Transaction, Undo }
import ./undo_report { Length, code_of }

// Why a file of transactions wasn't run to its end.
pub type BadLine =
  | not_utf8
  | malformed(line_number: Int, scan.ParseError)
  | refused(line_number: Int, Refusal)

// The work is done, so whoever sees this mustn't repeat it.
pub data OutputLost { last_id: Int }

// Makes a command's last commit. Its work is then done, even if the segment can't be sealed.
fn commit_last(edit writer: Writer) {
  claim if succeeds { Writer.commit returned _ }

  is_due_to_seal = writer.is_due_to_seal()
  writer.commit()
  if not is_due_to_seal { return }
  writer.seal() catch e {
    Log.line("retract: sealing a segment is left to the next write: {e}")
  }
}

// Commits the queued transaction, and only then prints its receipt.
fn finish(take writer: Writer, receipt: Str) {
  // Whoever reads the receipt may be waiting for the store, so that's let go first.
  claim before io.write_stdout(text) {
    text == receipt and Writer.commit returned _ and Writer.close returned _
  }

  claim if succeeds { io.write_stdout returned _ }

  commit_last(edit writer)
  last_id = writer.close()
  io.write_stdout(receipt) catch _ { fail OutputLost { last_id } }
}

// Whether this is all that the latest script read and wrote.
spec fn is_latest_footprint(footprint: Footprint) -> Bool {
  last execute.run(_, _) returned outcome and identical(footprint, outcome.footprint)
}

pub fn run(take place: Place, source: Str, author: Text?) {
  claim before Writer.add(_, _, _, footprint) { is_latest_footprint(footprint) }
  claim before io.write_stdout(_) {
    after Writer.add returned _ { Writer.commit returned _ }
  }

  parsed = script.parse(source)
  var targets = Set<Target>()
  parsed.add_reads(edit targets)

  var writer = Writer.open(place)
  outcome = execute.run(parsed, lookup.current_records(writer.store, Selection.of(targets.keys())))
  id = writer.add(author, :script(parsed.source), outcome.footprint)
  finish(writer, report.receipt(id, outcome.results))
}

fn is_transaction(line: Str) -> Bool { not line.is_blank() and not line.trim().starts_with("#") }

fn parse_line(line: Str, line_number: Int) -> script.Script {
  script.parse(line) catch error { fail BadLine.malformed(line_number, error) }
}

// Runs each line as a transaction, up to the first one that's refused.
pub fn load(take place: Place, input: [u8], author: Text?) {
  text = input.utf8() else fail BadLine.not_utf8
  lines = text.trim_prefix("\u{feff}").lines()  // Some editors start a file with this mark.

  // Each line is parsed again when it's run, since a parsed script is many times its size.
  var targets = Set<Target>()
  for index, line in lines {
    if is_transaction(line) { parse_line(line, index + 1).add_reads(edit targets) }
  }

  // The receipts have a task of their own, so the load never waits for whoever reads them.
  selection = Selection.of(targets.keys())
  (last_id, is_printed) = with Outbox = outbox.empty() {
    outbox.print_during(place, (take target) => run_lines(target, lines, selection, author))
  }

  if not is_printed { fail OutputLost { last_id } }
}

// Returns the number of the store's latest transaction.
fn run_lines(take place: Place, lines: [Str], selection: Selection, author: Text?) -> Int {
  claim before Writer.add(_, _, _, footprint) { is_latest_footprint(footprint) }

  // No receipt is posted while a transaction that has been queued is still waiting for its commit.
  claim before outbox.post(_) {
    after Writer.add returned _ { Writer.commit returned _ }
  }

  // It holds the lock throughout, so it mustn't wait for a reader.
  claim never uses Stdout

  var writer = Writer.open(place)
  var stored = lookup.current_records(writer.store, selection), receipts = ""
  for index, line in lines {
    if not is_transaction(line) { continue }
    if writer.is_due_to_seal() {
      writer.commit()
      outbox.post(replace(edit receipts, ""))
      writer.seal()
    }

    parsed = parse_line(line, index + 1)
    outcome = execute.run(parsed, stored) catch refusal {
      writer.commit()
      outbox.post(receipts)
      fail BadLine.refused(index + 1, refusal)
    }

    execute.apply(edit stored, outcome.footprint.writes)
    id = writer.add(author, :script(parsed.source), outcome.footprint)
    receipts.add(report.receipt(id, outcome.results))
  }

  commit_last(edit writer)
  outbox.post(receipts)
  writer.close()
}

// Appends the compensating transaction, if `code` is that of the preview as it stands now. The lock
// is held from the new preview to the commit, so nothing can come in between.
pub fn confirm(
  take place: Place,
  bad_id: Int,
  plan: Plan,
  length: Length,
  code: Str,
  author: Text?,
) {
  // At most one transaction is added. It writes just the changes of a preview that has this code.
  claim Writer.add.calls.size <= 1
  claim before Writer.add(_, _, _, footprint) {
    last Preview.of(_, previewed_id, previewed_plan) returned previewed
      and previewed_id == bad_id
      and identical(previewed_plan, plan)
      and code_of(previewed) == code
      and every key: Text { footprint.writes.get(key) == previewed.changes.get(key)?.to }
  }

  // It records the bad transaction and that preview's omitted dependents, which later undos leave
  // out.
  claim before Writer.add(_, _, action, _) {
    last Preview.of(_, _, _) returned previewed
      and action.as_undo() is some(undo)
      and undo.bad == bad_id
      and undo.omitted_dependents == previewed.to_enter_again().map(each => each.id)
  }

  // Every dependent is either run again or omitted, and never both. The reruns are the preview's.
  claim before Writer.add(_, _, action, _) {
    last Preview.of(_, _, _) returned previewed
      and action.as_undo() is some(undo)
      and (every id: Int { identical(action.rerun_of(id), previewed.rerun_of(id)) })
      and every id in previewed.dependent_ids() {
        undo.omitted_dependents.has(id) == (action.rerun_of(id) is none)
      }
  }

  // That preview is exact for the store that's being written, and so replay.stet's rules apply.
  claim before Writer.add(adding, _, action, footprint) {
    last Preview.of(_, _, _) returned previewed
      and every logged: List<Transaction>, history: List<Transaction> {
        if adding.store.holds(logged) and is_as_last_run(history, logged) {
          previewed.is_done_by(action, footprint)
            and (plan is :redo(_) or previewed.is_exact(history))
            and every corrected: List<Transaction> {
              if previewed.corrects(history, corrected) {
                previewed.is_exact_redo(history, corrected)
              }
            }
        }
      }
  }

  // It only succeeds once it has added that transaction, and printed its receipt of those
  // dependents.
  claim if succeeds { Writer.add called and io.write_stdout returned _ }
  claim before io.write_stdout(_) {
    after Writer.add returned _ { Writer.commit returned _ }
  }

  claim before io.write_stdout(text) {
    last Preview.of(_, _, _) returned previewed
      and last Writer.add(_, _, _, _) returned id
      and text == undo_report.receipt(id, bad_id, previewed, previewed.to_enter_again(), length)
  }

  var writer = Writer.open(place)
  current = Preview.of(writer.store, bad_id, plan)
  if code_of(current) != code {
    fail Obstacle.preview_changed(undo_report.command(bad_id, plan, length))
  }

  omitted = current.to_enter_again()
  undo = Undo { bad: bad_id, omitted_dependents: omitted.map(each => each.id) }
  action = if current.redo is some(redo) { Action.redo(undo, redo.reruns) } else { :undo(undo) }
  var writes = Map<Text, Value>()
  for key, change in current.changes {
    // Stating this keeps the search for the proof short.
    invariant every each: Text {
      writes.get(each) == if _rest.has(each) { none } else { current.changes.get(each)?.to }
    }

    writes[key] = change.to
  }

  id = writer.add(author, action, Footprint { writes })
  finish(writer, undo_report.receipt(id, bad_id, current, omitted, length))
}
