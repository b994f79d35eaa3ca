// The command line of `retract`, a store that can undo one old transaction.
import cli
import io
import scan
import system
import ./commands
import ./execute
import ./inspect
import ./outbox
import ./preview
import ./store { Place }
import ./undo_report
import ./verify

// Receipts leave in just these two ways, whose callers claim that the commit comes first.
claim never uses io.write_stdout except [commands.finish, outbox.print_all]
claim never uses outbox.post except [commands.run_lines]

// A path only leads to the store's folder, or to a load's input. The store's files are read and
// changed through the open folder, so no command can reach a store that has taken its name.
claim never uses files except [
  store.open_folder,
  store.is_at,
  io.make_folders,
  io.reader_or_stdin,
  io.Reader.read_all,
  io.Folder.lock,
  io.Folder.exists,
  io.Folder.list_names,
  io.Folder.read,
  io.Folder.open,
  io.Folder.open_to_write,
  io.Folder.open_appender,
  io.Folder.save,
  io.Folder.rename,
  io.Folder.sync,
  io.File.lock,
  io.File.size,
  io.File.read_exact,
  io.Appender.cut_to,
  io.Appender.add,
  io.Appender.sync,
]

// A store that logs what each transaction reads and writes, and can undo an old one.
data Options { store: cli.File, command: Command }

type Command =
  | init(Layout)  // create a store
  | run(script: Text, Signature)  // run one transaction, such as "set a = it + 1; get a"
  | load(file: cli.FileOrDash, Signature)  // run each line of a file as a transaction
  | list(pattern: Text?)  // print the current records, or those that match
  | log(from: Int?)  // print a line for each transaction, or for those from a number on
  | show(id: Int)  // print what a transaction read and wrote
  | history(key: Text)  // print the transactions that read or wrote a key
  | undo(id: Int, UndoOptions)  // preview the undoing of a transaction, or confirm it
  | verify  // check every file, and compare the records with a replay

data Layout {
  segment_size: store.SegmentSize = 1_048_576,  // seal a segment once it has this many bytes
}

data Signature {
  author: Author?,  // who to ask, if this work has to be entered again
}

data UndoOptions {
  redo: Bool,       // run the dependent transactions again, each in its original place
  skip: Ids?,       // with --redo, omit these dependents
  brief: Count?,    // give each count in full, but only the first N entries of each list
  confirm: Text?,   // go ahead, with the code that the preview gave
  author: Author?,  // who is undoing it
} where redo or skip is none, "--skip needs --redo"

fn UndoOptions.plan(self) -> preview.Plan {
  if @redo { :redo(@skip?.all else Set()) } else { :omit }
}

fn UndoOptions.length(self) -> undo_report.Length {
  if @brief is some(count) { :brief(count.value) } else { :full }
}

// A number that's only digits. A plain integer option would also take a sign.
type Count { value: u64 }

Count is Shown {
  fn text(self) -> Text { "{@value}" }
}

Count is FromText {
  misfit = "has to be a number that's written in digits and fits in 64 bits"

  fn read(text: Str) -> Count? { Count { value: try text.to_u64() } }
}

// Transactions' numbers, with commas between them.
type Ids { all: Set<Int> }

Ids is Shown {
  fn text(self) -> Text { @all.map(id => "{id}").join(",") }
}

Ids is FromText {
  misfit = "has to be numbers with commas between them"

  fn read(text: Str) -> Ids? {
    var all = Set<Int>()
    for digits in text.split(',') { all.add(try digits.parse_digits(10)) }
    Ids { all }
  }
}

type Author = Text
  where it.char_list().all(c => not c.is_unsafe_to_print()), "can't have a control character"

Options is cli.Cli { store as "STORE", command as "COMMAND" }
Layout is cli.Cli { segment_size as "--segment-size BYTES" }

UndoOptions is cli.Cli {
  skip as "--skip IDS", brief as "--brief N", confirm as "--confirm CODE", author as "--by NAME"
}

Signature is cli.Cli { author as "--by NAME" }

// The request was understood, and the store says no.
const refused: u8 = 1

// The request wasn't understood.
const invalid: u8 = 2

// A file couldn't be read or written, or is damaged.
const broken: u8 = 3

fn perform(take place: Place, command: Command) {
  match command {
    :init(layout) => store.create(place, layout.segment_size)
    :run(source, signature) => commands.run(place, source, signature.author)
    :load(file, signature) => {
      commands.load(place, io.reader_or_stdin(file.path()).read_all(), signature.author)
    }
    :list(pattern) => inspect.list(place, pattern else "*")
    :log(from) => inspect.log(place, from else 1)
    :show(id) => inspect.show(place, id)
    :history(key) => inspect.history(place, key)
    :undo(id, options) => {
      (plan, length) = (options.plan(), options.length())
      match options.confirm {
        none => inspect.preview_undo(place, id, plan, length)
        some(code) => commands.confirm(place, id, plan, length, code, options.author)
      }
    }
    :verify => verify.verify(place)
  }
}

fn complain(exit_code: u8, message: Str) -> u8 {
  io.report(exit_code, "retract: {system.unquoted_line(message)}")
}

fn main() -> u8 {
  options = cli.read<Options>("retract", reject_repeats: true) catch e { return cli.report(e) }
  perform(Place.of(options.store.path()), options.command) catch e {
    return match e {
      scan.ParseError(error) => complain(invalid, "{error}")
      execute.Refusal(refusal) => complain(refused, "rolled back: {refusal}")
      commands.BadLine(:not_utf8) => complain(invalid, "the file isn't UTF-8, so nothing was run")
      commands.BadLine(:malformed(line, error)) => {
        complain(invalid, "line {line}, column {error.column}: {error.message}; nothing was run")
      }
      commands.BadLine(:refused(line, refusal)) => {
        complain(refused, "line {line} was rolled back, and no later one was run: {refusal}")
      }
      commands.OutputLost(lost) => {
        complain(broken, "output was lost, but all up to #{lost.last_id} is committed")
      }
      preview.Obstacle(obstacle) => complain(refused, "{obstacle}")
      preview.NotDependents(strays) => complain(refused, "{strays}")
      store.Problem(:not_a_store) => complain(invalid, "there's no store here; make one with init")
      store.Problem(:already_a_store) => complain(refused, "there's already a store here")
      store.Problem(:no_transaction(id)) => complain(refused, "there's no transaction #{id}")
      store.Problem(:damaged(file, detail)) => complain(broken, "{file} is damaged: {detail}")
      verify.Mismatch(:transaction(id)) => complain(broken, "#{id} runs differently in a replay")
      verify.Mismatch(:rerun(id, by)) => complain(broken, "#{by} can't have run #{id} again")
      verify.Mismatch(:records) => complain(broken, "the records differ from those of a replay")
      io.Error(error) => complain(broken, error.unquoted())
    }
  }

  0
}
