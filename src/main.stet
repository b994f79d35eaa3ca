// The command line of `retract`, a store that can undo one old transaction.
import cli
import io
import scan
import system
import ./execute
import ./records { Target }
import ./report
import ./script
import ./selection { Selection }
import ./store { Writer }

// A store that logs what each transaction reads and writes, and can undo an old one.
data Options { store: cli.File, command: Command }

type Command =
  | init                          // create a store
  | run(script: Text, Signature)  // run one transaction, such as "set a = it + 1; get a"
  | list(pattern: Text?)          // print the current records, or those that match

data Signature {
  author: Author?,  // who to ask, if this work has to be entered again
}

type Author = Text
  where it.char_list().all(c => not c.is_unsafe_to_print()), "can't have a control character"

Options is cli.Cli { store as "STORE", command as "COMMAND" }
Signature is cli.Cli { author as "--by NAME" }

// The request was understood, and the store says no.
const refused: u8 = 1

// The request wasn't understood.
const invalid: u8 = 2

// A file couldn't be read or written, or is damaged.
const broken: u8 = 3

fn run(folder: Path, source: Str, author: Text?) {
  parsed = script.parse(source)
  var targets = Set<Target>()
  parsed.add_reads(edit targets)

  var writer = Writer.open(folder)
  outcome = execute.run(parsed, writer.store.records(Selection.of(targets.keys())))
  id = writer.add(author, :script(parsed.source), outcome.footprint)
  writer.commit()
  io.with_stdout(print => {
    for (key, value) in outcome.results { print(report.record(key, value)) }
    print("committed #{id}\n")
  })
}

fn list(folder: Path, pattern: Str) {
  selection = Selection.of([script.parse_target(pattern)])
  found = store.open(folder).records(selection)
  io.with_stdout(
    print => for entry in found.iter() { print(report.record(entry.key, entry.value)) }
  )
}

fn perform(folder: Path, command: Command) {
  match command {
    :init => store.create(folder)
    :run(source, signature) => run(folder, source, signature.author)
    :list(pattern) => list(folder, pattern else "*")
  }
}

fn complain(exit_code: u8, message: Str) -> u8 {
  io.report(exit_code, "retract: {system.unquoted_line(message)}")
}

fn main() -> u8 {
  options = cli.read<Options>("retract") catch e { return cli.report(e) }
  perform(options.store.path(), options.command) catch e {
    return match e {
      scan.ParseError(error) => complain(invalid, "{error}")
      execute.Refusal(refusal) => complain(refused, "rolled back: {refusal}")
      store.Problem(:not_a_store) => complain(invalid, "there's no store here; make one with init")
      store.Problem(:already_a_store) => complain(refused, "there's already a store here")
      store.Problem(:damaged(file, detail)) => complain(broken, "{file} is damaged: {detail}")
      io.Error(error) => complain(broken, error.unquoted())
    }
  }

  0
}
