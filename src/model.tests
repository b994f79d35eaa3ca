// Compares the whole program with a model that's written from the spec's words. The model keeps no
// log and no compensation. It has a list of transactions, drops some, and runs the rest again.
import random
import server/scenarios { read_file_bytes, run_command }
import ./helpers { output_of }
import ./main

// The keys that a history uses, in order, and the prefixes of its patterns.
data World { keys: List<Text>, prefixes: List<Text> }

// The keys overlap in every way: `p` is also a prefix of the next two, and `q` is outside it.
const small_world = World { keys: ["p", "p.a", "p.b", "q"], prefixes: ["p.", "p", ""] }

// These keys are so long that an index block only holds four, and each pattern spans two or more.
const wide_world = World {
  keys: List.filled_by(36, n => "{["a", "b", "c"][n / 12]}{n % 12 / 6}.{n % 6}{"_".repeat(1020)}"),
  prefixes: ["a", "a1.", "b0.", "b1.", "c1."],
}

fn World.keys_under(self, prefix: Str) -> List<Text> {
  @keys.filter(key => key.starts_with(prefix))
}

type Cell = absent | number(Int) | text(Small)
type Small = Int where 0 <= it < 3

fn Cell.source(self) -> Text {
  match self {
    :absent => "absent"
    :number(number) => "{number}"
    :text(number) => "\"t{number}\""
  }
}

type Verb =
  // These name keys.
  | put
  | label
  | remove
  | look
  | assign
  | bump
  | derive
  | compare
  // These have a pattern.
  | survey
  | total
  | tally
  | raise
  | fill
  | clear
  | limit

// A statement. Its numbers choose among a world's keys and prefixes.
data Operation { verb: Verb, key: u8, other: u8, number: Small }

fn World.operands(self, operation: Operation) -> (Text, Text, Text) {
  (key, other) = (Int(operation.key), Int(operation.other))
  (@keys[key % @keys.size], @keys[other % @keys.size], @prefixes[other % @prefixes.size])
}

fn World.source(self, operation: Operation) -> Text {
  (key, other, prefix) = @operands(operation)
  number = operation.number
  match operation.verb {
    :put => "set {key} = {number}"
    :label => "set {key} = {Cell.text(number).source()}"
    :remove => "delete {key}"
    :look => "get {key}"
    :assign => "set {key} = {other}"
    :bump => "set {key} = it + 1"
    :derive => "set {key} = sum({other}) + count({key}) + 10"
    :compare => "check {key} != {other}"
    :survey => "get {prefix}*"
    :total => "set {key} = sum({prefix}*)"
    :tally => "set {key} = count({prefix}*)"
    :raise => "set {prefix}* = it + 100"
    :fill => "set {prefix}* = {key}"
    :clear => "delete {prefix}*"
    :limit => "check {number} <= count({prefix}*)"
  }
}

type Operations = List<Operation> where 1 <= it.size <= 3

data Work { id: Int, operations: Operations }

// A transaction's read or write of a key, and who had written that key last.
data Access { id: Int, key: Text, writer: Int }

data RolledBack {}

// What running some transactions from an empty store gives.
data Replay {
  world: World,
  id: Int = 0,                            // The transaction that's running.
  printed: Text = "",                     // What that one has printed.
  cells: Map<Text, (Cell, Int)> = Map(),  // Each comes with its writer.
  reads: List<Access> = [],
  writes: List<Access> = [],
  written: Map<(Int, Text), Cell> = Map(),  // What each transaction left in each key.
}

fn Replay.cell(self, key: Str) -> Cell { @cells.get(key)?.0 else :absent }

fn Replay.access(self, key: Str) -> Access {
  Access { id: @id, key, writer: @cells.get(key)?.1 else 0 }
}

fn Replay.read(edit self, key: Str) -> Cell {
  @reads.push(@access(key))
  @cell(key)
}

fn Replay.write(edit self, key: Str, cell: Cell) {
  @writes.push(@access(key))
  @cells[key] = (cell, @id)
  @written[(@id, key)] = cell
}

// Reads all of the keys, and returns those that have a record.
fn Replay.found(edit self, keys: [Text]) -> List<Text> {
  keys.filter(key => @read(key) is not :absent)
}

fn Replay.existing(edit self, key: Str) -> Cell {
  cell = @read(key)
  if cell is :absent { fail RolledBack {} }
  cell
}

fn Replay.number(edit self, key: Str) -> Int {
  :number(number) = @read(key) else fail RolledBack {}
  number
}

fn Replay.sum(edit self, keys: [Text]) -> Int {
  var total = 0
  for key in @found(keys) { total += @number(key) }
  total
}

fn Replay.lines(self, keys: [Text]) -> Text {
  present = keys.filter(key => @cell(key) is not :absent)
  present.map(key => "{key} = {@cell(key).source()}\n").join("")
}

fn Replay.perform(edit self, operation: Operation) {
  (key, other, prefix) = @world.operands(operation)
  group = @world.keys_under(prefix)
  match operation.verb {
    :put => @write(key, :number(operation.number))
    :label => @write(key, :text(operation.number))
    :remove => @write(key, :absent)
    :look => @printed.add(if @read(key) is :absent { "{key} is absent\n" } else { @lines([key]) })
    :assign => @write(key, @existing(other))
    :bump => @write(key, :number(@number(key) + 1))
    :derive => @write(key, :number(@sum([other]) + @found([key]).size + 10))
    :compare => if @existing(key) == @existing(other) { fail RolledBack {} }
    :survey => @printed.add(@lines(@found(group)))
    :total => @write(key, :number(@sum(group)))
    :tally => @write(key, :number(@found(group).size))
    :raise => for each in @found(group) { @write(each, :number(@number(each) + 100)) }
    :fill => for (each, cell) in @found(group).map(each => (copy each, @existing(key))) {
      @write(each, cell)
    }
    :clear => for each in @found(group) { @write(each, :absent) }
    :limit => if @found(group).size < operation.number { fail RolledBack {} }
  }
}

fn Replay.run(edit self, work: Work) {
  (@id, @printed) = (work.id, "")
  for operation in work.operations { @perform(operation) }
}

fn replay(world: World, history: [Work]) -> Replay {
  var state = Replay { world }
  for work in history {
    state.run(work) catch RolledBack {} { panic("#{work.id} survived, but fails in a replay") }
  }

  state
}

// Returns the transactions that roll back, if each is omitted and the rest carry on.
fn rollbacks_in(world: World, history: [Work]) -> List<Int> {
  var state = Replay { world }, ids = List<Int>()
  for work in history {
    cells = copy state.cells
    state.run(work) catch RolledBack {} {
      state.cells = cells
      ids.push(work.id)
    }
  }

  ids
}

// An undo. It's a redo if it has a list to skip, which may be empty.
data Request { bad: Int, skipped: List<Int>? = none }

fn Request.command(self) -> Text {
  skipped = @skipped else return "undo {@bad}"
  if skipped.is_empty() { return "undo {@bad} --redo" }
  "undo {@bad} --redo --skip {skipped.map(id => "{id}").join(",")}"
}

// What a preview has to show.
data Forecast {
  dependents: List<Int> = [],  // Those to enter again.
  reruns: List<(Int, List<Text>)> = [],  // The other dependents, with their writes that differ.
  causes: List<Access> = [],  // Every tainted read. A preview names one for each dependent.
  survivors: List<(Int, List<Text>)> = [],
  changes: List<Text> = [],
}

fn differences(before: Replay, after: Replay, id: Int) -> List<Text> {
  before.world.keys.filter_map(key => {
    from = before.written.get((id, key))?.source() else "unwritten"
    to = after.written.get((id, key))?.source() else "unwritten"
    if from == to { none } else { "{key}: {from} -> {to}" }
  })
}

fn forecast(world: World, history: [Work], request: Request) -> Forecast {
  bad = request.bad
  before = replay(world, history)
  var expected = Forecast {}, tainted = Set.of([bad])
  for Work { id, .. } in history {
    if id <= bad { continue }
    causes = before.reads.filter(access => access.id == id and tainted.has(access.writer))
    overwritten = before.writes.filter(access => access.id == id and tainted.has(access.writer))
    if not causes.is_empty() {
      tainted.add(id)
      expected.dependents.push(id)
      expected.causes.append(causes)
    } else if not overwritten.is_empty() {
      expected.survivors.push((id, overwritten.map(access => access.key).sorted()))
    }
  }

  if request.skipped is some(skipped) {
    rest = history.filter(work => work.id != bad and not skipped.has(work.id))
    expected.dependents = (skipped + rollbacks_in(world, rest)).sorted()
  }

  live = history.filter(work => work.id != bad and not expected.dependents.has(work.id))
  after = replay(world, live)
  for Work { id, .. } in live {
    if tainted.has(id) { expected.reruns.push((id, differences(before, after, id))) }
  }

  for key in world.keys {
    (from, to) = (before.cell(key), after.cell(key))
    if from != to {
      expected.changes.push("{key}: {from.source()} -> {to.source()}")
    }
  }

  expected
}

fn code_in(preview: Str) -> Text { preview.words().last() else panic("there's no code") }

// Returns the numbers of the transactions that a confirmation lists.
fn listed_in(receipt: Str) -> List<Int> {
  receipt.lines().filter_map(line => (try line.strip_prefix("  #")).cut(' ').0.to_int())
}

// Returns the lines of a preview's section, whose heading has to end with `count`.
fn section_of(preview: Str, number: Int, count: Int) -> List<Text> {
  lines = preview.split_text("\n\n").list()[number].lines()
  expect lines[0].ends_with(": {count}")
  lines[1..].map(line => copy line.trim())
}

fn Forecast.is_cause(self, id: Int, line: Str) -> Bool {
  @causes.any(cause => cause.id == id and line == "read {cause.key} from #{cause.writer}")
}

fn Forecast.rerun_ids(self) -> List<Int> { @reruns.map(((id, _)) => id) }

fn check_reruns(preview: Str, expected: Forecast) {
  lines = section_of(preview, 1, expected.reruns.size)
  var at = 0
  for (id, changed) in expected.reruns {
    expect expected.is_cause(id, lines[at + 1]) and lines[at + 2..][..changed.size] == changed
    at += 2 + changed.size
  }

  expect at == lines.size
}

fn check_preview(preview: Str, request: Request, expected: Forecast) {
  expect preview.starts_with("To undo: #{request.bad} ")
  expect preview.ends_with(": {request.command()} --confirm {code_in(preview)}\n")
  expect listed_in(preview)
    == expected.rerun_ids() + expected.dependents + expected.survivors.map(((id, _)) => id)

  // A redo has one more section, and one more line for each dependent to enter again.
  extra = if request.skipped is none { 0 } else { 1 }
  if request.skipped is not none { check_reruns(preview, expected) }

  dependent_lines = section_of(preview, 1 + extra, expected.dependents.size)
  for at, id in expected.dependents {
    lines = dependent_lines[(2 + extra) * at..]
    expect expected.is_cause(id, lines[1])
    if request.skipped is some(skipped) {
      expect if skipped.has(id) {
        lines[2] == "skipped"
      } else {
        lines[2].starts_with("rolled back: ")
      }
    }
  }

  survivor_lines = section_of(preview, 2 + extra, expected.survivors.size)
  for at, (_, overwritten) in expected.survivors {
    named = survivor_lines[2 * at + 1].trim_prefix("overwrote ").split_text(", ")
    expect named.map(key => copy key).sorted() == overwritten
  }

  expect section_of(preview, 3 + extra, expected.changes.size) == expected.changes
}

// Keeps the first `most` entries, and says how many others there are.
fn first_of(entries: [Text], most: Int, indent: Str) -> Text {
  if entries.size <= most { return entries.join("") }
  entries[..most].join("") + "{indent}... and {entries.size - most} more\n"
}

// Shortens a heading's list, as --brief has to. An entry has the lines that are further in below
// it.
fn shortened_list(section: Str, most: Int) -> Text {
  lines = section.lines().map(line => "{line}\n")
  var entries = List<List<Text>>()
  for line in lines[1..] {
    if line.starts_with("    ") {
      entries[entries.size - 1].push(line)
    } else {
      entries.push([line])
    }
  }

  // A rerun's writes come after its headline and its read.
  texts = entries.map(entry => if lines[0].contains("would be run again") {
    entry[..2].join("") + first_of(entry[2..], most, "    ")
  } else {
    entry.join("")
  })

  lines[0] + first_of(texts, most, "  ")
}

// Returns what --brief has to make of a full preview.
fn shortened(preview: Str, most: Int) -> Text {
  (body, last_line) = preview.trim_end().cut_last('\n')
  sections = body.trim_end().split_text("\n\n").map(section => shortened_list(section, most))
  ending = (last_line else panic("it's one line")).replace("--confirm", "--brief {most} --confirm")
  "{sections.join("\n")}\n{ending}\n"
}

// The model, beside a real store that has had the same commands.
type Pair { world: World, history: List<Work> = [], next_id: Int = 1 }

// Runs transactions in the model, up to one that's rolled back. Returns the exit code and the
// output that the program owes for them.
fn Pair.accept(edit self, batch: [Operations]) -> (Int, Text) {
  var state = replay(@world, @history), receipts = ""
  for operations in batch {
    work = Work { id: @next_id, operations }
    state.run(work) catch RolledBack {} { return (1, receipts) }
    receipts.add("{state.printed}committed #{@next_id}\n")
    @history.push(work)
    @next_id += 1
  }

  (0, receipts)
}

fn Pair.script(self, operations: Operations) -> Text {
  operations.map(operation => @world.source(operation)).join("; ")
}

fn Pair.run(edit self, operations: Operations) {
  result = run_command("db run '{@script(operations)}'")
  expect (result.exit_code, result.stdout) == @accept([operations])
}

fn Pair.load(edit self, batch: [Operations]) {
  result = run_command("db load -", input: batch.map(each => @script(each)).join("\n"))
  expect (result.exit_code, result.stdout) == @accept(batch)
}

// Returns the program's preview, which has to agree with the model's, and the model's.
fn Pair.preview(self, request: Request) -> (Text, Forecast) {
  (preview, expected) = (output_of(request.command()), forecast(@world, @history, request))
  check_preview(preview, request, expected)
  (preview, expected)
}

// This chooses a request. `bad` picks a live transaction, and a redo's bits pick dependents to
// skip. With `brief`, the undo is also previewed at that length, and confirmed at it.
data Choice { bad: u8, redo: u8?, brief: Small? = none }

fn Pair.request(self, choice: Choice) -> Request {
  plain = Request { bad: @history[Int(choice.bad) % @history.size].id }
  bits = choice.redo else return plain
  dependents = forecast(@world, @history, plain).dependents
  Request { ..plain, skipped: dependents.filter(id => ((Int(bits) >> (id % 8)) & 1) == 1) }
}

// Previews an undo, lets `meanwhile` run, and then confirms it.
fn Pair.undo(edit self, choice: Choice, meanwhile: Operations?) {
  if @history.is_empty() { return }
  request = @request(choice)
  (seen, expected) = @preview(request)
  option = if choice.brief is some(most) { "--brief {most}" } else { "" }
  if choice.brief is some(most) {
    expect output_of("{request.command()} {option}") == shortened(seen, most)
  }

  var is_stale = false
  if meanwhile is some(operations) {
    @run(operations)
    (preview, expected_now) = @preview(request)
    is_stale = expected_now != expected
    expect is_stale == (preview != seen)
  }

  result = run_command("db {request.command()} {option} --confirm {code_in(seen)}")
  expect result.exit_code == if is_stale { 1 } else { 0 }
  if is_stale {
    // Whoever follows the advice sees the very undo that they asked for.
    advised = result.stderr.cut_text("; see ").1?.trim_suffix(" again\n") else panic("no advice")
    expect output_of(advised) == output_of("{request.command()} {option}")
    return
  }

  shown = output_of("show {@next_id}")
  expect listed_in(shown) == expected.rerun_ids() + expected.dependents
  if choice.brief is some(most) {
    // `show` ends with the whole list.
    heading = "Transactions to enter again: {expected.dependents.size}\n"
    listed = shown.cut_text(heading).1 else panic("there's no list")
    expect result.stdout.ends_with(shortened_list(heading + listed, most))
  } else {
    expect listed_in(result.stdout) == expected.dependents
  }

  @history.retain(work => work.id != request.bad and not expected.dependents.has(work.id))
  @next_id += 1
}

type Batch = List<Operations> where it.size <= 48
type Step = run(Operations) | load(Batch) | undo(Choice) | undo_after(Choice, Operations)
type Steps = List<Step> where it.size <= 16

fn Pair.take(edit self, step: Step) {
  match step {
    :run(operations) => @run(operations)
    :load(batch) => @load(batch)
    :undo(choice) => @undo(choice, none)
    :undo_after(choice, operations) => @undo(choice, operations)
  }

  expect output_of("list") == replay(@world, @history).lines(@world.keys)
}

fn compare(world: World, segment_size: Int, steps: [Step]) {
  _ = output_of("init --segment-size {segment_size}")
  var pair = Pair { world }
  for step in steps { pair.take(step) }
  expect output_of("verify").starts_with("ok: ")
}

const segment_sizes = [1, 400, 1_000_000]

test "the store agrees with a replay after every step" (steps: Steps, size: Small) with scenarios {
  scenarios.run(main.main, autostart: false, () => compare(small_world, segment_sizes[size], steps))
}

// Blind writes are the commonest, or most transactions would be rolled back or tainted.
fn random_operations(edit rng: random.Rng) -> Operations {
  List.filled_by(1 + rng.below(2), _ => Operation {
    verb: if rng.below(4) == 0 { :put } else { Verb.all[rng.below(Verb.all.size)] },
    key: u8(rng.below(256)),
    other: u8(rng.below(256)),
    number: rng.below(3),
  })
}

// Generated lists are mostly short. These histories are long enough for undos to overlap. They
// start with a load that gives each key a record.
fn long_history(world: World, seed: u32, has_redos: Bool) -> List<Step> {
  first = List.filled_by(world.keys.size, key => {
    operations: Operations = [Operation { verb: :put, key: u8(key), other: 0, number: 1 }]
    operations
  })

  var rng = random.new(seed), steps: List<Step> = [:load(first)]
  for at in 0..36 {
    var choice = Choice { bad: u8(rng.below(256)), redo: none }
    if has_redos and rng.below(4) > 0 {
      choice.redo = if rng.below(2) == 0 { 0 } else { u8(rng.below(256) & rng.below(256)) }
    }

    if rng.below(2) == 0 { choice.brief = rng.below(3) }

    steps.push(match rng.below(if at < 8 { 4 } else { 8 }) {
      0..=1 => :run(random_operations(edit rng))
      2..=3 => :load(List.filled_by(4, _ => random_operations(edit rng)))
      4..=5 => :undo(choice)
      else => :undo_after(choice, random_operations(edit rng))
    })
  }

  steps
}

test "the store agrees with a replay through many undos" (seed: u32, size: Small) with scenarios {
  set_time_limit(120s)
  scenarios.run(main.main, autostart: false, () => {
    compare(small_world, segment_sizes[size], long_history(small_world, seed, has_redos: false))
  })
}

test "the store agrees with a replay through a mix of undos and redos" (seed: u32, size: Small)
    with scenarios {
  set_time_limit(120s)
  scenarios.run(main.main, autostart: false, () => {
    compare(small_world, segment_sizes[size], long_history(small_world, seed, has_redos: true))
  })
}

test "the store agrees with a replay when its indexes have many blocks" (seed: u32, has_redos: Bool)
    with scenarios {
  set_time_limit(120s)
  scenarios.run(main.main, autostart: false, () => {
    compare(wide_world, 50_000, long_history(wide_world, seed, has_redos))
    expect read_file_bytes("db/000000000001.index") is some(index) and index.size > 6 * 4096
  })
}
