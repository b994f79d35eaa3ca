// Compares the whole program with a model that's written from the spec's words. The model keeps no
// log and no compensation. It has a list of transactions, drops some, and runs the rest again.
import random
import server/scenarios { run_command }
import ./main

// The keys overlap in every way: `p` is also a prefix of the next two, and `q` is outside it.
const keys: List<Text> = ["p", "p.a", "p.b", "q"]
const patterns: List<Text> = ["p.*", "p*", "*"]
const matched: List<List<Int>> = [[1, 2], [0, 1, 2], [0, 1, 2, 3]]

type Slot = Int where 0 <= it < 4
type Group = Int where 0 <= it < 3
type Small = Int where 0 <= it < 3

type Operation =
  | put(Slot, Small)
  | remove(Slot)
  | look(Slot)
  | derive(Slot, from: Slot)
  | total(Slot, of: Group)
  | raise(Group)
  | clear(Group)

fn Operation.source(self) -> Text {
  match self {
    :put(slot, number) => "set {keys[slot]} = {number}"
    :remove(slot) => "delete {keys[slot]}"
    :look(slot) => "get {keys[slot]}"
    :derive(slot, from) => "set {keys[slot]} = sum({keys[from]}) + 10"
    :total(slot, group) => "set {keys[slot]} = sum({patterns[group]})"
    :raise(group) => "set {patterns[group]} = it + 100"
    :clear(group) => "delete {patterns[group]}"
  }
}

data Work { id: Int, operations: List<Operation> }

// A transaction's read or write of a key, and who had written that key last.
data Access { id: Int, key: Text, writer: Int }

// What running some transactions from an empty store gives.
data Replay {
  values: List<Int?> = [none, none, none, none],
  writers: List<Int> = [0, 0, 0, 0],
  reads: List<Access> = [],
  writes: List<Access> = [],
}

fn Replay.read(edit self, id: Int, slot: Int) -> Int? {
  @reads.push(Access { id, key: keys[slot], writer: @writers[slot] })
  @values[slot]
}

fn Replay.write(edit self, id: Int, slot: Int, value: Int?) {
  @writes.push(Access { id, key: keys[slot], writer: @writers[slot] })
  (@values[slot], @writers[slot]) = (value, id)
}

fn Replay.run(edit self, id: Int, operation: Operation) {
  match operation {
    :put(slot, number) => @write(id, slot, number)
    :remove(slot) => @write(id, slot, none)
    :look(slot) => _ = @read(id, slot)
    :derive(slot, from) => @write(id, slot, (@read(id, from) else 0) + 10)
    :total(slot, group) => {
      var total = 0
      for from in matched[group] { total += @read(id, from) else 0 }
      @write(id, slot, total)
    }
    :raise(group) => for slot in matched[group] {
      if @read(id, slot) is some(value) { @write(id, slot, value + 100) }
    }
    :clear(group) => for slot in matched[group] {
      if @read(id, slot) is not none { @write(id, slot, none) }
    }
  }
}

fn replay(history: [Work]) -> Replay {
  var state = Replay {}
  for work in history {
    for operation in work.operations { state.run(work.id, operation) }
  }

  state
}

fn listing(history: [Work]) -> Text {
  var text = ""
  for slot, value in replay(history).values {
    if value is some(number) { text.add("{keys[slot]} = {number}\n") }
  }

  text
}

// What a preview has to show.
data Forecast {
  dependents: List<Int> = [],
  causes: List<Access> = [],  // Every tainted read. A preview names one for each dependent.
  survivors: List<(Int, List<Text>)> = [],
  changes: List<Text> = [],
}

fn forecast(history: [Work], bad: Int) -> Forecast {
  before = replay(history)
  var expected = Forecast {}, omitted = Set.of([bad])
  for Work { id, .. } in history {
    if id <= bad { continue }
    causes = before.reads.filter(access => access.id == id and omitted.has(access.writer))
    overwritten = before.writes.filter(access => access.id == id and omitted.has(access.writer))
    if not causes.is_empty() {
      omitted.add(id)
      expected.dependents.push(id)
      expected.causes.append(causes)
    } else if not overwritten.is_empty() {
      expected.survivors.push((id, overwritten.map(access => access.key).sorted()))
    }
  }

  after = replay(history.filter(work => not omitted.has(work.id)))
  for slot, key in keys {
    (from, to) = (before.values[slot], after.values[slot])
    if from != to { expected.changes.push("{key}: {shown(from)} -> {shown(to)}") }
  }

  expected
}

fn shown(value: Int?) -> Text { value.map(number => "{number}") else "absent" }

fn output_of(command: Str) -> Text {
  result = run_command("db {command}")
  expect result.stderr == "" and result.exit_code == 0
  result.stdout
}

fn code_in(preview: Str) -> Text { preview.words().last() else panic("there's no code") }

// Returns the numbers of the transactions that a confirmation lists.
fn listed_in(receipt: Str) -> List<Int> {
  receipt.lines().filter_map(line => (try line.strip_prefix("  #")).cut(' ').0.to_int())
}

// Returns the lines of a preview's section, whose heading has to end with `count`.
fn section_of(preview: Str, number: Int, count: Int) -> List<Text> {
  lines = preview.split_text("\n\n").list()[number].lines()
  expect lines[0].ends_with(": {count}")
  lines[1..].map(line => copy line.trim())
}

fn check_preview(preview: Str, bad: Int, expected: Forecast) {
  expect preview.starts_with("To undo: #{bad} ")
  expect listed_in(preview) == expected.dependents + expected.survivors.map(((id, _)) => id)

  dependent_lines = section_of(preview, 1, expected.dependents.size)
  for at, id in expected.dependents {
    expect expected.causes.any(cause => {
      cause.id == id and dependent_lines[2 * at + 1] == "read {cause.key} from #{cause.writer}"
    })
  }

  survivor_lines = section_of(preview, 2, expected.survivors.size)
  for at, (_, overwritten) in expected.survivors {
    named = survivor_lines[2 * at + 1].trim_prefix("overwrote ").split_text(", ")
    expect named.map(key => copy key).sorted() == overwritten
  }

  expect section_of(preview, 3, expected.changes.size) == expected.changes
}

type Operations = List<Operation> where 1 <= it.size <= 3

// The model, beside a real store that has had the same commands.
type Pair { history: List<Work> = [], next_id: Int = 1 }

fn Pair.run(edit self, operations: Operations) {
  source = operations.map(operation => operation.source()).join("; ")
  expect output_of("run '{source}'").ends_with("committed #{@next_id}\n")
  @history.push(Work { id: @next_id, operations })
  @next_id += 1
}

// Returns the program's preview, which has to agree with the model's, and the model's.
fn Pair.preview(self, bad: Int) -> (Text, Forecast) {
  (preview, expected) = (output_of("undo {bad}"), forecast(@history, bad))
  check_preview(preview, bad, expected)
  (preview, expected)
}

// Previews an undo, lets `meanwhile` run, and then confirms it.
fn Pair.undo(edit self, choice: Int, meanwhile: Operations?) {
  if @history.is_empty() { return }
  bad = @history[choice % @history.size].id
  (seen, expected) = @preview(bad)
  var is_stale = false
  if meanwhile is some(operations) {
    @run(operations)
    (preview, expected_now) = @preview(bad)
    is_stale = expected_now != expected
    expect is_stale == (preview != seen)
  }

  result = run_command("db undo {bad} --confirm {code_in(seen)}")
  expect result.exit_code == if is_stale { 1 } else { 0 }
  if is_stale { return }

  expect listed_in(result.stdout) == expected.dependents
  expect listed_in(output_of("show {@next_id}")) == expected.dependents
  @history.retain(work => work.id != bad and not expected.dependents.has(work.id))
  @next_id += 1
}

type Step = run(Operations) | undo(u8) | undo_after(u8, Operations)
type Steps = List<Step> where it.size <= 16

fn compare(segment_size: Int, steps: [Step]) {
  scenarios.run(main.main, autostart: false, () => {
    _ = output_of("init --segment-size {segment_size}")
    var pair = Pair {}
    for step in steps {
      match step {
        :run(operations) => pair.run(operations)
        :undo(choice) => pair.undo(choice, none)
        :undo_after(choice, operations) => pair.undo(choice, operations)
      }

      expect output_of("list") == listing(pair.history)
    }

    expect output_of("verify").starts_with("ok: ")
  })
}

const segment_sizes = [1, 400, 1_000_000]

test "the store agrees with a replay after every step" (steps: Steps, size: Small) with scenarios {
  compare(segment_sizes[size], steps)
}

fn random_operation(edit rng: random.Rng) -> Operation {
  (slot, other, group) = (rng.below(4), rng.below(4), rng.below(3))
  match rng.below(12) {
    0..=3 => :put(slot, rng.below(3))
    4 => :remove(slot)
    5 => :look(slot)
    6..=8 => :derive(slot, other)
    9 => :total(slot, group)
    10 => :raise(group)
    else => :clear(group)
  }
}

// Generated lists are mostly short. These histories are long enough for undos to overlap.
test "the store agrees with a replay through many undos" (seed: u32, size: Small) with scenarios {
  set_time_limit(120s)
  var rng = random.new(seed), steps = List<Step>()
  for at in 0..32 {
    operations = List.filled_by(1 + rng.below(2), _ => random_operation(edit rng))
    steps.push(match if at < 8 { 7 } else { rng.below(8) } {
      0..=1 => :undo(u8(rng.below(256)))
      2..=3 => :undo_after(u8(rng.below(256)), operations)
      else => :run(operations)
    })
  }

  compare(segment_sizes[size], steps)
}
