// Runs a script against records in memory, and notes all that it reads and writes.
import ./records { Records, Target, Value }
import ./script { Comparison, Expression, Operator, Script, Statement }
import ./transaction { Footprint }
import ./workspace { Workspace }

pub data Outcome {
  footprint: Footprint,
  results: List<(Text, Value)>,  // What its `get` statements found.
}

// Why a transaction was rolled back.
pub type Refusal =
  | no_record(Text)
  | not_a_number(Value)
  | overflow
  | division_by_zero
  | check_failed(Value, Comparison, Value)

pub Refusal is Shown {
  fn text(self) -> Text {
    match self {
      :no_record(key) => "there's no record {key}"
      :not_a_number(value) => "{value} isn't a number"
      :overflow => "a number doesn't fit in 64 bits"
      :division_by_zero => "division by zero"
      :check_failed(left, comparison, right) => "a check failed: {left} {comparison.symbol} {right}"
    }
  }
}

// A transaction in progress.
type Run {
  workspace: Workspace,
  results: List<(Text, Value)> = [],
  // The current statement's sums and counts, so that a bulk `set` only works each out once.
  sums: Map<Target, Int> = Map(),
  counts: Map<Target, Int> = Map(),
}

// Returns the records that a target matches, which leaves out an absent key.
fn Run.read_target(edit self, target: Target) -> List<(Text, Value)> {
  if target.is_prefix { return @workspace.read_prefix(target.name) }
  value = @workspace.read_key(target.name)
  if value is :absent { [] } else { [(target.name, value)] }
}

fn number_in(value: Value) -> Int {
  :number(number) = value else fail Refusal.not_a_number(value)
  number
}

fn calculate(left: Int, operator: Operator, right: Int) -> Int {
  if operator is :divide and right == 0 { fail Refusal.division_by_zero }
  answer = match operator {
    :add => left.checked_add(right)
    :subtract => left.checked_sub(right)
    :multiply => left.checked_mul(right)
    :divide => left.checked_div(right)
  }

  answer else fail Refusal.overflow
}

fn compare(left: Value, comparison: Comparison, right: Value) -> Bool {
  match comparison {
    :equal => left == right
    :not_equal => left != right
    :at_most => number_in(left) <= number_in(right)
    :at_least => number_in(left) >= number_in(right)
    :less => number_in(left) < number_in(right)
    :greater => number_in(left) > number_in(right)
  }
}

fn Run.read_existing(edit self, key: Str) -> Value {
  value = @workspace.read_key(key)
  if value is :absent { fail Refusal.no_record(key) }
  value
}

fn Run.count(edit self, target: Target) -> Int {
  if @counts.get(target) is some(known) { return known }
  count = @read_target(target).size
  @counts[target] = count
  count
}

fn Run.sum(edit self, target: Target) -> Int {
  if @sums.get(target) is some(known) { return known }
  var total: i128 = 0
  for (_, value) in @read_target(target) { total += number_in(value) }
  sum = Int.of(total) else fail Refusal.overflow
  @sums[target] = sum
  sum
}

// `subject` is the key that `it` stands for. The parser only allows `it` where there is one.
fn Run.evaluate(edit self, expression: Expression, subject: Str?) -> Value {
  match expression {
    :literal(value) => value
    :record(key) => @read_existing(key)
    :current => @read_existing(subject else panic("`it` is outside a set"))
    :count(target) => :number(@count(target))
    :sum(target) => :number(@sum(target))
    :chain(first, rest) => {
      var total = number_in(@evaluate(first, subject))
      for (operator, operand) in rest {
        total = calculate(total, operator, number_in(@evaluate(operand, subject)))
      }

      :number(total)
    }
  }
}

// Returns the keys that a `set` or a `delete` writes. One key is written without being read.
fn Run.keys_to_write(edit self, target: Target) -> List<Text> {
  if target.is_prefix {
    @workspace.read_prefix(target.name).map(record => record.0)
  } else {
    [target.name]
  }
}

fn Run.perform(edit self, statement: Statement) {
  @sums.clear()
  @counts.clear()
  match statement {
    :get(target) if target.is_prefix => @results.append(@workspace.read_prefix(target.name))
    :get(target) => @results.push((target.name, @workspace.read_key(target.name)))
    :delete(target) => for key in @keys_to_write(target) { @workspace.write(key, :absent) }
    :set(target, expression) => {
      // Every new value is worked out before any is written, as in SQL.
      changes = @keys_to_write(target).map(key => (key, @evaluate(expression, key)))
      for (key, value) in take changes { @workspace.write(key, value) }
    }
    :check(first, comparison, second) => {
      left = @evaluate(first, none)
      right = @evaluate(second, none)
      if not compare(left, comparison, right) { fail Refusal.check_failed(left, comparison, right) }
    }
  }
}

// Runs a script without changing `stored`.
pub fn run(script: Script, stored: records.Records) -> Outcome {
  // All of the script runs in one workspace, and the footprint is that one's.
  claim Workspace.over.calls.size <= 1
  claim if succeeds {
    last Workspace.into_footprint returned footprint and identical(result.footprint, footprint)
  }

  var state = Run { workspace: Workspace.over(stored) }
  for statement in script.statements { state.perform(statement) }
  Run { workspace, results, .. } = take state
  Outcome { footprint: workspace.into_footprint(), results }
}

pub fn apply(edit stored: records.Records, writes: Map<Text, Value>) {
  claim if (old stored).is_valid() {
    stored.is_valid() and every key: Text {
      (stored.get(key) else :absent) == (writes.get(key) else (old stored).get(key) else :absent)
    }
  }

  for key, value in writes {
    invariant if (old stored).is_valid() {
      stored.is_valid() and every each: Text {
        (stored.get(each) else :absent)
          == if writes.get(each) is some(new) and not _rest.has(each) {
            new
          } else {
            (old stored).get(each) else :absent
          }
      }
    }

    _ = if value is :absent { stored.remove(key) } else { stored.put(key, value) }
  }
}
