import random
import sorted { SortedMap }
import ./script

fn run_on_shop(text: Str) -> Outcome {
  var stored: Records = SortedMap.new()
  setup = script.parse(`set p.a = 3; set p.b = 4; set name = "tea"; set q = 9223372036854775807`)
  apply(edit stored, run(setup, stored).footprint.writes)
  run(script.parse(text), stored)
}

fn listed(values: Map<Text, Value>) -> Text {
  values.map((key, value) => "{key}={value}").join(" ")
}

// Describes a footprint as "reads | scans | writes".
fn footprint_of(text: Str) -> Text {
  footprint = run_on_shop(text).footprint
  scans = footprint.scans.map(scan => ["{scan.prefix}*"] + scan.own_keys.keys())
  "{listed(footprint.reads)} | {scans.map(words => words.join("-")).join(" ")} | {listed(footprint.writes)}"
}

fn refusal_of(text: Str) -> Text {
  _ = run_on_shop(text) catch Refusal(refusal) { return "{refusal}" }
  "committed"
}

test footprint_of {
  "set p.a = 1; delete p.b"        => " |  | p.a=1 p.b=absent"
  "set p.a = it + p.b * 2"         => "p.a=3 p.b=4 |  | p.a=11"
  "set x = -7 / 2; set y = x - 1"  => " |  | x=-3 y=-4"
  "get missing"                    => "missing=absent |  | "
  `check name == "tea"`            => `name="tea" |  | `
  "set x = count(x) + sum(x)"      => "x=absent |  | x=0"
  "set p.* = it + sum(p.*)"        => "p.a=3 p.b=4 | p.* | p.a=10 p.b=11"
  "delete p.*; set x = count(p.*)" => " | p.* | p.a=absent p.b=absent x=0"
  "set p.a = 1; set x = sum(p.*)"  => " | p.*-p.a | p.a=1 x=5"
}

test refusal_of {
  "set x = it"                    => "there's no record x"
  "set x = name + 1"              => `"tea" isn't a number`
  "set x = sum(*)"                => `"tea" isn't a number`
  "check name < name"             => `"tea" isn't a number`
  "set x = q + 1"                 => "a number doesn't fit in 64 bits"
  "set q2 = 1; set x = sum(q*)"   => "a number doesn't fit in 64 bits"
  "set x = (0 - q - 1) / -1"      => "a number doesn't fit in 64 bits"
  "set x = 1 / 0"                 => "division by zero"
  "set p.a = 0; check p.a >= p.b" => "a check failed: 0 >= 4"
}

test "each statement works out its sums and counts afresh" {
  both = "sum(p.*) * 10 + count(p.*)"
  expect footprint_of("set x = {both}; set p.c = 1; set y = {both}") == " | p.* | p.c=1 x=72 y=83"
}

test "a sum only has to fit at its end" {
  expect refusal_of("set q2 = 1; set q3 = -1; check sum(q*) == q") == "committed"
}

test "each comparison is the usual one" {
  (left, right) = (each(1, 2), each(1, 2))
  (symbol, holds) = each(
    ("==", left == right),
    ("!=", left != right),
    ("<", left < right),
    ("<=", left <= right),
    (">", left > right),
    (">=", left >= right),
  )

  expect (refusal_of("check {left} {symbol} {right}") == "committed") == holds
}

test "a get sees the transaction's own writes, in order of key" {
  results = run_on_shop("set p.c = 5; delete p.a; get p.*; get p.a").results
  expect results.map(((key, value)) => "{key}={value}") == ["p.b=4", "p.c=5", "p.a=absent"]
}

const keys: List<Text> = ["p", "p.a", "p.b", "q", "r"]
const targets: List<Text> = keys + ["p.*", "p*", "q*", "*"]

fn pick(edit rng: random.Rng, choices: [Text]) -> Text { choices[rng.below(choices.size)] }

fn random_expression(edit rng: random.Rng, allows_it: Bool) -> Text {
  match rng.below(8) {
    0 => pick(edit rng, keys)
    1 => "sum({pick(edit rng, targets)})"
    2 => "count({pick(edit rng, targets)})"
    3 if allows_it => "it"
    4..=5 => {
      left = random_expression(edit rng, allows_it)
      "({left} {pick(edit rng, ["+", "-", "*"])} {random_expression(edit rng, allows_it)})"
    }
    else => "{rng.below(3)}"
  }
}

fn random_statement(edit rng: random.Rng) -> Text {
  target = pick(edit rng, targets)
  match rng.below(6) {
    0 => "get {target}"
    1 => "delete {target}"
    2 => "check {random_expression(edit rng, false)} != {random_expression(edit rng, false)}"
    else => "set {target} = {random_expression(edit rng, true)}"
  }
}

// Returns a copy of `stored` in which each key that isn't kept holds something else.
fn altered(stored: Records, replacement: Value, is_kept: fn(Str) -> Bool) -> Records {
  var other = copy stored
  apply(edit other, Map.of(keys.filter(key => not is_kept(key)), key => (copy key, replacement)))
  other
}

test "a script's outcome only depends on what it logged, and that was all fetched" (seed: u32) {
  var rng = random.new(seed), stored: Records = SortedMap.new(), fetched = Set<Target>()
  for key in keys {
    if rng.below(4) > 0 { _ = stored.put(key, :number(rng.below(9))) }
  }

  parsed = script.parse(List.filled_by(1 + rng.below(4), _ => random_statement(edit rng)).join(";"))
  parsed.add_reads(edit fetched)
  outcome = run(parsed, stored) catch refusal {
    partial = altered(stored, :absent, key => fetched.any(target => target.matches(key)))
    expect run(parsed, partial) fails again and again == refusal
    return
  }

  Footprint { reads, scans, .. } = outcome.footprint
  logged = keys.filter(key => reads.has(key) or scans.any(scan => scan.has_read(key)))
  expect logged.all(key => fetched.any(target => target.matches(key)))
  for replacement in [Value.absent, :number(100), :text("other")] {
    expect run(parsed, altered(stored, replacement, key => logged.has(key))) == outcome
  }
}
