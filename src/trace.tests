import ./execute
import ./script

// Runs the scripts as transactions 1, 2 and so on, and traces the first. Returns each later one's
// verdict, and then the keys that are still tainted.
fn traced(sources: Str) -> Text {
  var stored: Records = SortedMap.new(), footprints = List<Footprint>()
  for source in sources.split('|') {
    footprint = execute.run(script.parse(source), stored).footprint
    execute.apply(edit stored, footprint.writes)
    footprints.push(footprint)
  }

  var trace = Trace.from(1, footprints[0]), text = ""
  for at in 1..footprints.size {
    text.add(match trace.follow(at + 1, footprints[at]) {
      :depends(cause) => "{cause.key}#{cause.writer} "
      :survives(overwritten) => "ok({overwritten.join(" ")}) "
    })
  }

  "{text}-> {trace.tainted_keys().join(" ")}"
}

test traced {
  // Taint follows reads, through any number of transactions.
  "set a = 1 | set b = a | set c = b | set d = 1"     => "a#1 b#2 ok() -> a b c"
  // A blind write survives, and so does whoever reads it.
  "set a = 1; set b = 1 | set a = 2 | set c = a"      => "ok(a) ok() -> b"
  // All that a dependent writes is tainted, even blindly.
  "set a = 1 | set b = 1 | get a; set b = 2"          => "ok() a#1 -> a b"
  // A transaction that only reads depends on it too.
  "set a = 1 | get a"                                 => "a#1 -> a"
  // Finding nothing is a read, of one key or of a pattern.
  "delete p.a | set x = count(p.a) | set y = count(p.*) | set z = count(q*)" => "p.a#1 p.a#1 ok() -> p.a x y"
  // A transaction's own write hides the tainted one from it.
  "set p.a = 1 | set p.a = 2; set x = p.a + sum(p.*)" => "ok(p.a) -> "
  "set p.a = 1; set p.b = 1 | set p.a = 2; get p.*"   => "p.b#1 -> p.a p.b"
  "set p.a = 1 | get p.*; set p.a = 2; get p.a*"      => "p.a#1 -> p.a"
}

test "the changes leave out a key that already has its replayed value" {
  writes: Map<Text, Value> = Map.of_pairs([("c", :absent), ("b", :number(2)), ("a", :number(1))])
  var replayed: Records = SortedMap.new()
  execute.apply(edit replayed, Map.of_pairs([("b", :number(2)), ("c", :number(3))]))
  changes = Trace.from(1, Footprint { writes }).changes(replayed)
  expect changes.map((key, change) => (key, change.from, change.to))
    == [("a", :number(1), :absent), ("c", :absent, :number(3))]
}

test "a range or a prefix is tainted if a key in it is" {
  trace = Trace.from(1, Footprint { writes: Map.of_pairs([("bb", :absent)]) })
  expect trace.has_taint_between("bb", "bb") and trace.has_taint_between("a", "c")
  expect not trace.has_taint_between("a", "b") and not trace.has_taint_between("bba", "c")
  expect trace.has_taint_under("") and trace.has_taint_under("bb")
  expect not trace.has_taint_under("a") and not trace.has_taint_under("bbb")
}
