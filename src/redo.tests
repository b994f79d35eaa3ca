// These tests run the real main on a simulated machine.
import server/scenarios { run_command, write_file }
import ./helpers { failure, large, output_of, timeless, tiny, with_store }

fn with_history(segment_size: Int, scripts: Str, scene: fn()) {
  with_store(segment_size, () => {
    write_file("work", scripts)
    _ = output_of("load work")
    scene()
  })
}

// Transaction 2 is the mistake, and 5 puts some of it right by hand.
const till_week = """
  set price.tea = 3; set price.jam = 5; set till = 0
  set price.* = it * 100
  set order.1 = price.tea * 2; set till = it + order.1
  check till >= 500; set till = it - 500; set bank = 500
  set price.jam = it / 100
  set price.tea = 4
  set order.2 = price.tea + price.jam; set till = it + order.2
  """

fn with_till(scene: fn()) { with_history(each(large, 400, tiny), till_week, scene) }

// Returns a preview without its times or its code.
fn preview_of(request: Str) -> Text { timeless(output_of("undo {request}").cut_last(' ').0) }

// Returns the records that an undo would change, on one line.
fn changes_of(request: Str) -> Text {
  section = preview_of(request).split_text("\n\n").list().reversed()[1]
  section.lines()[1..].map(line => copy line.trim()).join(", ")
}

test "a redo's preview shows what each dependent would now write, or why not" with scenarios {
  with_till(() => {
    before = output_of("log") + output_of("list")
    expect preview_of("2 --redo") == """
      To undo: #2: set price.* = it * 100

      Dependent transactions, which would be run again: 3
        #3: set order.1 = price.tea * 2; set till = it + order.1
          read price.tea from #2
          order.1: 600 -> 6
          till: 600 -> 6
        #5: set price.jam = it / 100
          read price.jam from #2
          price.jam: 5 -> 0
        #7: set order.2 = price.tea + price.jam; set till = it + order.2
          read price.jam from #5
          order.2: 9 -> 4
          till: 109 -> 10

      Dependent transactions, which would have to be entered again: 1
        #4: check till >= 500; set till = it - 500; set bank = 500
          read till from #3
          rolled back: a check failed: 6 >= 500

      Later transactions that overwrote a tainted record, and stay: 1
        #6: set price.tea = 4
          overwrote price.tea

      Records that would change: 5
        bank: 500 -> absent
        order.1: 600 -> 6
        order.2: 9 -> 4
        price.jam: 5 -> 0
        till: 109 -> 10

      Nothing has changed yet. To go ahead: undo 2 --redo --confirm
      """
    expect preview_of("7 --redo").contains("which would be run again: 0\n")
    expect run_command("db undo 9 --redo") == failure(1, "there's no transaction #9")
    expect output_of("log") + output_of("list") == before
  })
}

// Without 2, the pattern in 4 matches another key, and so does the one in 5, which then reads
// `rate`.
const pattern_week = """
  set p.a = 1; set q.a = 1; set rate = 2
  delete p.a; set p.b = 5; delete q.a
  set rate = 3
  set p.* = it + 10
  set q.* = rate
  set rate = 4
  """

test "a pattern matches afresh, and a rerun sees the records as they stood then" with scenarios {
  with_history(each(large, 400, tiny), pattern_week, () => {
    expect preview_of("2 --redo").contains("    p.a: unwritten -> 11\n    p.b: 15 -> unwritten\n")
    expect changes_of("2 --redo") == "p.a: absent -> 11, p.b: 15 -> absent, q.a: absent -> 3"
  })
}

test "a dependent that rolls back leaves none of its writes for the next" with scenarios {
  scripts = "set a = 0; set b = 1\nset a = 2\nset b = 7; set c = 8 / a\nset d = b\nget d"
  with_history(large, scripts, () => {
    expect preview_of("2 --redo").contains("    rolled back: division by zero\n")
    expect preview_of("2 --redo").contains("  #5: get d\n    read d from #4\n\n")
    expect changes_of("2 --redo") == "a: 2 -> 0, b: 7 -> 1, c: 4 -> absent, d: 7 -> 1"
  })
}

test "a redo doesn't read the log of a segment that has nothing for it" with scenarios {
  with_history(tiny, "set a = 1\nset a = 2\nset b = a\nset z = 1\nset c = b\nset a = 3", () => {
    expected = output_of("undo 2 --redo")
    for id in [1, 4] { write_file("db/00000000000{id}.log", "") }
    expect output_of("undo 2 --redo") == expected
  })
}

test "a dependent that's skipped is omitted, and the rest don't see it" with scenarios {
  with_till(() => {
    preview = preview_of("2 --redo --skip 5")
    expect preview.contains("which would be run again: 2\n")
    expect preview.contains("""
          read price.jam from #5
          till: 109 -> 15

      Dependent transactions, which would have to be entered again: 2
        #4: check till >= 500; set till = it - 500; set bank = 500
          read till from #3
          rolled back: a check failed: 6 >= 500
        #5: set price.jam = it / 100
          read price.jam from #2
          skipped

      """)
    expect preview.ends_with("To go ahead: undo 2 --redo --skip 5 --confirm")
    expect changes_of("2 --redo --skip 5")
      == "bank: 500 -> absent, order.1: 600 -> 6, till: 109 -> 15"
  })
}

test "order and repeats in --skip don't matter" with scenarios {
  with_history(large, till_week, () => {
    expect output_of("undo 2 --skip 7,4,7,05 --redo") == output_of("undo 2 --redo --skip 4,5,7")
    expect preview_of("2 --redo --skip 7,4,7").ends_with("undo 2 --redo --skip 4,7 --confirm")
  })
}

test "--skip needs --redo, and takes only the numbers of dependents" with scenarios {
  with_history(large, till_week, () => {
    alone = run_command("db undo 2 --skip 5")
    expect alone.exit_code == 2 and alone.stdout == "" and alone.stderr.contains("--redo")

    for list in "5,x||,|5,|,5|5,,7|5, 7|+5|-5|#5|5.0|99999999999999999999".split('|') {
      result = run_command("db undo 2 --redo --skip '{list}'")
      expect result.exit_code == 2 and result.stdout == ""
    }

    refusal = "only a dependent can be skipped, and not"
    expect run_command("db undo 2 --redo --skip 5,6") == failure(1, "{refusal} #6")
    expect run_command("db undo 2 --redo --skip 9,2,3,0,1")
      == failure(1, "{refusal} #0, #1, #2, #9")
  })
}
