// These tests of `undo --redo` run the real main on a simulated machine.
import server/scenarios { run_command, write_file }
import ./helpers {
  confirm, confirmation_of, contents_of, failure, first_log, large, output_of, preview_of,
  till_week, timeless, tiny, with_history, with_old_store, with_till,
}

// Returns the records that an undo would change, on one line.
fn changes_of(request: Str) -> Text {
  section = preview_of(request).split_text("\n\n").list().reversed()[1]
  section.lines()[1..].map(line => copy line.trim()).join(", ")
}

test "a redo's preview shows what each dependent would now write, or why not" with scenarios {
  with_till(() => {
    before = output_of("log") + output_of("list")
    expect preview_of("2 --redo") == """
      To undo: #2: set price.* = it * 100

      Dependent transactions, which would be run again: 3
        #3: set order.1 = price.tea * 2; set till = it + order.1
          read price.tea from #2
          order.1: 600 -> 6
          till: 600 -> 6
        #5: set price.jam = it / 100
          read price.jam from #2
          price.jam: 5 -> 0
        #7: set order.2 = price.tea + price.jam; set till = it + order.2
          read price.jam from #5
          order.2: 9 -> 4
          till: 109 -> 10

      Dependent transactions, which would have to be entered again: 1
        #4: check till >= 500; set till = it - 500; set bank = 500
          read till from #3
          rolled back: a check failed: 6 >= 500

      Later transactions that overwrote a tainted record, and stay: 1
        #6: set price.tea = 4
          overwrote price.tea

      Records that would change: 5
        bank: 500 -> absent
        order.1: 600 -> 6
        order.2: 9 -> 4
        price.jam: 5 -> 0
        till: 109 -> 10

      Nothing has changed yet. To go ahead: undo 2 --redo --confirm
      """
    expect preview_of("7 --redo").contains("which would be run again: 0\n")
    expect run_command("db undo 9 --redo") == failure(1, "there's no transaction #9")
    expect output_of("log") + output_of("list") == before
  })
}

// Without 2, the pattern in 4 matches another key, and so does the one in 5, which then reads
// `rate`.
const pattern_week = """
  set p.a = 1; set q.a = 1; set rate = 2
  delete p.a; set p.b = 5; delete q.a
  set rate = 3
  set p.* = it + 10
  set q.* = rate
  set rate = 4
  """

test "a pattern matches afresh, and a rerun sees the records as they stood then" with scenarios {
  with_history(each(large, 400, tiny), pattern_week, () => {
    expect preview_of("2 --redo").contains("    p.a: unwritten -> 11\n    p.b: 15 -> unwritten\n")
    expect changes_of("2 --redo") == "p.a: absent -> 11, p.b: 15 -> absent, q.a: absent -> 3"
  })
}

test "a dependent that rolls back leaves none of its writes for the next" with scenarios {
  scripts = "set a = 0; set b = 1\nset a = 2\nset b = 7; set c = 8 / a\nset d = b\nget d"
  with_history(large, scripts, () => {
    expect preview_of("2 --redo").contains("    rolled back: division by zero\n")
    expect preview_of("2 --redo").contains("  #5: get d\n    read d from #4\n\n")
    expect changes_of("2 --redo") == "a: 2 -> 0, b: 7 -> 1, c: 4 -> absent, d: 7 -> 1"
  })
}

test "a redo doesn't read the log of a segment that has nothing for it" with scenarios {
  with_history(tiny, "set a = 1\nset a = 2\nset b = a\nset z = 1\nset c = b\nset a = 3", () => {
    expected = output_of("undo 2 --redo")
    for id in [1, 4] { write_file("db/00000000000{id}.log", "") }
    expect output_of("undo 2 --redo") == expected
  })
}

test "a dependent that's skipped is omitted, and the rest don't see it" with scenarios {
  with_till(() => {
    preview = preview_of("2 --redo --skip 5")
    expect preview.contains("which would be run again: 2\n")
    expect preview.contains("""
          read price.jam from #5
          till: 109 -> 15

      Dependent transactions, which would have to be entered again: 2
        #4: check till >= 500; set till = it - 500; set bank = 500
          read till from #3
          rolled back: a check failed: 6 >= 500
        #5: set price.jam = it / 100
          read price.jam from #2
          skipped

      """)
    expect preview.ends_with("To go ahead: undo 2 --redo --skip 5 --confirm")
    expect changes_of("2 --redo --skip 5")
      == "bank: 500 -> absent, order.1: 600 -> 6, till: 109 -> 15"
  })
}

test "order and repeats in --skip don't matter" with scenarios {
  with_history(large, till_week, () => {
    expect output_of("undo 2 --skip 7,4,7,05 --redo") == output_of("undo 2 --redo --skip 4,5,7")
    expect preview_of("2 --redo --skip 7,4,7").ends_with("undo 2 --redo --skip 4,7 --confirm")
  })
}

test "--skip needs --redo, and takes only the numbers of dependents" with scenarios {
  with_history(large, till_week, () => {
    alone = run_command("db undo 2 --skip 5")
    expect alone.exit_code == 2 and alone.stdout == "" and alone.stderr.contains("--redo")

    for list in "5,x||,|5,|,5|5,,7|5, 7|+5|-5|#5|5.0|99999999999999999999".split('|') {
      result = run_command("db undo 2 --redo --skip '{list}'")
      expect result.exit_code == 2 and result.stdout == ""
    }

    refusal = "only a dependent can be skipped, and not"
    expect run_command("db undo 2 --redo --skip 5,6") == failure(1, "{refusal} #6")
    expect run_command("db undo 2 --redo --skip 9,2,3,0,1")
      == failure(1, "{refusal} #0, #1, #2, #9")

    // So it is for a confirmation, and no refusal changes anything.
    with_code = "--confirm 0000000000000000"
    expect run_command("db undo 2 --redo --skip 5,6 {with_code}") == failure(1, "{refusal} #6")
    unseen = run_command("db undo 2 --redo --skip 5 {with_code}")
    expect unseen.exit_code == 1 and unseen.stdout == "" and unseen.stderr.contains("preview")
    expect output_of("run 'get *'")
      == "bank = 500\norder.1 = 600\norder.2 = 9\nprice.jam = 5\nprice.tea = 4\ntill = 109\ncommitted #8\n"
  })
}

// Transaction 2 is the mistake, and 3 and 4 put it right by hand.
const tea_and_jam = """
  set tea = 3; set jam = 5
  set * = it * 100
  set tea = it / 100
  set jam = it / 100
  """

test "a second --skip is refused, and doesn't replace the first" with scenarios {
  with_history(large, tea_and_jam, () => {
    result = run_command("db undo 2 --redo --skip 3 --skip 4")
    expect result.exit_code == 2 and result.stdout == "" and result.stderr.contains("--skip")
    expect output_of("run 'get *'") == "jam = 5\ntea = 3\ncommitted #5\n"
  })
}

const omitted_from_till = """
  Transactions to enter again: 2
    #4: check till >= 500; set till = it - 500; set bank = 500
    #5: set price.jam = it / 100

  """

test "a confirmed redo appends one transaction, and lists only what it omitted" with scenarios {
  with_till(() => {
    log_before = contents_of(first_log)
    expect confirm("2 --redo --skip 5")
      == "committed #8, which undoes #2\nTransactions run again: 2\n{omitted_from_till}"
    expect contents_of(first_log).starts_with(log_before)
    expect output_of("run 'get *'")
      == "order.1 = 6\norder.2 = 9\nprice.jam = 5\nprice.tea = 4\ntill = 15\ncommitted #9\n"
    expect output_of("verify").starts_with("ok: 9 transactions, 3 undone,")
    for id in [2, 4, 5] {
      expect run_command("db undo {id}") == failure(1, "#{id} was already undone by #8")
    }

    expect run_command("db undo 8 --redo").stderr.contains("#8 is an undo")
  })
}

test "a correction that was made by hand runs again unless it's skipped" with scenarios {
  with_till(() => {
    expect confirm("2 --redo").contains("run again: 3\nTransactions to enter again: 1\n")
    expect output_of("list")
      == "order.1 = 6\norder.2 = 4\nprice.jam = 0\nprice.tea = 4\ntill = 10\n"
  })
}

test "a code confirms only the preview that it came from" with scenarios {
  with_history(large, till_week, () => {
    // Skipping 4 changes no record, since it rolls back anyway. And 7 has no dependents.
    requests = ["2", "2 --redo", "2 --redo --skip 4", "2 --redo --skip 5", "7", "7 --redo"]
    before = contents_of(first_log)
    for previewed in requests {
      code = confirmation_of(previewed).last_bytes(16)
      for other in requests {
        if other == previewed { continue }
        result = run_command("db undo {other} --confirm {code}")
        expect result.exit_code == 1 and result.stdout == "" and result.stderr.contains("preview")
      }
    }

    expect contents_of(first_log) == before
  })
}

test "a stale confirmation names the undo that was asked for, with its options" with scenarios {
  (given, named) = each(
    ("--redo --skip 4,3 --brief 1", " --redo --skip 3,4 --brief 1"),
    ("--redo", " --redo"),
    ("--brief 0 --by ann", " --brief 0"),
    ("--by ann", ""),
  )

  refusal = "the preview has changed, or that isn't its code, so nothing was undone"
  with_history(large, tea_and_jam, () => {
    expect run_command("db undo 2 {given} --confirm 0000000000000000")
      == failure(1, "{refusal}; see undo 2{named} again")
    expect output_of("run 'get *'") == "jam = 5\ntea = 3\ncommitted #5\n"
  })
}

test "a redo is refused only if new work has changed its preview" with scenarios {
  (newer, exit_code) = each(("get till", 1), ("set bank = 500", 1), ("set x = price.tea", 0))
  with_history(large, till_week, () => {
    confirmation = confirmation_of("2 --redo")
    _ = output_of("run '{newer}'")
    expect run_command("db {confirmation}").exit_code == exit_code
  })
}

test "a later undo goes by the latest reads and writes" with scenarios {
  with_till(() => {
    _ = confirm("2 --redo --skip 5")
    expect changes_of("7") == "order.2: 9 -> absent, till: 15 -> 6"
    expect changes_of("3") == "order.1: 6 -> absent, order.2: 9 -> absent, till: 15 -> 0"
    expect changes_of("3 --redo") == "order.1: 6 -> absent, till: 15 -> 9"

    // This reads what #8 wrote, which came from #3.
    _ = output_of("run 'set tip = order.1'")
    expect preview_of("3").contains("  #9: set tip = order.1\n    read order.1 from #3\n")

    expect preview_of("3 --redo").contains("    read till from #3\n    till: 15 -> 9\n")
    expect confirm("3 --redo").ends_with("enter again: 1\n  #9: set tip = order.1\n")
    expect output_of("list") == "order.2 = 9\nprice.jam = 5\nprice.tea = 4\ntill = 9\n"
    expect output_of("verify").starts_with("ok: 10 transactions, 5 undone,")
  })
}

test "a later undo finds what only a rerun touched, and not what it dropped" with scenarios {
  with_history(each(large, 400, tiny), pattern_week, () => {
    _ = confirm("2 --redo")
    expect preview_of("3").contains("  #5: set q.* = rate\n    read rate from #3\n")
    expect changes_of("3 --redo") == "q.a: 3 -> 2"
    expect changes_of("4") == "p.a: 11 -> 1"

    _ = output_of("run 'set p.a = 0; set p.b = 0'")
    expect changes_of("8") == "p.a: 0 -> 11, p.b: 0 -> absent"
  })
}

test "a rerun sees what an earlier redo made of the work before it" with scenarios {
  // Only its rerun writes p.a in 5, which lies between the dependents of 3.
  scripts =
    "set p.a = 1; set n = 1\ndelete p.a\nset n = 2\nget n\nset p.* = 7\nset x = n + sum(p.a)"
  with_history(each(large, tiny), scripts, () => {
    _ = confirm("2 --redo")
    expect changes_of("3 --redo") == "n: 2 -> 1, x: 9 -> 8"
  })
}

test "log, show and history mark each rerun, and keep what came first" with scenarios {
  with_till(() => {
    headline = output_of("log 7")
    for request in ["2 --redo --skip 5", "3 --redo", "7"] { _ = confirm(request) }
    expect output_of("log 7")
      .starts_with("{headline}  run again by #8\n  run again by #9\n  undone by #10\n#8 ")
    expect output_of("history order.2").starts_with(
      headline + """
          undone by #10
          wrote 9
          run again by #8
            wrote 9
          run again by #9
            wrote 9
        #10
        """
    )
    expect timeless(output_of("show 3")) == """
      #3: set order.1 = price.tea * 2; set till = it + order.1
        undone by #9
        read price.tea: 300
        read till: 0
        wrote order.1: 600
        wrote till: 600
        run again by #8
          read price.tea: 3
          read till: 0
          wrote order.1: 6
          wrote till: 6

      """
    expect output_of("show 7")
        .lines()
        .filter(line => line.contains("wrote till") or line.contains("again"))
        .join(",")
      == "  wrote till: 109,  run again by #8,    wrote till: 15,  run again by #9,    wrote till: 9"
  })
}

test "show of a redo lists both groups of dependents" with scenarios {
  with_till(() => {
    _ = confirm("2 --redo --skip 5")
    expect timeless(output_of("show 8")) == """
      #8: undo #2 and 2 dependents
        wrote bank: absent
        wrote order.1: 6
        wrote till: 15
      Transactions run again: 2
        #3: set order.1 = price.tea * 2; set till = it + order.1
        #7: set order.2 = price.tea + price.jam; set till = it + order.2
      {omitted_from_till}
      """
  })
}

test "history has a key that only a rerun touched, or only the first run" with scenarios {
  with_history(each(large, 400, tiny), pattern_week, () => {
    _ = confirm("2 --redo")
    expect timeless(output_of("history rate"))
      .contains("  wrote 3\n#5: set q.* = rate\n  run again by #7\n    read 3\n#6")
    expect timeless(output_of("history p.b"))
      .contains("  scanned p.*\n  wrote 15\n  run again by #7\n    scanned p.*\n#7")
  })
}
