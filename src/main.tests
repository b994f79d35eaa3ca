// These tests run the real main on a simulated machine.
import server/scenarios {
  CommandResult, becomes_true, read_file_bytes, run_command, set_disk_fault, start_command,
  write_file,
}
import ./helpers {
  confirmation_of, contents_of, failure, first_log, large, output_of, timeless, tiny,
  with_old_store, with_shop, with_store,
}

test "what one run commits, the next one reads" with scenarios {
  with_store(each(large, tiny), () => {
    expect output_of(`run 'set p.b = 2; set p.a = 1; set name = "tea"'`) == "committed #1\n"
    expect output_of("run 'set p.* = it * 10; delete name; get p.b; get name' --by ann")
      == "p.b = 20\nname is absent\ncommitted #2\n"
    expect output_of("list") == "p.a = 10\np.b = 20\n"
    expect output_of("list p.b") == "p.b = 20\n"
    expect output_of("list 'q*'") == ""
  })
}

test "a session keeps just what it committed, through each kind of refusal" with scenarios {
  work = """
    set price.tea = 3; set price.jam = 5; set sign = "say \\"hi\\""
    set price.* = it + sum(price.*); set new.* = 1
    set debt = -7 / 2; set nil = sum(gone) + count(gone.*); delete price.jam; get price.jam; get debt
    set price.tea = 0; check price.tea > 0
    set late = 1

    """

  with_store(tiny, () => {
    stopped = failure(1, "line 4 was rolled back, and no later one was run: a check failed: 0 > 0")
    receipts = "committed #1\ncommitted #2\nprice.jam is absent\ndebt = -3\ncommitted #3\n"
    expect run_command("db load -", input: work) == CommandResult { ..stopped, stdout: receipts }
    expect run_command("db run 'set debt = 0; set big = 9223372036854775807 + 1'")
      == failure(1, "rolled back: a number doesn't fit in 64 bits")
    expect run_command("db init") == failure(1, "there's already a store here")

    expect output_of("list") == "debt = -3\nnil = 0\nprice.tea = 11\nsign = \"say \\\"hi\\\"\"\n"
    expect output_of("list 'price.*'") == "price.tea = 11\n"
    expect output_of("verify")
      == "ok: 3 transactions, 0 undone, and every record equals a replay of the rest\n"
    expect run_command("bd list") == failure(2, "there's no store here; make one with init")
  })
}

test "a transaction that's refused leaves nothing behind" with scenarios {
  with_store(large, () => {
    expect run_command("db run 'set a = 1; check a > 1'")
      == failure(1, "rolled back: a check failed: 1 > 1")
    expect run_command("db run 'set a = 1; sit b'")
      == failure(2, "expected get, set, delete or check, on line 1, column 12")
    expect run_command("db run 'set a = 1' --by 'a\nb'").exit_code == 2
    expect output_of("run 'get a'") == "a is absent\ncommitted #1\n"
  })
}

test "load runs each line as a transaction" with scenarios {
  with_store(each(large, tiny), () => {
    write_file("work", "\u{feff}# Monday\nset a = 1\r\n\nset a = it + 1; get a\nset b = sum(*)")
    expect output_of("load work") == "committed #1\na = 2\ncommitted #2\ncommitted #3\n"
    expect run_command("db load -", input: "") == CommandResult {}
    expect output_of("list") == "a = 2\nb = 2\n"
  })
}

test "load runs nothing of a malformed file, and stops at a line that's refused" with scenarios {
  with_store(each(large, tiny), () => {
    expect run_command("db load -", input: "set a = 1\nset b 2\n")
      == failure(2, "line 2, column 7: expected `=`; nothing was run")
    expect run_command("db load -", input: [0xff])
      == failure(2, "the file isn't UTF-8, so nothing was run")

    stopped = failure(1, "line 2 was rolled back, and no later one was run: there's no record c")
    expect run_command("db load -", input: "set a = 1\nset b = c\nset c = 3\n")
      == CommandResult { ..stopped, stdout: "committed #1\n" }
    expect output_of("list") == "a = 1\n"
  })
}

// Gives a script to `run` and to `load`. Each has to say where the slip is, and run nothing.
fn check_slip(source: Str, column: Int, message: Str) {
  with_store(large, () => {
    _ = output_of("run 'set price.tea = 3; set price.teapot = 40; set stock.tea = 9; set _old = 1'")
    before = contents_of(first_log)
    expect run_command("db run '{source}'") == failure(2, "{message}, on line 1, column {column}")
    expect run_command("db run 'set a = 1;\n{source}'")
      == failure(2, "{message}, on line 2, column {column}")
    expect run_command("db load -", input: "set a = 1\n\n{source}\nset b = 1")
      == failure(2, "line 3, column {column}: {message}; nothing was run")
    expect contents_of(first_log) == before
  })
}

test "a set that's written with *= or the like is refused" with scenarios {
  (source, column, slip) = each(
    ("set price.tea*=2", 14, "*="),
    ("set price.*=5", 11, "*="),
    ("set order.1 = price.tea; set stock.tea-=1", 39, "-="),
    ("set stock.tea/=2", 14, "/="),
    ("set stock.tea:=5", 14, ":="),
    ("set stock.tea.=5", 14, ".="),
  )

  advice = "put a space before `=`, or use `it`, as in `set a = it * 2`"
  check_slip(source, column, "there's no `{slip}`; {advice}")
}

test "a statement's word that runs on into a key is refused" with scenarios {
  (source, column, word) = each(
    ("delete_old", 7, "delete"),
    ("set_x = 1", 4, "set"),
    ("set b = 1; getété", 15, "get"),
    ("check_old > 0", 6, "check"),
  )

  check_slip(source, column, "expected a space after `{word}`")
}

test "a pasted no-break space is refused by name" with scenarios {
  message = "U+00A0 can only be in a quoted text; remove it, or type a plain space"
  check_slip("set stock.tea\u{a0}= 7", 14, message)
}

test "a load's opening mark, comments and blank lines aren't scripts" with scenarios {
  with_store(large, () => {
    write_file("work", "\u{feff}set a = 1\n# pasted\u{a0}comment: set a*=2\n\u{a0}\u{200b}\nget a")
    expect output_of("load work") == "committed #1\na = 1\ncommitted #2\n"
  })
}

test "a transaction whose receipt can't be printed is committed all the same" with scenarios {
  with_store(large, () => {
    process = start_command("db run 'set a = 1'")
    process.close_output()
    expect process.wait_for_exit(1m) == 3
    expect output_of("list") == "a = 1\n"
  })
}

test "a load whose receipts can't be printed runs to its end, and says so" with scenarios {
  with_store(each(large, tiny), () => {
    write_file("work", "set a = 1\nset a = 2\nset a = 3")
    process = start_command("db load work")
    process.close_output()
    expect process.wait_for_exit(1m) == 3
    expect process.stderr() == "retract: output was lost, but all up to #3 is committed\n"
    expect output_of("list") == "a = 3\n"
  })
}

test "a load prints each segment's receipts without waiting for its own end" with scenarios {
  with_store(tiny, () => {
    write_file("work", "set a = 1\n".repeat(10))
    set_disk_fault(:slow(100ms))
    process = start_command("db load work")
    expect becomes_true(1m, () => process.stdout().starts_with("committed #1\n"))
    expect not process.stdout().contains("#10")
    expect process.wait_for_exit(1m) == 0
  })
}

test "log, show and history tell what happened" with scenarios {
  with_store(each(large, tiny), () => {
    write_file("work", "set p.a = 1; set q = 2\nset q = 3\nset p.a = 4; get p.*\nget p*")
    _ = output_of("load work")
    _ = output_of("run 'delete p.*;\nset q = it + count(p.a) + count(z)' --by 'Ann Lee'")
    last = "#5 by Ann Lee: delete p.*; set q = it + count(p.a) + count(z)\n"

    expect output_of("log").starts_with("#1 2027-03-01T09:00:")
    expect timeless(output_of("log 4")) == "#4: get p*\n{last}"
    expect timeless(output_of("show 5")) == last + """
        read q: 3
        read z: absent
        scanned p.*
        wrote p.a: absent
        wrote q: 3

      """
    expect timeless(output_of("history p.a")) == """
      #1: set p.a = 1; set q = 2
        wrote 1
      #3: set p.a = 4; get p.*
        wrote 4
      #4: get p*
        scanned p*
      {last}  scanned p.*
        wrote absent

      """

    id = each(0, 6)
    expect run_command("db show {id}") == failure(1, "there's no transaction #{id}")
    expect run_command("db history 'p*'").exit_code == 2
  })
}

test "only init makes a store, and only once" with scenarios {
  with_store(large, () => {
    expect run_command("db init") == failure(1, "there's already a store here")
    expect run_command(each("typo list", "typo run 'set a = 1'", ". list"))
      == failure(2, "there's no store here; make one with init")
  })
}

test "an option that takes a value can't be repeated, though a flag can" with scenarios {
  with_store(large, () => {
    write_file("work", "set a = 2")
    _ = output_of("run 'set a = 1'")
    (before, code) = (contents_of(first_log), confirmation_of("1").last_bytes(16))
    for (command, option, first, second) in [
      ("new init", "--segment-size", "1", "2"),
      ("db run 'set tea = 9'", "--by", "ann", "bob"),
      ("db load work", "--by", "ann", "ann"),
      ("db undo 1 --redo", "--skip", "2", "3"),
      ("db undo 1", "--brief", "1", "2"),
      ("db undo 1", "--confirm", "0", code[..]),
      ("db undo 1 --confirm {code}", "--by", "ann", "bob"),
    ] {
      expect run_command("{command} {option} {first} {option}={second}")
        == failure(2, "{option} was given twice (see --help)")
    }

    expect contents_of(first_log) == before and read_file_bytes("new/settings") is none
    expect output_of("undo 1 --redo --redo") == output_of("undo 1 --redo")
  })
}

test "a file that's given as the store names no store" with scenarios {
  path = each("work", "work/db", "db/settings")
  command = each("list", "verify", "undo 1", "run 'get a'", "load work", "undo 1 --confirm 0")
  with_store(large, () => {
    write_file("work", "set a = 1")
    expect run_command("{path} {command}")
      == failure(2, "there's no store here; make one with init")
  })
}

test "a preview shows the dependents, the writes that stay, and the changes" with scenarios {
  with_shop(each(large, 400, tiny), () => {
    before = output_of("list")
    expect timeless(output_of("undo 2")).starts_with("""
      To undo: #2 by ann: set price.* = it * 100

      Dependent transactions, which would have to be entered again: 2
        #3 by ann: set order.1 = price.tea * 2
          read price.tea from #2
        #7 by ann: set takings = sum(order.*)
          read order.1 from #3

      Later transactions that overwrote a tainted record, and stay: 1
        #4 by ann: set price.jam = 6
          overwrote price.jam

      Records that would change: 3
        order.1: 600 -> absent
        price.tea: 300 -> 3
        takings: 606 -> absent

      """)
    expect output_of("list") == before
    expect run_command("db undo 8") == failure(1, "there's no transaction #8")
  })
}

test "a trace doesn't read the log of a segment that the taint never reached" with scenarios {
  with_shop(tiny, () => {
    expected = output_of("undo 2")
    for id in [1, 5, 6] { write_file("db/00000000000{id}.log", "") }
    expect output_of("undo 2") == expected

    write_file("db/000000000003.log", "")
    expect run_command("db undo 2")
      == failure(3, "000000000003.log is damaged: it ends at #2, and the next log starts at #4")
  })
}

test "a confirmed undo appends one transaction, and lists the work to enter again" with scenarios {
  with_shop(each(large, 400, tiny), () => {
    log_before = contents_of(first_log)
    to_redo = """
      Transactions to enter again: 2
        #3 by ann: set order.1 = price.tea * 2
        #7 by ann: set takings = sum(order.*)

      """
    expect timeless(output_of("{confirmation_of("2")} --by bo"))
      == "committed #8, which undoes #2\n{to_redo}"
    expect output_of("list") == "order.2 = 6\nprice.jam = 6\nprice.tea = 3\nstock = 8\n"
    expect contents_of(first_log).starts_with(log_before)

    headline = "#8 by bo: undo #2 and 2 dependents\n"
    undone = "#7 by ann: set takings = sum(order.*)\n  undone by #8\n"
    expect timeless(output_of("log 7")) == undone + headline
    expect timeless(output_of("history takings"))
      == "{undone}  wrote 606\n{headline}  wrote absent\n"
    expect timeless(output_of("show 8"))
      == "{headline}  wrote order.1: absent\n  wrote price.tea: 3\n  wrote takings: absent\n{to_redo}"
  })
}

test "a confirmation is refused once a new transaction has changed the preview" with scenarios {
  newer = each("set x = price.tea", "get order.*", "set price.tea = 4", "set price.tea = 300")
  with_shop(each(large, tiny), () => {
    confirmation = confirmation_of("2")
    _ = output_of("run '{newer}'")
    before = output_of("log")
    expect run_command("db {confirmation}") == failure(
      1,
      "the preview has changed, or that isn't its code, so nothing was undone; see undo 2 again",
    )
    expect output_of("log") == before
    expect output_of(confirmation_of("2")).starts_with("committed #9,")
  })
}

test "only the whole code confirms an undo" with scenarios {
  with_shop(large, () => {
    code = confirmation_of("2").last_bytes(16)
    for at in 0..16 {
      altered = "{code[..at]}{if code[at] == '0' { 1 } else { 0 }}{code[at + 1..]}"
      for wrong in [altered, copy code[..at], "{code}0"] {
        expect run_command("db undo 2 --confirm '{wrong}'").exit_code == 1
      }
    }

    expect output_of("undo 2 --confirm {code}").starts_with("committed #8,")
  })
}

test "a survivor is shown with every tainted record that it overwrote" with scenarios {
  with_shop(each(large, tiny), () => {
    _ = output_of("run 'set takings = 0; set stock = 0; set price.tea = 4'")
    expect output_of("undo 2").contains("set price.tea = 4\n    overwrote price.tea, takings\n")
  })
}

test "a new transaction that leaves the preview alone doesn't get in the way" with scenarios {
  with_shop(each(large, tiny), () => {
    confirmation = confirmation_of("2")
    _ = output_of("run 'set price.jam = it + stock'")
    expect run_command("db {confirmation.replace("undo 2", "undo 3")}").exit_code == 1
    expect output_of(confirmation).starts_with("committed #9,")
    expect output_of("list price.jam") == "price.jam = 14\n"
  })
}

test "nothing is undone twice, and an undo isn't undone" with scenarios {
  with_shop(each(large, tiny), () => {
    confirmation = confirmation_of("2")
    _ = output_of(confirmation)
    expect run_command("db {confirmation}") == failure(1, "#2 was already undone by #8")
    expect run_command("db undo 3") == failure(1, "#3 was already undone by #8")
    expect run_command("db undo 8")
      == failure(1, "#8 is an undo, which can't be undone; enter its work again instead")
  })
}

test "a second undo sees through the first" with scenarios {
  with_shop(each(large, tiny), () => {
    _ = output_of(confirmation_of("2"))

    // The value that #4 overwrote came from #2, so it mustn't come back.
    _ = output_of(confirmation_of("4"))
    expect output_of("list") == "price.jam = 5\nprice.tea = 3\nstock = 8\n"

    // This reads what #8 restored, which #1 had written.
    _ = output_of("run 'set order.3 = price.tea'")
    _ = output_of(confirmation_of("1"))
    expect output_of("list") == ""
  })
}

// Commands, each after "$ ", and what the program that wrote the old store printed for them. This
// is never made again.
const old_transcript: [u8] = embed "golden/old_store.txt"

test "a store with slips in its log reads, verifies and undoes as it always did" with scenarios {
  with_old_store(() => {
    for exchange in old_transcript.utf8_lossy().trim_prefix("$ ").split_text("$ ") {
      (command, printed) = exchange.cut('\n')
      expect output_of(command) == printed
    }
  })
}

test "a pattern matches an old key that has a no-break space" with scenarios {
  with_old_store(() => {
    expect output_of("run 'set stock.* = it + 1; get stock.tea*'")
      .ends_with("\nstock.tea\u{a0} = 8\ncommitted #13\n")
    expect output_of("run 'delete stock.*; get stock*'") == "committed #14\n"
    expect output_of("verify").starts_with("ok: 14 transactions")
  })
}
