// These tests try the command line, `init` and `run`, on a simulated machine.
import server/scenarios { CommandResult, read_file_bytes, run_command, start_command, write_file }
import ./helpers {
  confirmation_of, contents_of, failure, first_log, large, output_of, tiny, with_store,
}

test "what one run commits, the next one reads" with scenarios {
  with_store(each(large, tiny), () => {
    expect output_of(`run 'set p.b = 2; set p.a = 1; set name = "tea"'`) == "committed #1\n"
    expect output_of("run 'set p.* = it * 10; delete name; get p.b; get name' --by ann")
      == "p.b = 20\nname is absent\ncommitted #2\n"
    expect output_of("list") == "p.a = 10\np.b = 20\n"
    expect output_of("list p.b") == "p.b = 20\n"
    expect output_of("list 'q*'") == ""
  })
}

test "a session keeps just what it committed, through each kind of refusal" with scenarios {
  work = """
    set price.tea = 3; set price.jam = 5; set sign = "say \\"hi\\""
    set price.* = it + sum(price.*); set new.* = 1
    set debt = -7 / 2; set nil = sum(gone) + count(gone.*); delete price.jam; get price.jam; get debt
    set price.tea = 0; check price.tea > 0
    set late = 1

    """

  with_store(tiny, () => {
    stopped = failure(1, "line 4 was rolled back, and no later one was run: a check failed: 0 > 0")
    receipts = "committed #1\ncommitted #2\nprice.jam is absent\ndebt = -3\ncommitted #3\n"
    expect run_command("db load -", input: work) == CommandResult { ..stopped, stdout: receipts }
    expect run_command("db run 'set debt = 0; set big = 9223372036854775807 + 1'")
      == failure(1, "rolled back: a number doesn't fit in 64 bits")
    expect run_command("db init") == failure(1, "there's already a store here")

    expect output_of("list") == "debt = -3\nnil = 0\nprice.tea = 11\nsign = \"say \\\"hi\\\"\"\n"
    expect output_of("list 'price.*'") == "price.tea = 11\n"
    expect output_of("verify")
      == "ok: 3 transactions, 0 undone, and every record equals a replay of the rest\n"
    expect run_command("bd list") == failure(2, "there's no store here; make one with init")
  })
}

test "a transaction that's refused leaves nothing behind" with scenarios {
  with_store(large, () => {
    expect run_command("db run 'set a = 1; check a > 1'")
      == failure(1, "rolled back: a check failed: 1 > 1")
    expect run_command("db run 'set a = 1; sit b'")
      == failure(2, "expected get, set, delete or check, on line 1, column 12")
    expect run_command("db run 'set a = 1' --by 'a\nb'").exit_code == 2
    expect output_of("run 'get a'") == "a is absent\ncommitted #1\n"
  })
}

test "a transaction whose receipt can't be printed is committed all the same" with scenarios {
  with_store(large, () => {
    process = start_command("db run 'set a = 1'")
    process.close_output()
    expect process.wait_for_exit(1m) == 3
    expect output_of("list") == "a = 1\n"
  })
}

test "only init makes a store, and only once" with scenarios {
  with_store(large, () => {
    expect run_command("db init") == failure(1, "there's already a store here")
    expect run_command(each("typo list", "typo run 'set a = 1'", ". list"))
      == failure(2, "there's no store here; make one with init")
  })
}

test "an option that takes a value can't be repeated, though a flag can" with scenarios {
  with_store(large, () => {
    write_file("work", "set a = 2")
    _ = output_of("run 'set a = 1'")
    (before, code) = (contents_of(first_log), confirmation_of("1").last_bytes(16))
    for (command, option, first, second) in [
      ("new init", "--segment-size", "1", "2"),
      ("db run 'set tea = 9'", "--by", "ann", "bob"),
      ("db load work", "--by", "ann", "ann"),
      ("db undo 1 --redo", "--skip", "2", "3"),
      ("db undo 1", "--brief", "1", "2"),
      ("db undo 1", "--confirm", "0", code[..]),
      ("db undo 1 --confirm {code}", "--by", "ann", "bob"),
    ] {
      expect run_command("{command} {option} {first} {option}={second}")
        == failure(2, "{option} was given twice (see --help)")
    }

    expect contents_of(first_log) == before and read_file_bytes("new/settings") is none
    expect output_of("undo 1 --redo --redo") == output_of("undo 1 --redo")
  })
}

test "a file that's given as the store names no store" with scenarios {
  path = each("work", "work/db", "db/settings")
  command = each("list", "verify", "undo 1", "run 'get a'", "load work", "undo 1 --confirm 0")
  with_store(large, () => {
    write_file("work", "set a = 1")
    expect run_command("{path} {command}")
      == failure(2, "there's no store here; make one with init")
  })
}
