// These tests of `load` run the real main on a simulated machine.
import server/scenarios {
  CommandResult, becomes_true, run_command, set_disk_fault, start_command, write_file,
}
import ./helpers { failure, large, output_of, tiny, with_store }

test "load runs each line as a transaction" with scenarios {
  with_store(each(large, tiny), () => {
    write_file("work", "\u{feff}# Monday\nset a = 1\r\n\nset a = it + 1; get a\nset b = sum(*)")
    expect output_of("load work") == "committed #1\na = 2\ncommitted #2\ncommitted #3\n"
    expect run_command("db load -", input: "") == CommandResult {}
    expect output_of("list") == "a = 2\nb = 2\n"
  })
}

test "load runs nothing of a malformed file, and stops at a line that's refused" with scenarios {
  with_store(each(large, tiny), () => {
    expect run_command("db load -", input: "set a = 1\nset b 2\n")
      == failure(2, "line 2, column 7: expected `=`; nothing was run")
    expect run_command("db load -", input: [0xff])
      == failure(2, "the file isn't UTF-8, so nothing was run")

    stopped = failure(1, "line 2 was rolled back, and no later one was run: there's no record c")
    expect run_command("db load -", input: "set a = 1\nset b = c\nset c = 3\n")
      == CommandResult { ..stopped, stdout: "committed #1\n" }
    expect output_of("list") == "a = 1\n"
  })
}

test "a load's opening mark, comments and blank lines aren't scripts" with scenarios {
  with_store(large, () => {
    write_file("work", "\u{feff}set a = 1\n# pasted\u{a0}comment: set a*=2\n\u{a0}\u{200b}\nget a")
    expect output_of("load work") == "committed #1\na = 1\ncommitted #2\n"
  })
}

test "a load whose receipts can't be printed runs to its end, and says so" with scenarios {
  with_store(each(large, tiny), () => {
    write_file("work", "set a = 1\nset a = 2\nset a = 3")
    process = start_command("db load work")
    process.close_output()
    expect process.wait_for_exit(1m) == 3
    expect process.stderr() == "retract: output was lost, but all up to #3 is committed\n"
    expect output_of("list") == "a = 3\n"
  })
}

test "a load prints each segment's receipts without waiting for its own end" with scenarios {
  with_store(tiny, () => {
    write_file("work", "set a = 1\n".repeat(10))
    set_disk_fault(:slow(100ms))
    process = start_command("db load work")
    expect becomes_true(1m, () => process.stdout().starts_with("committed #1\n"))
    expect not process.stdout().contains("#10")
    expect process.wait_for_exit(1m) == 0
  })
}
