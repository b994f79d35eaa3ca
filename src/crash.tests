// These tests kill commands, cut the power and fail the disk, on a simulated machine.
import file_details
import io
import system
import server/scenarios {
  CommandResult, becomes_true, check_all_or_nothing, power_loss, remove_file, run_command,
  set_disk_fault, start_command, write_file,
}
import ./helpers {
  confirmation_of, contents_of, first_log, large, on_disk, output_of, till_week, tiny, with_history,
  with_shop, with_store,
}
import ./main

test "whatever fails, init makes a store or can be run again" with scenarios {
  scenarios.run(main.main, autostart: false, () => check_all_or_nothing("db init", reads: [
    "db list",
  ]))
}

test "whatever fails, a transaction is there whole or not at all" with scenarios {
  with_store(each(large, tiny), () => {
    _ = output_of("run 'set a = 10; set b = 0'")
    check_all_or_nothing(
      "db run 'set a = it - 3; set b = it + 3'",
      reads: ["db list"],
      // A commit stands even if its mark, or the sealing of its segment, is left undone.
      ignored_files: ["db/000000000002.log", "db/000000000002.index"],
    )
  })
}

test "whatever fails, an undo is there whole or not at all" with scenarios {
  with_shop(
    each(large, tiny),
    () => check_all_or_nothing("db {confirmation_of("2")}", reads: ["db list"], ignored_files: [
      "db/000000000008.log", "db/000000000008.index",
      // The witness isn't synced, so a power cut may leave it one commit behind.
      "db/000000000007.committed", "db/000000000008.committed",
    ]),
  )
}

test "whatever fails, a redo is there whole or not at all" with scenarios {
  with_history(
    each(large, tiny),
    till_week,
    () => check_all_or_nothing(
      "db {confirmation_of("2 --redo --skip 5")}",
      reads: ["db list", "db verify"],
      // A commit stands even if its mark, its witness or the sealing of its segment is left undone.
      ignored_files: [
        "db/000000000008.log", "db/000000000008.index",
        "db/000000000007.committed", "db/000000000008.committed",
      ],
    ),
  )
}

test "whatever fails in a load, no acknowledged transaction is lost" with scenarios {
  with_store(each(large, 250, tiny), () => {
    _ = output_of("run 'set a = 0; set b = 0'")
    var acknowledged = 0
    simulate(() => {
      result = run_command("db load -", input: "set a = it + 1; set b = it - 1\n".repeat(3))
      acknowledged = result.stdout.count("committed")
    })

    // The next write builds on whatever was left, and has to last as well.
    lines = output_of("run 'check a + b == 0; set c = a; get a'").lines()
    survivors = lines[0].trim_prefix("a = ").to_int() else panic("a is a number")
    expect acknowledged <= survivors <= 3 and lines[1] == "committed #{survivors + 2}"
    power_loss()
    expect output_of("list") == "a = {survivors}\nb = {-survivors}\nc = {survivors}\n"
  })
}

test "whatever fails in a write, what the next command says outlasts a power cut" with scenarios {
  with_store(each(large, tiny), () => {
    _ = output_of("run 'set a = 1'")
    write_file("work", "set a = 2\nset a = 3")
    write = each("run 'set a = 2'", "load work", confirmation_of("1"))
    simulate(() => _ = run_command("db {write}"))

    // One only looks. The other opens the store to write, and says what it found as it rolls back.
    question = each("db log", "db run 'check sum(a) < 0'")
    answer = run_command(question)
    expect answer.exit_code <= 1
    power_loss()
    expect run_command(question) == answer
  })
}

test "a killed command's transaction outlasts a power cut, once log has shown it" with scenarios {
  with_store(large, () => {
    _ = output_of("run 'set a = 1'")
    set_disk_fault(:slow(1m))
    process = start_command("db run 'set a = 2'")
    expect becomes_true(1s, () => contents_of(first_log).contains("set a = 2"))
    process.signal(:kill)
    set_disk_fault(:ok)

    expect output_of("log").contains("#2 ")
    power_loss()
    expect output_of("list") == "a = 2\n"
  })
}

// Commits `set a = 1`, with an author so long that the log then has `size` bytes.
fn fill_log_to(size: Int) {
  _ = output_of("run 'set a = 1' --by {"x".repeat(1000)}")
  overhead = contents_of(first_log).size - 1000
  _ = output_of("run 'set a = 1' --by {"x".repeat(size - 1000 - 2 * overhead)}")
  expect contents_of(first_log).size == size
}

const disk_block = 4096

test "a sync that fails doesn't cost a later transaction" with scenarios {
  with_store(large, () => {
    fill_log_to(disk_block + 8)
    set_disk_fault(:error)
    expect run_command("db run 'set a = 2'").exit_code == 3
    set_disk_fault(:ok)

    expect output_of("run 'set a = 3'") == "committed #3\n"
    power_loss()
    expect output_of("list") == "a = 3\n"
  })
}

test "wherever a log ends in a block, no fault costs an acknowledged transaction" with scenarios {
  set_time_limit(120s)

  // The block's edge is in the next transaction, at either end of a mark, in it, or before it.
  size = disk_block + each(-8, 0, 8, 16, 24)
  with_store(large, () => {
    fill_log_to(size)
    var receipts = ""
    simulate(() => for _ in 0..2 { receipts.add(run_command("db run 'set a = it + 1'").stdout) })

    receipts.add(output_of("run 'set a = it + 1'"))
    power_loss()
    logged = output_of("log").lines().size
    expect logged >= 2 + receipts.count("committed") and receipts.ends_with(" #{logged}\n")
    expect output_of("list") == "a = {logged - 1}\n"
  })
}

test "a torn end is dropped, and written over" with scenarios {
  with_store(large, () => {
    _ = output_of("run 'set a = 1'")
    write_file(first_log, contents_of(first_log) + List.filled(500, u8(7)))
    expect output_of("run 'set a = it + 1'") == "committed #2\n"
    expect output_of("list") == "a = 2\n"
  })
}

test "a witness that's behind is caught up by a command that only looks" with scenarios {
  with_store(large, () => {
    _ = output_of("run 'set a = 1'")
    older = contents_of(first_log)
    _ = output_of("run 'set a = 2'")
    remove_file("db/000000000002.committed")
    write_file("db/000000000001.committed", "")

    // With no room for that, the store can still be read.
    set_disk_fault(:full)
    expect output_of("list") == "a = 2\n"
    set_disk_fault(:ok)

    expect output_of("list") == "a = 2\n"
    write_file(first_log, older)
    expect run_command("db list").exit_code == 3
  })
}

fn forbid_writes() {
  on_disk(() => {
    for name in io.list_names("db") { file_details.chmod("db/{name}", 0o444) }
    file_details.chmod("db", 0o555)
  })
}

// Runs a command after `forbid_writes`, and checks that it did try to save a copy of the log. The
// modes deny that. The fake disk is never read-only by itself, so that answer is scripted.
fn run_unable_to_write(command: Str, reason: system.FsError) -> CommandResult {
  if reason is :read_only { Disk.draft.answer_next(:failed(:read_only)) }
  earlier = Disk.draft.calls.size
  result = run_command("db {command}")
  expect Disk.draft.calls.size == earlier + 1
  result
}

test "someone who may only read a store can look at it, even after a crash" with scenarios {
  reason = each(system.FsError.denied, system.FsError.read_only)
  with_store(large, () => {
    _ = output_of("run 'set a = 1'")
    _ = output_of("run 'set a = it + 1'")
    looks = ["log", "show 2", "history a", "undo 1", "verify"]
    expected = looks.map(look => output_of(look))

    remove_file("db/000000000002.committed")
    write_file("db/000000000001.committed", "")
    forbid_writes()
    before = contents_of(first_log)

    expect run_unable_to_write("list", reason) == CommandResult { stdout: "a = 2\n" }
    expect run_unable_to_write("run 'set a = 3'", reason).exit_code == 3
    for at, look in looks {
      expect run_unable_to_write(look, reason) == CommandResult { stdout: expected[at] }
    }

    expect contents_of(first_log) == before
  })
}
