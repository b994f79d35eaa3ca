// These tests put another store in the place of one that's in use, on a simulated machine.
import io
import sim
import server/scenarios { CommandResult, remove_file, run_command, start_command, wait, write_file }
import ./helpers { confirmation_of, contents_of, large, on_disk, tiny, with_store }

// Returns the name and contents of each file in db.
fn files() -> List<(Text, List<u8>)> {
  on_disk(() => io.list_names("db")).map(name => (copy name, contents_of("db/{name}")))
}

// Makes db, and a backup with other records. Both have two transactions, so their files have the
// same names.
fn with_backup(segment_size: Int, scene: fn()) {
  with_store(segment_size, () => {
    expect run_command("backup init --segment-size {segment_size}").exit_code == 0
    expect run_command("backup load -", input: "set good = 1\nset good = 2").exit_code == 0
    expect run_command("db load -", input: "set a = 1\nset b = 2").exit_code == 0
    scene()
  })
}

type Fate = moved | removed

// Puts the backup in db's place, and returns its files.
fn restore(fate: Fate) -> List<(Text, List<u8>)> {
  on_disk(() => {
    if fate is :moved { io.rename("db", "old") } else { io.remove_tree("db") }
    io.rename("backup", "db")
  })

  files()
}

test "a load that's still reading its input doesn't go on in a restored store" with scenarios {
  fate = each(Fate.all)
  with_backup(large, () => {
    load = start_command("db load -")
    load.type_text("set c = 3\n")
    wait(1s)
    restored = restore(fate)
    load.close_input()
    expect load.wait_for_exit(1m) == if fate is :moved { 0 } else { 3 }
    expect files() == restored
    if fate is :moved {
      expect run_command("old list").stdout == "a = 1\nb = 2\nc = 3\n"
    }
  })
}

// What each command prints, and what the store that it started on then lists.
table Command | arguments: Str         | printed: Str                   | records: Str {
  run         | "run 'set b = it + a'" | "committed #3\n"               | "a = 1\nb = 3\n"
  load        | "load work"            | "committed #3\ncommitted #4\n" | "a = 5\nb = 6\n"
  confirm     | "undo 2 --confirm"     | "committed #3, which undoes #2\nTransactions to enter again: 0\n"
    | "a = 1\n"
  list        | "list"                 | "a = 1\nb = 2\n"               | "a = 1\nb = 2\n"
}

const most_operations = 200

// Runs a command, and restores the backup just before one of its file operations. By the first, it
// hasn't started on either store.
fn interrupt(command: Str, fate: Fate) -> CommandResult? {
  operation = each(2..=most_operations)
  (result, restored) = sim.pause_at_file_operation(
    operation,
    1m,
    () => run_command("db {command}"),
    _ => restore(fate),
  )
  if operation == most_operations { expect restored is none }
  newcomer = try restored
  expect files() == newcomer
  result
}

test "whenever a store is replaced, a command keeps to the one that it started on" with scenarios {
  set_time_limit(120s)
  (command, fate) = (each(Command.all), each(Fate.all))
  with_backup(each(large, tiny), () => {
    write_file("work", "set a = 5\nset b = 6")
    arguments = if command is :confirm { confirmation_of("2") } else { command.arguments }

    // So there's also a log to make safe, or an index to make again.
    remove_file("db/000000000002.committed")
    on_disk(() => io.remove("db/000000000001.index"))

    result = interrupt(arguments, fate) else return
    if fate is :moved {
      expect result == CommandResult { stdout: command.printed }
      expect run_command("old list") == CommandResult { stdout: command.records }
    } else if result.exit_code == 0 {
      expect result.stdout == command.printed
    } else {
      expect result.exit_code == 3 and command.printed.starts_with(result.stdout)
    }
  })
}

test "whenever its folder is replaced, init leaves the newcomer alone" with scenarios {
  with_backup(large, () => {
    remove_file("db/settings")
    _ = interrupt("init --segment-size 7", each(Fate.all))
  })
}
