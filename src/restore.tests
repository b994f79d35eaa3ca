// These tests put another store in the place of one that's in use, on a simulated machine.
import io

import server/scenarios {
  CommandResult, main_host, remove_file, run_command, start_command, wait, write_file,
}
import ./helpers { contents_of, large, with_store }

fn on_disk<R>(work: fn() -> R fails io.Error) -> R {
  main_host().run_function(() => work() catch e { panic("{e}") })
}

// Returns the name and contents of each file in db.
fn files() -> List<(Text, List<u8>)> {
  on_disk(() => io.list_names("db")).map(name => (copy name, contents_of("db/{name}")))
}

// Makes db, and a backup with other records. Both have two transactions, so their files have the
// same names.
fn with_backup(segment_size: Int, scene: fn()) {
  with_store(segment_size, () => {
    expect run_command("backup init --segment-size {segment_size}").exit_code == 0
    expect run_command("backup load -", input: "set good = 1\nset good = 2").exit_code == 0
    expect run_command("db load -", input: "set a = 1\nset b = 2").exit_code == 0
    scene()
  })
}

type Fate = moved | removed

// Puts the backup in db's place, and returns its files.
fn restore(fate: Fate) -> List<(Text, List<u8>)> {
  on_disk(() => {
    if fate is :moved { io.rename("db", "old") } else { io.remove_tree("db") }
    io.rename("backup", "db")
  })

  files()
}

test "a load that's still reading its input doesn't go on in a restored store" with scenarios {
  fate = each(Fate.all)
  with_backup(large, () => {
    load = start_command("db load -", piped_input: "set c = 3\n".bytes)
    wait(1s)
    restored = restore(fate)
    load.close_input()
    expect load.wait_for_exit(1m) == if fate is :moved { 0 } else { 3 }
    expect files() == restored
    if fate is :moved {
      expect run_command("old list").stdout == "a = 1\nb = 2\nc = 3\n"
    }
  })
}
