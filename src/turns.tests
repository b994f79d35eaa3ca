// These tests run commands at once, and check who waits for whom, on a simulated machine.
import io
import server/scenarios { check_concurrent, remove_file, start_command, wait, write_file }
import ./helpers {
  confirmation_of, large, on_disk, output_of, till_week, tiny, with_history, with_shop, with_store,
}

table Concurrent | arguments: Str {
  add            | "db run 'set a = it + 1'"
  double         | "db run 'set a = it * 2; get a'"
  list           | "db list"
}

test "two commands at once act as if one ran after the other" with scenarios {
  (first, second) = (each(Concurrent.all), each(Concurrent.all))
  with_store(each(large, tiny), () => {
    _ = output_of("run 'set a = 1'")
    check_concurrent(first.arguments, second.arguments, reads: ["db list"])
  })
}

test "two commands that both find the witness behind take turns too" with scenarios {
  second = each(Concurrent.add, Concurrent.list)
  with_store(large, () => {
    _ = output_of("run 'set a = 1'")
    remove_file("db/000000000001.committed")
    check_concurrent(Concurrent.list.arguments, second.arguments, reads: ["db list"])
  })
}

test "a transaction can't slip in between a confirmation's check and its commit" with scenarios {
  with_shop(large, () => {
    confirmation = "db {confirmation_of("2")}"
    rival = each("db run 'set x = price.tea'", "db run 'set price.tea = 4'", confirmation)
    (first, second) = each((confirmation, rival), (rival, confirmation))
    check_concurrent(first, second, reads: ["db list"])
  })
}

test "nothing slips in between a redo's check and its commit" with scenarios {
  with_history(large, till_week, () => {
    confirmation = "db {confirmation_of("2 --redo")}"
    rival = each("db run 'set till = it + 1'", "db {confirmation_of("3")}", confirmation)
    (first, second) = each((confirmation, rival), (rival, confirmation))
    check_concurrent(first, second, reads: ["db list", "db verify"])
  })
}

const looks = ["list", "log", "show 2", "history a", "undo 1", "verify"]
const witness = "db/000000000002.committed"

fn with_two_commits(scene: fn()) { with_history(large, "set a = 1\nset a = it + 1", scene) }

// Stands in for a command that's in the middle of looking, until the result is dropped.
fn start_looking() -> io.Lock { on_disk(() => io.lock("db/", shared: true)) }

test "a write waits for those who were looking, and later ones wait for it" with scenarios {
  with_two_commits(() => {
    write_file("work", "set a = 3")
    write = each("run 'set a = 3'", "load work", confirmation_of("2"))
    if each(false, true) { remove_file(witness) }

    earlier = start_looking()
    writer = start_command("db {write}")
    wait(each(100ms, 5s))
    later = looks.map(look => start_command("db {look}"))
    wait(1s)
    expect writer.exit_code() is none and later.all(looker => looker.exit_code() is none)

    _ = take earlier
    expect writer.wait_for_exit(1s) == 0
    for at, looker in later {
      expect looker.wait_for_exit(1s) == 0 and looker.stdout() == output_of(looks[at])
    }
  })
}

test "commands that only look run side by side, even after a write gives up" with scenarios {
  with_two_commits(() => {
    _earlier = start_looking()
    writer = start_command("db run 'set a = 3'")
    wait(1s)
    writer.signal(:kill)
    for look in looks { expect start_command("db {look}").wait_for_exit(1s) == 0 }
  })
}

test "those who are looking don't hold up an init that has nothing to do" with scenarios {
  with_two_commits(() => {
    _earlier = start_looking()
    expect start_command("db init").wait_for_exit(1s) == 1
  })
}

test "a command that's waiting to make the log safe goes on once another has" with scenarios {
  with_two_commits(() => {
    remove_file(witness)
    _others = start_looking()
    looker = start_command("db list")
    wait(100ms)
    expect looker.exit_code() is none

    write_file(witness, "")
    expect looker.wait_for_exit(2s) == 0 and looker.stdout() == "a = 2\n"
  })
}
