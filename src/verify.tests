// These tests of `verify` run the real main on a simulated machine.
import server/scenarios { remove_file, run_command, write_file }
import ./helpers {
  confirm, confirmation_of, contents_of, failure, first_index, first_log, large, output_of,
  till_week, tiny, with_history, with_sealed_store, with_shop, with_store,
}
import ./index { Span }
import ./log
import ./transaction { Action, Undo }

test "verify replays what's left after an undo" with scenarios {
  with_shop(each(large, 400, tiny), () => {
    _ = output_of(confirmation_of("2"))
    expect output_of("verify")
      == "ok: 8 transactions, 3 undone, and every record equals a replay of the rest\n"
  })
}

test "verify notices a changed byte in any file" with scenarios {
  path = each(first_log, first_index, "db/settings")
  with_sealed_store(() => {
    var data = contents_of(path)
    data[data.size / 2] ^= 1
    write_file(path, data)
    result = run_command("db verify")
    expect result.exit_code == 3 and result.stderr.contains("{path.trim_prefix("db/")} is damaged")
  })
}

test "whichever sealed file is harmed, and however, verify names that one" with scenarios {
  name = "00000000000{each(1..=3)}.{each("log", "index")}"
  with_sealed_store(() => {
    intact = contents_of("db/{name}")
    neighbor = contents_of("db/00000000000{Int(name[11] - '0') % 3 + 1}{name[12..]}")
    for harmed in [[], copy intact[..intact.size / 2], List.filled(intact.size, u8(0)), neighbor] {
      write_file("db/{name}", harmed)
      expect run_command("db verify").stderr.starts_with("retract: {name} is damaged")
    }

    // Only an index may be removed.
    remove_file("db/{name}")
    result = run_command("db verify")
    if name.ends_with(".index") {
      expect result.exit_code == 0
    } else {
      expect result.stderr.starts_with("retract: {name} is damaged")
    }

    write_file("db/{name}", intact)
    expect output_of("verify").starts_with("ok: 3 transactions")
  })
}

// A transaction that claims to have set a to 2.
fn forged(action: Action) -> Transaction {
  footprint = Footprint { writes: Map.of_pairs([("a", :number(2))]) }
  Transaction { id: 1, time: Moment.epoch(), author: none, action, footprint }
}

test "verify notices a log that's intact but wrong" with scenarios {
  (action, message) = each(
    (Action.script("set a = 1"), "#1 runs differently in a replay"),
    (Action.script("set a = b"), "#1 runs differently in a replay"),
    (
      Action.undo(Undo { bad: 0, omitted_dependents: [] }),
      "the records differ from those of a replay",
    ),
  )

  with_store(large, () => {
    var data = List<u8>(), tail = log.Tail.of_empty_log(1)
    tail.put(edit data, forged(action))
    write_file(first_log, data)
    expect run_command("db verify") == failure(3, message)
  })
}

test "verify notices an index that's intact but wrong" with scenarios {
  with_sealed_store(() => {
    write_file(first_index, index.encode(Span { first_id: 1, last_id: 1 }, [forged(:script(""))]))
    result = run_command("db verify")
    expect result.exit_code == 3 and result.stderr.contains("000000000001.index is damaged")
  })
}

test "verify notices a redo that's intact but wrong" with scenarios {
  // The forged redo says that `id` did what 3's rerun did. With none, it forgets that rerun.
  (id, message) = each(
    (none, "#3 runs differently in a replay"),
    (some(7), "#7 runs differently in a replay"),
    (some(6), "#6 runs differently in a replay"),
    (some(4), "#8 can't have run #4 again"),
    (some(8), "#8 can't have run #8 again"),
    (some(9), "#8 can't have run #9 again"),
  )

  with_history(large, till_week, () => {
    _ = confirm("2 --redo")
    var forged = List<u8>(), tail = log.Tail.of_empty_log(1)
    var transactions = log.parse(contents_of(first_log), 1).transactions
    if edit transactions[7].action is :redo(_, reruns) {
      if id is some(other) { reruns[other] = reruns[3] } else { _ = reruns.swap_remove(3) }
    }

    for transaction in transactions { tail.put(edit forged, transaction) }
    write_file(first_log, forged)
    expect run_command("db verify") == failure(3, message)
  })
}
