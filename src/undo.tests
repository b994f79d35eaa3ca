// These tests of a plain `undo` run the real main on a simulated machine.
import server/scenarios { run_command, write_file }
import ./helpers {
  confirmation_of, contents_of, failure, first_log, large, output_of, timeless, tiny, with_shop,
}

test "a preview shows the dependents, the writes that stay, and the changes" with scenarios {
  with_shop(each(large, 400, tiny), () => {
    before = output_of("list")
    expect timeless(output_of("undo 2")).starts_with("""
      To undo: #2 by ann: set price.* = it * 100

      Dependent transactions, which would have to be entered again: 2
        #3 by ann: set order.1 = price.tea * 2
          read price.tea from #2
        #7 by ann: set takings = sum(order.*)
          read order.1 from #3

      Later transactions that overwrote a tainted record, and stay: 1
        #4 by ann: set price.jam = 6
          overwrote price.jam

      Records that would change: 3
        order.1: 600 -> absent
        price.tea: 300 -> 3
        takings: 606 -> absent

      """)
    expect output_of("list") == before
    expect run_command("db undo 8") == failure(1, "there's no transaction #8")
  })
}

test "a survivor is shown with every tainted record that it overwrote" with scenarios {
  with_shop(each(large, tiny), () => {
    _ = output_of("run 'set takings = 0; set stock = 0; set price.tea = 4'")
    expect output_of("undo 2").contains("set price.tea = 4\n    overwrote price.tea, takings\n")
  })
}

test "a trace doesn't read the log of a segment that the taint never reached" with scenarios {
  with_shop(tiny, () => {
    expected = output_of("undo 2")
    for id in [1, 5, 6] { write_file("db/00000000000{id}.log", "") }
    expect output_of("undo 2") == expected

    write_file("db/000000000003.log", "")
    expect run_command("db undo 2")
      == failure(3, "000000000003.log is damaged: it ends at #2, and the next log starts at #4")
  })
}

test "a confirmed undo appends one transaction, and lists the work to enter again" with scenarios {
  with_shop(each(large, 400, tiny), () => {
    log_before = contents_of(first_log)
    to_enter_again = """
      Transactions to enter again: 2
        #3 by ann: set order.1 = price.tea * 2
        #7 by ann: set takings = sum(order.*)

      """
    expect timeless(output_of("{confirmation_of("2")} --by bo"))
      == "committed #8, which undoes #2\n{to_enter_again}"
    expect output_of("list") == "order.2 = 6\nprice.jam = 6\nprice.tea = 3\nstock = 8\n"
    expect contents_of(first_log).starts_with(log_before)

    headline = "#8 by bo: undo #2 and 2 dependents\n"
    undone = "#7 by ann: set takings = sum(order.*)\n  undone by #8\n"
    expect timeless(output_of("log 7")) == undone + headline
    expect timeless(output_of("history takings"))
      == "{undone}  wrote 606\n{headline}  wrote absent\n"
    expect timeless(output_of("show 8"))
      == "{headline}  wrote order.1: absent\n  wrote price.tea: 3\n  wrote takings: absent\n{to_enter_again}"
  })
}

test "a confirmation is refused once a new transaction has changed the preview" with scenarios {
  newer = each("set x = price.tea", "get order.*", "set price.tea = 4", "set price.tea = 300")
  with_shop(each(large, tiny), () => {
    confirmation = confirmation_of("2")
    _ = output_of("run '{newer}'")
    before = output_of("log")
    expect run_command("db {confirmation}") == failure(
      1,
      "the preview has changed, or that isn't its code, so nothing was undone; see undo 2 again",
    )
    expect output_of("log") == before
    expect output_of(confirmation_of("2")).starts_with("committed #9,")
  })
}

test "a new transaction that leaves the preview alone doesn't get in the way" with scenarios {
  with_shop(each(large, tiny), () => {
    confirmation = confirmation_of("2")
    _ = output_of("run 'set price.jam = it + stock'")
    expect run_command("db {confirmation.replace("undo 2", "undo 3")}").exit_code == 1
    expect output_of(confirmation).starts_with("committed #9,")
    expect output_of("list price.jam") == "price.jam = 14\n"
  })
}

test "only the whole code confirms an undo" with scenarios {
  with_shop(large, () => {
    code = confirmation_of("2").last_bytes(16)
    for at in 0..16 {
      altered = "{code[..at]}{if code[at] == '0' { 1 } else { 0 }}{code[at + 1..]}"
      for wrong in [altered, copy code[..at], "{code}0"] {
        expect run_command("db undo 2 --confirm '{wrong}'").exit_code == 1
      }
    }

    expect output_of("undo 2 --confirm {code}").starts_with("committed #8,")
  })
}

test "nothing is undone twice, and an undo isn't undone" with scenarios {
  with_shop(each(large, tiny), () => {
    confirmation = confirmation_of("2")
    _ = output_of(confirmation)
    expect run_command("db {confirmation}") == failure(1, "#2 was already undone by #8")
    expect run_command("db undo 3") == failure(1, "#3 was already undone by #8")
    expect run_command("db undo 8")
      == failure(1, "#8 is an undo, which can't be undone; enter its work again instead")
  })
}

test "a second undo sees through the first" with scenarios {
  with_shop(each(large, tiny), () => {
    _ = output_of(confirmation_of("2"))

    // The value that #4 overwrote came from #2, so it mustn't come back.
    _ = output_of(confirmation_of("4"))
    expect output_of("list") == "price.jam = 5\nprice.tea = 3\nstock = 8\n"

    // This reads what #8 restored, which #1 had written.
    _ = output_of("run 'set order.3 = price.tea'")
    _ = output_of(confirmation_of("1"))
    expect output_of("list") == ""
  })
}
