// These tests of `undo --brief` run the real main on a simulated machine.
import server/scenarios { run_command }
import ./helpers {
  confirm, confirmation_of, contents_of, failure, first_log, large, output_of, preview_of,
  till_week, timeless, with_history, with_till,
}

test "a short preview has each count, and the first entries" with scenarios {
  with_till(() => {
    expect preview_of("2 --brief 1") == """
      To undo: #2: set price.* = it * 100

      Dependent transactions, which would have to be entered again: 4
        #3: set order.1 = price.tea * 2; set till = it + order.1
          read price.tea from #2
        ... and 3 more

      Later transactions that overwrote a tainted record, and stay: 1
        #6: set price.tea = 4
          overwrote price.tea

      Records that would change: 4
        bank: 500 -> absent
        ... and 3 more

      Nothing has changed yet. To go ahead: undo 2 --brief 1 --confirm
      """
  })
}

test "a short preview of a redo also shortens a rerun's writes" with scenarios {
  with_till(() => {
    expect preview_of("2 --brief 1 --redo --skip 5") == """
      To undo: #2: set price.* = it * 100

      Dependent transactions, which would be run again: 2
        #3: set order.1 = price.tea * 2; set till = it + order.1
          read price.tea from #2
          order.1: 600 -> 6
          ... and 1 more
        ... and 1 more

      Dependent transactions, which would have to be entered again: 2
        #4: check till >= 500; set till = it - 500; set bank = 500
          read till from #3
          rolled back: a check failed: 6 >= 500
        ... and 1 more

      Later transactions that overwrote a tainted record, and stay: 1
        #6: set price.tea = 4
          overwrote price.tea

      Records that would change: 3
        bank: 500 -> absent
        ... and 2 more

      Nothing has changed yet. To go ahead: undo 2 --redo --skip 5 --brief 1 --confirm
      """
  })
}

test "--brief 0 lists no entries" with scenarios {
  with_till(() => {
    expect preview_of("7 --brief 0") == """
      To undo: #7: set order.2 = price.tea + price.jam; set till = it + order.2

      Dependent transactions, which would have to be entered again: 0

      Later transactions that overwrote a tainted record, and stay: 0

      Records that would change: 2
        ... and 2 more

      Nothing has changed yet. To go ahead: undo 7 --brief 0 --confirm
      """
  })
}

test "lists of N entries or fewer are printed whole, with the same code" with scenarios {
  most = each("4", "5", "9223372036854775808", "18446744073709551615")
  with_history(large, till_week, () => {
    expected = output_of("undo 2").replace("--confirm", "--brief {most} --confirm")
    expect output_of("undo 2 --brief {most}") == expected
    expect output_of("undo 2 --brief 00{most}") == expected
  })
}

test "the keys that a survivor overwrote stay whole" with scenarios {
  scripts = "set a = 1; set b = 1; set c = 1\nset a = 2; set b = 2\nset c = 3"
  with_history(large, scripts, () => {
    expect preview_of("1 --brief 1").contains("""
      and stay: 2
        #2: set a = 2; set b = 2
          overwrote a, b
        ... and 1 more

      """)
  })
}

test "--brief takes only digits that fit in 64 bits, and other refusals stand" with scenarios {
  with_history(large, till_week, () => {
    before = contents_of(first_log)
    counts = "few||+1|-1|-0| 1|1.0|1_0|1,2|0x1|٣|18446744073709551616|99999999999999999999"
    for count in counts.split('|') {
      for request in ["undo 2", "undo 2 --redo", confirmation_of("2")] {
        result = run_command("db {request} --brief '{count}'")
        expect result.exit_code == 2 and result.stdout == "" and result.stderr.contains("--brief")
      }
    }

    bare = run_command("db undo 2 --brief")
    expect bare.exit_code == 2 and bare.stdout == "" and bare.stderr.contains("--brief")

    expect run_command("db undo 9 --brief 3") == failure(1, "there's no transaction #9")
    expect run_command("db undo 2 --redo --skip 6 --brief 0")
      == failure(1, "only a dependent can be skipped, and not #6")

    unseen = run_command("db undo 2 --brief 1 --confirm 0000000000000000")
    expect unseen.exit_code == 1 and unseen.stdout == "" and unseen.stderr.contains("preview")
    expect contents_of(first_log) == before
    expect output_of("run 'get *'")
      == "bank = 500\norder.1 = 600\norder.2 = 9\nprice.jam = 5\nprice.tea = 4\ntill = 109\ncommitted #8\n"
  })
}

test "a change to what a short preview left out still stops its confirmation" with scenarios {
  with_history(large, "set a = 1; set z = 1\nset a = 2; set z = 2\nget a", () => {
    (seen, confirmation) = (preview_of("2 --brief 0"), confirmation_of("2 --brief 0"))

    // One dependent takes the place of another, so every count is as it was.
    _ = output_of(confirmation_of("3"))
    _ = output_of("run 'get z'")
    expect preview_of("2 --brief 0") == seen

    result = run_command("db {confirmation}")
    expect result.exit_code == 1 and result.stdout == "" and result.stderr.contains("preview")
    expect output_of("list") == "a = 2\nz = 2\n"
  })
}

test "a short receipt keeps its count, and show still has all the work" with scenarios {
  with_till(() => {
    expect confirm("2 --brief 1") == """
      committed #8, which undoes #2
      Transactions to enter again: 4
        #3: set order.1 = price.tea * 2; set till = it + order.1
        ... and 3 more

      """
    expect output_of("list") == "price.jam = 5\nprice.tea = 4\ntill = 0\n"
    expect output_of("show 8").count("\n  #") == 4
  })
}

test "a code confirms at any length, which changes only the receipt" with scenarios {
  first = "  #4: check till >= 500; set till = it - 500; set bank = 500\n"
  second = "  #5: set price.jam = it / 100\n"
  previewed = each("", "--brief 1")
  (confirmed, listed) = each(
    ("--brief 0", "  ... and 2 more\n"),
    ("--brief 1", first + "  ... and 1 more\n"),
    ("--brief 2", first + second),
    ("", first + second),
  )

  with_history(large, till_week, () => {
    code = confirmation_of("2 --redo --skip 5 {previewed}").last_bytes(16)
    expect timeless(output_of("undo 2 --redo --skip 5 {confirmed} --confirm {code}"))
      == "committed #8, which undoes #2\nTransactions run again: 2\n"
        + "Transactions to enter again: 2\n{listed}"
    expect output_of("list")
      == "order.1 = 6\norder.2 = 9\nprice.jam = 5\nprice.tea = 4\ntill = 15\n"
  })
}

test "the help for undo gives --brief" with scenarios {
  with_history(large, "", () => { expect output_of("undo --help").contains("--brief N") })
}
