// These tests try slips in new scripts and in an old log, on a simulated machine.
import server/scenarios { run_command }
import ./helpers {
  confirm, contents_of, failure, first_log, large, output_of, with_old_store, with_store,
}

// Gives a script to `run` and to `load`. Each has to say where the slip is, and run nothing.
fn check_slip(source: Str, column: Int, message: Str) {
  with_store(large, () => {
    _ = output_of("run 'set price.tea = 3; set price.teapot = 40; set stock.tea = 9; set _old = 1'")
    before = contents_of(first_log)
    expect run_command("db run '{source}'") == failure(2, "{message}, on line 1, column {column}")
    expect run_command("db run 'set a = 1;\n{source}'")
      == failure(2, "{message}, on line 2, column {column}")
    expect run_command("db load -", input: "set a = 1\n\n{source}\nset b = 1")
      == failure(2, "line 3, column {column}: {message}; nothing was run")
    expect contents_of(first_log) == before
  })
}

test "a set that's written with *= or the like is refused" with scenarios {
  (source, column, slip) = each(
    ("set price.tea*=2", 14, "*="),
    ("set price.*=5", 11, "*="),
    ("set order.1 = price.tea; set stock.tea-=1", 39, "-="),
    ("set stock.tea/=2", 14, "/="),
    ("set stock.tea:=5", 14, ":="),
    ("set stock.tea.=5", 14, ".="),
  )

  advice = "put a space before `=`, or use `it`, as in `set a = it * 2`"
  check_slip(source, column, "there's no `{slip}`; {advice}")
}

test "a statement's word that runs on into a key is refused" with scenarios {
  (source, column, word) = each(
    ("delete_old", 7, "delete"),
    ("set_x = 1", 4, "set"),
    ("set b = 1; getété", 15, "get"),
    ("check_old > 0", 6, "check"),
  )

  check_slip(source, column, "expected a space after `{word}`")
}

test "a pasted no-break space is refused by name" with scenarios {
  message = "U+00A0 can only be in a quoted text; remove it, or type a plain space"
  check_slip("set stock.tea\u{a0}= 7", 14, message)
}

// Commands, each after "$ ", and what the program that wrote the old store printed for them. This
// is never made again.
const old_transcript: [u8] = embed "golden/old_store.txt"

test "a store with slips in its log reads, verifies and undoes as it always did" with scenarios {
  with_old_store(() => {
    for exchange in old_transcript.utf8_lossy().trim_prefix("$ ").split_text("$ ") {
      (command, printed) = exchange.cut('\n')
      expect output_of(command) == printed
    }
  })
}

test "a pattern matches an old key that has a no-break space" with scenarios {
  with_old_store(() => {
    expect output_of("run 'set stock.* = it + 1; get stock.tea*'")
      .ends_with("\nstock.tea\u{a0} = 8\ncommitted #13\n")
    expect output_of("run 'delete stock.*; get stock*'") == "committed #14\n"
    expect output_of("verify").starts_with("ok: 14 transactions")
  })
}

test "an old store can be redone, and its slips keep their meaning" with scenarios {
  with_old_store(() => {
    // This runs `set order.*=it + 1` again. `set price.*=5` stays undone.
    expect confirm("2 --redo").ends_with("run again: 2\nTransactions to enter again: 0\n")
    expect output_of("list 'order.*'") == "order.1 = 81\n"
    expect output_of("list 'price.*'") == "price.tea = 3\nprice.teapot = 40\n"
    expect output_of("verify").starts_with("ok: 13 transactions, 2 undone,")
  })
}
