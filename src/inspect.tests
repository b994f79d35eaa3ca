// This runs the real main on a simulated machine. undo.tests and redo.tests have what these
// commands print after an undo.
import server/scenarios { run_command, write_file }
import ./helpers { failure, large, output_of, timeless, tiny, with_store }

test "log, show and history tell what happened" with scenarios {
  with_store(each(large, tiny), () => {
    write_file("work", "set p.a = 1; set q = 2\nset q = 3\nset p.a = 4; get p.*\nget p*")
    _ = output_of("load work")
    _ = output_of("run 'delete p.*;\nset q = it + count(p.a) + count(z)' --by 'Ann Lee'")
    last = "#5 by Ann Lee: delete p.*; set q = it + count(p.a) + count(z)\n"

    expect output_of("log").starts_with("#1 2027-03-01T09:00:")
    expect timeless(output_of("log 4")) == "#4: get p*\n{last}"
    expect timeless(output_of("show 5")) == last + """
        read q: 3
        read z: absent
        scanned p.*
        wrote p.a: absent
        wrote q: 3

      """
    expect timeless(output_of("history p.a")) == """
      #1: set p.a = 1; set q = 2
        wrote 1
      #3: set p.a = 4; get p.*
        wrote 4
      #4: get p*
        scanned p*
      {last}  scanned p.*
        wrote absent

      """

    id = each(0, 6)
    expect run_command("db show {id}") == failure(1, "there's no transaction #{id}")
    expect run_command("db history 'p*'").exit_code == 2
  })
}
