// These tests damage or remove a store's files, on a simulated machine.
import file_details
import server/scenarios { read_file_bytes, remove_file, run_command, write_file }
import ./helpers {
  contents_of, failure, first_index, first_log, large, on_disk, output_of, tiny, with_history,
  with_sealed_store, with_store,
}

test "damage to the latest transaction is reported, and not taken for a torn end" with scenarios {
  with_store(large, () => {
    _ = output_of("run 'set a = 1'")
    var data = contents_of(first_log)
    data[30] ^= 1
    write_file(first_log, data)
    expect run_command(each("db list", "db run 'set b = 1'"))
      == failure(3, "000000000001.log is damaged: the transaction at byte 0 can't be read")
    expect contents_of(first_log) == data
  })
}

test "a newest log that has lost its end is reported, wherever the loss starts" with scenarios {
  is_zeroed = each(true, false)
  with_store(large, () => {
    _ = output_of("run 'set a = 1'")
    _ = output_of("run 'set a = 2'")
    intact = contents_of(first_log)
    last_mark = intact.size - 16
    for kept in 0..=intact.size {
      zeros = List.filled(if is_zeroed { intact.size - kept } else { 0 }, u8(0))
      damaged = intact[..kept] + zeros
      write_file(first_log, damaged)

      // The last mark holds no transaction, so nothing is lost with it.
      if damaged.starts_with(intact[..last_mark]) {
        expect output_of("list") == "a = 2\n"
      } else {
        result = run_command("db list")
        expect result.exit_code == 3 and result.stdout == ""
        expect result.stderr.starts_with("retract: 000000000001.log is damaged")
      }
    }
  })
}

test "every command refuses a store that has lost a commit, until that's accepted" with scenarios {
  with_store(large, () => {
    _ = output_of("run 'set a = 1'")
    older = contents_of(first_log)
    _ = run_command("db load -", input: "set a = 2\nset a = 3")
    zeroed = older + List.filled(contents_of(first_log).size - older.size, u8(0))
    write_file(first_log, zeroed)

    loss = "000000000001.log is damaged: it ends at #1, but #3 was committed"
    advice = "restore it, or remove 000000000003.committed to go on without what's lost"
    every_kind = "list,log,show 1,history a,undo 1,verify,run 'get a',load -,undo 1 --confirm 0"
    for command in every_kind.split(',') {
      expect run_command("db {command}") == failure(3, "{loss}; {advice}")
    }

    expect contents_of(first_log) == zeroed

    // A store with no witness, as an older version left it, gets one at its next command.
    remove_file("db/000000000003.committed")
    expect output_of("run 'get a'") == "a = 1\ncommitted #2\n"
    write_file(first_log, older)
    expect run_command("db list").exit_code == 3
  })
}

test "the loss of the newest segments is reported, though what's left is whole" with scenarios {
  with_sealed_store(() => {
    for name in ["3.log", "3.index", "4.log", "2.index"] { remove_file("db/00000000000{name}") }
    result = run_command("db list")
    expect result.exit_code == 3 and result.stderr.contains("it ends at #2, but #3 was committed")
  })
}

test "a missing segment is reported" with scenarios {
  name = "db/00000000000{each(1..=4)}"
  with_sealed_store(() => {
    remove_file("{name}.log")
    if read_file_bytes("{name}.index") is not none { remove_file("{name}.index") }
    result = run_command("db list")
    expect result.exit_code == 3 and result.stdout == "" and result.stderr.contains("is damaged")
  })
}

test "a missing log isn't blamed on the index before it" with scenarios {
  with_sealed_store(() => {
    remove_file("db/000000000002.log")
    expect run_command("db verify") == failure(3, "000000000002.log is damaged: it's missing")
  })
}

test "a read of sealed segments only needs their indexes" with scenarios {
  with_sealed_store(() => {
    write_file(first_log, "")
    expect output_of("list") == "a = 2\nc = 1\n"
  })
}

test "history reports a key's damaged entry, even where a pattern read that key" with scenarios {
  with_history(tiny, "set p.a = count(p.*)", () => {
    var data = contents_of(first_index)
    data[data.size - 1] ^= 1
    write_file(first_index, data)
    advice = "it doesn't match its log; remove it, and it's made again"
    expect run_command("db history p.a") == failure(3, "000000000001.index is damaged: {advice}")
  })
}

test "a damaged index is reported, and one that's removed is made again" with scenarios {
  with_sealed_store(() => {
    intact = contents_of(first_index)
    write_file(first_index, intact[..intact.size - 1])
    advice = "it doesn't match its log; remove it, and it's made again"
    expect run_command("db list") == failure(3, "000000000001.index is damaged: {advice}")

    remove_file(first_index)
    expect output_of("list") == "a = 2\nc = 1\n"
    _ = output_of("run 'get a'")
    expect contents_of(first_index) == intact
  })
}

// The rest harm a sealed segment's log and its index together.
const sealed_keys = ["a", "b", "c"]

// Each of these values fills a block of the index.
fn long_values(letter: Str) -> Text {
  sealed_keys.map(key => "set {key} = \"{letter.repeat(4096)}\"").join("; ")
}

// Makes db, whose first segment alone has those keys, and another store with other values for them.
fn with_two_stores(scene: fn()) {
  with_store(tiny, () => {
    _ = output_of("run '{long_values("x")}'")
    _ = output_of("run 'set d = 1'")
    expect run_command("other init --segment-size {tiny}").exit_code == 0
    expect run_command("other run '{long_values("y")}'").exit_code == 0
    scene()
  })
}

type Harm = unharmed | bad_start | bad_middle | bad_end | cut_short | from_another_store

fn do_harm(path: Str, harm: Harm) {
  var data = contents_of(path)
  match harm {
    :unharmed => {}
    :bad_start => data[0] ^= 1
    :bad_middle => data[data.size / 2] ^= 1
    :bad_end => data[data.size - 100] ^= 1
    :cut_short => data.truncate(data.size / 2)
    :from_another_store => data = contents_of(path.replace("db/", "other/"))
  }

  write_file(path, data)
}

// Returns those of the first segment's keys whose true values can be read.
fn readable_keys() -> List<Str> {
  sealed_keys.filter(key => run_command("db list {key}").stdout.contains("xxx"))
}

const commands = ["list", "list b", "history b", "log", "undo 1", "run 'check b == 0'", "verify"]

test "whatever a segment has suffered, a message's advice loses no record" with scenarios {
  (log_harm, index_harm) = (each(Harm.all), each(Harm.all))
  with_two_stores(() => {
    do_harm(first_log, log_harm)
    do_harm(first_index, index_harm)
    before = readable_keys()
    if not commands.any(command => run_command("db {command}").stderr.contains("remove")) { return }

    remove_file(first_index)
    _ = output_of("run 'set new = 2'")
    expect read_file_bytes(first_index) is not none and output_of("verify").starts_with("ok")
    expect Set.of(readable_keys()).has_all(Set.of(before))
  })
}

test "an intact log and index that disagree are both named, and both kept" with scenarios {
  with_two_stores(() => {
    do_harm(each(first_log, first_index), :from_another_store)
    advice = "either it or 000000000001.log may be from another store, so keep both"
    expect run_command("db verify")
      == failure(3, "000000000001.index is damaged: it doesn't match its log; {advice}")
  })
}

test "an index that its log can replace is to be removed, wherever it's damaged" with scenarios {
  harm = each(Harm.bad_start, Harm.bad_middle, Harm.bad_end, Harm.cut_short)
  with_two_stores(() => {
    do_harm(first_index, harm)
    advice = "it doesn't match its log; remove it, and it's made again"
    expect run_command(each("db list", "db verify"))
      == failure(3, "000000000001.index is damaged: {advice}")
  })
}

test "a log that can't be read only stops the commands that need it" with scenarios {
  // With no harm to its bytes, it's the log's mode that keeps it from being read.
  log_harm = each(Harm.unharmed, Harm.bad_start, Harm.bad_middle, Harm.bad_end, Harm.cut_short)
  has_index = each(true, false)
  with_two_stores(() => {
    do_harm(first_log, log_harm)
    if log_harm is :unharmed { on_disk(() => file_details.chmod("db/000000000001.log", 0)) }

    if has_index { do_harm(first_index, :bad_start) } else { remove_file(first_index) }
    for command in commands {
      result = run_command("db {command}")
      expect result.exit_code == 3 and result.stderr.contains("000000000001.log")
    }

    // Another segment's index is still made again.
    remove_file("db/000000000002.index")
    expect output_of("run 'set new = 2'") == "committed #3\n"
    expect run_command("db load -", input: "get d").stdout == "d = 1\ncommitted #4\n"
    expect read_file_bytes("db/000000000002.index") is not none
  })
}
