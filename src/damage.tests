// These tests harm a sealed segment's log and its index together, on a simulated machine.
import file_details
import server/scenarios { read_file_bytes, remove_file, run_command, write_file }
import ./helpers {
  contents_of, failure, first_index, first_log, on_disk, output_of, tiny, with_store,
}

const sealed_keys = ["a", "b", "c"]

// Each of these values fills a block of the index.
fn long_values(letter: Str) -> Text {
  sealed_keys.map(key => "set {key} = \"{letter.repeat(4096)}\"").join("; ")
}

// Makes db, whose first segment alone has those keys, and another store with other values for them.
fn with_two_stores(scene: fn()) {
  with_store(tiny, () => {
    _ = output_of("run '{long_values("x")}'")
    _ = output_of("run 'set d = 1'")
    expect run_command("other init --segment-size {tiny}").exit_code == 0
    expect run_command("other run '{long_values("y")}'").exit_code == 0
    scene()
  })
}

type Harm = unharmed | bad_start | bad_middle | bad_end | cut_short | from_another_store

fn do_harm(path: Str, harm: Harm) {
  var data = contents_of(path)
  match harm {
    :unharmed => {}
    :bad_start => data[0] ^= 1
    :bad_middle => data[data.size / 2] ^= 1
    :bad_end => data[data.size - 100] ^= 1
    :cut_short => data.truncate(data.size / 2)
    :from_another_store => data = contents_of(path.replace("db/", "other/"))
  }

  write_file(path, data)
}

// Returns those of the first segment's keys whose true values can be read.
fn readable_keys() -> List<Str> {
  sealed_keys.filter(key => run_command("db list {key}").stdout.contains("xxx"))
}

const commands = ["list", "list b", "history b", "log", "undo 1", "run 'check b == 0'", "verify"]

test "whatever a segment has suffered, a message's advice loses no record" with scenarios {
  (log_harm, index_harm) = (each(Harm.all), each(Harm.all))
  with_two_stores(() => {
    do_harm(first_log, log_harm)
    do_harm(first_index, index_harm)
    before = readable_keys()
    if not commands.any(command => run_command("db {command}").stderr.contains("remove")) { return }

    remove_file(first_index)
    _ = output_of("run 'set new = 2'")
    expect read_file_bytes(first_index) is not none and output_of("verify").starts_with("ok")
    expect Set.of(readable_keys()).has_all(Set.of(before))
  })
}

test "an intact log and index that disagree are both named, and both kept" with scenarios {
  with_two_stores(() => {
    do_harm(each(first_log, first_index), :from_another_store)
    advice = "either it or 000000000001.log may be from another store, so keep both"
    expect run_command("db verify")
      == failure(3, "000000000001.index is damaged: it doesn't match its log; {advice}")
  })
}

test "an index that its log can replace is to be removed, wherever it's damaged" with scenarios {
  harm = each(Harm.bad_start, Harm.bad_middle, Harm.bad_end, Harm.cut_short)
  with_two_stores(() => {
    do_harm(first_index, harm)
    advice = "it doesn't match its log; remove it, and it's made again"
    expect run_command(each("db list", "db verify"))
      == failure(3, "000000000001.index is damaged: {advice}")
  })
}

test "a log that can't be read only stops the commands that need it" with scenarios {
  // With no harm to its bytes, it's the log's mode that keeps it from being read.
  log_harm = each(Harm.unharmed, Harm.bad_start, Harm.bad_middle, Harm.bad_end, Harm.cut_short)
  has_index = each(true, false)
  with_two_stores(() => {
    do_harm(first_log, log_harm)
    if log_harm is :unharmed { on_disk(() => file_details.chmod("db/000000000001.log", 0)) }

    if has_index { do_harm(first_index, :bad_start) } else { remove_file(first_index) }
    for command in commands {
      result = run_command("db {command}")
      expect result.exit_code == 3 and result.stderr.contains("000000000001.log")
    }

    // Another segment's index is still made again.
    remove_file("db/000000000002.index")
    expect output_of("run 'set new = 2'") == "committed #3\n"
    expect run_command("db load -", input: "get d").stdout == "d = 1\ncommitted #4\n"
    expect read_file_bytes("db/000000000002.index") is not none
  })
}
