// For the tests that run the real main on a simulated machine.
import io
import server/scenarios { CommandResult, main_host, read_file_bytes, run_command, write_file }
import ./main

// Runs a command on the store db, which has to succeed, and returns what it printed.
pub fn output_of(command: Str) -> Text {
  result = run_command("db {command}")
  expect result.stderr == "" and result.exit_code == 0
  result.stdout
}

// With these sizes, a test's segments are never sealed, or each holds one transaction.
pub const large = 1_000_000
pub const tiny = 1

pub fn with_store(segment_size: Int, scene: fn()) {
  scenarios.run(main.main, autostart: false, () => {
    expect output_of("init --segment-size {segment_size}") == ""
    scene()
  })
}

pub fn failure(exit_code: Int, message: Str) -> CommandResult {
  CommandResult { exit_code, stderr: "retract: {message}\n" }
}

pub fn contents_of(path: Str) -> List<u8> { read_file_bytes(path) else panic("{path} is missing") }

// Does some work on the simulated machine's files.
pub fn on_disk<R>(work: fn() -> R fails io.Error) -> R {
  main_host().run_function(() => work() catch e { panic("{e}") })
}

pub const first_log = "db/000000000001.log"
pub const first_index = "db/000000000001.index"

// Leaves the times out of what a command prints.
pub fn timeless(output: Str) -> Text {
  output.split('\n')
    .map(line => {
      (before, some(after)) = line.cut_text(" 2027-03-01T") else return copy line
      before + after["09:00:00Z".size..]
    })
    .join("\n")
}

// Makes a store, and loads a script from each line.
pub fn with_history(segment_size: Int, scripts: Str, options: Str = "", scene: fn()) {
  with_store(segment_size, () => {
    write_file("work", scripts)
    _ = output_of("load work {options}")
    scene()
  })
}

// Makes three sealed segments, and an empty active one.
pub fn with_sealed_store(scene: fn()) {
  with_history(tiny, "set a = 1; set b = 1; set c = 1\nset a = 2\ndelete b", scene)
}

// A store that the program wrote while it still accepted slips, with some of each kind in its log.
// It's never made again.
const old_store = embed "golden/old_store/"

pub fn with_old_store(scene: fn()) {
  scenarios.run(main.main, autostart: false, () => {
    for (name, contents) in old_store { write_file("db/{name}", contents) }
    scene()
  })
}

// Transaction 2 is the mistake.
const shop_week = """
  set price.tea = 3; set price.jam = 5; set stock = 9
  set price.* = it * 100
  set order.1 = price.tea * 2
  set price.jam = 6
  set order.2 = price.jam
  set stock = it - 1
  set takings = sum(order.*)
  """

pub fn with_shop(segment_size: Int, scene: fn()) {
  with_history(segment_size, shop_week, options: "--by ann", scene)
}

// Transaction 2 is the mistake, and 5 puts some of it right by hand.
pub const till_week = """
  set price.tea = 3; set price.jam = 5; set till = 0
  set price.* = it * 100
  set order.1 = price.tea * 2; set till = it + order.1
  check till >= 500; set till = it - 500; set bank = 500
  set price.jam = it / 100
  set price.tea = 4
  set order.2 = price.tea + price.jam; set till = it + order.2
  """

pub fn with_till(scene: fn()) { with_history(each(large, 400, tiny), till_week, scene) }

// Returns a preview without its times or its code.
pub fn preview_of(request: Str) -> Text { timeless(output_of("undo {request}").cut_last(' ').0) }

// Previews an undo, and returns the command that confirms it.
pub fn confirmation_of(request: Str) -> Text {
  output_of("undo {request}").cut_text("To go ahead: ").1?.trim() else panic("there's no code")
}

// Previews an undo and confirms it. Returns the receipt, without its times.
pub fn confirm(request: Str) -> Text { timeless(output_of(confirmation_of(request))) }
