// For the tests that run the real main on a simulated machine.
import server/scenarios { CommandResult, read_file_bytes, run_command, write_file }
import ./main

// Runs a command on the store db, which has to succeed, and returns what it printed.
pub fn output_of(command: Str) -> Text {
  result = run_command("db {command}")
  expect result.stderr == "" and result.exit_code == 0
  result.stdout
}

// With these sizes, a test's segments are never sealed, or each holds one transaction.
pub const large = 1_000_000
pub const tiny = 1

pub fn with_store(segment_size: Int, scene: fn()) {
  scenarios.run(main.main, autostart: false, () => {
    expect output_of("init --segment-size {segment_size}") == ""
    scene()
  })
}

pub fn failure(exit_code: Int, message: Str) -> CommandResult {
  CommandResult { exit_code, stderr: "retract: {message}\n" }
}

pub fn contents_of(path: Str) -> List<u8> { read_file_bytes(path) else panic("{path} is missing") }

pub const first_log = "db/000000000001.log"

// Leaves the times out of what a command prints.
pub fn timeless(output: Str) -> Text {
  output.split('\n')
    .map(line => {
      (before, some(after)) = line.cut_text(" 2027-03-01T") else return copy line
      before + after["09:00:00Z".size..]
    })
    .join("\n")
}

pub fn with_history(segment_size: Int, scripts: Str, scene: fn()) {
  with_store(segment_size, () => {
    write_file("work", scripts)
    _ = output_of("load work")
    scene()
  })
}

// Transaction 2 is the mistake, and 5 puts some of it right by hand.
pub const till_week = """
  set price.tea = 3; set price.jam = 5; set till = 0
  set price.* = it * 100
  set order.1 = price.tea * 2; set till = it + order.1
  check till >= 500; set till = it - 500; set bank = 500
  set price.jam = it / 100
  set price.tea = 4
  set order.2 = price.tea + price.jam; set till = it + order.2
  """

pub fn with_till(scene: fn()) { with_history(each(large, 400, tiny), till_week, scene) }

// Returns a preview without its times or its code.
pub fn preview_of(request: Str) -> Text { timeless(output_of("undo {request}").cut_last(' ').0) }

// Previews an undo, and returns the command that confirms it.
pub fn confirmation_of(request: Str) -> Text {
  output_of("undo {request}").cut_text("To go ahead: ").1?.trim() else panic("there's no code")
}

// Previews an undo and confirms it. Returns the receipt, without its times.
pub fn confirm(request: Str) -> Text { timeless(output_of(confirmation_of(request))) }
