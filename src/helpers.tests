// For the tests that run the real main on a simulated machine.
import server/scenarios { CommandResult, read_file_bytes, run_command }
import ./main

// Runs a command on the store db, which has to succeed, and returns what it printed.
pub fn output_of(command: Str) -> Text {
  result = run_command("db {command}")
  expect result.stderr == "" and result.exit_code == 0
  result.stdout
}

// With these sizes, a test's segments are never sealed, or each holds one transaction.
pub const large = 1_000_000
pub const tiny = 1

pub fn with_store(segment_size: Int, scene: fn()) {
  scenarios.run(main.main, autostart: false, () => {
    expect output_of("init --segment-size {segment_size}") == ""
    scene()
  })
}

pub fn failure(exit_code: Int, message: Str) -> CommandResult {
  CommandResult { exit_code, stderr: "retract: {message}\n" }
}

pub fn contents_of(path: Str) -> List<u8> { read_file_bytes(path) else panic("{path} is missing") }

pub const first_log = "db/000000000001.log"

// Leaves the times out of what a command prints.
pub fn timeless(output: Str) -> Text {
  output.split('\n')
    .map(line => {
      (before, some(after)) = line.cut_text(" 2027-03-01T") else return copy line
      before + after["09:00:00Z".size..]
    })
    .join("\n")
}
