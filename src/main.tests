// Helpers for the tests in commands/, which run the real main on a simulated machine.
import server/scenarios { CommandResult, read_file_bytes, run_command, write_file }

pub const sample: [u8] = embed "../sample/refuge.csv"

// Runs a test's commands on a machine that has no files.
pub fn with_machine(scene: fn()) { scenarios.run(main, autostart: false, () => scene()) }

// Runs them on a machine that has the sample, both as CSV and packed as `book`.
pub fn with_book(scene: fn()) {
  with_machine(() => {
    write_file("scan.csv", sample)
    expect output("pack scan.csv book") == "packed 3 lines, 21 choices, 0 confirmed\n"
    scene()
  })
}

// Returns what a command prints, which has to succeed.
pub fn output(arguments: Str) -> Text {
  ran = run_command(arguments)
  expect ran.stderr == "" and ran.exit_code == 0
  ran.stdout
}

pub fn refused(message: Str) -> CommandResult {
  CommandResult { exit_code: 2, stderr: "pecha: {message}\n" }
}

pub const no_match = CommandResult { exit_code: 1, stderr: "pecha: no match\n" }

// Returns what a merge prints, once a dry run has done the same and changed nothing.
pub fn merged(file: Str, other: Str, exit_code: u8) -> Text {
  (ours, theirs) = (read_file_bytes(file), read_file_bytes(other))
  dry_run = run_command("merge {file} {other} --dry-run")
  expect dry_run.stderr == "" and dry_run.exit_code == exit_code
  expect read_file_bytes(file) == ours
  expect run_command("merge {file} {other}") == dry_run
  expect read_file_bytes(other) == theirs
  expect (read_file_bytes(file) == ours) == dry_run.stdout.contains("0 brought in")
  dry_run.stdout
}
