// Runs the real main on a simulated machine, for the tests in commands/, which has a file for each
// subject.
import server/scenarios { CommandResult, read_file, run_command }

pub fn with_tool(scene: fn()) { scenarios.run(main, autostart: false, scene) }

const tables = embed "commands/tables/"

// The command succeeds, and prints just what's in this file of commands/tables/.
pub fn expect_table(command: Str, file: Str) {
  (_, contents) = tables.first_where(((name, _)) => name == file) else panic("the file is there")
  stdout = contents.utf8() else panic("a table is text")
  expect run_command(command) == CommandResult { stdout }
}

// A refusal gives its reason, and prints and saves nothing.
pub fn expect_refusal(command: Str, exit_code: Int, reason: Str) {
  for out in ["", "--out saved"] {
    refusal = run_command("{command} {out}")
    expect refusal.exit_code == exit_code and refusal.stdout == ""
    expect refusal.stderr.contains(reason) and read_file("saved") is none
  }
}

// The message is all that's written to standard error.
pub fn expect_exact_refusal(command: Str, exit_code: Int, message: Str) {
  expect_refusal(command, exit_code, message)
  expect run_command(command) == CommandResult { exit_code, stderr: "labyrinths: {message}\n" }
}

pub fn expect_no_pegs(arguments: Str, exit_code: Int, reason: Str) {
  expect_refusal("stake {arguments}", exit_code, reason)
}
