// Helpers that run the real main on a simulated machine. The tests in commands/ use them.
import server/scenarios { CommandResult, run_command }

// Takes the steps on a new machine that has the program.
pub fn on_machine(steps: fn()) { scenarios.run(main, autostart: false, steps) }

pub fn expect_output(arguments: Str, exit_code: u8, lines: Str) {
  expect_findings(arguments, "", exit_code, lines)
}

// The claims are given on standard input.
pub fn expect_findings(arguments: Str, claims: Str, exit_code: u8, lines: Str) {
  expect_run(arguments, CommandResult { exit_code, stdout: "{lines}\n" }, claims)
}

// The claims are in draft.txt.
pub fn expect_findings_in_file(arguments: Str, claims: [u8], exit_code: u8, lines: Str) {
  scenarios.run(main, autostart: false, files: [("draft.txt", claims)], () => {
    expect run_command(arguments) == CommandResult { exit_code, stdout: "{lines}\n" }
  })
}

pub fn expect_refusal(arguments: Str, message: Str, input: [u8] = []) {
  expect_run(arguments, CommandResult { exit_code: 2, stderr: "avoid: {message}\n" }, input)
}

fn expect_run(arguments: Str, expected: CommandResult, input: [u8]) {
  on_machine(() => { expect run_command(arguments, input) == expected })
}

test "a bad command line exits with 2" with scenarios {
  arguments = each("", "table", "table 132 -n 0", "table 132 -n -1", "table 132 --by peaks")
  on_machine(() => {
    ended = run_command(arguments)
    expect ended.exit_code == 2 and ended.stdout == ""
  })
}
