// The steps that run the real main on a simulated machine, for src/main.tests and this folder.
import server/scenarios { CommandResult, run_command }
import /src/main

// Runs the scene on a machine that has this grid in grid.txt.
pub fn with_file(grid: Str, scene: fn()) {
  scenarios.run(main.main, autostart: false, files: [("grid.txt", grid)], scene)
}

// If one of the arguments is -, the grid is standard input, and there's no file. Otherwise it's in
// grid.txt.
pub fn run_on(arguments: Str, grid: Str) -> CommandResult {
  var outcome: CommandResult? = none
  if arguments.words().has("-") {
    scenarios.run(main.main, autostart: false, () => {
      outcome = run_command(arguments, input: grid)
    })
  } else {
    with_file(grid, () => { outcome = run_command(arguments) })
  }

  outcome else panic("the command wasn't run")
}

// Expects just this report, and no message.
pub fn expect_report(arguments: Str, grid: Str, exit_code: Int, report: Str) {
  expect run_on(arguments, grid) == CommandResult { exit_code, stdout: report }
}

// Expects the grid to fail its audit, with these whole lines in the report.
pub fn expect_faults(arguments: Str, grid: Str, lines: Str) {
  outcome = run_on(arguments, grid)
  expect (outcome.exit_code, outcome.stderr) == (1, "")
  expect outcome.stdout.contains("\n{lines}\n")
}

// Expects just this message, and no report.
pub fn expect_refusal(arguments: Str, grid: Str, message: Str) {
  expect run_on(arguments, grid)
    == CommandResult { exit_code: 2, stderr: "crossword-audit: {message}\n" }
}
