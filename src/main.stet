// crossword-audit FILE
//
// Reads a filled crossword grid, and prints a report on it.
import cli
import io
import system
import ./audit
import ./reader
import ./report

const exit_passed: u8 = 0
const exit_has_faults: u8 = 1
const exit_bad_input: u8 = 2
const exit_output_lost: u8 = 3

// Numbers a filled crossword grid, and audits it.
// Write a row on each line, with a letter for each white square and # for each black one.
// After a letter, | is a bar on its right, and _ is a bar below it.
data Options {
  file: cli.FileOrDash,  // the grid, or - for standard input
}

Options is cli.Cli { file as "FILE" }

fn report_error(exit_code: u8, message: Str) -> u8 {
  io.report(exit_code, "crossword-audit: {system.unquoted_line(message)}")
}

fn main() -> u8 {
  options = cli.read<Options>("crossword-audit") catch e { return cli.report(e) }
  input = io.reader_or_stdin(options.file.path()).read_all() catch e {
    return report_error(exit_bad_input, "{e}")
  }

  grid = reader.read_grid(input) catch problem {
    return report_error(exit_bad_input, problem.message())
  }

  findings = audit.audit(grid)
  io.with_stdout(print => print(report.render(grid, findings))) catch e {
    return report_error(exit_output_lost, "the report is incomplete: {e}")
  }

  if findings.fault_count() == 0 { exit_passed } else { exit_has_faults }
}
