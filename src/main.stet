// crossword-audit [OPTIONS] FILE
//
// Reads a crossword grid, and prints a report on it.
import cli
import io
import system
import ./audit
import ./reader
import ./report
import ./style { MinLength, Rules, Style }

const exit_passed: u8 = 0
const exit_has_faults: u8 = 1
const exit_bad_input: u8 = 2
const exit_output_lost: u8 = 3

// Numbers a crossword grid, and audits it.
// Write a row on each line, with a letter for each white square and # for each black one.
// After a letter, | is a bar on its right, and _ is a bar below it.
// A letter is unchecked unless it's in both an across and a down entry. Without a style, each
// unchecked letter is a fault. A style sets what an entry needs:
// american: 3 letters or more, and none unchecked.
// british: 3 letters or more, and up to half unchecked, but not three in a row or two at an end.
// barred: 4 letters or more, and up to a third unchecked, but not two in a row.
// With --draft, ? is a white square that has no letter yet, so a pattern can be audited before it's
// filled. Only entries that are completely filled are compared for duplicates.
// If an option is repeated, the last one counts.
data Options {
  file: cli.FileOrDash,          // the grid, or - for standard input
  draft: Bool,                   // audit a draft, which may have unfilled squares
  styles: List<Style>,           // the house style to audit by
  min_lengths: List<MinLength>,  // replace the style's shortest entry
  round_up: Bool,                // round the unchecked letters allowed up, and not down
}
  where min_lengths.is_empty() or not styles.is_empty(), "--min-length needs --style",
    not round_up or not styles.is_empty(), "--round-up needs --style",
    not round_up or styles.last() != :american,
    "--round-up doesn't apply to --style american, which allows no unchecked letters"

Options is cli.Cli {
  file as "FILE", styles as "--style NAME", min_lengths as "--min-length N"
}

// Of an option that's given twice, the last counts. They're kept in lists so that a bad value is
// refused wherever it comes.
fn Options.rules(self) -> Rules? {
  claim (result is none) == @styles.is_empty()
  claim if result is some(rules) {
    rules.style == @styles.last()
      and rules.min_length == @min_lengths.last()
      and rules.rounds_up == @round_up
  }

  Rules { style: try @styles.last(), min_length: @min_lengths.last(), rounds_up: @round_up }
}

fn report_error(exit_code: u8, message: Str) -> u8 {
  io.report(exit_code, "crossword-audit: {system.unquoted_line(message)}")
}

fn main() -> u8 {
  // Whatever is read is audited, and gives the exit code. Input that can't be read gives 2.
  claim before print_audit(audited, _, _) {
    last io.Reader.read_all returned input and audited == input
  }

  // It's audited by the rules that the options give, and as a draft only if they say so.
  claim before print_audit(_, rules, is_draft) {
    last cli.read<Options> returned options
      and rules == options.rules()
      and is_draft == options.draft
  }

  claim every print_audit(_, _, _) returned code { result == code }
  claim after io.Reader.read_all(_, _) returned _ { print_audit called }
  claim if print_audit never called and cli.report never called {
    result == 2 and (io.reader_or_stdin failed _ or io.Reader.read_all failed _)
  }

  options = cli.read<Options>("crossword-audit") catch e { return cli.report(e) }
  input = io.reader_or_stdin(options.file.path()).read_all() catch e {
    return report_error(exit_bad_input, "{e}")
  }

  print_audit(input, options.rules(), options.draft)
}

// Returns the exit code. The claims give the codes as README.md does, and not by their constants.
fn print_audit(input: [u8], rules: Rules?, is_draft: Bool) -> u8 {
  // A file that's refused gets no report.
  claim (result == 2) == (reader.read_grid(input, is_draft) fails _)
  claim if result == 2 { io.printed() == "" }

  // Any other gets its whole report and the code of its verdict, unless the output is lost.
  claim (result == 3) == (io.with_stdout failed _)
  claim if reader.read_grid(input, is_draft) returns grid and result != 3 {
    findings = audit.audit(grid, rules)
    io.printed() == report.render(grid, findings, is_draft)
      and result == if findings.fault_count() == 0 { 0 } else { 1 }
  }

  grid = reader.read_grid(input, is_draft) catch problem {
    return report_error(exit_bad_input, problem.message(is_draft))
  }

  findings = audit.audit(grid, rules)
  io.with_stdout(print => print(report.render(grid, findings, is_draft))) catch e {
    return report_error(exit_output_lost, "the report is incomplete: {e}")
  }

  if findings.fault_count() == 0 { exit_passed } else { exit_has_faults }
}
