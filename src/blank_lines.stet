// Refuses a blank line between two rows, which could be a missing row or the start of a second
// grid.
import ./letters { is_real_letter }
import ./notation { has_no_gaps, is_first_gap, is_row }
import ./problems { Problem }

// Looks between the row at `index` and the one above it. If this is called for each row in turn, it
// refuses the first such line in the file.
pub fn refuse_gap_above(lines: [List<Char>], index: Int) {
  proved require 0 <= index < lines.size and is_row(lines[index]) and has_no_gaps(lines[..index])
  claim if succeeds { has_no_gaps(lines[..index + 1]) }
  claim if fails problem {
    problem is :blank_line(line) and is_first_gap(lines, line - 1)
  }

  above = lines[..index].find_last_where(line => has_squares(line)) else return
  if lines[above..index].find_where(line => has_only_spaces(line)) is some(offset) {
    fail Problem.blank_line(above + offset + 1)
  }
}

fn has_squares(line: [Char]) -> Bool {
  claim result == is_row(line)

  line.any(character => character is '#' | '?' or is_real_letter(character))
}

fn has_only_spaces(line: [Char]) -> Bool { line.all(character => character is ' ' | '\t') }
