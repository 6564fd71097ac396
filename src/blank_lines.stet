// Refuses a blank line between two rows, which could be a missing row or the start of a second
// grid.
import ./notation { has_no_gaps, is_allowed, is_first_gap, is_row }
import ./problems { Problem }

// Looks between the row at `index` and the one above it. If this is called for each row in turn, it
// refuses the first such line in the file.
pub fn refuse_gap_above(lines: [List<Char>], index: Int) {
  proved require 0 <= index < lines.size and is_row(lines[index]) and has_no_gaps(lines[..index])
  proved require every i in 0..index {
    every character in lines[i] { is_allowed(character, is_draft: true) }
  }

  claim if succeeds { has_no_gaps(lines[..index + 1]) }
  claim if fails problem {
    problem is :blank_line(line) and is_first_gap(lines, line - 1)
  }

  // Nearly every row comes straight after another, and needs no search.
  if index == 0 or has_squares(lines[index - 1]) { return }
  above = lines[..index].find_last_where(line => has_squares(line)) else return
  if lines[above..index].find_where(line => has_only_spaces(line)) is some(offset) {
    fail Problem.blank_line(above + offset + 1)
  }
}

// The line has been read already, so there's no need to look its letters up again.
fn has_squares(line: [Char]) -> Bool {
  claim if line.all(character => is_allowed(character, is_draft: true)) { result == is_row(line) }

  line.any(character => character is not ' ' | '\t' | '|' | '_')
}

fn has_only_spaces(line: [Char]) -> Bool { line.all(character => character is ' ' | '\t') }
