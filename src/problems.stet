// The mistakes that a file can be refused for, and the wording of each.
import ./grid { unfilled }

// Lines and characters count from 1, as in an editor.
pub data Position { line: Int, character: Int }

pub Position is Shown {
  fn text(self) -> Text { "line {@line}, character {@character}" }
}

pub type Problem =
  | no_letters
  | not_utf8(line: Int)
  | unknown_character(Position, Char)
  | blank_line(line: Int)
  | uneven_row(line: Int, squares: Int, expected: Int)
  | misplaced_bar(Position)
  | repeated_bar(Position)

pub fn Problem.message(self, is_draft: Bool) -> Text {
  match self {
    :no_letters => "the grid has no letters"
    :not_utf8(line) => "line {line}: the text isn't UTF-8"
    :unknown_character(position, found) => {
      draft_sign = if is_draft { "? for an unfilled square, " } else { "" }
      hint = if found == unfilled { " (an unfilled square needs --draft)" } else { "" }
      "{position}: expected a letter, {draft_sign}# for a black square, or | or _ for a bar, "
        + "but found {describe(found)}{hint}"
    }
    :blank_line(line) => "line {line}: a blank line can't lie between two rows"
    :uneven_row(line, squares, expected) =>
      "line {line}: this row has {squares.with_noun("square")}, but the first has {expected}"
    :misplaced_bar(position) => "{position}: a bar has to lie between two letters"
    :repeated_bar(position) => "{position}: this bar is written twice"
  }
}

// Anything but plain ASCII is given by its code, since it may be invisible or look like a letter.
fn describe(character: Char) -> Text {
  if character is '!'..='~' { "'{character}'" } else { "U+{Int(character).hex(4).upper_ascii()}" }
}
