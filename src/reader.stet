// Reads a grid from its text. README.md describes the format.
import unicode
import ./grid { Grid, Square }

// Lines and characters count from 1, as in an editor.
pub data Position { line: Int, character: Int }

pub type Problem =
  | no_letters
  | not_utf8(line: Int)
  | unknown_character(Position, Char)
  | uneven_row(line: Int, squares: Int, expected: Int)

Position is Shown {
  fn text(self) -> Text { "line {@line}, character {@character}" }
}

pub fn Problem.message(self) -> Text {
  match self {
    :no_letters => "the grid has no letters"
    :not_utf8(line) => "line {line}: the text isn't UTF-8"
    :unknown_character(position, found) =>
      "{position}: expected a letter or # for a black square, but found {describe(found)}"
    :uneven_row(line, squares, expected) =>
      "line {line}: this row has {squares.with_noun("square")}, but the first has {expected}"
  }
}

// Anything but plain ASCII is given by its code, since it may be invisible or look like a letter.
fn describe(character: Char) -> Text {
  if character is '!'..='~' { "'{character}'" } else { "U+{Int(character).hex(4).upper_ascii()}" }
}

pub fn read_grid(input: [u8]) -> Grid {
  var rows = List<List<Square>>()
  for index, text in decode(input).lines() {
    line = index + 1
    squares = read_row(text, line)
    if squares.is_empty() { continue }
    if rows.first() is some(first) and squares.size != first.size {
      fail Problem.uneven_row(line, squares.size, first.size)
    }

    rows.push(squares)
  }

  if not rows.any(row => row.any(square => square.letter is not none)) { fail Problem.no_letters }
  Grid { width: rows[0].size, rows }
}

// The text is normalized, so that a letter and an accent that was typed after it fill one square.
fn decode(input: [u8]) -> Text {
  if input.utf8() is some(text) { return unicode.nfc(text) }
  index = input.split('\n').list().find_where(line => line.utf8() is none)
    else panic("text that isn't UTF-8 has a line that isn't")
  fail Problem.not_utf8(index + 1)
}

fn read_row(text: Str, line: Int) -> List<Square> {
  var squares = List<Square>()
  for index, character in text.char_list() {
    position = Position { line, character: index + 1 }
    match character {
      ' ' | '\t' => {}
      '#' => squares.push(Square { letter: none })
      _ if unicode.is_letter(character) =>
        squares.push(Square { letter: unicode.upper_char(character) })
      else => fail Problem.unknown_character(position, character)
    }
  }

  squares
}
