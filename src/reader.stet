// Reads a grid from its text. README.md describes the format.
import unicode
import ./grid { Direction, Grid, Place, Square, unfilled }
import ./letters { rejoin }
import ./notation {
  Bar, are_well_placed, bars_in, bars_in_line, has_bad_encoding, has_bar_mistake, has_just,
  has_mistake, has_row, has_unbroken_rows, is_allowed, is_always_stray, is_blank, is_rectangle,
  is_repeat, is_row, is_valid, letters_of, lies_between_letters, rows_in, squares_in,
  valid_rows_are_unbroken,
}
import ./terms { has_bars_only_between_letters }

// Lines and characters count from 1, as in an editor.
pub data Position { line: Int, character: Int }

pub type Problem =
  | no_letters
  | not_utf8(line: Int)
  | unknown_character(Position, Char)
  | blank_line(line: Int)
  | uneven_row(line: Int, squares: Int, expected: Int)
  | misplaced_bar(Position)
  | repeated_bar(Position)

// A bar as it was written. It can only be checked once the squares on both its sides are read.
data BarMark { after: Place, direction: Direction, position: Position }

Position is Shown {
  fn text(self) -> Text { "line {@line}, character {@character}" }
}

pub fn Problem.message(self, is_draft: Bool) -> Text {
  match self {
    :no_letters => "the grid has no letters"
    :not_utf8(line) => "line {line}: the text isn't UTF-8"
    :unknown_character(position, found) => {
      draft_sign = if is_draft { "? for an unfilled square, " } else { "" }
      hint = if found == unfilled { " (an unfilled square needs --draft)" } else { "" }
      "{position}: expected a letter, {draft_sign}# for a black square, or | or _ for a bar, "
        + "but found {describe(found)}{hint}"
    }
    :blank_line(line) => "line {line}: a blank line can't lie between two rows"
    :uneven_row(line, squares, expected) =>
      "line {line}: this row has {squares.with_noun("square")}, but the first has {expected}"
    :misplaced_bar(position) => "{position}: a bar has to lie between two letters"
    :repeated_bar(position) => "{position}: this bar is written twice"
  }
}

// Anything but plain ASCII is given by its code, since it may be invisible or look like a letter.
fn describe(character: Char) -> Text {
  if character is '!'..='~' { "'{character}'" } else { "U+{Int(character).hex(4).upper_ascii()}" }
}

// Only a draft may have unfilled squares.
pub fn read_grid(input: [u8], is_draft: Bool = false) -> Grid {
  claim terminates
  claim never panics

  // Just the valid files are read, and the grid has the squares and the bars that were written.
  claim succeeds == (decode(input) returns lines and is_valid(lines, is_draft))
  claim if succeeds {
    decode(input) returns lines
      and letters_of(result.rows) == rows_in(lines)
      and has_just(result, bars_in(lines))
  }

  claim if succeeds { has_bars_only_between_letters(result) }

  // A file with a stray character is never read. This looks at its text before the rejoining.
  claim if succeeds and input.utf8() is some(text) {
    every line in unicode.nfc(text).lines() {
      every character in line.chars { not is_always_stray(character, is_draft) }
    }
  }

  // No row goes missing, and two grids aren't run together: each line between two rows is a row.
  claim if succeeds and decode(input) returns lines { has_unbroken_rows(lines) }

  // Only a draft can have an unfilled square, wherever in the file it is.
  claim if not is_draft and decode(input) returns lines and lines.any(line => line.has('?')) {
    fails
  }

  // A refusal never sends the constructor to the wrong place.
  claim if fails problem {
    if decode(input) returns lines {
      has_mistake(lines, is_draft, problem)
    } else {
      has_bad_encoding(input, problem)
    }
  }

  var bars = List<BarMark>()
  var grid = read_squares(decode(input), is_draft, edit bars)
  add_bars(edit grid, bars)
  proof valid_rows_are_unbroken(decode(input), is_draft)
  grid
}

// Returns the grid without its bars, and adds those to `bars`.
fn read_squares(lines: [List<Char>], is_draft: Bool, edit bars: List<BarMark>) -> Grid {
  claim succeeds == is_rectangle(lines, is_draft)
  claim if succeeds { letters_of(result.rows) == rows_in(lines) }
  claim if succeeds {
    every squares in result.rows { has_no_bars(squares) }
  }

  claim if succeeds { as_written(bars) == as_written(old bars) + bars_in(lines) }
  claim if fails problem { has_mistake(lines, is_draft, problem) }

  var rows = List<List<Square>>()
  var blank_line: Int? = none  // The first that comes after a row.
  for index, text in lines {
    // The rows so far are those of the lines so far.
    invariant letters_of(rows) == rows_in(lines[..index])

    // So are the bars.
    invariant as_written(bars) == as_written(old bars) + bars_in(lines[..index])
    invariant every squares in rows { squares.size == rows[0].size and has_no_bars(squares) }
    invariant every i in 0..index {
      every character in lines[i] { is_allowed(character, is_draft) }
    }

    invariant rows.is_empty() == not has_row(lines[..index])

    // No earlier line than `blank_line` is a blank one after a row.
    invariant every i in 0..if blank_line is some(blank) { blank - 1 } else { index } {
      not (is_blank(lines[i]) and has_row(lines[..i]))
    }

    // That line is one, and no row has come since.
    invariant if blank_line is some(blank) {
      1 <= blank <= index
        and is_blank(lines[blank - 1])
        and has_row(lines[..blank - 1])
        and every i in blank - 1..index { not is_row(lines[i]) }
    }

    line = index + 1
    squares = read_row(text, line, rows.size, is_draft, edit bars)
    if squares.is_empty() {
      has_only_spaces = text.all(character => character is ' ' | '\t')
      if has_only_spaces and not rows.is_empty() and blank_line is none { blank_line = line }
      continue
    }

    if blank_line is some(blank) { fail Problem.blank_line(blank) }
    if rows.first() is some(first) and squares.size != first.size {
      fail Problem.uneven_row(line, squares.size, first.size)
    }

    rows.push(squares)
  }

  if not rows.any(row => row.any(square => square.letter is not none)) { fail Problem.no_letters }
  Grid { width: rows[0].size, rows }
}

fn add_bars(edit grid: Grid, bars: [BarMark]) {
  proved require every squares in grid.rows { has_no_bars(squares) }
  spec written = as_written(bars)
  spec letters = letters_of(old grid.rows)
  claim succeeds == are_well_placed(written, letters)
  claim if succeeds { letters_of(grid.rows) == letters and has_just(grid, written) }
  claim if fails problem { has_bar_mistake(written, letters, problem) }

  for index, bar in bars {
    invariant letters_of(grid.rows) == letters
    invariant has_just(grid, written[..index])
    invariant every i in 0..index {
      lies_between_letters(written[i], letters) and not is_repeat(written, i)
    }

    add_bar(edit grid, bar)
  }
}

fn add_bar(edit grid: Grid, bar: BarMark) {
  if not grid.has_letter(bar.after) or not grid.has_letter(bar.after.next(bar.direction)) {
    fail Problem.misplaced_bar(bar.position)
  }

  if grid.has_bar_after(bar.after, bar.direction) { fail Problem.repeated_bar(bar.position) }
  edit square = grid.rows[bar.after.row][bar.after.column]
  match bar.direction {
    :across => square.has_bar_right = true
    :down => square.has_bar_below = true
  }
}

// The text is normalized, so that a letter and an accent that was typed after it fill one square.
fn decode(input: [u8]) -> List<List<Char>> {
  claim never panics
  claim succeeds == (input.utf8() is not none)
  claim if input.utf8() is some(text) {
    succeeds and result == unicode.nfc(text).lines().map(line => rejoin(line.chars.remaining()))
  }

  claim if fails problem { has_bad_encoding(input, problem) }

  if input.utf8() is some(text) {
    return unicode.nfc(text).lines().map(line => rejoin(line.char_list()))
  }

  proof is_utf8_by_lines(input)
  index = input.split('\n').list().find_where(line => line.utf8() is none)
    else panic("text that isn't UTF-8 has a line that isn't")
  fail Problem.not_utf8(index + 1)
}

// Returns the line's squares, and adds its bars to `bars`.
fn read_row(
  text: [Char],
  line: Int,
  row: Int,
  is_draft: Bool,
  edit bars: List<BarMark>,
) -> List<Square> {
  claim succeeds == every character in text { is_allowed(character, is_draft) }
  claim if succeeds {
    result.map(square => square.letter) == squares_in(text) and has_no_bars(result)
  }

  claim if succeeds {
    as_written(bars) == as_written(old bars) + bars_in_line(text, line, row)
  }

  claim if fails problem {
    problem is :unknown_character(position, found)
      and position.line == line
      and text.get(position.character - 1) == found
      and not is_allowed(found, is_draft)
  }

  var squares = List<Square>()
  for index, character in text {
    // The squares so far are those of the characters so far.
    invariant squares.map(square => square.letter) == squares_in(text[..index])

    // So are the bars.
    invariant as_written(bars) == as_written(old bars) + bars_in_line(text[..index], line, row)

    position = Position { line, character: index + 1 }
    latest = Place { row, column: squares.size - 1 }
    match character {
      ' ' | '\t' => {}
      '|' => bars.push(BarMark { after: latest, direction: :across, position })
      '_' => bars.push(BarMark { after: latest, direction: :down, position })
      '#' => squares.push(Square { letter: none })
      '?' if is_draft => squares.push(Square { letter: unfilled })
      _ if is_real_letter(character) =>
        squares.push(Square { letter: capital(usual_form(character)) })
      else => fail Problem.unknown_character(position, character)
    }
  }

  squares
}

// Unicode counts a few invisible fillers and two hieroglyphic blanks as letters, but a square that
// has one looks unfilled. It also counts some signs that aren't one letter.
fn is_real_letter(character: Char) -> Bool {
  unicode.is_letter(character)
    and not unicode.is_default_ignorable(character)
    and character is not '\u{13441}' | '\u{13442}'
    and character is not '\u{ff9e}' | '\u{ff9f}'  // half-width katakana's voicing marks
    and character != '\u{640}'                    // Arabic's stretching stroke
    and character is not '\u{fb00}'..='\u{fb06}'  // Latin ligatures
}

// A crossword makes no difference between a Hebrew final letter and its usual form.
table usual_form(letter: Char) -> Char {
  '\u{5da}' => '\u{5db}'  // kaf
  '\u{5dd}' => '\u{5de}'  // mem
  '\u{5df}' => '\u{5e0}'  // nun
  '\u{5e3}' => '\u{5e4}'  // pe
  '\u{5e5}' => '\u{5e6}'  // tsadi
  else      => letter
}

// Folding comes first, since a few letters have two capitals. Unicode folds ẞ to ß, but doesn't
// capitalize ß to ẞ.
fn capital(letter: Char) -> Char {
  folded = unicode.fold_char(letter)
  if folded == 'ß' { 'ẞ' } else { unicode.upper_char(folded) }
}

spec fn as_written(bars: [BarMark]) -> [Bar] {
  bars.map(bar => Bar {
    line: bar.position.line,
    character: bar.position.character,
    row: bar.after.row,
    column: bar.after.column,
    direction: bar.direction,
  })
}

spec fn has_no_bars(squares: [Square]) -> Bool {
  every square in squares { not square.has_bar_right and not square.has_bar_below }
}

proof fn is_utf8_by_lines(input: [u8]) {
  decreases input.size
  claim if every line in input.parts('\n') { is_utf8(line) } { is_utf8(input) }

  end = input.find_or_end('\n')
  if end < input.size { is_utf8_by_lines(input[end + 1..]) }
}
