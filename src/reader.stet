// Reads a grid from its text, a row at a time. README.md describes the format.
import unicode
import ./bar_marks { BarMark, add_bars, as_written, has_no_bars }
import ./blank_lines { refuse_gap_above }
import ./decoding { decode }
import ./grid { Grid, Place, Square, unfilled }
import ./letters { capital, is_real_letter, usual_form }
import ./notation {
  bars_in, bars_in_line, has_bad_encoding, has_just, has_mistake, has_no_gaps, has_unbroken_rows,
  is_allowed, is_always_stray, is_rectangle, is_valid, letters_of, rows_in, squares_in,
  valid_rows_are_unbroken,
}
import ./problems { Position, Problem }
import ./terms { has_bars_only_between_letters }

// Only a draft may have unfilled squares.
pub fn read_grid(input: [u8], is_draft: Bool = false) -> Grid {
  claim terminates
  claim never panics

  // Just the valid files are read, and the grid has the squares and the bars that were written.
  claim succeeds == (decode(input) returns lines and is_valid(lines, is_draft))
  claim if succeeds {
    decode(input) returns lines
      and letters_of(result.rows) == rows_in(lines)
      and has_just(result, bars_in(lines))
  }

  claim if succeeds { has_bars_only_between_letters(result) }

  // A file with a stray character is never read. This looks at its text before the rejoining.
  claim if succeeds and input.utf8() is some(text) {
    every line in unicode.nfc(text).lines() {
      every character in line.chars { not is_always_stray(character, is_draft) }
    }
  }

  // No row goes missing, and two grids aren't run together: each line between two rows is a row.
  claim if succeeds and decode(input) returns lines { has_unbroken_rows(lines) }

  // Only a draft can have an unfilled square, wherever in the file it is.
  claim if not is_draft and decode(input) returns lines and lines.any(line => line.has('?')) {
    fails
  }

  // A refusal never sends the constructor to the wrong place.
  claim if fails problem {
    if decode(input) returns lines {
      has_mistake(lines, is_draft, problem)
    } else {
      has_bad_encoding(input, problem)
    }
  }

  var bars = List<BarMark>()
  var grid = read_squares(decode(input), is_draft, edit bars)
  add_bars(edit grid, bars)
  proof valid_rows_are_unbroken(decode(input), is_draft)
  grid
}

// Returns the grid without its bars, and adds those to `bars`.
fn read_squares(lines: [List<Char>], is_draft: Bool, edit bars: List<BarMark>) -> Grid {
  claim succeeds == is_rectangle(lines, is_draft)
  claim if succeeds { letters_of(result.rows) == rows_in(lines) }
  claim if succeeds {
    every squares in result.rows { has_no_bars(squares) }
  }

  claim if succeeds { as_written(bars) == as_written(old bars) + bars_in(lines) }
  claim if fails problem { has_mistake(lines, is_draft, problem) }

  var rows = List<List<Square>>()
  for index, text in lines {
    // The rows so far are those of the lines so far.
    invariant letters_of(rows) == rows_in(lines[..index])

    // So are the bars.
    invariant as_written(bars) == as_written(old bars) + bars_in(lines[..index])

    // Those lines have no gap, stray character or uneven row.
    invariant has_no_gaps(lines[..index])
    invariant every i in 0..index {
      every character in lines[i] { is_allowed(character, is_draft) }
    }

    invariant every squares in rows { squares.size == rows[0].size and has_no_bars(squares) }

    line = index + 1
    squares = read_row(text, line, rows.size, is_draft, edit bars)
    if squares.is_empty() { continue }
    refuse_gap_above(lines, index)
    if rows.first() is some(first) and squares.size != first.size {
      fail Problem.uneven_row(line, squares.size, first.size)
    }

    rows.push(squares)
  }

  if not rows.any(row => row.any(square => square.letter is not none)) { fail Problem.no_letters }
  Grid { width: rows[0].size, rows }
}

// Returns the line's squares, and adds its bars to `bars`.
fn read_row(
  text: [Char],
  line: Int,
  row: Int,
  is_draft: Bool,
  edit bars: List<BarMark>,
) -> List<Square> {
  claim succeeds == every character in text { is_allowed(character, is_draft) }
  claim if succeeds {
    result.map(square => square.letter) == squares_in(text) and has_no_bars(result)
  }

  claim if succeeds {
    as_written(bars) == as_written(old bars) + bars_in_line(text, line, row)
  }

  claim if fails problem {
    problem is :unknown_character(position, found)
      and position.line == line
      and text.get(position.character - 1) == found
      and not is_allowed(found, is_draft)
  }

  var squares = List<Square>()
  for index, character in text {
    // The squares so far are those of the characters so far.
    invariant squares.map(square => square.letter) == squares_in(text[..index])

    // So are the bars.
    invariant as_written(bars) == as_written(old bars) + bars_in_line(text[..index], line, row)

    position = Position { line, character: index + 1 }
    latest = Place { row, column: squares.size - 1 }
    match character {
      ' ' | '\t' => {}
      '|' => bars.push(BarMark { after: latest, direction: :across, position })
      '_' => bars.push(BarMark { after: latest, direction: :down, position })
      '#' => squares.push(Square { letter: none })
      '?' if is_draft => squares.push(Square { letter: unfilled })
      _ if is_real_letter(character) =>
        squares.push(Square { letter: capital(usual_form(character)) })
      else => fail Problem.unknown_character(position, character)
    }
  }

  squares
}
