// What a grid's file means, for claims to use. README.md gives the format. As in terms.stet, none
// of this calls the code that it judges.
import unicode
import ./grid { Direction, Grid, Place, Square }
import ./problems { Position, Problem }
import ./terms { is_barred }

// A bar as it's written, at a line and a character that count from 1. It follows the square at a
// row and a column that count from 0, and its column is -1 if its line has no square before it.
pub spec data Bar { line: Int, character: Int, row: Int, column: Int, direction: Direction }

spec fn is_letter(character: Char) -> Bool {
  unicode.is_letter(character) and not is_invisible(character) and not is_false_letter(character)
}

// Unicode calls these letters: the two half-width voicing marks, Arabic's stretching stroke, and
// the Latin ligatures from ﬀ to ﬆ.
spec fn is_false_letter(character: Char) -> Bool {
  Int(character) is 0xff9e | 0xff9f | 0x640 | 0xfb00..=0xfb06
}

// Unicode has no property for the two hieroglyphs that are drawn as empty space.
spec fn is_invisible(character: Char) -> Bool {
  unicode.is_default_ignorable(character) or character is '\u{13441}' | '\u{13442}'
}

pub spec fn is_allowed(character: Char, is_draft: Bool) -> Bool {
  is_letter(character)
    or character is '#' | '|' | '_' | ' ' | '\t'
    or (is_draft and character == '?')
}

// Whether Unicode takes these two characters, in this order, to be the same text as this letter.
pub spec fn are_parts_of(base: Char, mark: Char, letter: Char) -> Bool {
  unicode.is_letter(letter) and unicode.nfc_spec("{base}{mark}") == unicode.nfc_spec("{letter}")
}

// Whether a character is stray wherever it is. A mark can also be stray after the wrong letter.
pub spec fn is_always_stray(character: Char, is_draft: Bool) -> Bool {
  not is_allowed(character, is_draft) and not is_part_of_a_letter(character)
}

spec fn is_part_of_a_letter(part: Char) -> Bool {
  any other: Char {
    any letter: Char {
      are_parts_of(part, other, letter) or are_parts_of(other, part, letter)
    }
  }
}

// Whether `joined` is just the characters of `line`, in order, except that a letter may stand for
// the ones that spell it.
pub spec fn is_joined_from(joined: [Char], line: [Char]) -> Bool {
  decreases line.size
  claim if result {
    every character in line { joined.has(character) or is_part_of_a_letter(character) }
  }

  typed = line.last() else return joined.size == 0
  last = joined.last() else return false
  (earlier, before) = (joined[..joined.size - 1], line[..line.size - 1])
  (last == typed and is_joined_from(earlier, before)) or any base: Char {
    are_parts_of(base, typed, last) and is_joined_from(earlier + [base], before)
  }
}

// Returns a capital for each letter on a line, ? for each unfilled square, and none for each black
// square.
pub spec fn squares_in(line: [Char]) -> [Char?] {
  line
    .filter(character => character is '#' | '?' or is_letter(character))
    .map(character => content_of(character))
}

spec fn content_of(character: Char) -> Char? {
  if character == '#' { return none }
  if character == '?' { return '?' }
  folded = unicode.fold_char(usual_form_of(character))
  if folded == 'ß' { 'ẞ' } else { unicode.upper_char(folded) }
}

// In Unicode, each of Hebrew's five final letters comes just before its usual form.
spec fn usual_form_of(letter: Char) -> Char {
  if Int(letter) is not 0x5da | 0x5dd | 0x5df | 0x5e3 | 0x5e5 { return letter }
  Char.of(u32(Int(letter) + 1)) else letter
}

pub spec fn is_row(line: [Char]) -> Bool { squares_in(line).size > 0 }

// A line with no squares isn't a row.
pub spec fn rows_in(lines: [List<Char>]) -> [List<Char?>] {
  lines.map(line => squares_in(line)).filter(squares => squares.size > 0)
}

// Whether the line at `index` is blank, and has a row somewhere above it and another below.
spec fn is_gap(lines: [List<Char>], index: Int) -> Bool {
  0 <= index < lines.size
    and is_blank(lines[index])
    and has_row(lines[..index])
    and has_row(lines[index + 1..])
}

pub spec fn is_first_gap(lines: [List<Char>], index: Int) -> Bool {
  is_gap(lines, index) and every earlier in 0..index { not is_gap(lines, earlier) }
}

pub spec fn has_no_gaps(lines: [List<Char>]) -> Bool {
  every index in 0..lines.size { not is_gap(lines, index) }
}

spec fn is_blank(line: [Char]) -> Bool {
  every character in line { character is ' ' | '\t' }
}

spec fn has_row(lines: [List<Char>]) -> Bool {
  any line in lines { is_row(line) }
}

pub spec fn has_unbroken_rows(lines: [List<Char>]) -> Bool {
  every top in 0..lines.size {
    every bottom in top..lines.size {
      if is_row(lines[top]) and is_row(lines[bottom]) {
        every index in top..bottom { is_row(lines[index]) }
      }
    }
  }
}

pub spec fn bars_in(lines: [List<Char>]) -> [Bar] {
  last = lines.last() else return []
  above = lines[..lines.size - 1]
  bars_in(above) + bars_in_line(last, lines.size, rows_in(above).size)
}

pub spec fn bars_in_line(text: [Char], line: Int, row: Int) -> [Bar] {
  last = text.last() else return []
  before = text[..text.size - 1]
  earlier = bars_in_line(before, line, row)
  if last is not '|' | '_' { return earlier }
  direction: Direction = if last == '|' { :across } else { :down }
  earlier
    + [Bar { line, character: text.size, row, column: squares_in(before).size - 1, direction }]
}

// Whether the lines have no stray character, and make one unbroken rectangle with at least one
// white square.
pub spec fn is_rectangle(lines: [List<Char>], is_draft: Bool) -> Bool {
  rows = rows_in(lines)
  (every line in lines {
    every character in line { is_allowed(character, is_draft) }
  })
    and has_no_gaps(lines)
    and (every row in rows { row.size == rows[0].size })
    and any row in rows {
      any square in row { square is not none }
    }
}

// Returns a grid's squares in the form that `rows_in` has.
pub spec fn letters_of(rows: [List<Square>]) -> [List<Char?>] {
  rows.map(squares => squares.map(square => square.letter))
}

pub spec fn lies_between_letters(bar: Bar, rows: [List<Char?>]) -> Bool {
  has_letter(rows, bar.row, bar.column) and match bar.direction {
    :across => has_letter(rows, bar.row, bar.column + 1)
    :down => has_letter(rows, bar.row + 1, bar.column)
  }
}

spec fn has_letter(rows: [List<Char?>], row: Int, column: Int) -> Bool {
  0 <= row < rows.size and 0 <= column < rows[row].size and rows[row][column] is not none
}

pub spec fn is_among(bars: [Bar], row: Int, column: Int, direction: Direction) -> Bool {
  any bar in bars {
    bar.row == row and bar.column == column and bar.direction == direction
  }
}

// Whether an earlier bar is in the same place as the one at `index`.
pub spec fn is_repeat(bars: [Bar], index: Int) -> Bool {
  0 <= index < bars.size
    and is_among(bars[..index], bars[index].row, bars[index].column, bars[index].direction)
}

pub spec fn are_well_placed(bars: [Bar], rows: [List<Char?>]) -> Bool {
  every index, bar in bars {
    lies_between_letters(bar, rows) and not is_repeat(bars, index)
  }
}

pub spec fn is_valid(lines: [List<Char>], is_draft: Bool) -> Bool {
  is_rectangle(lines, is_draft) and are_well_placed(bars_in(lines), rows_in(lines))
}

// Whether a grid has these bars and no others.
pub spec fn has_just(grid: Grid, bars: [Bar]) -> Bool {
  every place: Place {
    is_barred(grid, place.row, place.column, :across)
        == is_among(bars, place.row, place.column, :across)
      and is_barred(grid, place.row, place.column, :down)
        == is_among(bars, place.row, place.column, :down)
  }
}

// Whether the problem gives a line of the file that isn't UTF-8.
pub spec fn has_bad_encoding(input: [u8], problem: Problem) -> Bool {
  problem is :not_utf8(line)
    and 1 <= line <= input.parts('\n').size
    and input.parts('\n')[line - 1].utf8() is none
}

// Whether a file has this mistake, at the line and the character that it gives.
pub spec fn has_mistake(lines: [List<Char>], is_draft: Bool, problem: Problem) -> Bool {
  rows = rows_in(lines)
  bars = bars_in(lines)
  match problem {
    :not_utf8(_) => false
    :no_letters => every row in rows {
      every square in row { square is none }
    }
    :unknown_character(position, found) => 1 <= position.line <= lines.size
      and lines[position.line - 1].get(position.character - 1) == found
      and not is_allowed(found, is_draft)
    :blank_line(line) => is_first_gap(lines, line - 1)
    :uneven_row(line, squares, expected) => 1 <= line <= lines.size
      and squares == squares_in(lines[line - 1]).size
      and squares > 0
      and rows.size > 0
      and expected == rows[0].size
      and squares != expected
    :misplaced_bar(_) | :repeated_bar(_) => has_bar_mistake(bars, rows, problem)
  }
}

pub spec fn has_bar_mistake(bars: [Bar], rows: [List<Char?>], problem: Problem) -> Bool {
  any index, bar in bars {
    match problem {
      :misplaced_bar(position) => is_at(bar, position) and not lies_between_letters(bar, rows)
      :repeated_bar(position) => is_at(bar, position) and is_repeat(bars, index)
      else => false
    }
  }
}

spec fn is_at(bar: Bar, position: Position) -> Bool {
  bar.line == position.line and bar.character == position.character
}

// A line that's neither blank nor a row has a bar with no square before it, so it isn't valid.
pub proof fn valid_rows_are_unbroken(lines: [List<Char>], is_draft: Bool) {
  require is_valid(lines, is_draft)
  claim has_unbroken_rows(lines)

  prove every index, line in lines { is_row(line) or is_blank(line) } by {
    lone_bar_is_listed(lines, index)
  }
}

proof fn lone_bar_is_listed(lines: [List<Char>], index: Int) {
  require 0 <= index < lines.size
  decreases lines.size
  claim if not is_row(lines[index]) and (lines[index].has('|') or lines[index].has('_')) {
    any bar in bars_in(lines) { bar.column == -1 }
  }

  above = lines[..lines.size - 1]
  if index < above.size {
    lone_bar_is_listed(above, index)
  } else {
    lone_bar_has_no_column(lines[index], lines.size, rows_in(above).size)
  }
}

proof fn lone_bar_has_no_column(text: [Char], line: Int, row: Int) {
  claim if not is_row(text) and (text.has('|') or text.has('_')) {
    any bar in bars_in_line(text, line, row) { bar.column == -1 }
  }
}
