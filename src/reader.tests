// Rows, stray characters and drafts. Bars are tested in bar_marks.tests, and Unicode's letters in
// letters.tests.
import tasks
import ./refusal_texts { refusal, stray_message }

// Rows

test "reads letters and black squares" {
  grid = read_grid("AB#\n#CD\n")
  expect (grid.height(), grid.width) == (2, 3)
  expect grid.rows[0].map(square => square.letter) == [some('A'), some('B'), none]
  expect grid.rows[1].map(square => square.letter) == [none, some('C'), some('D')]
}

test "case, spacing, line endings and blank lines around the grid don't matter" {
  input = each("ab\ncd", " A B \n\tC\tD", "\n \nAB\nCD\n \n\n", "\u{feff}AB\r\nCD\r\n")
  expect read_grid(input) == read_grid("AB\nCD\n")
}

test "a column of spaces isn't seen" { expect read_grid("C T\nO E") == read_grid("CT\nOE") }

test "a file with no letters is refused" {
  expect refusal(each("", " \n\n", "##\n##")) == "the grid has no letters"
}

test "a mistake is refused with its line" {
  expect refusal("\nAB\nC") == "line 3: this row has 1 square, but the first has 2"
  expect refusal("AB\nCDE") == "line 2: this row has 3 squares, but the first has 2"
  expect refusal(['A', '\n', 0xc9]) == "line 2: the text isn't UTF-8"
}

// This starts from the bytes, so it covers the splitting of lines, which the proofs trust.
test "of all files of six lines, just those with a blank line between two rows are refused for it" {
  (ending, is_draft) = each(("\n", false), ("\r\n", true))
  kinds = ["AB", "##", "", " \t"]
  for pattern in 0..kinds.size.pow(6) {
    lines = List.filled_by(6, index => kinds[pattern / kinds.size.pow(index) % kinds.size])
    shape = lines.map(line => if line.is_blank() { " " } else { "x" }).join("")
    expected = if shape.trim_end().find_bytes("x ") is some(index) {
      "line {index + 2}: a blank line can't lie between two rows"
    } else if lines.has("AB") {
      "accepted"
    } else {
      "the grid has no letters"
    }

    expect refusal(lines.join(ending), is_draft) == expected
  }
}

test "damaged input is read or refused" (position: u16, new_byte: u8?) {
  var input = copy "\nA_B#\r\né D_|E\n#FG\n\n".bytes
  index = Int(position) % input.size
  if new_byte is some(byte) { input[index] = byte } else { input.truncate(index) }
  _ = tasks.isolated(
    limits: tasks.Limits { cpu: :total(1s), memory: 1 << 28 },
    () => refusal(input).size,
  )
}

// Stray characters

test "an unfilled square or a stray character is refused with its position" {
  (character, shown) = each(
    (".", "'.'"),
    ("?", "'?' (an unfilled square needs --draft)"),
    ("7", "'7'"),
    ("\u{1b}", "U+001B"),
  )

  expect refusal("ABC\nÉ {character}F") == stray_message("line 2, character 3", shown)
}

test "a stray character's refusal offers just the signs that could be written instead" {
  is_draft = each(false, true)
  (offer, _) = refusal("A{each(".", "é\u{301}", "ﬁ")}", is_draft).cut_text(", but found")
  for byte in u8('!')..='~' {
    if byte.is_letter() { continue }
    sign = Char(byte)

    // A sign is either a square, or a bar after one.
    is_read = ["A{sign}\nCD", "A{sign}B\nCD"].any(input => refusal(input, is_draft) == "accepted")
    expect (sign, offer.contains(" {sign} ")) == (sign, is_read)
  }
}

// Drafts

test "a draft's ? is a white square, and takes bars" {
  expect read_grid("?_|a\n? #", is_draft: true).rows == [
    [Square { letter: '?', has_bar_right: true, has_bar_below: true }, Square { letter: 'A' }],
    [Square { letter: '?' }, Square { letter: none }],
  ]
}

test "a draft may have no filled square or no unfilled one, but needs a white one" {
  expect refusal(each("?", "??\n?#", "AB"), is_draft: true) == "accepted"
  expect refusal(each("", "##"), is_draft: true) == "the grid has no letters"
}

test "any other mistake is refused in a draft as in a filled grid, but with ? on offer" {
  draft = each("?.", "?\u{3164}", "?\u{ff1f}", "??\n?", "?|", "?|#", "#_\n?", "?||?")
  expect refusal(draft, is_draft: true) == refusal(draft.replace("?", "A"))
    .replace("a letter, ", "a letter, ? for an unfilled square, ")
  expect read_grid(draft, is_draft: true) fails _
}
