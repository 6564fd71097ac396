import tasks

fn refusal(input: [u8], is_draft: Bool = false) -> Text {
  _ = read_grid(input, is_draft) catch problem { return problem.message(is_draft) }
  "accepted"
}

test "reads letters and black squares" {
  grid = read_grid("AB#\n#CD\n")
  expect (grid.height(), grid.width) == (2, 3)
  expect grid.rows[0].map(square => square.letter) == [some('A'), some('B'), none]
  expect grid.rows[1].map(square => square.letter) == [none, some('C'), some('D')]
}

test "case, spacing, line endings and blank lines around the grid don't matter" {
  input = each("ab\ncd", " A B \n\tC\tD", "\n \nAB\nCD\n \n\n", "\u{feff}AB\r\nCD\r\n")
  expect read_grid(input) == read_grid("AB\nCD\n")
}

test "an accented letter fills one square, however it was typed" {
  expect read_grid("e\u{301}ж") == read_grid("ÉЖ")
  expect read_grid("ÉЖ").width == 2
}

test "a Bengali, Hindi or Yiddish letter with a dot or a point fills one square" {
  letter = each('\u{9dc}', '\u{95d}', '\u{fb2e}')
  expect read_grid("{letter}|A").rows
    == [[Square { letter, has_bar_right: true }, Square { letter: 'A' }]]
}

// Unicode calls these letters, but six show nothing, and the other ten aren't one letter.
const false_letters =
  "\u{115f}\u{1160}\u{3164}\u{ffa0}\u{13441}\u{13442}\u{ff9e}\u{ff9f}\u{640}ﬀﬁﬂﬃﬄﬅﬆ".char_list()

fn unicode_letters() -> List<Char> {
  var letters = List<Char>()
  for code in 0..=0x10ffff {
    if Char.of(u32(code)) is some(letter) and unicode.is_letter(letter) { letters.push(letter) }
  }

  letters
}

fn real_letters() -> List<Char> {
  unicode_letters().filter(letter => not false_letters.has(letter))
}

test "a false letter is a stray character, in a draft too" {
  stray = each(false_letters)
  expect read_grid("AB\nｶ{stray}", is_draft: each(false, true)) fails Problem.unknown_character(
    Position { line: 2, character: 2 },
    stray,
  )
}

// This goes by what a person sees as one character, and not by any list of false letters.
test "nothing that clings to the letter before it gets a square, but for Thai and Lao's vowel am" {
  clinging = unicode_letters().filter(letter => unicode.grapheme_count("A{letter}") == 1)
  expect clinging.filter(letter => refusal("A{letter}") == "accepted") == ['\u{e33}', '\u{eb3}']
}

test "every real letter fills one square as itself, whether it's typed whole or in parts" {
  finals = ['\u{5da}', '\u{5dd}', '\u{5df}', '\u{5e3}', '\u{5e5}']
  usual_forms = ['\u{5db}', '\u{5de}', '\u{5e0}', '\u{5e4}', '\u{5e6}']
  for letter in real_letters() {
    parts = unicode.nfd("{letter}")
    grid = read_grid("{letter}|{parts}")
    expect grid.width == 2
    expect grid.rows[0][0].letter == grid.rows[0][1].letter

    // Only its case may change, unless it's a Hebrew final letter.
    held = grid.rows[0][0].letter else panic("a letter was read as a black square")
    if finals.find(letter) is some(index) {
      expect held == usual_forms[index]
    } else {
      expect unicode.nfd(unicode.upper("{held}")) == unicode.nfd(unicode.upper("{letter}"))
        or unicode.equals_no_case("{held}", "{letter}")
    }
  }
}

test "a Hebrew final letter with a dagesh isn't read as its usual form" {
  expect read_grid("\u{5da}\u{5bc}\u{5e3}\u{5bc}").rows
    == [[Square { letter: '\u{fb3a}' }, Square { letter: '\u{fb43}' }]]

  // Unicode has one character for a mem with a dagesh, but none for a final mem with one.
  expect read_grid("\u{5dd}\u{5bc}") fails :unknown_character(_, '\u{5bc}')
}

test "a letter's marks may come in either order" {
  expect read_grid(each("ש\u{5bc}\u{5c1}", "ש\u{5c1}\u{5bc}", "\u{fb2a}\u{5bc}")).rows
    == [[Square { letter: '\u{fb2c}' }]]
}

test "a mark that makes no one letter with what's before it is refused with its position" {
  before = each("A", "#", "|", " ", "\u{95d}", "\u{922}\u{93c}")
  expect read_grid("\u{9dc}{before}\u{93c}B") fails :unknown_character(
    Position { line: 1, character: 3 },
    '\u{93c}',
  )
}

test "any two letters that differ only in case are read as the same capital" {
  expect read_grid(each("ß", "ẞ")).rows[0][0].letter == 'ẞ'
  for letter in real_letters() {
    folded = unicode.fold_char(letter)
    if letter != folded { expect read_grid("{letter}") == read_grid("{folded}") }
  }
}

// This doesn't go by folding, as the reader and the test above do.
test "every letter but İ reads the same in lower, upper and title case" {
  differing = real_letters().filter(letter => {
    cases = [unicode.lower_char(letter), unicode.upper_char(letter), unicode.title_char(letter)]
    cases.any(other => other != letter and read_grid("{other}") != read_grid("{letter}"))
  })

  expect differing == ['İ']
}

test "Turkish's two i's are told apart only in capitals" {
  expect read_grid("ıiIİ").rows[0].filter_map(square => square.letter) == ['I', 'I', 'I', 'İ']
}

test "the limits that README.md gives hold" {
  expect read_grid("C T\nO E") == read_grid("CT\nOE")
  expect read_grid("A\u{410}ʔ\u{390}").rows[0].filter_map(square => square.letter)
    == ['A', '\u{410}', 'ʔ', '\u{390}']
  expect read_grid(unicode.upper("\u{390}")) fails :unknown_character(_, '\u{301}')
}

test "a file with no letters is refused" {
  expect refusal(each("", " \n\n", "##\n##")) == "the grid has no letters"
}

test "a mistake is refused with its line" {
  expect refusal("\nAB\nC") == "line 3: this row has 1 square, but the first has 2"
  expect refusal("AB\nCDE") == "line 2: this row has 3 squares, but the first has 2"
  expect refusal(['A', '\n', 0xc9]) == "line 2: the text isn't UTF-8"
}

// This starts from the bytes, so it covers the splitting of lines, which the proofs trust.
test "of all files of six lines, just those with a blank line between two rows are refused for it" {
  (ending, is_draft) = each(("\n", false), ("\r\n", true))
  kinds = ["AB", "##", "", " \t"]
  for pattern in 0..kinds.size.pow(6) {
    lines = List.filled_by(6, index => kinds[pattern / kinds.size.pow(index) % kinds.size])
    shape = lines.map(line => if line.is_blank() { " " } else { "x" }).join("")
    expected = if shape.trim_end().find_bytes("x ") is some(index) {
      "line {index + 2}: a blank line can't lie between two rows"
    } else if lines.has("AB") {
      "accepted"
    } else {
      "the grid has no letters"
    }

    expect refusal(lines.join(ending), is_draft) == expected
  }
}

test "an unfilled square or a stray character is refused with its position" {
  (character, shown) = each(
    (".", "'.'"),
    ("?", "'?' (an unfilled square needs --draft)"),
    ("7", "'7'"),
    ("\u{1b}", "U+001B"),
  )

  expect refusal("ABC\nÉ {character}F")
    == "line 2, character 3: expected a letter, # for a black square, or | or _ for a bar, "
      + "but found {shown}"
}

// The stray comes first, last, between two letters, or after a letter that has just been rejoined.
test "every stray character in Unicode is refused by its name and position" {
  set_time_limit(120s)
  (before, after) = each(("", "B"), ("中", ""), ("中", "B"), ("\u{915}\u{93c}", "B"))
  position = Position { line: 2, character: if before.is_empty() { 1 } else { 2 } }
  for code in 0..=0x10ffff {
    stray = Char.of(u32(code)) else continue
    if unicode.is_letter(stray) or stray is '#' | '|' | '_' | ' ' | '\t' | '\n' { continue }
    name = unicode.nfc("{stray}").char_list()[0]
    expect read_grid("CD\n{before}{stray}{after}") fails Problem.unknown_character(position, name)
  }
}

test "an invisible filler doesn't fill a square, though Unicode calls it a letter" {
  (filler, shown) =
    each(("\u{115f}", "115F"), ("\u{1160}", "1160"), ("\u{3164}", "3164"), ("\u{ffa0}", "FFA0"))
  expect refusal("A{filler}\nCD")
    == "line 1, character 2: expected a letter, # for a black square, or | or _ for a bar, "
      + "but found U+{shown}"
}

test "a hieroglyphic blank doesn't fill a square either" {
  (blank, shown) = each(("\u{13441}", "13441"), ("\u{13442}", "13442"))
  expect refusal("A{blank}\nCD")
    == "line 1, character 2: expected a letter, # for a black square, or | or _ for a bar, "
      + "but found U+{shown}"
}

test "a draft's ? is a white square, and takes bars" {
  expect read_grid("?_|a\n? #", is_draft: true).rows == [
    [Square { letter: '?', has_bar_right: true, has_bar_below: true }, Square { letter: 'A' }],
    [Square { letter: '?' }, Square { letter: none }],
  ]
}

test "a draft may have no filled square or no unfilled one, but needs a white one" {
  expect refusal(each("?", "??\n?#", "AB"), is_draft: true) == "accepted"
  expect refusal(each("", "##"), is_draft: true) == "the grid has no letters"
}

test "any other mistake is refused in a draft as in a filled grid, but with ? on offer" {
  draft = each("?.", "?\u{3164}", "?\u{ff1f}", "??\n?", "?|", "?|#", "#_\n?", "?||?")
  expect refusal(draft, is_draft: true) == refusal(draft.replace("?", "A"))
    .replace("a letter, ", "a letter, ? for an unfilled square, ")
  expect read_grid(draft, is_draft: true) fails _
}

test "a stray character's refusal offers just the signs that could be written instead" {
  is_draft = each(false, true)
  (offer, _) = refusal("A{each(".", "é\u{301}", "ﬁ")}", is_draft).cut_text(", but found")
  for byte in u8('!')..='~' {
    if byte.is_letter() { continue }
    sign = Char(byte)

    // A sign is either a square, or a bar after one.
    is_read = ["A{sign}\nCD", "A{sign}B\nCD"].any(input => refusal(input, is_draft) == "accepted")
    expect (sign, offer.contains(" {sign} ")) == (sign, is_read)
  }
}

// Otherwise a filled grid could hide a repeated answer. The prover can't see this in Unicode's
// tables.
test "no letter is read as an unfilled square" {
  for letter in real_letters() { expect read_grid("{letter}").rows[0][0].letter != '?' }
}

test "an unfilled square takes no accent" {
  expect read_grid("?\u{301}", is_draft: true) fails :unknown_character(
    Position { line: 1, character: 2 },
    '\u{301}',
  )
}

test "a bar belongs to the letter before it" {
  grid = read_grid(each("A_|B C\nD E|F", "A|_BC\nDE|F", "\nA _ | B C\nD E | F"))
  expect grid.rows.map(row => row.map(square => square.has_bar_right))
    == [[true, false, false], [false, true, false]]
  expect grid.rows.map(row => row.map(square => square.has_bar_below))
    == [[true, false, false], [false, false, false]]
}

test "a bar at an edge or beside a black square is refused" {
  (input, position) = each(
    ("|AB\nCD", "line 1, character 1"),
    ("AB|\nCD", "line 1, character 3"),
    ("AB\nC_D", "line 2, character 2"),
    ("AB\n_\nCD", "line 2, character 1"),
    ("A|#\nCD", "line 1, character 2"),
    ("#|B\nCD", "line 1, character 2"),
    ("A_B\n#D", "line 1, character 2"),
    ("#_B\nCD", "line 1, character 2"),
  )

  expect refusal(input) == "{position}: a bar has to lie between two letters"
}

test "a bar that's written twice is refused" {
  expect refusal(each("A||B\nCD", "A__B\nCD")) == "line 1, character 3: this bar is written twice"
}

test "damaged input is read or refused" (position: u16, new_byte: u8?) {
  var input = copy "\nA_B#\r\né D_|E\n#FG\n\n".bytes
  index = Int(position) % input.size
  if new_byte is some(byte) { input[index] = byte } else { input.truncate(index) }
  _ = tasks.isolated(
    limits: tasks.Limits { cpu: :total(1s), memory: 1 << 28 },
    () => refusal(input).size,
  )
}
