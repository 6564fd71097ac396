// Which characters fill a square, and as what letter. These go through read_grid, so that they
// cover the normalizing and the joining too.
import ./grid { Square }
import ./problems { Position, Problem }
import ./reader { read_grid }
import ./refusal_texts { refusal, stray_message }

// Unicode calls all of these letters. The first are four fillers and two hieroglyphic blanks, which
// show nothing. The false letters are signs that aren't one letter.
const invisible_letter_codes = ["115F", "1160", "3164", "FFA0", "13441", "13442"]

const false_letter_codes = [
  "FF9E", "FF9F", "0640", "FB00", "FB01", "FB02", "FB03", "FB04", "FB05", "FB06",
]

const refused_letter_codes = invisible_letter_codes[..] + false_letter_codes

fn character_of(code: Str) -> Char {
  number = code.parse_digits(16) else panic("a code is in hexadecimal")
  Char.of(u32(number)) else panic("a code is a character's")
}

fn unicode_letters() -> List<Char> {
  var letters = List<Char>()
  for code in 0..=0x10ffff {
    if Char.of(u32(code)) is some(letter) and unicode.is_letter(letter) { letters.push(letter) }
  }

  letters
}

fn real_letters() -> List<Char> {
  refused = refused_letter_codes.map(code => character_of(code))
  unicode_letters().filter(letter => not refused.has(letter))
}

// What fills a square

test "every real letter fills one square as itself, whether it's typed whole or in parts" {
  finals = ['\u{5da}', '\u{5dd}', '\u{5df}', '\u{5e3}', '\u{5e5}']
  usual_forms = ['\u{5db}', '\u{5de}', '\u{5e0}', '\u{5e4}', '\u{5e6}']
  for letter in real_letters() {
    parts = unicode.nfd("{letter}")
    grid = read_grid("{letter}|{parts}")
    expect grid.width == 2
    expect grid.rows[0][0].letter == grid.rows[0][1].letter

    // Only its case may change, unless it's a Hebrew final letter.
    held = grid.rows[0][0].letter else panic("a letter was read as a black square")
    if finals.find(letter) is some(index) {
      expect held == usual_forms[index]
    } else {
      expect unicode.nfd(unicode.upper("{held}")) == unicode.nfd(unicode.upper("{letter}"))
        or unicode.equals_no_case("{held}", "{letter}")
    }
  }
}

// Otherwise a filled grid could hide a repeated answer. The prover can't see this in Unicode's
// tables.
test "no letter is read as an unfilled square" {
  for letter in real_letters() { expect read_grid("{letter}").rows[0][0].letter != '?' }
}

test "look-alikes of other letters or of the notation are letters of their own" {
  expect read_grid("A\u{410}ʔ").rows[0].filter_map(square => square.letter) == ['A', '\u{410}', 'ʔ']
}

// What doesn't

test "an invisible letter or a false one is a stray character, in a draft too" {
  (code, is_draft) = (each(refused_letter_codes), each(false, true))
  stray = character_of(code)
  (input, position) = each(
    ("A{stray}\nCD", Position { line: 1, character: 2 }),
    ("AB\nｶ{stray}", Position { line: 2, character: 2 }),
  )

  expect read_grid(input, is_draft) fails Problem.unknown_character(position, stray)
  expect refusal(input, is_draft)
    == stray_message("line {position.line}, character 2", "U+{code}", is_draft)
}

// This goes by what a person sees as one character, and not by any list of characters.
test "nothing that clings to the letter before it gets a square, but for Thai and Lao's vowel am" {
  clinging = unicode_letters().filter(letter => unicode.grapheme_count("A{letter}") == 1)
  expect clinging.filter(letter => refusal("A{letter}") == "accepted") == ['\u{e33}', '\u{eb3}']
}

// The stray comes first, last, between two letters, or after a letter that has just been rejoined.
test "every stray character in Unicode is refused by its name and position" {
  set_time_limit(120s)
  (before, after) = each(("", "B"), ("中", ""), ("中", "B"), ("\u{915}\u{93c}", "B"))
  position = Position { line: 2, character: if before.is_empty() { 1 } else { 2 } }
  for code in 0..=0x10ffff {
    stray = Char.of(u32(code)) else continue
    if unicode.is_letter(stray) or stray is '#' | '|' | '_' | ' ' | '\t' | '\n' { continue }
    name = unicode.nfc("{stray}").char_list()[0]
    expect read_grid("CD\n{before}{stray}{after}") fails Problem.unknown_character(position, name)
  }
}

// Accents and marks

test "an accented letter fills one square, however it was typed" {
  expect read_grid("e\u{301}ж") == read_grid("ÉЖ")
  expect read_grid("ÉЖ").width == 2
}

test "a Bengali, Hindi or Yiddish letter with a dot or a point fills one square" {
  letter = each('\u{9dc}', '\u{95d}', '\u{fb2e}')
  expect read_grid("{letter}|A").rows
    == [[Square { letter, has_bar_right: true }, Square { letter: 'A' }]]
}

test "a letter's marks may come in either order" {
  expect read_grid(each("ש\u{5bc}\u{5c1}", "ש\u{5c1}\u{5bc}", "\u{fb2a}\u{5bc}")).rows
    == [[Square { letter: '\u{fb2c}' }]]
}

test "a Hebrew final letter with a dagesh isn't read as its usual form" {
  expect read_grid("\u{5da}\u{5bc}\u{5e3}\u{5bc}").rows
    == [[Square { letter: '\u{fb3a}' }, Square { letter: '\u{fb43}' }]]

  // Unicode has one character for a mem with a dagesh, but none for a final mem with one.
  expect read_grid("\u{5dd}\u{5bc}") fails :unknown_character(_, '\u{5bc}')
}

test "a mark that makes no one letter with what's before it is refused with its position" {
  before = each("A", "#", "|", " ", "\u{95d}", "\u{922}\u{93c}")
  expect read_grid("\u{9dc}{before}\u{93c}B") fails :unknown_character(
    Position { line: 1, character: 3 },
    '\u{93c}',
  )
}

test "an unfilled square takes no accent" {
  expect read_grid("?\u{301}", is_draft: true) fails :unknown_character(
    Position { line: 1, character: 2 },
    '\u{301}',
  )
}

// Capitals

test "any two letters that differ only in case are read as the same capital" {
  expect read_grid(each("ß", "ẞ")).rows[0][0].letter == 'ẞ'
  for letter in real_letters() {
    folded = unicode.fold_char(letter)
    if letter != folded { expect read_grid("{letter}") == read_grid("{folded}") }
  }
}

// This doesn't go by folding, as the reader and the test above do.
test "every letter but İ reads the same in lower, upper and title case" {
  differing = real_letters().filter(letter => {
    cases = [unicode.lower_char(letter), unicode.upper_char(letter), unicode.title_char(letter)]
    cases.any(other => other != letter and read_grid("{other}") != read_grid("{letter}"))
  })

  expect differing == ['İ']
}

test "Turkish's two i's are told apart only in capitals" {
  expect read_grid("ıiIİ").rows[0].filter_map(square => square.letter) == ['I', 'I', 'I', 'İ']
}

test "a letter with no one-character capital is read as typed, and its capital in parts is refused" {
  expect read_grid("\u{390}").rows == [[Square { letter: '\u{390}' }]]
  expect read_grid(unicode.upper("\u{390}")) fails :unknown_character(_, '\u{301}')
}
