// Says what's a letter and how a square holds it, and puts together the letters that Unicode's
// normalization leaves in parts.
import unicode
import ./notation { are_parts_of, is_allowed, is_joined_from }

// Unicode counts a few invisible fillers and two hieroglyphic blanks as letters, but a square that
// has one looks unfilled. It also counts some signs that aren't one letter.
pub fn is_real_letter(character: Char) -> Bool {
  unicode.is_letter(character)
    and not unicode.is_default_ignorable(character)
    and character is not '\u{13441}' | '\u{13442}'
    and character is not '\u{ff9e}' | '\u{ff9f}'  // half-width katakana's voicing marks
    and character != '\u{640}'                    // Arabic's stretching stroke
    and character is not '\u{fb00}'..='\u{fb06}'  // Latin ligatures
}

// A crossword makes no difference between a Hebrew final letter and its usual form.
pub table usual_form(letter: Char) -> Char {
  '\u{5da}' => '\u{5db}'  // kaf
  '\u{5dd}' => '\u{5de}'  // mem
  '\u{5df}' => '\u{5e0}'  // nun
  '\u{5e3}' => '\u{5e4}'  // pe
  '\u{5e5}' => '\u{5e6}'  // tsadi
  else      => letter
}

// Folding comes first, since a few letters have two capitals. Unicode folds ẞ to ß, but doesn't
// capitalize ß to ẞ.
pub fn capital(letter: Char) -> Char {
  folded = unicode.fold_char(letter)
  if folded == 'ß' { 'ẞ' } else { unicode.upper_char(folded) }
}

// NFC makes one character of most letters and their accents, but it takes a few apart, such as
// Bengali's U+09DC. This gives each of those letters by the text that it becomes.
type SplitLetters { by_parts: Map<Text, Char> }
  claim every parts, letter in @by_parts {
    unicode.is_letter(letter) and parts == unicode.nfc_spec("{letter}")
  }

const split_letters = find_split_letters()

// This runs as the program is built, which would be slow if it went through all of Unicode.
fn find_split_letters() -> SplitLetters {
  letter_ranges = unicode.category_ranges("L") else panic("L is Unicode's category of letters")
  var by_parts = Map<Text, Char>()
  for range in letter_ranges.chunks(2) {
    for code in range[0]..=range[1] {
      letter = Char.of(u32(code)) else continue
      if not unicode.is_letter(letter) { continue }  // The type's claim is proved from this.
      parts = unicode.nfc("{letter}")
      if parts.char_count() > 1 { by_parts[parts] = letter }
    }
  }

  SplitLetters { by_parts }
}

fn SplitLetters.made_of(self, base: Char, mark: Char) -> Char? {
  claim if result is some(letter) { are_parts_of(base, mark, letter) }

  @by_parts.get(unicode.nfc("{base}{mark}"))
}

// Returns the characters of a line that's in NFC, with each such letter as one.
pub fn rejoin(line: [Char]) -> List<Char> {
  // A line that could be read as it stands is left alone, so it loses no square or bar.
  claim if line.all(character => is_allowed(character, is_draft: true)) { result == line }

  // In any line, no character is lost, added, changed or moved, except by joining a letter's parts.
  claim is_joined_from(result, line)

  var joined = List<Char>()
  for character in line {
    if may_be_mark(character)
        and joined.last() is some(last)
        and split_letters.made_of(last, character) is some(letter) {
      joined[joined.size - 1] = letter
    } else {
      joined.push(character)
    }
  }

  joined
}

// No mark is a letter or is in ASCII, whose last printable character is ~. Ruling those out spares
// nearly every character a slow lookup.
fn may_be_mark(character: Char) -> Bool { character > '~' and not unicode.is_letter(character) }
