// Puts together the letters that Unicode's normalization leaves in parts.
import unicode
import ./notation { is_allowed }

// NFC makes one character of most letters and their accents, but it takes a few apart, such as
// Bengali's U+09DC. This gives each of those letters by the text that it becomes.
const letters_by_parts = find_split_letters()

fn find_split_letters() -> Map<Text, Char> {
  var found = Map<Text, Char>()
  for code in 0..=0x10ffff {
    letter = Char.of(u32(code)) else continue
    if not unicode.is_letter(letter) { continue }
    parts = unicode.nfc("{letter}")
    if parts.char_count() > 1 { found[parts] = letter }
  }

  found
}

// Returns the characters of a line that's in NFC, with each such letter as one.
pub fn rejoin(line: [Char]) -> List<Char> {
  // A line that could be read as it stands is left alone, so it loses no square or bar.
  claim if line.all(character => is_allowed(character, is_draft: true)) { result == line }

  var joined = List<Char>()
  for character in line {
    if may_be_mark(character)
        and joined.last() is some(last)
        and letters_by_parts.get(unicode.nfc("{last}{character}")) is some(letter) {
      joined[joined.size - 1] = letter
    } else {
      joined.push(character)
    }
  }

  joined
}

fn may_be_mark(character: Char) -> Bool { character > '~' and not unicode.is_letter(character) }
