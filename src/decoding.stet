// Turns a file's bytes into lines of characters.
import unicode
import ./letters { rejoin }
import ./notation { has_bad_encoding }
import ./problems { Problem }

// The text is normalized, so that a letter and an accent that was typed after it fill one square.
pub fn decode(input: [u8]) -> List<List<Char>> {
  claim never panics
  claim succeeds == (input.utf8() is not none)
  claim if input.utf8() is some(text) {
    succeeds and result == unicode.nfc(text).lines().map(line => rejoin(line.chars.remaining()))
  }

  claim if fails problem { has_bad_encoding(input, problem) }

  if input.utf8() is some(text) {
    return unicode.nfc(text).lines().map(line => rejoin(line.char_list()))
  }

  proof is_utf8_by_lines(input)
  index = input.split('\n').list().find_where(line => line.utf8() is none)
    else panic("text that isn't UTF-8 has a line that isn't")
  fail Problem.not_utf8(index + 1)
}

proof fn is_utf8_by_lines(input: [u8]) {
  decreases input.size
  claim if every line in input.parts('\n') { is_utf8(line) } { is_utf8(input) }

  end = input.find_or_end('\n')
  if end < input.size { is_utf8_by_lines(input[end + 1..]) }
}
