// Helpers for the tests that expect a refusal's wording.
import ./reader { read_grid }

// Returns the message that the input is refused with, or "accepted".
pub fn refusal(input: [u8], is_draft: Bool = false) -> Text {
  _ = read_grid(input, is_draft) catch problem { return problem.message(is_draft) }
  "accepted"
}

// This is written out again here, so that a slip in the program's own wording fails a test.
pub fn stray_message(position: Str, found: Str, is_draft: Bool = false) -> Text {
  squares = if is_draft { "a letter, ? for an unfilled square" } else { "a letter" }
  "{position}: expected {squares}, # for a black square, or | or _ for a bar, but found {found}"
}
