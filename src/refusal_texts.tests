// The wording that several files of tests expect. It doesn't call the code that words a refusal.

pub fn stray_message(position: Str, found: Str, is_draft: Bool = false) -> Text {
  squares = if is_draft { "a letter, ? for an unfilled square" } else { "a letter" }
  "{position}: expected {squares}, # for a black square, or | or _ for a bar, but found {found}"
}
