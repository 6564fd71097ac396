import ./reader { read_grid }

fn unchecked(text: Str) -> Text {
  grid = read_grid(text)
  unchecked_squares(grid).filter_map(place => grid.letter(place)).map(letter => "{letter}").join("")
}

test "a letter in two words is checked" { expect unchecked(each("AB\nCD", "#AB\nCDE\nFG#")) == "" }

test "black squares, bars and edges each leave a letter unchecked" {
  expect unchecked("ABC\nD#E\nFGH") == "BDEG"
  expect unchecked("A|BC\nDEF_\nGHI") == "AI"
  expect unchecked("ABC") == "ABC"
  expect unchecked("A") == "A"
}
