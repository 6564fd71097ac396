// In a pattern, x is an unchecked letter and - is a checked one.
fn broken(pattern: Str, style: Style, rounds_up: Bool = false) -> List<Reason> {
  reasons(pattern.char_list().map(mark => mark == 'x'), Rules { style, rounds_up })
}

test "a british entry may be half unchecked" {
  expect broken(each("--", "x-", "-x-", "x-x-", "-xx-", "-xx-x-"), :british) == []
  expect broken(each("x-x", "x-x-x", "x-xx-x"), :british) == [:too_many]
  expect broken(each("x-x", "x-x-x"), :british, rounds_up: true) == []
  expect broken("x-xx-x", :british, rounds_up: true) == [:too_many]
}

test "a british entry can't have three unchecked in a row, or two at an end" {
  expect broken(each("-xxx--", "--xxxx--"), :british) == [:three_in_a_row]
  expect broken(each("xx--", "--xx", "xx----xx"), :british) == [:two_at_an_end]
  expect broken("---xxx", :british) == [:three_in_a_row, :two_at_an_end]
  expect broken("xx", :british, each(false, true)) == [:too_many, :two_at_an_end]
}

test "a barred entry may be a third unchecked" {
  expect broken(each("--", "x--", "-x---", "x----x"), :barred) == []
  expect broken(each("x-", "x--x", "x-x--", "x-x-x-"), :barred) == [:too_many]
  expect broken(each("x-", "x--x", "x-x--"), :barred, rounds_up: true) == []
  expect broken("x-x-x-", :barred, rounds_up: true) == [:too_many]
}

test "a barred entry's unchecked letters in a row are one reason, wherever they are" {
  expect broken(each("xx----", "--xx--", "----xx", "xxx------"), :barred) == [:two_in_a_row]
  expect broken("xxx", :barred) == [:too_many, :two_in_a_row]
}
