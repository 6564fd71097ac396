import ./reader { read_grid }

test "draws numbers, letters, black squares and bars" {
  expect draw(read_grid("# A_B\nC D|É\nF 字 #")) == """
    +---+---+---+
    |### 1   2  |
    |###  A   B |
    +   +---+   +
    |3   4  |   |
    | C   D | É |
    +   +   +   +
    |5       ###|
    | F  字  ###|
    +---+---+---+

    """
}

test "squares widen to fit a number of four digits" {
  lines = draw(read_grid("AB\n".repeat(999))).lines().map(line => "{line}")
  expect lines.last_items(3).join("\n") == "|1000     |\n| A    B  |\n+----+----+"
  expect lines.all(line => line.size == 11)
}
