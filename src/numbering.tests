import ./reader { read_grid }

fn listed(text: Str, direction: Direction) -> Text {
  entries(read_grid(text), direction).map(entry => "{entry.number} {entry.word()}").join(", ")
}

test "a square that begins two entries gets one number" {
  grid = "#AB\nCDE\nFG#"
  expect listed(grid, :across) == "1 AB, 3 CDE, 4 FG"
  expect listed(grid, :down) == "1 ADG, 2 BE, 3 CF"
}

test "a bar ends a word as a black square does" {
  grid = "A B|C D\nE F G_H\nI J K L\nM N O P"
  expect listed(grid, :across) == "1 AB, 3 CD, 5 EFGH, 6 IJKL, 8 MNOP"
  expect listed(grid, :down) == "1 AEIM, 2 BFJN, 3 CG, 4 DHLP, 7 KO"
}

test "one letter alone isn't an entry, and takes no number" {
  expect listed(each("A#BC", "A|BC"), :across) == "1 BC"
  expect listed(each("A\n#\nB\nC", "A_\nB\nC"), :down) == "1 BC"
  expect listed("A", each(Direction.all)) == ""
}
