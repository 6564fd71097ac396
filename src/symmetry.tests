import ./reader { read_grid }

fn fault_count(text: Str) -> Int {
  grid = read_grid(text)
  unmatched_black_squares(grid).size + Direction.all.sum(way => unmatched_bars(grid, way).size)
}

test "a pattern that survives a half turn has no faults, whatever its letters" {
  expect fault_count(each("#AB\nCDE\nFG#", "#BCD\nEFG#", "A|BC\nDE|F", "A_B\nCD_\nEF")) == 0
}

test "a black square or a bar in the very middle is its own partner" {
  expect fault_count(each("ABC\nD#E\nFGH", "AB|CD", "A_\nB")) == 0
}

test "a mirror image isn't enough" {
  expect unmatched_black_squares(read_grid("#A#\nBCD"))
    == [Place { row: 0, column: 0 }, Place { row: 0, column: 2 }]
  expect unmatched_bars(read_grid("A|BC\nD|EF"), :across)
    == [Place { row: 0, column: 0 }, Place { row: 1, column: 0 }]
}

test "a bar isn't the partner of a black square, or of a bar that lies the other way" {
  expect fault_count(each("A#CD|E", "A_|B\nCD")) == 2
}
