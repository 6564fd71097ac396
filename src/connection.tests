import ./reader { read_grid }

// Returns the letters of each cut-off area, in alphabetical order.
fn cut_off(text: Str) -> Text {
  grid = read_grid(text)
  cut_off_areas(grid)
    .map(area => area.filter_map(place => grid.letter(place)).sorted().map(c => "{c}").join(""))
    .join(" ")
}

test "a winding path connects its letters" {
  expect cut_off(each("A", "A#B\nC#D\nEFG", "A_B_C\nD E_F_\nG H I")) == ""
}

test "bars cut an area off as black squares do" {
  expect cut_off(each("AB#CDE", "AB|CDE", "A_B_\nCD\nEF", "AB_#\n#CD\n#EF")) == "AB"
}

test "touching at a corner doesn't connect" { expect cut_off("A##\n#BC\nD#E") == "A D" }

test "the largest area is the grid, and the first if two tie" {
  expect cut_off("A#BCD#EF") == "A EF"
  expect cut_off("A#BC#DE") == "A DE"
}
