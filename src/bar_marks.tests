import ./reader { read_grid }
import ./refusal_texts { refusal }

test "a bar belongs to the letter before it" {
  grid = read_grid(each("A_|B C\nD E|F", "A|_BC\nDE|F", "\nA _ | B C\nD E | F"))
  expect grid.rows.map(row => row.map(square => square.has_bar_right))
    == [[true, false, false], [false, true, false]]
  expect grid.rows.map(row => row.map(square => square.has_bar_below))
    == [[true, false, false], [false, false, false]]
}

test "a bar at an edge or beside a black square is refused" {
  (input, position) = each(
    ("|AB\nCD", "line 1, character 1"),
    ("AB|\nCD", "line 1, character 3"),
    ("AB\nC_D", "line 2, character 2"),
    ("AB\n_\nCD", "line 2, character 1"),
    ("A|#\nCD", "line 1, character 2"),
    ("#|B\nCD", "line 1, character 2"),
    ("A_B\n#D", "line 1, character 2"),
    ("#_B\nCD", "line 1, character 2"),
  )

  expect refusal(input) == "{position}: a bar has to lie between two letters"
}

test "a bar that's written twice is refused" {
  expect refusal(each("A||B\nCD", "A__B\nCD")) == "line 1, character 3: this bar is written twice"
}
