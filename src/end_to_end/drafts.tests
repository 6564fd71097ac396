// Reports on drafts, which may have unfilled squares.
import server/scenarios
import ./steps { expect_report, run_on }

test "a draft's unfilled squares are numbered, listed and counted" with scenarios {
  expected = """
    +---+---+---+
    |1   2   3  |
    | C   ?   T |
    +   +   +   +
    |4          |
    | ?   ?   ? |
    +   +   +   +
    |5          |
    | ?   ?   ? |
    +---+---+---+

    Across
      1  C?T (3)
      4  ??? (3)
      5  ??? (3)

    Down
      1  C?? (3)
      2  ??? (3)
      3  T?? (3)

    Draft: 7 unfilled squares
    Symmetry: ok
    Connection: ok
    Duplicate answers: ok
    Unchecked squares: ok

    No faults found.

    """

  expect_report("--draft grid.txt", "c?t\n???\n???\n", exit_code: 0, expected)
}

test "a draft's bars are audited before any square is filled" with scenarios {
  expected = """
    +---+---+---+---+
    |1   2   3  |4  |
    | ?   ?   ? | ? |
    +   +   +   +   +
    |5              |
    | ?   ?   ?   ? |
    +   +   +   +   +
    |6              |
    | ?   ?   ?   ? |
    +---+---+---+---+

    Across
      1  ??? (3)
      5  ???? (4)
      6  ???? (4)

    Down
      1  ??? (3)
      2  ??? (3)
      3  ??? (3)
      4  ??? (3)

    Draft: 12 unfilled squares
    Symmetry: 1 fault
      the bar right of row 1, column 3 has no partner right of row 3, column 1
    Connection: ok
    Duplicate answers: ok
    Unchecked squares: 1 fault
      ? at row 1, column 4 has no across word

    2 faults found.

    """

  expect_report("- --draft", "? ? ?|?\n? ? ? ?\n? ? ? ?\n", exit_code: 1, expected)
}

test "a draft may have no unfilled square" with scenarios {
  expected = """
    +---+---+---+
    |1   2   3  |
    | C   A   B |
    +   +   +   +
    |4          |
    | O   R   E |
    +   +   +   +
    |5          |
    | W   E   D |
    +---+---+---+

    Across
      1  CAB (3)
      4  ORE (3)
      5  WED (3)

    Down
      1  COW (3)
      2  ARE (3)
      3  BED (3)

    Draft: 0 unfilled squares
    Symmetry: ok
    Connection: ok
    Duplicate answers: ok
    Unchecked squares: ok

    No faults found.

    """

  expect_report("--draft grid.txt", "CAB\nORE\nWED\n", exit_code: 0, expected)
}

// No way of filling the other squares could mend it.
test "a repeated answer that's filled in is still a fault in a draft" with scenarios {
  outcome = run_on("--draft grid.txt", "TO\nO?\n")
  expect (outcome.exit_code, outcome.stderr) == (1, "")
  expect outcome.stdout.ends_with("""

    Draft: 1 unfilled square
    Symmetry: ok
    Connection: ok
    Duplicate answers: 1 fault
      TO is at 1 across (row 1, column 1) and 1 down (row 1, column 1)
    Unchecked squares: ok

    1 fault found.

    """)
}

test "a style judges a draft's checking" with scenarios {
  expected = """
    +---+---+---+---+---+
    |1               2  |
    | S   ?   ?   ?   ? |
    +   +   +   +   +   +
    |    ### ### ###    |
    | ?  ### ### ###  ? |
    +   +   +   +   +   +
    |    ### ### ###    |
    | ?  ### ### ###  ? |
    +   +   +   +   +   +
    |    ### ### ###    |
    | ?  ### ### ###  ? |
    +   +   +   +   +   +
    |3                  |
    | ?   ?   ?   ?   N |
    +---+---+---+---+---+

    Across
      1  S???? (5)
      3  ????N (5)

    Down
      1  S???? (5)
      2  ????N (5)

    Draft: 14 unfilled squares
    Style british: 4 entries, 9 black squares, 16 letters, 12 unchecked
    Symmetry: ok
    Connection: ok
    Duplicate answers: ok
    Unchecked squares: ok
    Short entries: ok
    Checking: 4 faults
      1 across S???? (row 1, column 1) is unchecked at 2, 3, 4: too many (2 allowed); three in a row
      3 across ????N (row 5, column 1) is unchecked at 2, 3, 4: too many (2 allowed); three in a row
      1 down S???? (row 1, column 1) is unchecked at 2, 3, 4: too many (2 allowed); three in a row
      2 down ????N (row 1, column 5) is unchecked at 2, 3, 4: too many (2 allowed); three in a row

    4 faults found.

    """

  expect_report(
    "--style british --draft grid.txt",
    "S????\n?###?\n?###?\n?###?\n????N\n",
    exit_code: 1,
    expected,
  )
}

test "a draft with one unfilled square has every fault of its pattern" with scenarios {
  expected = """
    +---+---+---+
    |1   2   ###|
    | G   O  ###|
    +   +   +   +
    |3       ###|
    | A   ?  ###|
    +   +   +   +
    |### ###    |
    |### ###  X |
    +---+---+---+

    Across
      1  GO (2)
      3  A? (2)

    Down
      1  GA (2)
      2  O? (2)

    Draft: 1 unfilled square
    Style american: 4 entries, 4 black squares, 5 letters, 1 unchecked
    Symmetry: 2 faults
      the black square at row 2, column 3 has no partner at row 2, column 1
      the black square at row 3, column 2 has no partner at row 1, column 2
    Connection: 1 fault
      an area of 1 square is cut off at row 3, column 3
    Duplicate answers: ok
    Unchecked squares: 1 fault
      X at row 3, column 3 has no across or down word
    Short entries: 4 faults
      1 across GO (row 1, column 1) has 2 letters, and needs 3
      3 across A? (row 2, column 1) has 2 letters, and needs 3
      1 down GA (row 1, column 1) has 2 letters, and needs 3
      2 down O? (row 1, column 2) has 2 letters, and needs 3

    8 faults found.

    """

  expect_report("--draft --style american grid.txt", "GO#\nA?#\n##X\n", exit_code: 1, expected)
}

test "a draft's filled answers repeat, and its unfilled ones don't" with scenarios {
  expected = """
    +---+---+---+
    |1   2   3  |
    | C   A   T |
    +   +   +   +
    |4          |
    | A   ?   ? |
    +   +   +   +
    |5          |
    | T   ?   ? |
    +---+---+---+

    Across
      1  CAT (3)
      4  A?? (3)
      5  T?? (3)

    Down
      1  CAT (3)
      2  A?? (3)
      3  T?? (3)

    Draft: 4 unfilled squares
    Symmetry: ok
    Connection: ok
    Duplicate answers: 1 fault
      CAT is at 1 across (row 1, column 1) and 1 down (row 1, column 1)
    Unchecked squares: ok

    1 fault found.

    """

  expect_report("--draft grid.txt", "CAT\nA??\nT??\n", exit_code: 1, expected)
}
