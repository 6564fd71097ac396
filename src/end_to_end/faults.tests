// How each kind of fault is reported, without a style.
import server/scenarios
import ./steps { expect_faults, expect_report }

test "broken symmetry is reported with both ends of the half turn" with scenarios {
  expect_faults(
    "grid.txt",
    "# A B C\nD E_F G\nH I|J K\nL M N O",
    """
      Symmetry: 3 faults
        the black square at row 1, column 1 has no partner at row 4, column 4
        the bar right of row 3, column 2 has no partner right of row 2, column 2
        the bar below row 2, column 2 has no partner below row 2, column 3
      """,
  )
}

test "a cut-off area is reported with all its squares" with scenarios {
  expect_faults(
    "grid.txt",
    "A # B # C D\nE F G|H I J\n# # # K L M\nN # O P Q R",
    """
      Connection: 2 faults
        an area of 5 squares is cut off at row 1, column 1; row 1, column 3; row 2, columns 1-3
        an area of 1 square is cut off at row 4, column 1
      """,
  )
}

test "a repeated answer is reported with each of its entries" with scenarios {
  expect_faults(
    "grid.txt",
    "TO\nON",
    """
      Duplicate answers: 2 faults
        TO is at 1 across (row 1, column 1) and 1 down (row 1, column 1)
        ON is at 3 across (row 2, column 1) and 2 down (row 1, column 2)
      """,
  )
}

test "an unchecked square is reported with the word that it lacks" with scenarios {
  expect_faults(
    "grid.txt",
    "A_B C\nD E|F_\n# # G",
    """
      Unchecked squares: 4 faults
        A at row 1, column 1 has no down word
        D at row 2, column 1 has no down word
        F at row 2, column 3 has no across word
        G at row 3, column 3 has no across or down word
      """,
  )
}

test "the first of several largest areas is the grid, and the rest are cut off" with scenarios {
  expected = """
    +---+---+---+---+---+
    |1   2   ### 3   4  |
    | A   B  ###  C   D |
    +   +   +   +   +   +
    |5       ### 6      |
    | E   F  ###  G   H |
    +   +   +   +   +   +
    |### ### ### ### ###|
    |### ### ### ### ###|
    +   +   +   +   +   +
    |7   8   ### 9      |
    | I   J  ###  K   L |
    +   +   +   +   +   +
    |10      ###     ###|
    | M   N  ###  O  ###|
    +---+---+---+---+---+

    Across
       1  AB (2)
       3  CD (2)
       5  EF (2)
       6  GH (2)
       7  IJ (2)
       9  KL (2)
      10  MN (2)

    Down
      1  AE (2)
      2  BF (2)
      3  CG (2)
      4  DH (2)
      7  IM (2)
      8  JN (2)
      9  KO (2)

    Symmetry: 1 fault
      the black square at row 5, column 5 has no partner at row 1, column 1
    Connection: 3 faults
      an area of 4 squares is cut off at row 1, columns 4-5; row 2, columns 4-5
      an area of 4 squares is cut off at row 4, columns 1-2; row 5, columns 1-2
      an area of 3 squares is cut off at row 4, columns 4-5; row 5, column 4
    Duplicate answers: ok
    Unchecked squares: 2 faults
      L at row 4, column 5 has no down word
      O at row 5, column 4 has no across word

    6 faults found.

    """

  expect_report("grid.txt", "AB#CD\nEF#GH\n#####\nIJ#KL\nMN#O#\n", exit_code: 1, expected)
}

test "an answer that's used three times is one fault" with scenarios {
  expected = """
    +---+---+---+---+
    |1   2  |3   4  |
    | T   O | T   O |
    +   +   +   +   +
    |5              |
    | A   X   Y   Z |
    +---+   +   +   +
    |6      |7      |
    | T   O | B   E |
    +---+---+---+---+

    Across
      1  TO (2)
      3  TO (2)
      5  AXYZ (4)
      6  TO (2)
      7  BE (2)

    Down
      1  TA (2)
      2  OXO (3)
      3  TYB (3)
      4  OZE (3)

    Symmetry: 1 fault
      the bar below row 2, column 1 has no partner below row 1, column 4
    Connection: ok
    Duplicate answers: 1 fault
      TO is at 1 across (row 1, column 1) and 3 across (row 1, column 3) and 6 across (row 3, column 1)
    Unchecked squares: 1 fault
      T at row 3, column 1 has no down word

    3 faults found.

    """

  expect_report("grid.txt", "T O|T O\nA_X Y Z\nT O|B E\n", exit_code: 1, expected)
}
