// How each kind of fault is reported, without a style.
import server/scenarios
import ./steps { expect_faults }

test "broken symmetry is reported with both ends of the half turn" with scenarios {
  expect_faults(
    "grid.txt",
    "# A B C\nD E_F G\nH I|J K\nL M N O",
    """
      Symmetry: 3 faults
        the black square at row 1, column 1 has no partner at row 4, column 4
        the bar right of row 3, column 2 has no partner right of row 2, column 2
        the bar below row 2, column 2 has no partner below row 2, column 3
      """,
  )
}

test "a cut-off area is reported with all its squares" with scenarios {
  expect_faults(
    "grid.txt",
    "A # B # C D\nE F G|H I J\n# # # K L M\nN # O P Q R",
    """
      Connection: 2 faults
        an area of 5 squares is cut off at row 1, column 1; row 1, column 3; row 2, columns 1-3
        an area of 1 square is cut off at row 4, column 1
      """,
  )
}

test "a repeated answer is reported with each of its entries" with scenarios {
  expect_faults(
    "grid.txt",
    "TO\nON",
    """
      Duplicate answers: 2 faults
        TO is at 1 across (row 1, column 1) and 1 down (row 1, column 1)
        ON is at 3 across (row 2, column 1) and 2 down (row 1, column 2)
      """,
  )
}

test "an unchecked square is reported with the word that it lacks" with scenarios {
  expect_faults(
    "grid.txt",
    "A_B C\nD E|F_\n# # G",
    """
      Unchecked squares: 4 faults
        A at row 1, column 1 has no down word
        D at row 2, column 1 has no down word
        F at row 2, column 3 has no across word
        G at row 3, column 3 has no across or down word
      """,
  )
}
