// These tests run the real main on a simulated machine.
import server/scenarios { CommandResult, run_command, start_command }

fn with_grid(text: Str, scene: fn()) {
  scenarios.run(main, autostart: false, files: [("grid.txt", text)], scene)
}

test "reads a file or standard input" with scenarios {
  expected = """
    +---+---+---+
    |1   2   3  |
    | C   A   T |
    +   +   +   +
    |4          |
    | A   R   E |
    +---+---+---+

    Across
      1  CAT (3)
      4  ARE (3)

    Down
      1  CA (2)
      2  AR (2)
      3  TE (2)

    Symmetry: ok
    Connection: ok
    Duplicate answers: ok
    Unchecked squares: ok

    No faults found.

    """

  with_grid("CAT\nARE\n", () => {
    expect run_command("grid.txt") == CommandResult { stdout: expected }
    expect run_command("-", input: "CAT\nARE\n") == run_command("grid.txt")
  })
}

// Expects the grid to fail its audit, with these whole lines in the report.
fn expect_faults(grid: Str, lines: Str) {
  with_grid(grid, () => {
    outcome = run_command("grid.txt")
    expect (outcome.exit_code, outcome.stderr) == (1, "")
    expect outcome.stdout.contains("\n{lines}\n")
  })
}

test "broken symmetry is reported with both ends of the half turn" with scenarios {
  expect_faults(
    "# A B C\nD E_F G\nH I|J K\nL M N O",
    """
      Symmetry: 3 faults
        the black square at row 1, column 1 has no partner at row 4, column 4
        the bar right of row 3, column 2 has no partner right of row 2, column 2
        the bar below row 2, column 2 has no partner below row 2, column 3
      """,
  )
}

test "a cut-off area is reported with all its squares" with scenarios {
  expect_faults(
    "A # B # C D\nE F G|H I J\n# # # K L M\nN # O P Q R",
    """
      Connection: 2 faults
        an area of 5 squares is cut off at row 1, column 1; row 1, column 3; row 2, columns 1-3
        an area of 1 square is cut off at row 4, column 1
      """,
  )
}

test "a repeated answer is reported with each of its entries" with scenarios {
  expect_faults(
    "TO\nON",
    """
      Duplicate answers: 2 faults
        TO is at 1 across (row 1, column 1) and 1 down (row 1, column 1)
        ON is at 3 across (row 2, column 1) and 2 down (row 1, column 2)
      """,
  )
}

test "an unchecked square is reported with the word that it lacks" with scenarios {
  expect_faults(
    "A_B C\nD E|F_\n# # G",
    """
      Unchecked squares: 4 faults
        A at row 1, column 1 has no down word
        D at row 2, column 1 has no down word
        F at row 2, column 3 has no across word
        G at row 3, column 3 has no across or down word
      """,
  )
}

test "input that can't be read exits with 2, and prints no report" with scenarios {
  with_grid("CAT\nAR\n", () => {
    expect run_command("grid.txt") == CommandResult {
      exit_code: 2,
      stderr: "crossword-audit: line 2: this row has 2 squares, but the first has 3\n",
    }

    expect run_command("x")
      == CommandResult { exit_code: 2, stderr: "crossword-audit: \"x\": no such file or folder\n" }
    expect run_command("").exit_code == 2
  })
}

test "a reader that goes away ends the tool with 141" with scenarios {
  with_grid("CAT\nARE\n", () => {
    process = start_command("grid.txt")
    process.close_output()
    expect process.wait_for_exit(1m) == 141
  })
}
