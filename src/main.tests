// The command's input, output and exit codes. The other tests that run it are in end_to_end/, by
// subject.
import server/scenarios { start_command }
import ./end_to_end/steps { expect_refusal, expect_report, run_on, with_file }

test "reads a file or standard input" with scenarios {
  expected = """
    +---+---+---+
    |1   2   3  |
    | C   A   T |
    +   +   +   +
    |4          |
    | A   R   E |
    +---+---+---+

    Across
      1  CAT (3)
      4  ARE (3)

    Down
      1  CA (2)
      2  AR (2)
      3  TE (2)

    Symmetry: ok
    Connection: ok
    Duplicate answers: ok
    Unchecked squares: ok

    No faults found.

    """

  expect_report(each("grid.txt", "-"), "CAT\nARE\n", exit_code: 0, expected)
}

test "input that can't be read exits with 2, and prints no report" with scenarios {
  expect_refusal("grid.txt", "CAT\nAR\n", "line 2: this row has 2 squares, but the first has 3")
  expect_refusal("x", "CAT\nAR\n", `"x": no such file or folder`)
  expect run_on("", "CAT\nAR\n").exit_code == 2
}

test "a reader that goes away ends the tool with 141" with scenarios {
  with_file("CAT\nARE\n", () => {
    process = start_command("grid.txt")
    process.close_output()
    expect process.wait_for_exit(1m) == 141
  })
}
