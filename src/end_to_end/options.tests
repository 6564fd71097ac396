// The options that choose a style or change it, and the ones that are refused.
import server/scenarios
import ./steps { expect_refusal, expect_report, run_on }

test "--min-length can lower the shortest entry or raise it, and the last one counts"
    with scenarios {
  grid = "CAT\nARE\n"
  expect run_on("--style american grid.txt", grid).stdout.ends_with("\n3 faults found.\n")
  expect run_on("--style american --min-length 99 grid.txt --min-length 2", grid).exit_code == 0
  expect run_on("grid.txt --style american --min-length 99", grid).stdout
    .ends_with("  3 down TE (row 1, column 3) has 2 letters, and needs 99\n\n5 faults found.\n")
}

fn expect_bad_options(options: Str, message: Str) {
  expect_refusal("{options} grid.txt", "CAT\nORE\nWEN\n", "{message} (see --help)")
}

test "an unknown style is refused" with scenarios {
  expect_bad_options(
    each("--style french", "--style American", "--style=", "--style french --style american"),
    "--style has to be one of american, british, barred",
  )
}

test "a bad shortest length is refused" with scenarios {
  (length, problem) = each(
    ("1", "must be 2 to 99"),
    ("100", "must be 2 to 99"),
    ("-3", "must be 2 to 99"),
    ("1 --min-length 3", "must be 2 to 99"),
    ("3.5", "has to be an integer"),
    ("four", "has to be an integer"),
    ("99999999999999999999", "is out of range"),
  )

  expect_bad_options("--style american --min-length {length}", "--min-length {problem}")
}

test "the other options are refused without a style" with scenarios {
  expect_bad_options("--min-length 3", "--min-length needs --style")
  expect_bad_options("--round-up", "--round-up needs --style")
}

test "--round-up is refused with the american style" with scenarios {
  expect_bad_options(
    each("--style american --round-up", "--round-up --style british --style american"),
    "--round-up doesn't apply to --style american, which allows no unchecked letters",
  )
}

test "the last style and the last length count, on either side of the file" with scenarios {
  expected = """
    +---+---+---+---+---+
    |1       2       3  |
    | S   T   A   R   T |
    +   +---+   +---+   +
    |4                  |
    | H   O   N   E   Y |
    +---+---+---+---+---+

    Across
      1  START (5)
      4  HONEY (5)

    Down
      1  SH (2)
      2  AN (2)
      3  TY (2)

    Style barred: 5 entries, 0 black squares, 10 letters, 4 unchecked
    Symmetry: ok
    Connection: ok
    Duplicate answers: ok
    Unchecked squares: ok
    Short entries: ok
    Checking: ok

    No faults found.

    """

  expect_report(
    "--style american --min-length 9 grid.txt --style barred --round-up --min-length 2",
    "S T_ A R_ T\nH O  N E  Y\n",
    exit_code: 0,
    expected,
  )
}

test "--min-length is refused without a style, even for a sound grid" with scenarios {
  expect_refusal(
    "--min-length 3 grid.txt",
    "CAT\nORE\nWED\n",
    "--min-length needs --style (see --help)",
  )
}
