// These tests run the real main on a simulated machine.
import server/scenarios { start_command }
import ./end_to_end/steps { expect_faults, expect_refusal, expect_report, run_on, with_file }
import ./refusal_texts { stray_message }

test "reads a file or standard input" with scenarios {
  expected = """
    +---+---+---+
    |1   2   3  |
    | C   A   T |
    +   +   +   +
    |4          |
    | A   R   E |
    +---+---+---+

    Across
      1  CAT (3)
      4  ARE (3)

    Down
      1  CA (2)
      2  AR (2)
      3  TE (2)

    Symmetry: ok
    Connection: ok
    Duplicate answers: ok
    Unchecked squares: ok

    No faults found.

    """

  expect_report(each("grid.txt", "-"), "CAT\nARE\n", exit_code: 0, expected)
}

test "broken symmetry is reported with both ends of the half turn" with scenarios {
  expect_faults(
    "grid.txt",
    "# A B C\nD E_F G\nH I|J K\nL M N O",
    """
      Symmetry: 3 faults
        the black square at row 1, column 1 has no partner at row 4, column 4
        the bar right of row 3, column 2 has no partner right of row 2, column 2
        the bar below row 2, column 2 has no partner below row 2, column 3
      """,
  )
}

test "a cut-off area is reported with all its squares" with scenarios {
  expect_faults(
    "grid.txt",
    "A # B # C D\nE F G|H I J\n# # # K L M\nN # O P Q R",
    """
      Connection: 2 faults
        an area of 5 squares is cut off at row 1, column 1; row 1, column 3; row 2, columns 1-3
        an area of 1 square is cut off at row 4, column 1
      """,
  )
}

test "a repeated answer is reported with each of its entries" with scenarios {
  expect_faults(
    "grid.txt",
    "TO\nON",
    """
      Duplicate answers: 2 faults
        TO is at 1 across (row 1, column 1) and 1 down (row 1, column 1)
        ON is at 3 across (row 2, column 1) and 2 down (row 1, column 2)
      """,
  )
}

test "an unchecked square is reported with the word that it lacks" with scenarios {
  expect_faults(
    "grid.txt",
    "A_B C\nD E|F_\n# # G",
    """
      Unchecked squares: 4 faults
        A at row 1, column 1 has no down word
        D at row 2, column 1 has no down word
        F at row 2, column 3 has no across word
        G at row 3, column 3 has no across or down word
      """,
  )
}

test "input that can't be read exits with 2, and prints no report" with scenarios {
  expect_refusal("grid.txt", "CAT\nAR\n", "line 2: this row has 2 squares, but the first has 3")
  expect_refusal("x", "CAT\nAR\n", `"x": no such file or folder`)
  expect run_on("", "CAT\nAR\n").exit_code == 2
}

test "a reader that goes away ends the tool with 141" with scenarios {
  with_file("CAT\nARE\n", () => {
    process = start_command("grid.txt")
    process.close_output()
    expect process.wait_for_exit(1m) == 141
  })
}

test "the american style keeps unchecked squares as faults, and adds short entries" with scenarios {
  expected = """
    +---+---+---+---+
    |1   2   3  |4  |
    | C   A   T | H |
    +   +   +   +   +
    |5              |
    | A   R   E   A |
    +   +   +   +   +
    |6              |
    | B   E   A   T |
    +---+---+---+---+

    Across
      1  CAT (3)
      5  AREA (4)
      6  BEAT (4)

    Down
      1  CAB (3)
      2  ARE (3)
      3  TEA (3)
      4  HAT (3)

    Style american: 7 entries, 0 black squares, 12 letters, 1 unchecked
    Symmetry: 1 fault
      the bar right of row 1, column 3 has no partner right of row 3, column 1
    Connection: ok
    Duplicate answers: ok
    Unchecked squares: 1 fault
      H at row 1, column 4 has no across word
    Short entries: 5 faults
      1 across CAT (row 1, column 1) has 3 letters, and needs 4
      1 down CAB (row 1, column 1) has 3 letters, and needs 4
      2 down ARE (row 1, column 2) has 3 letters, and needs 4
      3 down TEA (row 1, column 3) has 3 letters, and needs 4
      4 down HAT (row 1, column 4) has 3 letters, and needs 4

    7 faults found.

    """

  expect_report(
    "--min-length 4 --style american grid.txt",
    "C A T|H\nA R E A\nB E A T\n",
    exit_code: 1,
    expected,
  )
}

fn expect_bad_options(options: Str, message: Str) {
  expect_refusal("{options} grid.txt", "CAT\nORE\nWEN\n", "{message} (see --help)")
}

test "an unknown style is refused" with scenarios {
  expect_bad_options(
    each("--style french", "--style American", "--style=", "--style french --style american"),
    "--style has to be one of american, british, barred",
  )
}

test "a bad shortest length is refused" with scenarios {
  (length, problem) = each(
    ("1", "must be 2 to 99"),
    ("100", "must be 2 to 99"),
    ("-3", "must be 2 to 99"),
    ("1 --min-length 3", "must be 2 to 99"),
    ("3.5", "has to be an integer"),
    ("four", "has to be an integer"),
    ("99999999999999999999", "is out of range"),
  )

  expect_bad_options("--style american --min-length {length}", "--min-length {problem}")
}

test "the other options are refused without a style" with scenarios {
  expect_bad_options("--min-length 3", "--min-length needs --style")
  expect_bad_options("--round-up", "--round-up needs --style")
}

test "--round-up is refused with the american style" with scenarios {
  expect_bad_options(
    each("--style american --round-up", "--round-up --style british --style american"),
    "--round-up doesn't apply to --style american, which allows no unchecked letters",
  )
}

test "--min-length can lower the shortest entry or raise it, and the last one counts"
    with scenarios {
  grid = "CAT\nARE\n"
  expect run_on("--style american grid.txt", grid).stdout.ends_with("\n3 faults found.\n")
  expect run_on("--style american --min-length 99 grid.txt --min-length 2", grid).exit_code == 0
  expect run_on("grid.txt --style american --min-length 99", grid).stdout
    .ends_with("  3 down TE (row 1, column 3) has 2 letters, and needs 99\n\n5 faults found.\n")
}

test "a sound british grid passes" with scenarios {
  expected = """
    +---+---+---+---+---+
    |1       2       3  |
    | C   R   A   N   E |
    +   +   +   +   +   +
    |    ###     ###    |
    | H  ###  L  ###  A |
    +   +   +   +   +   +
    |4                  |
    | A   L   O   F   T |
    +   +   +   +   +   +
    |    ###     ###    |
    | I  ###  N  ###  E |
    +   +   +   +   +   +
    |5                  |
    | R   O   G   A   N |
    +---+---+---+---+---+

    Across
      1  CRANE (5)
      4  ALOFT (5)
      5  ROGAN (5)

    Down
      1  CHAIR (5)
      2  ALONG (5)
      3  EATEN (5)

    Style british: 6 entries, 4 black squares, 21 letters, 12 unchecked
    Symmetry: ok
    Connection: ok
    Duplicate answers: ok
    Unchecked squares: ok
    Short entries: ok
    Checking: ok

    No faults found.

    """

  expect_report(
    "--style british grid.txt",
    "CRANE\nH#L#A\nALOFT\nI#N#E\nROGAN\n",
    exit_code: 0,
    expected,
  )
}

test "a badly checked entry is one fault, with all its reasons" with scenarios {
  expected = """
    +---+---+---+---+
    |1           2  |
    | S   T   A   R |
    +   +   +   +   +
    |    ### ###    |
    | T  ### ###  O |
    +   +   +   +   +
    |    ### ###    |
    | A  ### ###  B |
    +   +   +   +   +
    |    ### ###    |
    | M  ### ###  I |
    +   +   +   +   +
    |3              |
    | P   A   I   N |
    +---+---+---+---+

    Across
      1  STAR (4)
      3  PAIN (4)

    Down
      1  STAMP (5)
      2  ROBIN (5)

    Style british: 4 entries, 6 black squares, 14 letters, 10 unchecked
    Symmetry: ok
    Connection: ok
    Duplicate answers: ok
    Unchecked squares: ok
    Short entries: ok
    Checking: 2 faults
      1 down STAMP (row 1, column 1) is unchecked at 2, 3, 4: too many (2 allowed); three in a row
      2 down ROBIN (row 1, column 4) is unchecked at 2, 3, 4: too many (2 allowed); three in a row

    2 faults found.

    """

  expect_report(
    "--style british grid.txt",
    "STAR\nT##O\nA##B\nM##I\nPAIN\n",
    exit_code: 1,
    expected,
  )
}

test "a short entry still checks the letters that it crosses" with scenarios {
  expected = """
    +---+---+---+---+---+---+
    |1       2   3   ### ###|
    | C   O   L   D  ### ###|
    +   +   +   +   +   +   +
    |### ### 4              |
    |### ###  O   O   Z   E |
    +---+---+---+---+---+---+

    Across
      1  COLD (4)
      4  OOZE (4)

    Down
      2  LO (2)
      3  DO (2)

    Style british: 4 entries, 4 black squares, 8 letters, 4 unchecked
    Symmetry: ok
    Connection: ok
    Duplicate answers: ok
    Unchecked squares: ok
    Short entries: 2 faults
      2 down LO (row 1, column 3) has 2 letters, and needs 3
      3 down DO (row 1, column 4) has 2 letters, and needs 3
    Checking: 2 faults
      1 across COLD (row 1, column 1) is unchecked at 1, 2: two at an end
      4 across OOZE (row 2, column 3) is unchecked at 3, 4: two at an end

    4 faults found.

    """

  expect_report("grid.txt --style british", "COLD##\n##OOZE\n", exit_code: 1, expected)
}

test "a letter in no entry is still a fault in the british style" with scenarios {
  expected = """
    +---+---+---+---+
    |1          |   |
    | C   A   T | S |
    +---+---+---+---+

    Across
      1  CAT (3)

    Down: none

    Style british: 1 entry, 0 black squares, 4 letters, 4 unchecked
    Symmetry: 1 fault
      the bar right of row 1, column 3 has no partner right of row 1, column 1
    Connection: 1 fault
      an area of 1 square is cut off at row 1, column 4
    Duplicate answers: ok
    Unchecked squares: 1 fault
      S at row 1, column 4 has no across or down word
    Short entries: ok
    Checking: 1 fault
      1 across CAT (row 1, column 1) is unchecked at 1, 2, 3: too many (1 allowed); three in a row; two at an end

    4 faults found.

    """

  expect_report("--style british -", "C A T|S\n", exit_code: 1, expected)
}

test "the barred style forbids two unchecked in a row" with scenarios {
  expected = """
    +---+---+---+---+---+---+
    |1   2           3   4  |
    | B   A   S   K   E   T |
    +   +   +---+---+   +   +
    |5                      |
    | O   R   A   N   G   E |
    +   +   +---+---+   +   +
    |6                      |
    | B   E   A   C   O   N |
    +---+---+---+---+---+---+

    Across
      1  BASKET (6)
      5  ORANGE (6)
      6  BEACON (6)

    Down
      1  BOB (3)
      2  ARE (3)
      3  EGO (3)
      4  TEN (3)

    Style barred: 7 entries, 0 black squares, 18 letters, 6 unchecked
    Symmetry: ok
    Connection: ok
    Duplicate answers: ok
    Unchecked squares: ok
    Short entries: 4 faults
      1 down BOB (row 1, column 1) has 3 letters, and needs 4
      2 down ARE (row 1, column 2) has 3 letters, and needs 4
      3 down EGO (row 1, column 5) has 3 letters, and needs 4
      4 down TEN (row 1, column 6) has 3 letters, and needs 4
    Checking: 3 faults
      1 across BASKET (row 1, column 1) is unchecked at 3, 4: two in a row
      5 across ORANGE (row 2, column 1) is unchecked at 3, 4: two in a row
      6 across BEACON (row 3, column 1) is unchecked at 3, 4: two in a row

    7 faults found.

    """

  expect_report(
    "--style barred grid.txt",
    "B A S_ K_ E T\nO R A_ N_ G E\nB E A  C  O N\n",
    exit_code: 1,
    expected,
  )
}

test "--round-up lets an entry of five have three unchecked" with scenarios {
  expected = """
    +---+---+---+---+---+
    |### 1   ### 2   ###|
    |###  S  ###  T  ###|
    +   +   +   +   +   +
    |3                  |
    | S   P   O   R   T |
    +   +   +   +   +   +
    |###     ###     ###|
    |###  A  ###  A  ###|
    +   +   +   +   +   +
    |4                  |
    | C   R   O   W   D |
    +   +   +   +   +   +
    |###     ###     ###|
    |###  E  ###  L  ###|
    +---+---+---+---+---+

    Across
      3  SPORT (5)
      4  CROWD (5)

    Down
      1  SPARE (5)
      2  TRAWL (5)

    Style british: 4 entries, 9 black squares, 16 letters, 12 unchecked
    Symmetry: ok
    Connection: ok
    Duplicate answers: ok
    Unchecked squares: ok
    Short entries: ok
    Checking: ok

    No faults found.

    """

  expect_report(
    "--style british --round-up -",
    "#S#T#\nSPORT\n#A#A#\nCROWD\n#E#L#\n",
    exit_code: 0,
    expected,
  )
}

test "a draft's unfilled squares are numbered, listed and counted" with scenarios {
  expected = """
    +---+---+---+
    |1   2   3  |
    | C   ?   T |
    +   +   +   +
    |4          |
    | ?   ?   ? |
    +   +   +   +
    |5          |
    | ?   ?   ? |
    +---+---+---+

    Across
      1  C?T (3)
      4  ??? (3)
      5  ??? (3)

    Down
      1  C?? (3)
      2  ??? (3)
      3  T?? (3)

    Draft: 7 unfilled squares
    Symmetry: ok
    Connection: ok
    Duplicate answers: ok
    Unchecked squares: ok

    No faults found.

    """

  expect_report("--draft grid.txt", "c?t\n???\n???\n", exit_code: 0, expected)
}

test "a draft's bars are audited before any square is filled" with scenarios {
  expected = """
    +---+---+---+---+
    |1   2   3  |4  |
    | ?   ?   ? | ? |
    +   +   +   +   +
    |5              |
    | ?   ?   ?   ? |
    +   +   +   +   +
    |6              |
    | ?   ?   ?   ? |
    +---+---+---+---+

    Across
      1  ??? (3)
      5  ???? (4)
      6  ???? (4)

    Down
      1  ??? (3)
      2  ??? (3)
      3  ??? (3)
      4  ??? (3)

    Draft: 12 unfilled squares
    Symmetry: 1 fault
      the bar right of row 1, column 3 has no partner right of row 3, column 1
    Connection: ok
    Duplicate answers: ok
    Unchecked squares: 1 fault
      ? at row 1, column 4 has no across word

    2 faults found.

    """

  expect_report("- --draft", "? ? ?|?\n? ? ? ?\n? ? ? ?\n", exit_code: 1, expected)
}

test "a style judges a draft's checking" with scenarios {
  expected = """
    +---+---+---+---+---+
    |1               2  |
    | S   ?   ?   ?   ? |
    +   +   +   +   +   +
    |    ### ### ###    |
    | ?  ### ### ###  ? |
    +   +   +   +   +   +
    |    ### ### ###    |
    | ?  ### ### ###  ? |
    +   +   +   +   +   +
    |    ### ### ###    |
    | ?  ### ### ###  ? |
    +   +   +   +   +   +
    |3                  |
    | ?   ?   ?   ?   N |
    +---+---+---+---+---+

    Across
      1  S???? (5)
      3  ????N (5)

    Down
      1  S???? (5)
      2  ????N (5)

    Draft: 14 unfilled squares
    Style british: 4 entries, 9 black squares, 16 letters, 12 unchecked
    Symmetry: ok
    Connection: ok
    Duplicate answers: ok
    Unchecked squares: ok
    Short entries: ok
    Checking: 4 faults
      1 across S???? (row 1, column 1) is unchecked at 2, 3, 4: too many (2 allowed); three in a row
      3 across ????N (row 5, column 1) is unchecked at 2, 3, 4: too many (2 allowed); three in a row
      1 down S???? (row 1, column 1) is unchecked at 2, 3, 4: too many (2 allowed); three in a row
      2 down ????N (row 1, column 5) is unchecked at 2, 3, 4: too many (2 allowed); three in a row

    4 faults found.

    """

  expect_report(
    "--style british --draft grid.txt",
    "S????\n?###?\n?###?\n?###?\n????N\n",
    exit_code: 1,
    expected,
  )
}

test "a draft with one unfilled square has every fault of its pattern" with scenarios {
  expected = """
    +---+---+---+
    |1   2   ###|
    | G   O  ###|
    +   +   +   +
    |3       ###|
    | A   ?  ###|
    +   +   +   +
    |### ###    |
    |### ###  X |
    +---+---+---+

    Across
      1  GO (2)
      3  A? (2)

    Down
      1  GA (2)
      2  O? (2)

    Draft: 1 unfilled square
    Style american: 4 entries, 4 black squares, 5 letters, 1 unchecked
    Symmetry: 2 faults
      the black square at row 2, column 3 has no partner at row 2, column 1
      the black square at row 3, column 2 has no partner at row 1, column 2
    Connection: 1 fault
      an area of 1 square is cut off at row 3, column 3
    Duplicate answers: ok
    Unchecked squares: 1 fault
      X at row 3, column 3 has no across or down word
    Short entries: 4 faults
      1 across GO (row 1, column 1) has 2 letters, and needs 3
      3 across A? (row 2, column 1) has 2 letters, and needs 3
      1 down GA (row 1, column 1) has 2 letters, and needs 3
      2 down O? (row 1, column 2) has 2 letters, and needs 3

    8 faults found.

    """

  expect_report("--draft --style american grid.txt", "GO#\nA?#\n##X\n", exit_code: 1, expected)
}

test "a draft may have no unfilled square" with scenarios {
  expected = """
    +---+---+---+
    |1   2   3  |
    | C   A   B |
    +   +   +   +
    |4          |
    | O   R   E |
    +   +   +   +
    |5          |
    | W   E   D |
    +---+---+---+

    Across
      1  CAB (3)
      4  ORE (3)
      5  WED (3)

    Down
      1  COW (3)
      2  ARE (3)
      3  BED (3)

    Draft: 0 unfilled squares
    Symmetry: ok
    Connection: ok
    Duplicate answers: ok
    Unchecked squares: ok

    No faults found.

    """

  expect_report("--draft grid.txt", "CAB\nORE\nWED\n", exit_code: 0, expected)
}

test "an unfilled square is refused without --draft, and the message names it" with scenarios {
  options = each("", "--style american ", "--style british --round-up ")
  message = stray_message("line 2, character 2", "'?' (an unfilled square needs --draft)")
  expect_refusal("{options}grid.txt", "CAB\nO?E\nWED\n", message)
}

test "a . is refused in a draft too, and the message says how to write an unfilled square"
    with scenarios {
  (arguments, grid, position) = each(
    ("--draft grid.txt", "CAB\nO?E\nW.D\n", "line 3, character 2"),
    ("--draft -", "C.T\n", "line 1, character 2"),
  )

  expect_refusal(arguments, grid, stray_message(position, "'.'", is_draft: true))
}

// No way of filling the other squares could mend it.
test "a repeated answer that's filled in is still a fault in a draft" with scenarios {
  outcome = run_on("--draft grid.txt", "TO\nO?\n")
  expect (outcome.exit_code, outcome.stderr) == (1, "")
  expect outcome.stdout.ends_with("""

    Draft: 1 unfilled square
    Symmetry: ok
    Connection: ok
    Duplicate answers: 1 fault
      TO is at 1 across (row 1, column 1) and 1 down (row 1, column 1)
    Unchecked squares: ok

    1 fault found.

    """)
}

test "a blank line between two rows is refused, and the first one is named" with scenarios {
  (options, grid, line) = each(
    ("", "CAT\nORE\nWED\n\nBIG\nANY\nTKS\n", 4),
    ("", "CAT\n   \nWED\n", 2),
    ("", "CAT\r\n\r\nORE\r\n\r\nWED\r\n\r\n", 2),
    ("--draft ", "\nC??\n \t \n\n???\n", 3),
  )

  expect_refusal("{options}grid.txt", grid, "line {line}: a blank line can't lie between two rows")
}

test "blank lines before the first row and after the last don't matter" with scenarios {
  expected = run_on("-", "CAT\nORE\nWED\n").stdout
  expect_report("grid.txt", "\n \nCAT\nORE\nWED\n\t\n\n", exit_code: 0, expected)
}

test "a voicing mark, a stretching stroke or a ligature gets no square" with scenarios {
  (grid, position, code) = each(
    ("ｶﾞｽ\nｽｽﾞ\n", "line 1, character 2", "FF9E"),
    ("ﾊﾝ\nﾊﾟ\n", "line 2, character 2", "FF9F"),
    ("ب\u{640}\nتم\n", "line 1, character 2", "0640"),
    ("ﬁT\nON\n", "line 1, character 1", "FB01"),
  )

  expect_refusal("grid.txt", grid, stray_message(position, "U+{code}"))
}

test "a long-vowel mark fills a square" with scenarios {
  expected = """
    +---+---+
    |1   2  |
    | ｶ   ｰ |
    +   +   +
    |3      |
    | ﾒ   ｽ |
    +---+---+

    Across
      1  ｶｰ (2)
      3  ﾒｽ (2)

    Down
      1  ｶﾒ (2)
      2  ｰｽ (2)

    Symmetry: ok
    Connection: ok
    Duplicate answers: ok
    Unchecked squares: ok

    No faults found.

    """

  expect_report("grid.txt", "ｶｰ\nﾒｽ\n", exit_code: 0, expected)
}

test "a repeat in Hebrew is found, whether or not it's written with a final letter" with scenarios {
  expected = """
    +---+---+
    |1   2  |
    | ש   מ |
    +   +   +
    |3      |
    | מ   ה |
    +---+---+

    Across
      1  שמ (2)
      3  מה (2)

    Down
      1  שמ (2)
      2  מה (2)

    Symmetry: ok
    Connection: ok
    Duplicate answers: 2 faults
      שמ is at 1 across (row 1, column 1) and 1 down (row 1, column 1)
      מה is at 3 across (row 2, column 1) and 2 down (row 1, column 2)
    Unchecked squares: ok

    2 faults found.

    """

  mem = each('\u{5de}', '\u{5dd}')
  expect_report("grid.txt", "ש{mem}\nמה\n", exit_code: 1, expected)
}

test "a stray character isn't skipped, even if the rest would be a sound grid" with scenarios {
  expect_refusal("grid.txt", "A*B\nCD\n", stray_message("line 1, character 2", "'*'"))
}
