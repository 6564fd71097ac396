// Whole reports in each house style.
import server/scenarios
import ./steps { expect_report }

test "the american style keeps unchecked squares as faults, and adds short entries" with scenarios {
  expected = """
    +---+---+---+---+
    |1   2   3  |4  |
    | C   A   T | H |
    +   +   +   +   +
    |5              |
    | A   R   E   A |
    +   +   +   +   +
    |6              |
    | B   E   A   T |
    +---+---+---+---+

    Across
      1  CAT (3)
      5  AREA (4)
      6  BEAT (4)

    Down
      1  CAB (3)
      2  ARE (3)
      3  TEA (3)
      4  HAT (3)

    Style american: 7 entries, 0 black squares, 12 letters, 1 unchecked
    Symmetry: 1 fault
      the bar right of row 1, column 3 has no partner right of row 3, column 1
    Connection: ok
    Duplicate answers: ok
    Unchecked squares: 1 fault
      H at row 1, column 4 has no across word
    Short entries: 5 faults
      1 across CAT (row 1, column 1) has 3 letters, and needs 4
      1 down CAB (row 1, column 1) has 3 letters, and needs 4
      2 down ARE (row 1, column 2) has 3 letters, and needs 4
      3 down TEA (row 1, column 3) has 3 letters, and needs 4
      4 down HAT (row 1, column 4) has 3 letters, and needs 4

    7 faults found.

    """

  expect_report(
    "--min-length 4 --style american grid.txt",
    "C A T|H\nA R E A\nB E A T\n",
    exit_code: 1,
    expected,
  )
}

test "a sound british grid passes" with scenarios {
  expected = """
    +---+---+---+---+---+
    |1       2       3  |
    | C   R   A   N   E |
    +   +   +   +   +   +
    |    ###     ###    |
    | H  ###  L  ###  A |
    +   +   +   +   +   +
    |4                  |
    | A   L   O   F   T |
    +   +   +   +   +   +
    |    ###     ###    |
    | I  ###  N  ###  E |
    +   +   +   +   +   +
    |5                  |
    | R   O   G   A   N |
    +---+---+---+---+---+

    Across
      1  CRANE (5)
      4  ALOFT (5)
      5  ROGAN (5)

    Down
      1  CHAIR (5)
      2  ALONG (5)
      3  EATEN (5)

    Style british: 6 entries, 4 black squares, 21 letters, 12 unchecked
    Symmetry: ok
    Connection: ok
    Duplicate answers: ok
    Unchecked squares: ok
    Short entries: ok
    Checking: ok

    No faults found.

    """

  expect_report(
    "--style british grid.txt",
    "CRANE\nH#L#A\nALOFT\nI#N#E\nROGAN\n",
    exit_code: 0,
    expected,
  )
}

test "a badly checked entry is one fault, with all its reasons" with scenarios {
  expected = """
    +---+---+---+---+
    |1           2  |
    | S   T   A   R |
    +   +   +   +   +
    |    ### ###    |
    | T  ### ###  O |
    +   +   +   +   +
    |    ### ###    |
    | A  ### ###  B |
    +   +   +   +   +
    |    ### ###    |
    | M  ### ###  I |
    +   +   +   +   +
    |3              |
    | P   A   I   N |
    +---+---+---+---+

    Across
      1  STAR (4)
      3  PAIN (4)

    Down
      1  STAMP (5)
      2  ROBIN (5)

    Style british: 4 entries, 6 black squares, 14 letters, 10 unchecked
    Symmetry: ok
    Connection: ok
    Duplicate answers: ok
    Unchecked squares: ok
    Short entries: ok
    Checking: 2 faults
      1 down STAMP (row 1, column 1) is unchecked at 2, 3, 4: too many (2 allowed); three in a row
      2 down ROBIN (row 1, column 4) is unchecked at 2, 3, 4: too many (2 allowed); three in a row

    2 faults found.

    """

  expect_report(
    "--style british grid.txt",
    "STAR\nT##O\nA##B\nM##I\nPAIN\n",
    exit_code: 1,
    expected,
  )
}

test "a short entry still checks the letters that it crosses" with scenarios {
  expected = """
    +---+---+---+---+---+---+
    |1       2   3   ### ###|
    | C   O   L   D  ### ###|
    +   +   +   +   +   +   +
    |### ### 4              |
    |### ###  O   O   Z   E |
    +---+---+---+---+---+---+

    Across
      1  COLD (4)
      4  OOZE (4)

    Down
      2  LO (2)
      3  DO (2)

    Style british: 4 entries, 4 black squares, 8 letters, 4 unchecked
    Symmetry: ok
    Connection: ok
    Duplicate answers: ok
    Unchecked squares: ok
    Short entries: 2 faults
      2 down LO (row 1, column 3) has 2 letters, and needs 3
      3 down DO (row 1, column 4) has 2 letters, and needs 3
    Checking: 2 faults
      1 across COLD (row 1, column 1) is unchecked at 1, 2: two at an end
      4 across OOZE (row 2, column 3) is unchecked at 3, 4: two at an end

    4 faults found.

    """

  expect_report("grid.txt --style british", "COLD##\n##OOZE\n", exit_code: 1, expected)
}

test "a letter in no entry is still a fault in the british style" with scenarios {
  expected = """
    +---+---+---+---+
    |1          |   |
    | C   A   T | S |
    +---+---+---+---+

    Across
      1  CAT (3)

    Down: none

    Style british: 1 entry, 0 black squares, 4 letters, 4 unchecked
    Symmetry: 1 fault
      the bar right of row 1, column 3 has no partner right of row 1, column 1
    Connection: 1 fault
      an area of 1 square is cut off at row 1, column 4
    Duplicate answers: ok
    Unchecked squares: 1 fault
      S at row 1, column 4 has no across or down word
    Short entries: ok
    Checking: 1 fault
      1 across CAT (row 1, column 1) is unchecked at 1, 2, 3: too many (1 allowed); three in a row; two at an end

    4 faults found.

    """

  expect_report("--style british -", "C A T|S\n", exit_code: 1, expected)
}

test "--round-up lets an entry of five have three unchecked" with scenarios {
  expected = """
    +---+---+---+---+---+
    |### 1   ### 2   ###|
    |###  S  ###  T  ###|
    +   +   +   +   +   +
    |3                  |
    | S   P   O   R   T |
    +   +   +   +   +   +
    |###     ###     ###|
    |###  A  ###  A  ###|
    +   +   +   +   +   +
    |4                  |
    | C   R   O   W   D |
    +   +   +   +   +   +
    |###     ###     ###|
    |###  E  ###  L  ###|
    +---+---+---+---+---+

    Across
      3  SPORT (5)
      4  CROWD (5)

    Down
      1  SPARE (5)
      2  TRAWL (5)

    Style british: 4 entries, 9 black squares, 16 letters, 12 unchecked
    Symmetry: ok
    Connection: ok
    Duplicate answers: ok
    Unchecked squares: ok
    Short entries: ok
    Checking: ok

    No faults found.

    """

  expect_report(
    "--style british --round-up -",
    "#S#T#\nSPORT\n#A#A#\nCROWD\n#E#L#\n",
    exit_code: 0,
    expected,
  )
}

test "the barred style forbids two unchecked in a row" with scenarios {
  expected = """
    +---+---+---+---+---+---+
    |1   2           3   4  |
    | B   A   S   K   E   T |
    +   +   +---+---+   +   +
    |5                      |
    | O   R   A   N   G   E |
    +   +   +---+---+   +   +
    |6                      |
    | B   E   A   C   O   N |
    +---+---+---+---+---+---+

    Across
      1  BASKET (6)
      5  ORANGE (6)
      6  BEACON (6)

    Down
      1  BOB (3)
      2  ARE (3)
      3  EGO (3)
      4  TEN (3)

    Style barred: 7 entries, 0 black squares, 18 letters, 6 unchecked
    Symmetry: ok
    Connection: ok
    Duplicate answers: ok
    Unchecked squares: ok
    Short entries: 4 faults
      1 down BOB (row 1, column 1) has 3 letters, and needs 4
      2 down ARE (row 1, column 2) has 3 letters, and needs 4
      3 down EGO (row 1, column 5) has 3 letters, and needs 4
      4 down TEN (row 1, column 6) has 3 letters, and needs 4
    Checking: 3 faults
      1 across BASKET (row 1, column 1) is unchecked at 3, 4: two in a row
      5 across ORANGE (row 2, column 1) is unchecked at 3, 4: two in a row
      6 across BEACON (row 3, column 1) is unchecked at 3, 4: two in a row

    7 faults found.

    """

  expect_report(
    "--style barred grid.txt",
    "B A S_ K_ E T\nO R A_ N_ G E\nB E A  C  O N\n",
    exit_code: 1,
    expected,
  )
}
