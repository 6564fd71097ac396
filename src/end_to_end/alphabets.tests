// Grids in other alphabets, and the signs in them that aren't letters.
import server/scenarios
import /src/refusal_texts { stray_message }
import ./steps { expect_refusal, expect_report }

test "a repeat in Hebrew is found, whether or not it's written with a final letter" with scenarios {
  expected = """
    +---+---+
    |1   2  |
    | ש   מ |
    +   +   +
    |3      |
    | מ   ה |
    +---+---+

    Across
      1  שמ (2)
      3  מה (2)

    Down
      1  שמ (2)
      2  מה (2)

    Symmetry: ok
    Connection: ok
    Duplicate answers: 2 faults
      שמ is at 1 across (row 1, column 1) and 1 down (row 1, column 1)
      מה is at 3 across (row 2, column 1) and 2 down (row 1, column 2)
    Unchecked squares: ok

    2 faults found.

    """

  mem = each('\u{5de}', '\u{5dd}')
  expect_report("grid.txt", "ש{mem}\nמה\n", exit_code: 1, expected)
}

test "a long-vowel mark fills a square" with scenarios {
  expected = """
    +---+---+
    |1   2  |
    | ｶ   ｰ |
    +   +   +
    |3      |
    | ﾒ   ｽ |
    +---+---+

    Across
      1  ｶｰ (2)
      3  ﾒｽ (2)

    Down
      1  ｶﾒ (2)
      2  ｰｽ (2)

    Symmetry: ok
    Connection: ok
    Duplicate answers: ok
    Unchecked squares: ok

    No faults found.

    """

  expect_report("grid.txt", "ｶｰ\nﾒｽ\n", exit_code: 0, expected)
}

test "a voicing mark, a stretching stroke or a ligature gets no square" with scenarios {
  (grid, position, code) = each(
    ("ｶﾞｽ\nｽｽﾞ\n", "line 1, character 2", "FF9E"),
    ("ﾊﾝ\nﾊﾟ\n", "line 2, character 2", "FF9F"),
    ("ب\u{640}\nتم\n", "line 1, character 2", "0640"),
    ("ﬁT\nON\n", "line 1, character 1", "FB01"),
  )

  expect_refusal("grid.txt", grid, stray_message(position, "U+{code}"))
}

test "accents count however they're typed, and ß is shown as its capital" with scenarios {
  expected = """
    +---+---+---+
    |1   2   3  |
    | É   T   É |
    +   +   +   +
    |4          |
    | E   T   E |
    +   +   +   +
    |5          |
    | M   A   ẞ |
    +---+---+---+

    Across
      1  ÉTÉ (3)
      4  ETE (3)
      5  MAẞ (3)

    Down
      1  ÉEM (3)
      2  TTA (3)
      3  ÉEẞ (3)

    Symmetry: ok
    Connection: ok
    Duplicate answers: ok
    Unchecked squares: ok

    No faults found.

    """

  expect_report("-", "\u{feff}e\u{301} t é\r\ne t e\r\nm a ß\r\n", exit_code: 0, expected)
}
