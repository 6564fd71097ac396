# Crossword Grid Auditor

This command checks a crossword grid before you send it off. It numbers the grid, lists the entries,
and reports broken symmetry, cut-off areas, duplicate answers and unchecked squares. Words may end
at black squares or at bars.

## An example
The file examples/barred.txt holds this grid, which has a bar between the T and the H:

    C A T|H
    A R E A
    B E A T

From the project's top folder, build the program and run it on that file:

    stet build -o tmp/crossword-audit
    tmp/crossword-audit examples/barred.txt

It prints this report:

    +---+---+---+---+
    |1   2   3  |4  |
    | C   A   T | H |
    +   +   +   +   +
    |5              |
    | A   R   E   A |
    +   +   +   +   +
    |6              |
    | B   E   A   T |
    +---+---+---+---+

    Across
      1  CAT (3)
      5  AREA (4)
      6  BEAT (4)

    Down
      1  CAB (3)
      2  ARE (3)
      3  TEA (3)
      4  HAT (3)

    Symmetry: 1 fault
      the bar right of row 1, column 3 has no partner right of row 3, column 1
    Connection: ok
    Duplicate answers: ok
    Unchecked squares: 1 fault
      H at row 1, column 4 has no across word

    2 faults found.

Rows and columns count from 1 at the top left. The four checks are these:
- **Symmetry** asks that the black squares and bars look the same after a half turn.
- **Connection** asks that every letter can be reached from the rest, without crossing a black
  square or a bar.
- **Duplicate answers** asks that no answer is used twice.
- **Unchecked squares** asks that every letter is in both an across and a down entry.

You can also audit a grid by a [house style](#house-styles), or audit a [draft](#drafts) before it's
filled. To read standard input, give `-` in place of the file.

The program exits with 0 if the grid has no faults, and with 1 if it has some. It exits with 2 if
the file can't be read as a grid or the command line is wrong, and with 3 if the report couldn't be
written. If its output pipe is closed early, as by `| head`, it ends quietly with 141.

## Writing a grid
Write one row on each line of a UTF-8 text file. Case, spaces and tabs don't matter, so a space is
never a square, and a column of spaces isn't seen.

| Write | For |
|-|-|
| `A` | a square with that letter, from [any alphabet](#other-alphabets) |
| `#` | a black square |
| `?` | a white square with no letter yet, in a [draft](#drafts) only |
| `A\|` | a letter with a bar on its right |
| `A_` | a letter with a bar below it |
| `A_\|` | a letter with both |

A bar has to lie between two letters. A blank line, which is empty or has only spaces and tabs, may
come before the first row or after the last, but not between two rows. A file that breaks these
rules, or has a stray character such as `.` or a row of the wrong length, is refused with the line
of the mistake.

## House styles
A letter is checked when it's in both an across and a down entry, even one that's too short. Without
a style, every unchecked letter is a fault. `--style NAME` audits any grid by one of these instead:

| Style | Shortest entry | Unchecked letters allowed in an entry | Also forbidden |
|-|-|-|-|
| `american` | 3 | none | |
| `british` | 3 | half its length, rounded down | three unchecked in a row; the first two or the last two both unchecked |
| `barred` | 4 | a third of its length, rounded down | two unchecked in a row |

`--min-length N`, from 2 to 99, replaces the style's shortest entry, and `--round-up` rounds the
allowance up instead. Both need `--style`, and `--round-up` is refused with `american`. Options may
come before or after the file, and if one is repeated, the last counts.

`tmp/crossword-audit --style british examples/british.txt` ends its report with:

    Style british: 4 entries, 6 black squares, 14 letters, 10 unchecked
    Symmetry: ok
    Connection: ok
    Duplicate answers: ok
    Unchecked squares: ok
    Short entries: ok
    Checking: 2 faults
      1 down STAMP (row 1, column 1) is unchecked at 2, 3, 4: too many (2 allowed); three in a row
      2 down ROBIN (row 1, column 4) is unchecked at 2, 3, 4: too many (2 allowed); three in a row

    2 faults found.

- The **Style** line counts every unchecked square, allowed or not.
- **Unchecked squares** lists them all for `american`, and for the others just the letters that are
  in no entry.
- **Short entries** are still numbered, listed and compared for duplicates.
- **Checking** is left out for `american`. It has one fault for each entry that breaks a rule, with
  the place of each unchecked letter in the entry, counted from 1, and every reason that applies.

## Drafts
`--draft` audits a pattern of black squares and bars before it's filled. It works with or without a
style. Write `?` for each white square that has no letter yet, whether that's all of them, some or
none. A `?` takes bars, is numbered, belongs to entries and counts as a letter, and it's shown
wherever its letter would be, as in `1  C?T (3)`. This is examples/draft.txt:

    C ? T|?
    ? ? ? ?
    ? ? ? ?

`tmp/crossword-audit --draft examples/draft.txt` ends its report with:

    Draft: 10 unfilled squares
    Symmetry: 1 fault
      the bar right of row 1, column 3 has no partner right of row 3, column 1
    Connection: ok
    Duplicate answers: ok
    Unchecked squares: 1 fault
      ? at row 1, column 4 has no across word

    2 faults found.

- The **Draft** line comes before any Style line, and is there even when the count is 0.
- A draft has the same numbers, and the same faults of pattern, as any grid filled in from it.
- **Duplicate answers** is the one section whose faults depend on the letters. An entry with a `?`
  repeats nothing, but an answer that's completely filled in twice is a fault even in a draft.
- Without `--draft`, a `?` is refused. A `.` is refused either way. With `--draft`, the message
  for a stray character says that `?` is an unfilled square.

## Other alphabets
Nearly anything that Unicode calls a letter fills one square. These are the exceptions and limits.
- Write a Turkish grid in capitals, since i and ı are both read as I.
- Hebrew's five final letters are read, shown and compared as their usual forms, so ם is מ. A final
  letter that has a dagesh (U+FB3A, U+FB43), and the wide final mem (U+FB26), differ from their
  usual forms, so a repeat that uses one is missed.
- Look-alikes from different alphabets, such as Latin A and Cyrillic А, are different letters, with
  no warning. A real letter that resembles the notation, such as ʔ, fills a square.
- A letter with no one-character capital, such as ΐ, is shown as typed, and its capital in parts is
  refused.
- Six invisible letters are refused, and so are ten signs: half-width katakana's voicing marks
  (U+FF9E, U+FF9F), Arabic's stretching stroke (U+0640), and the ligatures ﬀ to ﬆ (U+FB00 to
  U+FB06). Any other ligature or sign that Unicode calls a letter fills one square, as ĳ, Arabic's
  U+FEFB, Thai's vowel U+0E33 and the long-vowel marks ー and ｰ do.

## What's proved and what's tested
It's proved that the program reads a grid as it was written, works out the right entries and faults,
and exits with the right code. That the printed report shows them correctly is only tested.

**Proved**, for every run that finishes:
- A file is read exactly when it follows the format, and the grid has just the letters, black
  squares and bars that were written. A refusal gives the place of a mistake that the file has.
- Every word of two or more letters is listed once, whole, with the right number.
- Each check finds all of its faults and no others, with or without a style, and each counts once.
- No style changes the numbers, or hides broken symmetry, a cut-off area, a repeated answer or a
  letter that's in no entry. In a grid that passes, every entry is crossed by another.
- A draft has the same numbers and faults as any grid that's filled in from it, apart from repeated
  answers.
- A file that's unreadable or refused exits with 2. Any other is audited by the options that were
  read, and exits with 0 or 1 by its faults, or with 3 if writing the report fails. A closed pipe
  ends the run before that.
- Reading a grid and auditing it never panic, though they could run out of memory. Reading always
  ends.

None of this relies on the program checking its own answer as it runs. The terms of the proofs are
defined in src/notation.stet, src/terms.stet and src/style_terms.stet.

**Trusted:** Stet's libraries split the lines, join most letters to their accents, and say what's a
letter and what its capital is. The proofs about a file start from the lines as they're joined. The
program joins a few letters itself, and that's proved to lose, add, change or move nothing else.

**Only tested:**
- The text of the report and the drawing is compared with an independent model's, on generated grids
  and drafts of up to 21 by 21. That covers the places, partners and counts that it gives, which
  sections it has, and that writing it never panics.
- Tests on all of Unicode check that each letter, but for the sixteen that are refused, fills one
  square whether it's typed whole or in parts. They also check that none is read as `?`, that each
  but İ reads the same in either case, and that each stray character is refused.
- Generated grids check that both forms of a Hebrew letter get the same report.
- Examples check the wording of refusals, reading and refusing the options, and opening the file.
- That the audit always ends isn't proved. A script runs grids of a million squares.

`stet prove` checks the proofs, and `stet test --scripts` runs the tests.
