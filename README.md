# Crossword Grid Auditor

`crossword-audit FILE` numbers a filled crossword grid, blocked or barred, and lists its entries. It
reports broken half-turn symmetry, cut-off areas, duplicate answers and unchecked squares, each with
its row and column, counted from 1 at the top left. With a [house style](#house-styles), it also
reports entries that are too short or badly checked. A [draft](#drafts) can be audited before it's
filled.

    stet build -o tmp/crossword-audit
    tmp/crossword-audit examples/blocked.txt    # or - to read standard input

It exits with 0 if the grid has no faults, 1 if it has some, 2 if the file can't be read as a grid
or the command line is wrong, and 3 if the report couldn't be written. If its output pipe is closed
early, as by `| head`, it ends quietly with 141.

## Writing a grid
Write one row on each line of a UTF-8 text file. Case, spaces and tabs don't matter, but write a
Turkish grid in capitals, since i and ı are both read as I. A blank line, which is empty or has only
spaces and tabs, may come before the first row or after the last, but is refused between two rows.

| Write | For |
|-|-|
| `A` | a square with that letter, from any alphabet |
| `#` | a black square |
| `?` | a white square with no letter yet, in a [draft](#drafts) only |
| `A\|` | a letter with a bar on its right |
| `A_` | a letter with a bar below it |
| `A_\|` | a letter with both |

A bar has to lie between two letters. Anything else, such as a `.` or a row of the wrong length, is
refused with its line in the file. So are ten characters that Unicode calls letters: half-width
katakana's voicing marks (U+FF9E, U+FF9F), Arabic's stretching stroke (U+0640), and the ligatures ﬀ
to ﬆ (U+FB00 to U+FB06). The long-vowel marks ー and ｰ do fill a square.

Hebrew's five final letters are read, shown and compared as their usual forms, so ם is מ.

This is examples/barred.txt:

    C A T|H
    A R E A
    B E A T

`tmp/crossword-audit examples/barred.txt` prints:

    +---+---+---+---+
    |1   2   3  |4  |
    | C   A   T | H |
    +   +   +   +   +
    |5              |
    | A   R   E   A |
    +   +   +   +   +
    |6              |
    | B   E   A   T |
    +---+---+---+---+

    Across
      1  CAT (3)
      5  AREA (4)
      6  BEAT (4)

    Down
      1  CAB (3)
      2  ARE (3)
      3  TEA (3)
      4  HAT (3)

    Symmetry: 1 fault
      the bar right of row 1, column 3 has no partner right of row 3, column 1
    Connection: ok
    Duplicate answers: ok
    Unchecked squares: 1 fault
      H at row 1, column 4 has no across word

    2 faults found.

### Limits
- A space is never a square, so a column of spaces isn't seen.
- Look-alikes from different alphabets, such as Latin A and Cyrillic А, are different letters, with
  no warning. A real letter that resembles the notation, such as ʔ, fills a square.
- A letter with no one-character capital, such as ΐ, is shown as typed, and its capital in parts is
  refused.
- Apart from the ten characters above, a ligature or a sign that Unicode calls a letter fills one
  square, as ĳ, Arabic's U+FEFB and Thai's vowel U+0E33 do.
- A Hebrew final letter that has a dagesh (U+FB3A, U+FB43), and the wide final mem (U+FB26), differ
  from their usual forms, so a repeat that uses one is missed.

## House styles
A letter is checked when it's in both an across and a down entry, even one that's too short. Without
a style, every unchecked letter is a fault. `--style NAME` audits any grid by one of these instead:

| Style | Shortest entry | Unchecked letters allowed in an entry | Also forbidden |
|-|-|-|-|
| `american` | 3 | none | |
| `british` | 3 | half its length, rounded down | three unchecked in a row; the first two or the last two both unchecked |
| `barred` | 4 | a third of its length, rounded down | two unchecked in a row |

`--min-length N`, from 2 to 99, replaces the style's shortest entry, and `--round-up` rounds the
allowance up instead. Both need `--style`, and `--round-up` is refused with `american`. Options may
come before or after FILE, and if one is repeated, the last counts.

`tmp/crossword-audit --style british examples/british.txt` ends its report with:

    Style british: 4 entries, 6 black squares, 14 letters, 10 unchecked
    Symmetry: ok
    Connection: ok
    Duplicate answers: ok
    Unchecked squares: ok
    Short entries: ok
    Checking: 2 faults
      1 down STAMP (row 1, column 1) is unchecked at 2, 3, 4: too many (2 allowed); three in a row
      2 down ROBIN (row 1, column 4) is unchecked at 2, 3, 4: too many (2 allowed); three in a row

    2 faults found.

- The **Style** line counts every unchecked square, allowed or not.
- **Unchecked squares** lists them all for `american`, and for the others just the letters that are
  in no entry.
- **Short entries** are still numbered, listed and compared for duplicates.
- **Checking** is left out for `american`. It has one fault for each entry that breaks a rule, with
  the place of each unchecked letter in the entry, counted from 1, and every reason that applies.

## Drafts
`--draft` audits a pattern of black squares and bars before it's filled. It may come before or after
FILE, with or without a style. Write `?` for each white square that has no letter yet, whether
that's all of them, some or none. A `?` takes bars, is numbered, belongs to entries and counts as a
letter, and it's shown wherever its letter would be, as in `1  C?T (3)`. This is examples/draft.txt:

    C ? T|?
    ? ? ? ?
    ? ? ? ?

`tmp/crossword-audit --draft examples/draft.txt` ends its report with:

    Draft: 10 unfilled squares
    Symmetry: 1 fault
      the bar right of row 1, column 3 has no partner right of row 3, column 1
    Connection: ok
    Duplicate answers: ok
    Unchecked squares: 1 fault
      ? at row 1, column 4 has no across word

    2 faults found.

- The **Draft** line comes before any Style line, and is there even when the count is 0.
- A draft has the same numbers, and the same faults of pattern, as any grid filled in from it.
- **Duplicate answers** is the one section whose faults depend on the letters. An entry with a `?`
  repeats nothing, but an answer that's completely filled in twice is a fault even in a draft.
- Without `--draft`, a `?` is refused. A `.` is refused either way. With `--draft`, the message
  for a stray character says that `?` is an unfilled square.

## What's proved and what's tested
The proofs are about runs that finish. src/notation.stet says what a file means, src/terms.stet
defines the spec's terms, and src/style_terms.stet gives the styles' rules. In a draft, `?` counts
as a letter.

**Proved of reading a file**
- A file is read exactly when it's UTF-8, has no stray character, makes a rectangle with at least
  one letter and no blank line between two rows, and has each bar once and between two letters.
- In a file that's read, every line between two rows is a row.
- Without `--draft`, a file with a `?` in it is refused, so it never passes.
- The grid has just the letters, black squares and bars that were written, where they were written.
  A letter is held as its capital, if it has one, and an unpointed Hebrew final as its usual form.
- A refusal is for a mistake that the file has, at the line and character that it gives. If it's
  for a blank line, that's the first one between two rows.
- Reading always ends, and never panics.

These rules start from the file's lines after each letter has been joined to its accents or marks.
The tool does some of that joining itself. It's proved to lose, add, change or move no character of
any line, except that it may put a letter in place of the characters that Unicode says spell it. So
a stray character, or a mark that makes no letter with what's before it, always gets the file
refused. It's also proved to leave a line alone if all its characters are allowed. That it joins
every letter that it should is only tested.

Stet's libraries are trusted to split lines, to do the rest of the joining, and to say what's a
letter and what its capital is. Tests on all of Unicode check that:
- each letter fills one square, whether it's typed whole or in parts, except that six invisible ones
  and the ten above are refused
- anything but a letter, its marks or the notation is refused, at its position
- no letter is read as `?`
- each letter but İ reads the same in either case.

**Proved of what the audit finds**

These are about the entries and faults that are worked out. That the printed report shows them all,
and shows them correctly, is only tested.
- Every word of two or more letters is listed once, and runs exactly from one edge, black square or
  bar to the next.
- Numbers go in reading order to just the squares that begin an entry, one to a square, and each
  entry has the number of its first square. The numbers worked out for the drawing are the same.
- A black square or a bar is listed exactly when it has no partner after a half turn. Each is listed
  once, in reading order among those of its kind.
- Two letters are in the same area exactly when there's a way between them that crosses no black
  square or bar. Every area but the largest is listed as cut off. If several tie for largest, the
  first in reading order is the one that isn't listed.
- Each answer that's used more than once is listed once, with all its uses, and no other answer is.
  An entry with a `?` has no answer yet, and is never listed.
- The unchecked squares are exactly the letters that lack an across word or a down word, each listed
  once, in reading order. For `british` and `barred`, they're exactly the letters that lack both.
- An entry is listed as short, or for its checking, exactly when it breaks the chosen rules. It's in
  each list once at most, across before down and by number. A checking fault has just the entry's
  unchecked letters, and just the reasons that apply, in order.
- No style changes the entries or their numbers, or hides broken symmetry, a cut-off area, a
  repeated answer or a letter that's in no entry.
- Each fault that's listed counts once. The total is zero exactly when the grid is symmetric, is in
  one piece, repeats no answer, and has no unchecked square or entry that the chosen rules forbid.
- In a grid that passes, under any rules, every letter is in an entry, and every entry is crossed by
  another.
- Grids with the same black squares and bars, such as a draft and any grid that's filled in from it,
  have the same numbers. Under the same rules, they have the same faults in the same places and
  order, apart from repeated answers.
- The audit never panics, though it could run out of memory. That it ends is only tested.

**Proved of the command**
- Input that can't be read exits with 2. So does a file that's refused, and it gets no report.
- Any other file is audited, and its report is printed to the end. The exit code is 0 if it has no
  faults and 1 if it has some. If writing the report fails, the code is 3, except that a closed pipe
  ends the run first.
- Once `--style`, `--min-length`, `--round-up` and `--draft` have been read, the audit goes by them.
  Reading and refusing the options is only tested.

**Only tested**
- The text of the report and of the drawing, including how rows, columns and numbers are written
  there, the partner that's named for a square or a bar, the counts in the Draft and Style lines,
  which sections are printed, and that writing them never panics. The whole report, drawing
  included, is compared with an independent model's. That's done with and without a style on
  generated grids and drafts of up to 7 by 7 and of 21 by 21, with each style on every way to check
  an entry of up to nine letters, and without a style on every pattern of six squares.
- That a grid's whole report is the same whichever form its Hebrew letters have.
- The wording of refusals, the command line, and opening the file that it names.
- Very large grids. A script runs some of a million squares, with and without a style, and a draft.

None of the proved rules relies on the tool checking its own answer as it runs.
