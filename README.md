# Crossword Grid Auditor

`crossword-audit FILE` numbers a filled crossword grid, blocked or barred, and lists its entries. It
reports broken half-turn symmetry, cut-off areas, duplicate answers and unchecked squares, each with
its row and column, counted from 1 at the top left.

    stet build -o tmp/crossword-audit
    tmp/crossword-audit examples/blocked.txt    # or - to read standard input

It exits with 0 if the grid has no faults, 1 if it has some, 2 if the file can't be read as a grid or
the command line is wrong, and 3 if the report couldn't be written.

## Writing a grid
Write one row on each line of a UTF-8 text file. Case, spaces, tabs and blank lines don't matter.

| Write | For |
|-|-|
| `A` | a square with that letter, from any alphabet |
| `#` | a black square |
| `A\|` | a letter with a bar on its right |
| `A_` | a letter with a bar below it |
| `A_\|` | a letter with both |

A bar has to lie between two letters. Anything else, such as an unfilled square or a row of the
wrong length, is refused with its line in the file. This is examples/barred.txt:

    C A T|H
    A R E A
    B E A T

`tmp/crossword-audit examples/barred.txt` prints:

    +---+---+---+---+
    |1   2   3  |4  |
    | C   A   T | H |
    +   +   +   +   +
    |5              |
    | A   R   E   A |
    +   +   +   +   +
    |6              |
    | B   E   A   T |
    +---+---+---+---+

    Across
      1  CAT (3)
      5  AREA (4)
      6  BEAT (4)

    Down
      1  CAB (3)
      2  ARE (3)
      3  TEA (3)
      4  HAT (3)

    Symmetry: 1 fault
      the bar right of row 1, column 3 has no partner right of row 3, column 1
    Connection: ok
    Duplicate answers: ok
    Unchecked squares: 1 fault
      H at row 1, column 4 has no across word

    2 faults found.

## What's proved and what's tested
These are proved of what the audit finds, for every grid on which it finishes. src/terms.stet
defines the terms.
- Every word of two or more letters is listed once, and runs exactly from one edge, black square or
  bar to the next.
- Numbers go in reading order to just the squares that begin an entry, one to a square, and each
  entry has the number of its first square.
- The black squares and bars that are found are exactly those with no partner after a half turn.
- The letters are divided into areas that are each connected and have no way out, and all but one
  of those count as cut off.
- Any two entries with the same answer are found, and no answer that's used once is.
- The unchecked squares are exactly the letters that lack an across word or a down word.
- A grid has no faults exactly when it's symmetric, is in one piece, repeats no answer and has no
  unchecked square.

Reading the file, choosing the largest area as the main one, the text of the report, the drawing and
the exit codes are only tested. The tests compare the report with an independent model's, on
generated grids and on every pattern of six squares, and run a grid of a million squares.
