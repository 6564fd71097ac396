# Crossword Grid Auditor

`crossword-audit FILE` numbers a filled crossword grid, lists its entries and audits it.

## Writing a grid
Write one row on each line of a UTF-8 text file, with a letter for each white square and `#` for each
black one. Case, spaces, tabs and blank lines don't matter.

A bar is written after a letter: `|` for one on its right, `_` for one below it, and `_|` for both.
