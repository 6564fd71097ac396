# Notes

## Rules that must always hold
1. The grid that's audited is the one in the file. A file that can't be understood is refused, and
   never guessed at or audited. That includes one with a stray character anywhere in it, a blank
   line between two rows, a bar that isn't between two letters or, without `--draft`, an unfilled
   square.
2. Every word of two or more letters is listed once, whole, and never runs through a black square or
   a bar.
3. The numbers are the ones that a solver will see: 1, 2, 3 in reading order, only on squares that
   begin an entry, and one number for a square that begins two.
4. A black square or a bar is reported exactly when it has no partner after a half turn.
5. A letter that can't be reached from the rest, without crossing a black square or a bar, is always
   reported, and a connected grid never is.
6. Every answer that's used more than once is reported with all its uses, across or down, in a
   draft too. An entry with an unfilled square has no answer yet, so it repeats nothing.
7. A letter is unchecked exactly when it lacks an across word or a down word, and a word that's too
   short still counts. Each one is reported, except that the british and barred styles report just
   those that lack both.
8. An entry is reported as short, or for its checking, exactly when it breaks the chosen rules.
9. Each fault is reported once and counted once, and a grid passes exactly when it has none under
   the chosen rules.
10. No style changes the numbering, or hides broken symmetry, a cut-off area, a repeated answer or a
    letter that's in no entry.
11. A draft has the same numbers, and the same faults of pattern, as any grid that's filled in from
    it. Those are all the faults but repeated answers.
12. Each of Hebrew's five final letters, unpointed, gets the same report as its usual form.

## Other rules
- A grid may be any rectangle, but needs at least one white square. In a draft, that may be a `?`.
- The largest area counts as the grid, and each of the others is reported as cut off. Of two that
  tie, the one that begins first in reading order is the grid.
- A repeated answer is one fault however often it's used, and a cut-off area is one fault however
  large it is. An entry that's both short and badly checked is one fault in each section.
- Faulty squares and bars are listed in reading order among those of their kind. Short and badly
  checked entries are listed across before down, and then by number.
- A square holds one Unicode letter, which may be typed whole or as a letter and its marks. Digits,
  and several letters in one square, aren't supported, and nor is a letter with a mark if Unicode
  has no one character for the two. An invisible letter, such as the filler U+3164, is never taken
  for an unfilled square, even in a draft.
- Answers are shown and compared in capitals, and accents count, so ÉTÉ doesn't repeat ETE. The
  capital of ß is ẞ, which fills one square.
- `.` is refused, since some formats use it for a black square and others for an unfilled one.
- Only the first mistake that's found in a file is reported, and no audit is printed with it. In its
  position, a letter and an accent that was typed after it count as one character. A stray character
  is named in Unicode's normal form (NFC), so a Greek question mark is called a semicolon.
- A style's name is in lower case, and N may have a plus sign or leading zeros. An unknown style or
  a bad N is refused even if a later use of the same option would replace it.
