# Notes

## Open questions about the spec
- **Is an unchecked square a fault?** The spec lists it with the other faults, so it counts as one,
  and makes the exit code 1. British and barred grids have such squares on purpose.
- **Which area is the cut-off one?** The largest area counts as the grid, and each of the others is
  reported. Of two that tie, the one that begins first in reading order is the grid.
- **What of a bar at the edge or beside a black square?** The spec puts a bar between two lettered
  squares, so the file is refused. Such a bar is likely to be a slip for one that was meant elsewhere.
- **Should Turkish be read in lower case?** The file doesn't give its language, so i and ı both
  become I. So kır is reported as repeating kir, and kir isn't seen to repeat KİR. A grid in capitals
  is audited rightly. The alternative is an option that names the language.
- **May a square hold more than one letter?** It can't, so a grid with a rebus or a digit can't be
  audited, and nor can one whose squares need a mark that makes no single character with its letter,
  as Hindi's कि and Yoruba's ẹ́ do. The alternative is a notation for such squares, such as brackets.

## Rules that must always hold
1. Every word of two or more letters is listed once, whole, and never runs through a black square or
   a bar.
2. The numbers are the ones that a solver will see: 1, 2, 3 in reading order, only on squares that
   begin an entry, and one number for a square that begins two.
3. A black square or a bar is reported exactly when it has no partner after a half turn.
4. A letter that can't be reached from the rest, without crossing a black square or a bar, is always
   reported, and a connected grid never is.
5. Every answer that's used more than once is reported with all its uses, across or down.
6. A letter is reported as unchecked exactly when it lacks an across word or a down word.
7. A grid with a fault never passes, and a file that can't be understood is refused, not guessed at.
8. The grid that's audited is the one in the file, and each of its bars lies between two letters.
9. Each fault is reported once, and counted once.

## Other rules
- A grid may be any rectangle, but needs at least one letter.
- A square holds one Unicode letter, which may be typed whole or as a letter and its marks. Digits,
  and several letters in one square, aren't supported, and nor is a letter with a mark if Unicode has
  no one character for the two. An invisible filler, such as U+3164, is refused as an unfilled
  square is.
- `.` is refused, since some formats use it for a black square and others for an unfilled one.
- Only the first mistake that's found in a file is reported, and no audit is printed with it. In its
  position, a letter and an accent that was typed after it count as one character. A stray character
  is named in Unicode's normal form (NFC), so a Greek question mark is called a semicolon.
- Answers are shown and compared in capitals, and accents count, so ÉTÉ doesn't repeat ETE. The
  capital of ß is ẞ, which fills one square. Letters that only look alike, such as Latin A and
  Cyrillic А, are different.
- A repeated answer is one fault however often it's used, and a cut-off area is one fault however
  large it is.
