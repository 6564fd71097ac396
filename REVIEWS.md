# Reviews

## 2027-01-06, of ba53026
**No bug found.**

### What was tried
In the inputs on this page, / is the end of a line.
- The 15 given cases, and 9,401 random grids and drafts of up to 90 by 90, blocked and barred, with
  every style and option in any order. Each random grid's whole report and exit code matched those
  of a separate model, written for this review and not committed.
- Odd text: a byte order mark, other line endings, UTF-16, NUL, a no-break space, a full-width `?`,
  stray marks, letters from ten or so scripts, an empty file, one cut short, and two grids in one.
- Bad, repeated and clashing options. A link, a folder, a pipe, odd file names, a closed input or
  output, a full disk, and the report fed back in.
- Grids of one to four million squares (open, all bars, one column, a winding path, 300,000 uses of
  one answer), a letter with 400,000 marks, and 50 MB that isn't a grid. Each took under 2 s and
  about 400 MB at most.

### For the owner to decide
README.md or NOTES.md allows each of these, so none counts as a bug.
1. **A draft can fail for its letters, though the ticket says that it can't.** With `--draft`,
   `CAT/A??/T??` exits with 1 for repeating CAT, and `CAB/O??/T??`, which has the same pattern,
   exits with 0. The ticket says that what's written in a draft's white squares "makes no difference
   to its faults or its exit code". A script that uses `--draft` to approve a pattern would reject
   this sound one. It's the open question in NOTES.md.
2. **A row or a column that's left as spaces vanishes, and the rest can pass.** `C T/O E/W D` is
   audited as three rows of two, and exits with 0 without `--draft`. So does `CAT/   /WED`, as two
   rows of three. Blank lines don't end a grid either, so `CAT/ORE/WED//BIG/ANY/TKS` passes as one
   grid of six rows. The drawing and the entries show it, but nothing warns of it. Should a blank
   line between two rows be refused?

### What's called proved
One gap. README.md said that the proofs about reading rest on Stet's libraries, but they also rest
on the project's own `rejoin`, whose claim says nothing of a line with a stray character or a loose
mark. In a scratch copy where it dropped every `.`, the claims of `rejoin`, `decode` and `read_grid`
were still proved, and `A.B/CD` passed. The committed program refuses that file, as it should.

## 2027-01-06, a second review, of a9a3473
**One bug found.** It affects only Japanese grids that are typed in half-width katakana.

### The bug: a half-width voicing mark gets a square of its own, and a faulty grid passes
- **Input:** `ｶﾞ ｽ/ｽ ｽﾞ`, with no options. That's the 2 by 2 word square `ガス/スズ` in half-width
  katakana, where ガ is typed as ｶ and the mark U+FF9E. To run it:
  `printf 'ｶﾞ ｽ\nｽ ｽﾞ\n' | tmp/main -`
- **Right answer:** either two rows of two, numbered 1 to 3, with both answers repeated and exit
  code 1, which is what `ガス/スズ` gets, or a refusal with exit code 2. NOTES.md says that a letter
  and its marks fill one square, or else aren't supported, and its rule 7 says that a file is
  "refused, not guessed at". The same mark typed as U+3099 is joined to カ, and refused after ｶ.
  Unicode does class U+FF9E as a modifier letter, but no solver would write it alone in a square.
- **What it did:** it drew two rows of three, numbered 1 to 4, listed `2  ﾞｽ (2)` as a down entry,
  printed "No faults found." and exited with 0. The other half-width mark, U+FF9F, also gets a
  square. If the rows have different numbers of marks, the file is refused for a length that's
  wrong: `ｶﾞｽ/ｽﾐ` gets "this row has 2 squares, but the first has 3".

### What else was tried
None of this found a bug.
- The gap in `rejoin`'s claim. Each of Unicode 14's 13,000 marks, digits, symbols and other strays
  was refused at the right position. Of 3,477 letters with one or two marks, just those that make
  one Unicode letter were read, and as that letter.
- Every letter of Unicode 14, for two spellings or cases of it that are read as different letters.
- 1,000 random grids under five sets of rules. Each kept its counts of faults when transposed or
  mirrored, and its report, apart from letters and repeats, when half its letters became `?`.
- Typing at a terminal, a terminal that's lost halfway, input and output that stall for 70 s, a
  named pipe, non-blocking pipes, input a byte at a time, signals while reading and writing, a limit
  on the output's size, and three locales. No part of a grid was audited as if it were the whole,
  and no report that was cut short exited with 0 or 1.
- Other spellings of the options, such as `--draft=false`, `--no-draft`, `--style british,barred`,
  `--`, and an N that's hexadecimal or past 64 bits.
- Large inputs of other shapes: 600,000 areas, a cut-off comb of 500,000 squares, a million letters
  that need rejoining, 400,000 marks out of order, and ten million blank lines. Each took under 2 s.

### For the owner to decide
The first review's two questions are still open. These three don't count as bugs either.
1. **A repeat is missed, with no warning, if one use has another form of a letter.** `CAT/AGE/TON`
   exits with 1, but with a Cyrillic А in its first row it exits with 0, and looks the same.
   NOTES.md allows that. Likewise, Hebrew's `שם/מה` passes, though `שמ/מה` has two repeats, since a
   final letter differs from its usual form. Greek's final ς does match σ. Should final forms match,
   and should a grid that mixes alphabets get a warning?
2. **Anything that Unicode calls a letter fills a square, even if it looks like the notation.**
   `CʔT/ORE/WED` (U+0294) passes without `--draft`. U+01C0, which looks like `|`, and U+02CD and
   Arabic's U+0640, which look like `_`, are read as squares too, and so is the ligature `ﬁ`. Most
   such slips make a row the wrong length, so the file is refused.
3. **Case does matter for a few letters whose capitals aren't one character.** `πρωτεΐνη` is listed
   as `ΠΡΩΤΕΐΝΗ`, with one letter still small, and the same word in capitals, with both accents, is
   refused. NOTES.md allows the refusal, but says that answers are shown in capitals, and README.md
   says that case doesn't matter. The same goes for ǰ, ẖ, ẗ, ẘ, ẙ and about twenty Greek letters.
