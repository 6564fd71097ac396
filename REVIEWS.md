# Reviews

## 2027-01-06, of ba53026
**No bug found.**

### What was tried
In the inputs on this page, / is the end of a line.
- The 15 given cases, and 9,401 random grids and drafts of up to 90 by 90, blocked and barred, with
  every style and option in any order. Each random grid's whole report and exit code matched those
  of a separate model, written for this review and not committed.
- Odd text: a byte order mark, other line endings, UTF-16, NUL, a no-break space, a full-width `?`,
  stray marks, letters from ten or so scripts, an empty file, one cut short, and two grids in one.
- Bad, repeated and clashing options. A link, a folder, a pipe, odd file names, a closed input or
  output, a full disk, and the report fed back in.
- Grids of one to four million squares (open, all bars, one column, a winding path, 300,000 uses of
  one answer), a letter with 400,000 marks, and 50 MB that isn't a grid. Each took under 2 s and
  about 400 MB at most.

### For the owner to decide
README.md or NOTES.md allows each of these, so none counts as a bug.
1. **A draft can fail for its letters, though the ticket says that it can't.** With `--draft`,
   `CAT/A??/T??` exits with 1 for repeating CAT, and `CAB/O??/T??`, which has the same pattern,
   exits with 0. The ticket says that what's written in a draft's white squares "makes no difference
   to its faults or its exit code". A script that uses `--draft` to approve a pattern would reject
   this sound one. It's the open question in NOTES.md.
2. **A row or a column that's left as spaces vanishes, and the rest can pass.** `C T/O E/W D` is
   audited as three rows of two, and exits with 0 without `--draft`. So does `CAT/   /WED`, as two
   rows of three. Blank lines don't end a grid either, so `CAT/ORE/WED//BIG/ANY/TKS` passes as one
   grid of six rows. The drawing and the entries show it, but nothing warns of it. Should a blank
   line between two rows be refused?

### What's called proved
One gap. README.md said that the proofs about reading rest on Stet's libraries, but they also rest
on the project's own `rejoin`, whose claim says nothing of a line with a stray character or a loose
mark. In a scratch copy where it dropped every `.`, the claims of `rejoin`, `decode` and `read_grid`
were still proved, and `A.B/CD` passed. The committed program refuses that file, as it should.
