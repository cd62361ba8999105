# Notes

## Rules that must always hold
1. No author is wrongly accused. An entry is called impossible only when no unrounded values could
   produce it as it was read, however its cutoffs mix levels and critical values. A row that counts
   on as a later panel's models do is never read as figures. An unknown LaTeX command in a `skip`
   cell leaves the stars unknown, unless the entry has its own mark to be tested by.
   [README.md's limits](README.md#limits) name the tables that can still be misread.
2. No contradiction within an entry slips through. It passes only when one set of unrounded values
   produces all of its figures at once, with each cutoff somewhere in its range. It's listed as
   possible only if fixed just when a fixed coefficient could print it and no positive standard
   error could.
3. No figure goes unchecked in silence, beyond what the editor asked to skip and
   [README.md's limits](README.md#limits). It's in an entry, listed as not checked, or refused,
   whichever of Unicode's decimal digits it has. A cell that can't be read is never skipped or
   guessed at. No row vanishes into a quoted cell, or outside LaTeX into a grid's term.
4. Each figure is read exactly as printed, into its own entry. A trailing zero is stated precision,
   so 0.50 says more than 0.5.
5. Each contradiction names the printed figures involved, and the ranges that it shows really fail
   to meet, even as they're rounded for the report. No range in the report leaves out a value that
   its figures allow.
6. An explanation is offered only if the entry would pass with that mistake undone, just as it's
   worded, and it never changes the verdict. Student's t is offered only in place of the normal
   distribution, and then just when one whole number of degrees of freedom, 20 or more, would make
   the entry pass.
7. The verdicts, the figures that each contradiction names, the explanations and the exit code are
   the same whatever `--decimals` is. A grid's entries get the same verdicts, contradictions and
   explanations as when they're typed a row each, in reading order.

## Other rules
### Figures
- Rounding is to the nearest. An entry that only fits if it was cut short or rounded twice is
  impossible, with that explanation. A figure that was cut short to 0.45 was less than 0.46.
- A tie may go either way, both in rounding and at a star's cutoff.
- -0.00 isn't positive, but 0.00 may have either sign.
- A comma in a figure marks thousands, so 1,234 is over a thousand, and 0,450 is refused. An exponent
  has at most three digits. A point is a missing figure, as in `.`, `(.)` or a grid's `[., .]`.
- Brackets around an estimate are refused, as are round ones around a typed row's limit, since they
  may mean a minus sign.
- An entry with no mark and no ratio may be a fixed coefficient, whose error is exactly zero and
  whose limits equal it. It passes if that would print all its figures, even when it shows no error,
  or one of -0.00. The ranges in the report allow for it, and such a row takes any estimate in a swap.

### Cutoffs
- A level's critical value is widened to the three-place decimals on each side, so 95% allows both
  1.959964 and a textbook's 1.96, and `--decimals 6` shows it as 1.959000 to 1.960000. A level has to
  be at least 1e-12.
- A mark has to reach the cutoffs of the weaker marks too, and stay within all the stronger ones.
- Where the stars and the limits are both set by levels, or give one critical value to the same
  precision, the mark has to agree with whether the limits include zero. So 95% limits have to include
  it if p>0.05 or p>0.1.
- A star's percentage of over 50% is refused, as is a confidence of under 50%, since `** 95%` most
  likely means p<0.05. A level that large can still be written as `p<0.6`.
- Spaces in a cutoff are ignored, except between digits, so `--df '30 40'` is refused. So is an
  option of only spaces.

### Reading a file
- If any row can't be read, no entry gets a verdict. Each such row is listed, or in a grid the first
  problem in each block's shape, or else in each of its columns. But a bad header, a bad or missing
  cutoff, broken quoting, or an unclosed or nested tabular stops the reading there.
- A quoted cell with a line break and the separator is refused under the line where it opens. A lone
  CR in a quoted cell is a line break, though it doesn't add to the lines' numbers.
- A grid that lacks a cutoff is told only of the option. A typed row is told of its column too.
- In `--grid ROWS`, spaces around a name are ignored, and `t,z` is a repeat.
- A row numbers the models only if it has no term, so `Model (1) (2)` is listed as not checked. From
  1, its cells that aren't empty have to be exactly (1), (2) and so on. From 2 or more, they have to
  be two or more whole numbers in round brackets, counting up by one, which may be of any size, with
  spaces, leading zeros or commas. Such a later row ends a block, as a heading does, so the bracketed
  rows under it are listed too.
- Within a block, a mark with no estimate is refused, unless it's in a `skip` cell.
- In LaTeX, `\\` or `\tabularnewline` inside braces, as in `\shortstack{a\\b}`, doesn't end the row.
  Square brackets after a row's end or a rule are dropped only if they hold a length. A line break in
  a cell is a space, and a cell whose math mode isn't closed isn't a number.
- LaTeX's `\ast`, `\dagger`, `\dag`, `\ddagger` and `\ddag` are the marks *, † and ‡. In a cell with an
  odd number of `$`, escaped or not, or with an unmatched `\(`, they and `\sym` are unknown commands.

### The report
- As few figures as possible are doubted, with one contradiction shown for each. In a tie, stars are
  doubted first, then limits, ratio, error and estimate, and the confidence cutoff last.
- A swap is looked for within a table, in the same model or the same term: with the next entry on
  each side, and with the nearest ten impossible ones on each side. It has to leave both possible.
- A decimal point is tried up to three places away, and transposed digits in a figure's first 30
  characters, but not across its point or a comma.
- Ranges that are joined by "or" are rounded separately, and may then overlap.
