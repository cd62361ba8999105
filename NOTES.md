# Notes

## Open questions about the spec
- **Should `\cr` end a LaTeX row too?** Its rows are read as one, so only the first line is listed,
  which falls short of rule 11. It's taken that it shouldn't, since the ticket names only
  `\tabularnewline`, and every other file has to keep its report.
- **Should a row of only marks under a block count for its entries?** It has no digit, so it's dropped
  whether it has `***` or `\textdagger`, and the entry above has no stars. It's left so, for the same
  reason, and rule 14 is taken to cover only a block's own cells.

## Rules that must always hold
1. No author is wrongly accused: an entry is called impossible only when no unrounded values could
   produce it, however its cutoffs mix levels and critical values.
2. No contradiction within an entry slips through: it passes only when one set of unrounded values
   produces all of its figures at once, with each cutoff somewhere in its range.
3. A trailing zero is stated precision: 0.50 says more than 0.5.
4. Each contradiction names the printed figures involved, and the ranges that it shows really fail
   to meet, even as they're rounded for the report. No range in the report leaves out a value that
   its figures allow.
5. An explanation is offered only if the entry would pass with that mistake undone, just as it's
   worded, and it never changes the verdict.
6. A cell that can't be read is never skipped or guessed at.
7. Student's t is offered only in place of the normal distribution, and then just when one whole
   number of degrees of freedom, 20 or more, would make the entry pass.
8. An entry is listed as possible only if fixed just when a fixed coefficient could print it and no
   positive standard error could.
9. A grid's entries get the same verdicts, contradictions and explanations as when they're typed a
   row each, in reading order.
10. Each of a grid's figures is read exactly as printed, trailing zeros included, into its own
    column's entry.
11. Unless the editor asked to skip it, no figure in a grid goes unchecked in silence: it's in an
    entry, listed as not checked, or refused. That goes for a figure in any of Unicode's decimal
    digits, and outside LaTeX for a row that was pasted whole into its term.
12. Whatever `--decimals` is, the verdicts, the figures that each contradiction names, the
    explanations and the exit code are the same.
13. No author is accused because of a later panel's model numbers. A row with no term, whose cells
    that aren't empty are two or more whole numbers in round brackets, counting up by one from 2 or
    more, is never part of a block, and is listed as not checked.
14. No author is accused because of a mark that LaTeX spells with an unknown command. If an entry
    has no mark of its own, any such command in its `skip` cells leaves its stars unknown. If it has
    one, it's tested by that.
15. No row vanishes into a quoted cell. One that holds both a line break and the file's separator is
    refused as broken quoting, under the line where it opens.

## Other rules
- A cutoff may be a critical value or a significance level. A level needs the degrees of freedom,
  which are never guessed, since assuming the normal would accuse an author who had a small sample.
- Rounding is to the nearest. An entry that only fits if it was cut short or rounded twice is
  impossible, with that explanation.
- Given a range of degrees of freedom, a verdict lets each cutoff vary separately, in each entry. So
  `0.2700** (0.1000) [0.0740, 0.4660]` passes at 95% with `--df 20+`, though its stars need about 40
  at most and its limits need hundreds.
- An entry's stars and limits come from one distribution when both are set by levels. So stars from
  Student's t beside limits of 1.96 errors may be impossible at 95%, and need `--confidence 1.96se`.
- A level is exact. So `p<0.017` for 0.05/3, or limits of 2.58 errors for 99%, can make a precise
  entry impossible, and are better given as `t>2.39` and `2.58se`.
- A tie may go either way, both in rounding and at a star's cutoff.
- A figure that was cut short to 0.45 was less than 0.46.
- -0.00 isn't positive, but 0.00 may have either sign.
- An entry with no mark and no ratio may be a fixed coefficient, whose error is exactly zero and
  whose limits equal it. It passes if that would print all its figures, even when it shows no error,
  or one of -0.00. The ranges in the report allow for it, and such a row takes any estimate in a swap.
- A level's critical value is widened to the three-place decimals on each side, so 95% allows both
  1.959964 and a textbook's 1.96. A level has to be at least 1e-12.
- A mark has to reach the cutoffs of the weaker marks too, and stay within all the stronger ones.
- Where both are set by levels, the mark has to agree with whether the limits include zero: 95%
  limits leave it out if p<0.05 or p<0.01, and include it if p>0.05 or p>0.1. The same goes for a
  critical value that's given for both, to the same precision.
- As few figures as possible are doubted, with one contradiction shown for each. In a tie, stars are
  doubted first, then limits, ratio, error and estimate, and the confidence cutoff last.
- A swap is looked for within a table, in the same model or the same term: with the next entry on
  each side, and with the nearest ten impossible ones on each side. It has to leave both possible.
- A decimal point is tried up to three places away, and transposed digits in a figure's first 30
  characters, but not across its point or a comma. Added zeros are looked for only after the point.
- A comma in a figure marks thousands, so 1,234 is over a thousand, and 0,450 is refused. An exponent
  has at most three digits. A cell that's just a point is a missing figure.
- Brackets around an estimate are refused, as are round ones around a limit, since they may mean a
  minus sign.
- A star's percentage of over 50% is refused, as is a confidence of under 50%, since `** 95%` most
  likely means p<0.05. A level that large can still be written as `p<0.6`.
- Spaces in a cutoff are ignored, except between digits, so `--df '30 40'` is refused. So is an
  option of only spaces.
- A row with no figures and no mark is a heading. It isn't counted, and its cutoffs are ignored.
- An option that's given twice takes its last value.
- If any row can't be read, no entry gets a verdict. Each such row is listed, but a bad header, a
  bad or missing cutoff, broken quoting, or an unclosed or nested tabular stops the reading there.
- A lone CR in a quoted cell is a line break, though it doesn't add to the lines' numbers.
- Where `--decimals N` would hide a contradiction's gap, those two ranges get the fewest places that
  keep them apart, even past 12. All the others keep N, including the rest of that contradiction.
- With `--decimals`, a level's critical value is still the widened one, so 95% with 6 is 1.959000 to
  1.960000. Ranges that are joined by "or" are rounded separately, and may then overlap.
- A bracketed row that's in no block, such as a stray `(0.12)`, is listed as not checked, and isn't
  refused.
- A grid with no entries is refused, so that exit code 0 never means that nothing was checked.
- A grid that lacks a cutoff is told only of the option. A typed row is told of its column too.
- In `--grid ROWS`, spaces around a name are ignored, and `t,z` is a repeat.
- A row is ignored as numbering the models if it has no term, and its cells that aren't empty are
  (1), (2) and so on, from 1 and in order. So `Model (1) (2)` is listed as not checked.
- A row that counts on from (2) or more ends a block, as a heading does, so the bracketed rows under
  it are listed too. Its whole numbers may be of any size, with spaces, leading zeros or commas.
- In a grid, a point is a missing figure too, as in `(.)` or `[., .]`. A mark with no estimate is
  refused, unless it's in a `skip` cell.
- A mark anywhere in a `skip` cell, as in `[0.04**]`, leaves the stars unknown, even if the estimate
  has a mark of its own.
- A refused grid lists the first problem in each block's shape, or else in each of its columns.
- In LaTeX, `\\` or `\tabularnewline` inside braces, as in `\shortstack{a\\b}`, doesn't end the row.
  Square brackets after a row's end or a rule are dropped only if they hold a length. A line break in
  a cell is a space, and a cell whose math mode isn't closed isn't a number.
- LaTeX's `\ast`, `\dagger`, `\dag`, `\ddagger` and `\ddag` are the marks *, † and ‡. In a cell with an
  odd number of `$`, escaped or not, or with an unmatched `\(`, they and `\sym` are unknown commands.
