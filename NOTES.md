# Notes

## Open questions about the spec
- **Should Student's t be offered when the editor already gave degrees of freedom?** It's taken that
  it shouldn't, so it's only tried in place of `normal`. An entry that fails with `--df 25` and would
  pass with 40 is told only of the normal distribution, and only if that fits.

## Rules that must always hold
1. No author is wrongly accused: an entry is called impossible only when no unrounded values could
   produce it, however its cutoffs mix levels and critical values.
2. No contradiction within an entry slips through: it passes only when one set of unrounded values
   produces all of its figures at once, with each cutoff somewhere in its range.
3. A trailing zero is stated precision: 0.50 says more than 0.5.
4. Each contradiction names the printed figures involved, and the ranges that it shows really fail
   to meet, even as they're rounded for the report. No range in the report leaves out a value that
   its figures allow.
5. An explanation is offered only if the entry would pass with that mistake undone, just as it's
   worded, and it never changes the verdict.
6. A cell that can't be read is never skipped or guessed at.
7. In place of the normal distribution, Student's t is offered just when one whole number of degrees
   of freedom, 20 or more, would make the entry pass.
8. An entry is listed as possible only if fixed just when a fixed coefficient could print it and no
   positive standard error could.

## Other rules
- A cutoff may be a critical value or a significance level. A level needs the degrees of freedom,
  which are never guessed, since assuming the normal would accuse an author who had a small sample.
- A table has a row for each estimate. A paper's grid, with errors under the estimates, has to be put
  in that form first.
- Rounding is to the nearest. An entry that only fits if it was cut short or rounded twice is
  impossible, with that explanation.
- Given a range of degrees of freedom, a verdict lets each cutoff vary separately, in each entry. So
  `0.2700** (0.1000) [0.0740, 0.4660]` passes at 95% with `--df 20+`, though its stars need about 40
  at most and its limits need hundreds.
- An entry's stars and limits come from one distribution when both are set by levels. So stars from
  Student's t beside limits of 1.96 errors may be impossible at 95%, and need `--confidence 1.96se`.
- A level is exact. So `p<0.017` for 0.05/3, or limits of 2.58 errors for 99%, can make a precise
  entry impossible, and are better given as `t>2.39` and `2.58se`.
- A tie may go either way, both in rounding and at a star's cutoff.
- A figure that was cut short to 0.45 was less than 0.46.
- -0.00 isn't positive, but 0.00 may have either sign.
- An entry with no mark and no ratio may be a fixed coefficient, whose error is exactly zero and
  whose limits equal it. It passes if that would print all its figures, even when it shows no error,
  or one of -0.00. The ranges in the report allow for it, and such a row takes any estimate in a swap.
- A level's critical value is widened to the three-place decimals on each side, so 95% allows both
  1.959964 and a textbook's 1.96. A level has to be at least 1e-12.
- A mark has to reach the cutoffs of the weaker marks too, and stay within all the stronger ones.
- Where both are set by levels, the mark has to agree with whether the limits include zero: 95%
  limits leave it out if p<0.05 or p<0.01, and include it if p>0.05 or p>0.1. The same goes for a
  critical value that's given for both, to the same precision.
- As few figures as possible are doubted, with one contradiction shown for each. In a tie, stars are
  doubted first, then limits, ratio, error and estimate, and the confidence cutoff last.
- A swap is looked for within a table, in the same model or the same term: with the next entry on
  each side, and with the nearest ten impossible ones on each side. It has to leave both possible.
- A decimal point is tried up to three places away, and transposed digits in a figure's first 30
  characters, but not across its point or a comma. Added zeros are looked for only after the point.
- A comma in a figure marks thousands, so 1,234 is over a thousand, and 0,450 is refused. An exponent
  has at most three digits. A cell that's just a point is a missing figure.
- Brackets around an estimate are refused, as are round ones around a limit, since they may mean a
  minus sign.
- A star's percentage of over 50% is refused, as is a confidence of under 50%, since `** 95%` most
  likely means p<0.05. A level that large can still be written as `p<0.6`.
- Spaces in a cutoff are ignored, except between digits, so `--df '30 40'` is refused. So is an
  option of only spaces.
- A row with no figures and no mark is a heading. It isn't counted, and its cutoffs are ignored.
- An option that's given twice takes its last value.
- If any row can't be read, no entry gets a verdict. Each such row is listed, but a bad header, a
  bad or missing cutoff, or broken quoting stops the reading there.
