# Reviews

## 2027-01-07, at 7141753
One small bug was found, in reading LaTeX. None was found in the arithmetic or in `--decimals`.

**What was tried,** all through the built program
- 24,000 honest entries, many just beside a cutoff, with cutoffs that were worked out separately.
  None was called impossible. 48 critical values, for 1 to 10 million degrees of freedom and levels
  down to 1e-12, agreed with a 40-digit calculation.
- 7,600 spoiled or absurd entries, without `--decimals` and with 0, 2 and 12. Nothing panicked, each
  contradiction's two ranges stayed apart, and only the ranges changed.
- Odd numbers and option values, byte-order marks, CR and CR LF, cells of several lines, a table
  given twice or inside another, about 30 LaTeX layouts, links, pipes and a full disk.
- Size. A grid of 50,000 models, or of 20,000 tabulars, takes under a second. An impossible entry
  takes 2 to 25 ms, or 140 ms with exponents near 999.

### Bug: a mark that LaTeX spells another way is lost from a `skip` cell, and the author is accused
With `--grid se,skip --stars '† p<0.1, * p<0.05' --df normal`:

    \begin{tabular}{lc}
    a & 0.18 \\
     & (0.10) \\
     & [0.07]\textdagger \\
    \end{tabular}

- **The right answer** is exit code 0 with the stars unknown, as it is for `[0.07]$^\dagger$`, or else
  a refusal. The paper prints †, which its ratio of 1.8 earns, and NOTES.md says that a mark anywhere
  in a `skip` cell leaves the stars unknown. Rule 1 says that no author is wrongly accused.
- **The program** prints `Line 2, column 1, a: impossible` and `but stars (none)`, and exits with 1.
  Nothing says that it met markup that it doesn't know. `$^{\star}$` does the same. NOTES.md doesn't
  list these spellings as marks, but in a block's other cells they're refused.

### For the owner to decide
These follow the tickets or a stated limit, but could hurt an editor. Grids were run with
`--grid se --stars '* p<0.1, ** p<0.05, *** p<0.01' --df normal`, and / separates lines here.

**An error passes, with exit code 0 and no warning**
1. Two ditto marks swallow a row, since they make one quoted cell. In `table,term,estimate,se,t` /
   `T2,a,0.50,0.10,5.0` / `",b,0.50,0.10,9.0` / `",c,0.50,0.10,5.0`, b is impossible, but the report
   is "2 entries: 0 impossible". Tabs and grids do the same. Should a label with a line break and a
   separator in it be refused?
2. One tab makes each comma-separated row a term. `a,0.50` / `,(0.10)` has lost its stars, but above
   a block with tabs it's neither checked nor listed, despite rule 11. The same goes for rows that
   were pasted with spaces. Should a row that's only a first cell be listed if it has a digit?
3. Beside a tabular, a `tabular*` isn't listed if its figures are on lines with no `&`, as in `b &` /
   `0.50 \\`. Nor is a table that's brought in by `\input`.
4. A row of only marks has no digit, so it's dropped. `b,0.05` / `,(0.10)` / `,***` passes, and with
   an honest 0.50 it's impossible, for having no stars. NOTES.md says that a mark with no estimate is
   refused, but that holds only within a block.

**An honest author is accused**

5. Marks on an unbracketed row, as in `p = 0.000$^{***}$` under the error, count as no stars. The
   row is listed as not checked, but the entry is still called impossible.
6. A second panel that numbers its models on from the first is read as errors. `Observations,526,526`
   / a blank row / `,(3),(4)` gives two impossible entries. `Mean,41.2` / `,(11.5)` is accused too,
   as README.md warns, and so is a second tabular that has ratios in its brackets.
7. A tabular that's switched off by `\iffalse` is checked, though the paper doesn't print it.

**Smaller**

8. NOTES.md's open question stands. With `--decimals 2`, `0.11 (0.54)` with a ratio of 0.22 shows two
   ranges with five places, though the ticket asks for N in every range.
9. README.md says that LaTeX's spacing is dropped, but that's only `\addlinespace` and `\\[1em]`.
   After `\quad`, `\hspace{1em}`, `~` or `\noalign{\smallskip}`, a row of errors and its estimates are
   listed as not checked. A heading that's broken with a small inner tabular refuses the whole file.
10. `--grid se` with no `--stars`, on a table with no marks, tests nothing and exits with 0. The
    summary does say that the entries have too few figures to test.

## 2027-01-07, at 80a82d2
A second review of the same code, which looked where the first didn't. Two small bugs were found, both
of them figures that a grid leaves unchecked without saying so. No explanation or range was wrong.

**What was tried,** all through the built program
- 4,915 entries that a planted mistake made impossible, of 13 kinds. The true mistake was offered
  every time. The swaps, shifts, slips and other cutoffs that were offered all passed when they were
  undone as worded.
- Rule 7, on 120 impossible entries, against about 300 single numbers of degrees of freedom each.
- 2,500 rows with mixed cutoffs, shuffled, and with options in place of cells. Each entry's report
  stayed the same. No contradiction had a figure to spare, and the narrowed ranges' ends were tight.
- "Too few figures to test", for every set of up to three figures, with and without stars.
- 30,000 damaged files, typed, grid and LaTeX. None caused a panic, or a report beside a refusal.
- Size. 2,000 impossible entries in one table take 12 to 17 seconds. 5,000 rows that each have their
  own degrees of freedom take under 2.

Below, runs have `--stars '* p<0.1, ** p<0.05, *** p<0.01' --df normal` unless they say otherwise, and
/ separates lines.

### Bug: a tabular whose rows end in `\tabularnewline` goes unchecked, and only its heading is listed
That's LaTeX's own other name for `\\`, and the one that LyX writes. With `--grid se`:

    \begin{tabular}{lc}
    a & 0.50*** \\
     & (0.10) \\
    \end{tabular}
    \begin{tabular}{lc}
    Variable & OLS\tabularnewline
    b & 0.50\tabularnewline
     & (0.10)\tabularnewline
    \end{tabular}

- **The right answer** is that b is impossible, for having no stars, as it is with `\\`. Failing that,
  rule 11 asks for a refusal, or for lines 7 and 8 to be listed, as they are in a `longtable`.
- **The program** prints `Not checked: line 6 (Variable).` and `1 entry: 0 impossible, 1 possible.`,
  and exits with 0. Line 6 has no figure, so an editor would dismiss it, and nothing names the rows
  under it. A file with only the second tabular is refused, so it takes both kinds.

### Bug: a block in full-width or mathematical digits vanishes from a grid
With `--grid se`, give `a,0.50***` / `,(0.10)` / `b,０.５０` / `,(０.１０)`. The bold `𝟎.𝟓𝟎` and
`(𝟎.𝟏𝟎)`, which can come of copying an equation, do the same.

- **The right answer** is to list lines 3 and 4 as not checked, or to refuse them, by rules 6 and 11.
  Such a cell is refused in a typed row, or beside an ordinary estimate. In plain digits, b is
  impossible.
- **The program** prints only `1 entry: 0 impossible, 1 possible.`, and exits with 0.

### For the owner to decide
These follow a stated rule or limit, but could hurt an editor. They're numbered on from the list above.

**An error passes, with exit code 0 and no warning**

11. Any `*` in a `skip` cell turns off that entry's test of stars, even if it's no mark. With
    `--grid se,t,skip`, `b,0.50` / `,(0.10)` / `,[5.0]` / `,[5.7*10^-7]` is counted as possible, though
    with `[5.7e-7]` it's impossible. LaTeX's invisible `[0.00]\phantom{***}` does the same. Should the
    report say how many entries' stars weren't tested?
12. A second `--stars` replaces the first. With `--stars '* p<0.1' --stars '** p<0.05'`, 0.180 (0.100)
    passes without the star that it earns. Should a repeated option be refused?
13. A typed row that was pasted into one cell, as in `b 0.50 0.10 9.0,,,`, is a heading, so it's
    neither counted nor listed. This is gap 2 for typed rows.

**An honest author is accused**

14. A heading's cutoffs are dropped in silence. In `term,estimate,se,df` / `Panel B,,,8` /
    `a,0.210*,0.100,`, a is judged by `--df normal` and is impossible, though it passes with 8. Should
    a heading with a cutoff be refused?
15. An unbracketed row between an estimate and its brackets is taken for the estimate. With `--grid se`
    and a standardized coefficient, `a,0.50***` / `,0.31` / `,(0.10)` is impossible, as 0.31 with no
    stars. So is a bare error above its limits, with `--grid ci`. Line 1 is listed as not checked.
16. A minus sign in a column of its own is an empty cell, so the sign is lost. With `--grid se,t`,
    `a & $-$&0.50***` above `(0.10)` and `[-5.0]` is impossible, and its estimate is quoted as 0.50.
17. Rounding to significant figures, as in 123000 (45600) with a ratio of 2.71, is impossible with no
    explanation, since added zeros are looked for only after the point.
18. Limits of 2.58 errors, as in 12.345 (4.321) [1.197, 23.493], are impossible at 99%, as NOTES.md
    warns. But the only explanation is Student's t, and nothing points the editor to `2.58se`.

**A plain swap isn't found**

19. A mark moves with a swapped estimate, but not with a swapped error or ratio. In
    `term,estimate,se,t` / `a,0.50,(0.10)***,1.25` / `b,0.60,(0.40),6.00`, exchanging the two `se`
    cells mends both rows, but each gets "None of the simple explanations fits". Marks on swapped
    ratios are missed too, when there are limits.
