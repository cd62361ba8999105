# Reviews

## 2027-01-07, at 7141753
One small bug was found, in reading LaTeX. None was found in the arithmetic or in `--decimals`.

**What was tried,** all through the built program
- 24,000 honest entries, many just beside a cutoff, with cutoffs that were worked out separately.
  None was called impossible. 48 critical values, for 1 to 10 million degrees of freedom and levels
  down to 1e-12, agreed with a 40-digit calculation.
- 7,600 spoiled or absurd entries, without `--decimals` and with 0, 2 and 12. Nothing panicked, each
  contradiction's two ranges stayed apart, and only the ranges changed.
- Odd numbers and option values, byte-order marks, CR and CR LF, cells of several lines, a table
  given twice or inside another, about 30 LaTeX layouts, links, pipes and a full disk.
- Size. A grid of 50,000 models, or of 20,000 tabulars, takes under a second. An impossible entry
  takes 2 to 25 ms, or 140 ms with exponents near 999.

### Bug: a mark that LaTeX spells another way is lost from a `skip` cell, and the author is accused
With `--grid se,skip --stars '† p<0.1, * p<0.05' --df normal`:

    \begin{tabular}{lc}
    a & 0.18 \\
     & (0.10) \\
     & [0.07]\textdagger \\
    \end{tabular}

- **The right answer** is exit code 0 with the stars unknown, as it is for `[0.07]$^\dagger$`, or else
  a refusal. The paper prints †, which its ratio of 1.8 earns, and NOTES.md says that a mark anywhere
  in a `skip` cell leaves the stars unknown. Rule 1 says that no author is wrongly accused.
- **The program** prints `Line 2, column 1, a: impossible` and `but stars (none)`, and exits with 1.
  Nothing says that it met markup that it doesn't know. `$^{\star}$` does the same. NOTES.md doesn't
  list these spellings as marks, but in a block's other cells they're refused.

### For the owner to decide
These follow the tickets or a stated limit, but could hurt an editor. Grids were run with
`--grid se --stars '* p<0.1, ** p<0.05, *** p<0.01' --df normal`, and / separates lines here.

**An error passes, with exit code 0 and no warning**
1. Two ditto marks swallow a row, since they make one quoted cell. In `table,term,estimate,se,t` /
   `T2,a,0.50,0.10,5.0` / `",b,0.50,0.10,9.0` / `",c,0.50,0.10,5.0`, b is impossible, but the report
   is "2 entries: 0 impossible". Tabs and grids do the same. Should a label with a line break and a
   separator in it be refused?
2. One tab makes each comma-separated row a term. `a,0.50` / `,(0.10)` has lost its stars, but above
   a block with tabs it's neither checked nor listed, despite rule 11. The same goes for rows that
   were pasted with spaces. Should a row that's only a first cell be listed if it has a digit?
3. Beside a tabular, a `tabular*` isn't listed if its figures are on lines with no `&`, as in `b &` /
   `0.50 \\`. Nor is a table that's brought in by `\input`.
4. A row of only marks has no digit, so it's dropped. `b,0.05` / `,(0.10)` / `,***` passes, and with
   an honest 0.50 it's impossible, for having no stars. NOTES.md says that a mark with no estimate is
   refused, but that holds only within a block.

**An honest author is accused**

5. Marks on an unbracketed row, as in `p = 0.000$^{***}$` under the error, count as no stars. The
   row is listed as not checked, but the entry is still called impossible.
6. A second panel that numbers its models on from the first is read as errors. `Observations,526,526`
   / a blank row / `,(3),(4)` gives two impossible entries. `Mean,41.2` / `,(11.5)` is accused too,
   as README.md warns, and so is a second tabular that has ratios in its brackets.
7. A tabular that's switched off by `\iffalse` is checked, though the paper doesn't print it.

**Smaller**

8. NOTES.md's open question stands. With `--decimals 2`, `0.11 (0.54)` with a ratio of 0.22 shows two
   ranges with five places, though the ticket asks for N in every range.
9. README.md says that LaTeX's spacing is dropped, but that's only `\addlinespace` and `\\[1em]`.
   After `\quad`, `\hspace{1em}`, `~` or `\noalign{\smallskip}`, a row of errors and its estimates are
   listed as not checked. A heading that's broken with a small inner tabular refuses the whole file.
10. `--grid se` with no `--stars`, on a table with no marks, tests nothing and exits with 0. The
    summary does say that the entries have too few figures to test.
