# regcheck

regcheck helps a journal's replication editor catch copying errors in a paper's regression tables,
before running the author's code. It tests whether the rounded estimates, standard errors, ratios,
confidence limits and stars could all have come from the same unrounded numbers. Where they couldn't,
it shows the contradiction and tries simple explanations, such as two swapped rows.

An estimate with its other figures is called an entry. It's proved that an entry is called impossible
only if no unrounded numbers could produce it, as it was read. Reading the file, and working out the
cutoffs, are only tested. [The last section](#whats-proved-and-whats-only-tested) has the details,
and you should read [the limits](#limits) before you write to an author.

## Checking a table
Build the program with `stet build`, which writes tmp/main. You can then give it a table in either of
two forms, along with the cutoffs that the paper states.

**Typed rows** have a header and then one entry on each line, as in
[examples/wages.csv](examples/wages.csv):

    table,model,term,estimate,se,t,lower,upper
    Table 2,OLS,schooling,0.074***,(0.012),6.17,0.050,0.098
    Table 2,OLS,experience,0.453***,(0.850),3.57,0.204,0.702
    Table 2,OLS,union,1.920**,(0.127),2.26,0.254,3.586
    Table 2,OLS,married,-0.081,(0.064),-1.27,-0.206,0.044
    Table 2,IV,schooling,0.132***,(0.055),2.40,0.024,0.240
    Table 2,IV,experience,0.412***,(0.131),3.15,0.155,0.669

This command checks them:

    tmp/main examples/wages.csv --stars '* p<0.1, ** p<0.05, *** p<0.01' --confidence 95% --df normal

It finds three impossible entries among the six, and its report begins with this one:

    Line 3, Table 2, OLS, experience: impossible
      Contradiction:
        estimate 0.453            means 0.4525 to 0.4535
        ratio 3.57                means 3.565 to 3.575
        so the standard error     must be 0.1265 to 0.1273
        but standard error 0.850  means 0.8495 to 0.8505
      One change could remove this, to the standard error.
      It would be explained if:
        - this line and line 4 (union) have swapped the standard error

**A grid** is the table as the paper prints it, with the models across and each estimate's other
figures under it, as in [examples/wages_grid.csv](examples/wages_grid.csv):

    ,(1),(2)
    schooling,0.074***,0.132***
    ,(0.012),(0.055)
    ,[6.17],[2.40]
    married,--,0.081
    ,,(0.064)
    ,,[1.27]
    Observations,"1,526","1,526"

Here `--grid se,t` says that each estimate has its standard error and then its ratio under it:

    tmp/main examples/wages_grid.csv --grid se,t --stars '* p<0.1, ** p<0.05, *** p<0.01' --df normal

The report names the entry that has too many stars, and the row that wasn't checked:

    Line 2, column 2, schooling: impossible
      Contradiction:
        ratio 2.40             means 2.395 to 2.405
        so the absolute ratio  must be 2.395 to 2.405
        but stars ***          means an absolute ratio of at least 2.575
      One change could remove this, to the stars.
      It would be explained if:
        - the stars should be **

    Not checked: line 8 (Observations).
    3 entries: 1 impossible, 2 possible.

If you name no file, the program reads standard input. It exits with 0 if nothing is impossible, 1 if
something is, 2 if the input can't be read or has no entries, and 3 if the report can't be written. A
closed pipe, as with `| head`, ends it quietly with 141.

In either form, copy figures exactly as they're printed, since trailing zeros count: 0.5 means 0.45
to 0.55, and 0.50 means 0.495 to 0.505. A spreadsheet adds and drops zeros unless its cells are set
to text.

## Typed rows
The cells are between commas or tabs. Any column may be left out, and any cell may be empty.

| Column | What it holds |
|-|-|
| `table`, `model`, `term` | Labels. They also say which rows could have been swapped. |
| `estimate` or `coef` | Such as `0.450`, `-.45***`, `1,234.5` or `4.5e-05` |
| `se` | The standard error, with or without its parentheses |
| `ratio`, `t` or `z` | The estimate divided by its error. If the paper drops the sign, call it `abs_ratio`. |
| `lower`, `upper` | The confidence limits |
| `stars` | The mark, unless it follows a figure. `?` means that the paper doesn't say. |
| `star_cutoffs`, `confidence`, `df` | This row's cutoffs, in place of the options |
| `note` | Anything. It's ignored. |

Write labels out, since two ditto marks (`"`) would make one quoted cell of the rows between them.
Here and in a grid, a quoted cell with both a line break and the file's separator is refused, even if
it's a real note or label. One with just one of the two is read, so two ditto marks on the same line
still make one cell.

## Grids
In `--grid ROWS`, ROWS lists what's under each estimate, in order, between commas. The names are `se`,
`ratio` (or `t` or `z`), `abs_ratio`, `ci` and `skip`. A grid's cutoffs come only from the options.

- Tabs separate the cells if the file has any, and otherwise commas do. A cell with a separator or a
  quotation mark in it needs CSV's quotes.
- A row's first cell is its term, and the rest are column 1, column 2 and so on. A model's cell of
  only dashes is empty.
- Blank rows are ignored, as is one that only numbers the models from (1). One with no term that
  counts on from (2) or more, as in `,(3),(4)`, is never in a block, and is listed as not checked.
- A block is a row with a number in it, and the bracketed rows that follow, which have no term and a
  cell that opens with `(` or `[`. Each estimate makes an entry with the figures below it.
- A `ci` cell holds both limits, as in `[0.25, 0.65]` or `(0.25; 0.65)`. `[1,234,567]` has two
  readings, and is refused.
- A `skip` row is for figures such as p-values. A mark anywhere in its cell leaves the entry's stars
  unknown and untested, even if the estimate has a mark. In LaTeX, so does any unknown command, such
  as `\textdagger`, but only if the entry has no mark of its own. A command is a backslash and letters.
- A block is refused if it has more or fewer bracketed rows than ROWS names, rows of unequal length,
  a cell that can't be read, or a figure under no estimate.

Any other row with a digit in a model's cell is listed as not checked, which doesn't change the exit
code. Outside LaTeX, so is a row whose term has a digit and whose models' cells are all empty or
absent, since it may have been pasted with other separators. For listing a row, every Unicode decimal
digit counts, as in `０.５０` or `𝟎.𝟓𝟎`, but only 0 to 9 make a number.

A file that contains `\begin{tabular}` is read as LaTeX, and each tabular is a separate table.
- Comments are dropped, and so are `\hline`, `\cline`, `\toprule`, `\midrule`, `\bottomrule`,
  `\cmidrule` and `\addlinespace`. Other spacing, such as `\quad` or `\noalign`, stays in its cell.
- A row ends with `\\` or `\tabularnewline`, with or without a length such as `[1em]`. Its line is
  that of its first `&`, and a `\multicolumn` counts as that many cells.
- Figures may use math mode and superscript marks, as in `$-$0.45$^{**}$`, `0.45\sym{**}` or
  `\(0.45^\dagger\)`.

## The cutoffs
Give the cutoffs that the paper's notes state. The program never guesses one, and refuses a file that
needs one that you didn't give.

| Option | Examples | What to know |
|-|-|-|
| `--stars` | `'* p<0.1, ** p<0.05'`, `'† 10%, * 5%'`, `'* t>1.96'`, `none` | Once it's given, an entry with no mark has to fall short of every cutoff. |
| `--confidence` | `95%`, `1.96se`, `none` | With `none`, limits only have to be centered on the estimate. |
| `--df` | `normal`, `120`, `12..13`, `30+` | A level, such as p<0.05 or 95%, needs the degrees of freedom. `30+` allows the normal too. |

A critical value is rounded like any other figure, so write `2.000se` and not `2se` for exactly two.

## The explanations
The program tries figures that were swapped between rows, models or columns, a column that has shifted
by a row, wrong stars, a wrong sign, a misplaced decimal point, transposed digits, added zeros, cutting
short or rounding twice, another confidence level, and Student's t in place of the normal or the
reverse. Student's t has to fit the whole entry with one number of degrees of freedom, 20 or more.
An explanation that fits is a lead, and may fit by chance.

## More about the report
An entry that a fixed coefficient could print, but no positive standard error could, is always
listed, and is counted apart. So `0.005 (0.000)` with no stars gets this:

    Line 2, age: possible only if fixed
      No positive standard error fits. Check that the paper fixed or dropped this coefficient.

It isn't impossible, so it doesn't change the exit code, and it passes when an explanation is tried.

Add `--ranges` to see the possible entries too, with each figure's narrowed range.

`--decimals N`, from 0 to 12, shows the report's ranges with N decimal places. Each end is rounded
outward from the exact range, and filled out with zeros. It stays "more than" or "less than" only if
that didn't move it. The paper's figures, the verdicts and the explanations don't change.

There's one exception. If N places would make a contradiction's last two ranges meet, those two get
the fewest places that keep them apart, even past 12. So `--decimals 2` can show this:

    estimate 0.11        means 0.10 to 0.12
    standard error 0.54  means 0.53 to 0.55
    so the ratio         must be 0.19266 to 0.21496
    but ratio 0.22       means 0.21500 to 0.22500

## Limits
### An error may pass
These can pass with no warning.
- Rows that were swapped whole can't be seen.
- Without `--stars`, a table that has no marks gets no test of its stars. So `--grid se` alone may
  test nothing and exit with 0, though the summary says that there were too few figures to test.
- An option that's given twice takes its last value, so give all the stars in one `--stars`.
- With a range of degrees of freedom, each cutoff of each entry may vary separately. So
  `0.2700** (0.1000) [0.0740, 0.4660]` passes at 95% with `--df 20+`, though its stars need about 40
  at most and its limits need hundreds.
- A typed row with no figures and no mark is a heading, which is neither counted nor listed. That
  includes one that was pasted whole into its term, as in `b 0.50 0.10 9.0,,,`.
- A grid's first cell is always the term, so a figure there isn't read. It isn't even listed in LaTeX,
  or if the models' cells have text but no digit, as in `b 0.50,Yes`. Nor is a row whose only digits
  are ones such as `²`, `½` and `①`, which aren't decimal digits.
- A row of only marks under a block, such as `,***`, is neither read nor listed, so stars that the
  entry didn't earn go unseen.
- Any `*` in a `skip` cell turns off the entry's test of stars, even in `[5.7*10^-7]` or an invisible
  `\phantom{***}`. An unknown command may be no mark either, so `[\textless 0.001]` can hide lost
  stars. The report doesn't say whose stars weren't tested.
- Macros aren't expanded, so a table that's brought in by `\input` is neither read nor listed.
- Other environments, such as `longtable` and `tabular*`, aren't read. Their lines are listed only if
  they have both a separating `&` and a digit, so a figure on a line of its own is missed.
- `\cr` doesn't end a row. Rows that end with it, or in any other unknown way, are read as one, so
  only the first line is named.

These aren't checked either, but are listed as not checked, unless they get their block refused.
- Errors aren't read if they have no brackets, are beside their estimates, or are in a row with a term
  of its own. In LaTeX, `\quad`, `\hspace{1em}`, `~` or `\noalign{\smallskip}` before a row counts
  as its term.
- A row that was pasted with other separators is only listed, and so is a title such as `Table 3`.
- A row of errors that are exactly (1), (2) and so on is taken to number the models, and so is one
  such as (3), (4). Its estimates then have no errors.
- A cell with other markup, such as `0.45$^{2}$`, `\textbf{0.45}` or `1{,}234`, isn't a number. If no
  estimate in the row is a number, the rows are listed, and otherwise the block is refused.

### An honest author may be accused
These come of how the figures were made.
- Tests are taken to be two-sided and against zero, with limits centered on the estimate. Leave out
  figures that were made another way, such as bootstrap percentiles or the limits of an odds ratio.
- Zeros before the point count as precision. So 123000 (45600) with a ratio of 2.71, which was rounded
  to significant figures, is impossible and gets no explanation. Write it as `1.23e5` and `4.56e4`.
- A level is exact. So limits of 2.58 errors may be impossible at 99%, and stars at 0.05/3 may be
  impossible at `p<0.017`. No explanation points to this, so try `2.58se` or `t>2.39`.
- Stars and limits that are both set by levels share one distribution. So stars from Student's t
  beside limits of 1.96 errors may be impossible at 95%, and need `--confidence 1.96se`.

These come of how the file is read.
- A typed heading's cutoffs are ignored with no warning, so put them on each row of its panel.
- One ROWS and one set of cutoffs cover a whole grid. Check tables that differ in separate runs.
- A grid is read by its shape alone. A mean above its bracketed standard deviation is taken for an
  entry, so take such rows out.
- An unbracketed row between an estimate and its brackets, such as a standardized coefficient or a
  bare error above its limits, is taken for the estimate. The real one is listed as not checked.
- Model numbers such as a lone `(4)`, `(3),(5)`, `(3a),(3b)` and `[3],[4]` are read as figures. They
  can get the row above them called impossible, or the file refused.
- Marks outside a block aren't read, so the entry above them counts as having no stars. That goes for
  a row of only marks, and for an unbracketed row such as `p = 0.000***`, though that one is listed.
- In a `skip` cell, a mark that's neither known nor a command, such as `$^{a}$` or `\#`, is ignored.
  So is an unknown command beside the entry's own mark, even if it adds to that mark, and so is any
  command in a file that isn't LaTeX.
- A minus sign in a column of its own, as in `$-$&0.50`, is an empty cell, so the sign is lost.
- A tabular that's switched off by `\iffalse` is checked, though the paper doesn't print it.

### You may have more to do by hand
- A tabular that's unclosed or nested gets the whole file refused, even if the inner one only breaks
  a heading into lines.
- A mark moves with a swapped estimate, but not with a swapped error or ratio. So if `(0.10)***` and
  `(0.40)` have changed places, both entries may be called impossible with no explanation.
- Without LaTeX, a grid's whole file is one table, so a swap may be offered between its panels.

## What's proved, and what's only tested
All the arithmetic on figures is exact. "Values" below are unrounded ones: fractions, with a positive
standard error, or with one of exactly zero for a fixed coefficient.

The proofs begin once a file has been split into rows and cells, and hold with any `--decimals`. They
follow each verdict into the report. For ranges and explanations, they cover only how those are worked
out. That the report then shows the right ones under each entry is only tested.

**Proved**
- A figure stands for just what's within half a unit of its last digit, trailing zeros included.
- When a typed row is accepted, each number in it has become its own column's figure, unchanged.
- When a grid is accepted, each number in a block, outside `skip` rows, is in its own column's entry,
  unchanged, as the figure that ROWS names. Any other row with a digit in a model's cell is on the
  list of rows that weren't checked, unless it only numbers the models from (1). Outside LaTeX, so is
  a row that has only a term, with a digit in it.
- A row that's found to count on from (2) or more is in no block. Recognizing one is only tested.
- An entry is called impossible only if no values could produce it, even as a fixed coefficient. This
  takes its figures, its mark and its cutoffs' ranges as they were read.
- That verdict ties the stars to the limits in just two cases. If both are set by levels, they come
  from one distribution, so p<0.05 or p<0.01 means that 95% limits leave zero out. If both give the
  same critical value, to the same precision, it's one number.
- An entry is "possible only if fixed" just if a fixed coefficient could print it and no positive
  standard error could.
- Every entry that was read is judged. The report calls it impossible, or possible only if fixed,
  just if it is, and does so under its line number.
- Apart from `--help`, exit code 0 or 1 means that the check was made and the report was printed.
  It's 1 just if some entry is impossible.
- A contradiction names only what's in the entry.
- No range leaves out a value that its figures or cutoffs allow, even once it's rounded. That goes
  for the ranges after "means", "must be" and "narrowed:".

**Checked on every run,** and it's proved that the check can't be skipped
- An entry passes, even if only as fixed, only once values have been found that produce all its
  figures. Each cutoff may be anywhere in its own range, so with `--df 20+` they needn't all fit the
  same degrees of freedom.
- The two ranges in a contradiction have no number in common, even once they're rounded.
- A swap is accepted as an explanation only after both rows have passed with just those parts moved
  back, and a shift after this row has.
- A slip within an entry is accepted only after the mended entry has passed. Dropping added zeros
  changes neither the number nor its sign.

**Only tested**
- Reading a file is only tested. That covers splitting it into rows and cells, refusing ditto marks,
  numbering the lines, the header, which texts are numbers, taking off brackets and marks, and which
  quantity each column stands for.
- Tests check that no typed row is dropped, that a row that can't be read has the file refused, and
  that a good file isn't refused.
- For a grid, they cover ROWS, all of LaTeX, which rows are ignored, have a digit or make a block,
  splitting a `ci` cell, and the marks, including when a `skip` cell leaves the stars unknown. They
  also check that a grid gets the same report as its entries typed a row each.
- For the cutoffs, they cover reading them, giving each entry its own, putting the marks in order,
  and the critical values for a level, which use floating point and are then widened.
- They check that each impossible entry gets a contradiction, with no figure to spare, and that no
  range is wider than it need be.
- They check which explanations are tried, and that the words describe the change that passed. To do
  so, they read each one from the report, make that change to the file, and check it again.
- The explanations by other rounding or other cutoffs are only tested, including that Student's t is
  offered just when one number of degrees of freedom fits.
- So is the rest of the report: joining its parts, writing a range's ends, an entry's column and
  labels, the words of the "Not checked" line, the summary's counts, and which entries have too few
  figures to test.
- Tests check that `--decimals` gives each range the places that are described above, and changes
  neither the figures that are named nor the explanations.
