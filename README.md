# regcheck

Tests whether the rounded estimates, standard errors, ratios, confidence limits and stars in a
regression table could all have come from the same unrounded numbers. It shows each contradiction,
and tests simple explanations for it.

Build it with `stet build`, which writes tmp/main, and try it on [the example](examples/wages.csv):

    tmp/main examples/wages.csv --stars '* p<0.1, ** p<0.05, *** p<0.01' --confidence 95% --df normal

The report begins:

    Line 3, Table 2, OLS, experience: impossible
      Contradiction:
        estimate 0.453            means 0.4525 to 0.4535
        ratio 3.57                means 3.565 to 3.575
        so the standard error     must be 0.1265 to 0.1273
        but standard error 0.850  means 0.8495 to 0.8505
      One change could remove this, to the standard error.
      It would be explained if:
        - this line and line 4 (union) have swapped the standard error

Add `--ranges` to see the possible entries too, with each figure's narrowed range. It exits with 0 if
nothing is impossible, 1 if something is, 2 if the input can't be read, and 3 if the report can't be
written. A closed pipe, as with `| head`, ends it quietly with 141.

An entry that a fixed coefficient could print, but no positive standard error could, is always
listed, and is counted apart. So `0.005 (0.000)` with no stars gets:

    Line 2, age: possible only if fixed
      No positive standard error fits. Check that the paper fixed or dropped this coefficient.

It isn't impossible, so it doesn't change the exit code, and it passes when an explanation is tried.

## Decimal places
`--decimals N`, from 0 to 12, shows the report's ranges with N decimal places. Each end is rounded
outward from the exact range, and filled out with zeros. It stays "more than" or "less than" only if
that didn't move it. The paper's figures, the verdicts and the explanations don't change.

There's one exception. If N places would make a contradiction's last two ranges meet, those two get
the fewest places that keep them apart. So with `--decimals 2`:

    estimate 0.11        means 0.10 to 0.12
    standard error 0.54  means 0.53 to 0.55
    so the ratio         must be 0.19266 to 0.21496
    but ratio 0.22       means 0.21500 to 0.22500

## The table
Give it a file, or standard input, with a header and a row for each estimate, between commas or
tabs. Any column may be left out, and any cell may be empty.

| Column | What it holds |
|-|-|
| `table`, `model`, `term` | Labels. They also say which rows could have been swapped. |
| `estimate` or `coef` | Such as `0.450`, `-.45***`, `1,234.5` or `4.5e-05` |
| `se` | The standard error, with or without its parentheses |
| `ratio`, `t` or `z` | The estimate divided by its error. If the paper drops the sign, call it `abs_ratio`. |
| `lower`, `upper` | The confidence limits |
| `stars` | The mark, unless it follows a figure. `?` means that the paper doesn't say. |
| `star_cutoffs`, `confidence`, `df` | This row's cutoffs, in place of the options below |
| `note` | Anything. It's ignored. |

Copy figures exactly as they're printed, since trailing zeros count: 0.5 means 0.45 to 0.55, and
0.50 means 0.495 to 0.505. A spreadsheet adds and drops zeros unless its cells are set to text.

Write labels out, since two ditto marks (`"`) would make one quoted cell of the rows between them.
Here and in a grid, a quoted cell with both a line break and the file's separator is refused, even if
it's a real note or label. One with just one of the two is read, so two ditto marks on the same line
still make one cell.

## A table as the paper prints it
With `--grid ROWS`, give it the paper's own table, with the models across and the errors under the
estimates. ROWS lists what's under each estimate, in order, between commas: `se`, `ratio` (or `t` or
`z`), `abs_ratio`, `ci` or `skip`. The cutoffs come only from the options. So `--grid se` reads:

    ,(1),(2)
    union,0.152***,0.210***
    ,(0.031),(0.140)
    married,--,0.081
    ,,(0.064)
    Observations,"1,526","1,526"

- Tabs separate the cells if the file has any, and otherwise commas. A row's first cell is its term,
  and the rest are column 1, column 2 and so on. A model's cell of only dashes is empty.
- Blank rows are ignored, as is one that only numbers the models from (1). One with no term that
  counts on from (2) or more, as in `,(3),(4)`, is never in a block, and is listed as not checked.
- A block is a row with a number in it, and the bracketed rows that follow, which have no term and a
  cell that opens with `(` or `[`. Each estimate makes an entry with the figures below it.
- `ci` holds both limits, as in `[0.25, 0.65]` or `(0.25; 0.65)`. `[1,234,567]` has two readings, and
  is refused.
- `skip` is for rows such as p-values. A mark there leaves the entry's stars unknown. In LaTeX, so
  does any unknown command, such as `\textdagger`, if the entry has no mark of its own. A command is
  a backslash and letters.
- A block is refused if it has more or fewer bracketed rows than ROWS names, rows of unequal length,
  a cell that can't be read, or a figure under no estimate.

A file that contains `\begin{tabular}` is LaTeX, and each tabular is a separate table. Comments,
rules and spacing are dropped, and `\multicolumn` counts as that many cells. Figures may use math
mode and superscript marks, as in `$-$0.45$^{**}$`, `0.45\sym{**}` or `\(0.45^\dagger\)`. A row ends
with `\\` or `\tabularnewline`, with or without a length, and its line is that of its first `&`.

The report names an entry as in `Line 2, column 2, union`. Any other row with a digit in a model's
cell is listed before the summary, which doesn't change the exit code:

    Not checked: line 6 (Observations).

Outside LaTeX, so is a row whose term has a digit and whose models' cells are all empty or absent,
since it may have been pasted with other separators. For listing a row, every Unicode decimal digit
counts, as in `０.５０` or `𝟎.𝟓𝟎`, but only 0 to 9 make a number.

**Its limits**
- It goes by shape alone. A mean above its bracketed standard deviation is taken for an entry, and may
  be called impossible, so take such rows out.
- One ROWS and one set of cutoffs cover the whole file. Check tables that differ in separate runs.
- Errors with no brackets, beside their estimates, or in a row with a term of its own aren't read.
  Nor are figures in the first cell, which is always the term.
- A pasted row is only listed, and so is a title such as `Table 3`. A figure in the term isn't even
  listed in LaTeX, or if the models' cells have text but no digit, as in `b 0.50,Yes`. `²`, `½` and
  `①` aren't decimal digits.
- A row of errors that are exactly (1), (2) and so on is taken to number the models. So is one such as
  (3), (4). Their estimates are then listed as not checked, or refused if the block is left short.
- Other model numbers are read as figures, and can get the row above them called impossible, or the
  file refused. That goes for a lone `(4)`, and for `(3),(5)`, `(3a),(3b)` and `[3],[4]`.
- Without LaTeX, the whole file is one table, so a swap may be offered between its panels. A cell with
  a separator or a quotation mark in it needs CSV's quotes.
- A cell with other markup, such as `0.45$^{2}$`, `\textbf{0.45}` or `1{,}234`, isn't a number. Its
  block is refused, or if no estimate in the row is a number, the rows are listed as not checked.
- An unknown command in a `skip` cell may be no mark at all, so `[\textless 0.001]` can hide lost
  stars. Beside an entry's own mark it's ignored, even if it adds to that mark. So is a mark that's
  neither known nor a command, such as `$^{a}$` or `\#`, and any command in a file that isn't LaTeX.
- A row of only marks, under a block, is neither read nor listed, so the entry above it has no stars.
- Rows that end in any other way, such as `\cr`, are read as one, so only the first line is named.
- Macros aren't expanded, and a tabular that's unclosed or nested is refused. Other environments, such
  as `longtable` and `tabular*`, aren't read. Their lines are listed if they have a separating `&` and
  a digit, and a file with no entries at all is refused.

## The cutoffs
| Option | Examples | |
|-|-|-|
| `--stars` | `'* p<0.1, ** p<0.05'`, `'† 10%, * 5%'`, `'* t>1.96'`, `none` | Once it's given, an entry with no mark has to fall short of every cutoff. |
| `--confidence` | `95%`, `1.96se`, `none` | With `none`, limits only have to be centered on the estimate. |
| `--df` | `normal`, `120`, `12..13`, `30+` | The degrees of freedom, which a level needs. `30+` allows the normal too. |

A critical value is rounded like any other figure, so write `2.000se` and not `2se` for exactly two.

Tests are taken to be two-sided and against zero, with limits centered on the estimate. Leave out
figures that were made another way, such as bootstrap percentiles or the limits of an odds ratio.

## The explanations
It tries figures that were swapped between rows, models or columns, a column that has shifted by a
row, wrong stars, a wrong sign, a misplaced decimal point, transposed digits, added zeros, cutting
short or rounding twice, another confidence level, and Student's t in place of the normal or the
reverse. Student's t has to fit the whole entry with one number of degrees of freedom, 20 or more.
An explanation that fits is a lead, and may fit by chance. Rows that were swapped whole can't be seen.

## What's proved, and what isn't
All the arithmetic on figures is exact. "Values" below are unrounded ones: fractions, with a positive
standard error, or with one of exactly zero for a fixed coefficient.

The proofs begin once a file has been split into rows and cells, and hold with any `--decimals`. They
follow each verdict into the report. For ranges and explanations, they cover only how those are worked
out. That the report then shows the right ones under each entry is only tested.

**Proved**
- A figure stands for just what's within half a unit of its last digit, trailing zeros included.
- When a typed row is accepted, each number in it has become its own column's figure, unchanged.
- When a grid is accepted, each number in a block, outside `skip` rows, is in its own column's entry,
  unchanged, as the figure that ROWS names. Any other row with a digit in a model's cell is on the
  list of rows that weren't checked, unless it only numbers the models from (1). Outside LaTeX, so is
  a row that has only a term, with a digit in it.
- A row that's found to count on from (2) or more is in no block. Recognizing one is only tested.
- An entry is called impossible only if no values could produce it, even as a fixed coefficient. This
  takes its figures, its mark and its cutoffs' ranges as they were read.
- That verdict ties the stars to the limits in just two cases. If both are set by levels, they come
  from one distribution, so p<0.05 or p<0.01 means that 95% limits leave zero out. If both give the
  same critical value, to the same precision, it's one number.
- An entry is "possible only if fixed" just if a fixed coefficient could print it and no positive
  standard error could.
- Every entry that was read is judged. The report calls it impossible, or possible only if fixed,
  just if it is, and does so under its line number.
- Apart from `--help`, exit code 0 or 1 means that the check was made and the report was printed.
  It's 1 just if some entry is impossible.
- A contradiction names only what's in the entry.
- No range leaves out a value that its figures or cutoffs allow, even once it's rounded. That goes
  for the ranges after "means", "must be" and "narrowed:".

**Checked on every run,** and it's proved that the check can't be skipped
- An entry passes, even if only as fixed, only once values have been found that produce all its
  figures. Each cutoff may be anywhere in its own range, so with `--df 20+` they needn't all fit the
  same degrees of freedom.
- The two ranges in a contradiction have no number in common, even once they're rounded.
- A swap is accepted as an explanation only after both rows have passed with just those parts moved
  back, and a shift after this row has.
- A slip within an entry is accepted only after the mended entry has passed. Dropping added zeros
  changes neither the number nor its sign.

**Only tested**
- Reading the file: splitting it into rows and cells, refusing ditto marks, numbering the lines, the
  header, which texts are numbers, taking off brackets and marks, and which quantity each column
  stands for.
- That no typed row is dropped, that a row that can't be read has the file refused, and that a good
  file isn't refused.
- Reading a grid: ROWS, all of LaTeX, which rows are ignored, have a digit or make a block, splitting
  a `ci` cell, and the marks, including when an unknown command leaves the stars unknown. Also that a
  grid gets the same report as its entries typed a row each.
- The cutoffs: reading them, giving each entry its own, putting the marks in order, and the critical
  values for a level, which use floating point and are then widened.
- That each impossible entry gets a contradiction, with no figure to spare, and that no range is
  wider than it need be.
- Which explanations are tried, and that their words describe the change that passed. The tests read
  each one from the report, make that change to the file, and check it again.
- The explanations by other rounding or other cutoffs, including that Student's t is offered just
  when one number of degrees of freedom fits.
- The rest of the report: joining its parts, an entry's column and labels, the words of the "Not
  checked" line, the summary's counts, and which entries have too few figures to test.
- That `--decimals` gives each range the places that are described above, and changes neither the
  figures that are named nor the explanations.
