import ./figure
import ./helpers

// Describes each row that isn't blank, by its line, its term, its cells and its number of models.
fn rows_in(body: Str) -> List<Text> {
  read(`\begin{tabular}[t]{@{}l*{2}{p{2cm}}}` + body + closing).tables[0]
    .filter(row => not (row.term.is_empty() and row.cells.is_empty()))
    .map(row => {
      cells = row.cells.map((column, cell) => " {column}={cell.text}").join("")
      "{row.line} {row.term}:{cells} of {row.column_count}"
    })
}

test "a row's line is that of its first &, and the last row needs no end" {
  ending = each("\n", "\r\n", "\r")
  lines = ["", "log", " wage", "& 0.450 &", `-- \\ & (0.1) & \\*`, "b & 2"]
  expect rows_in(lines.join(ending))
    == ["4 log wage: 1=0.450 of 2", "5 : 1=(0.1) of 2", "6 b: 1=2 of 1"]
}

data RowEnd { is_spelled_out: Bool, has_star: Bool, spacing: Spacing }

table Spacing  | text: Str {
  nothing      | ""
  length       | "[1ex]"
  spaced       | " [-1.8ex]"
  named_length | `[\jot]`
  rule         | `\hline`
}

test "each row is read on its own line, however the rows are ended" (ends: List<RowEnd>) {
  var body = "", expected = List<Text>()
  for at, end in ends {
    command = if end.is_spelled_out { `\tabularnewline` } else { `\\` }
    body.add("[18, 25] & {at}{command}{if end.has_star { "*" } else { "" }}{end.spacing.text}\n")
    expected.push("{at + 1} [18, 25]: 1={at} of 1")
  }

  expect rows_in(body) == expected
}

test "rules and spacing are dropped" {
  dropped = each(
    `\hline\hline`,
    `\cline{2-3}`,
    `\toprule[1pt]`,
    `\midrule`,
    `\bottomrule`,
    `\cmidrule{1-2}`,
    `\cmidrule[0.4pt](l{2pt}r){2-3} \cmidrule(lr){4-5}`,
    `\addlinespace`,
    `\addlinespace[\jot]`,
    `[1em]`,
    ` [-1.8ex]\hline`,
  )
  term = each("", "(Intercept)", "[18, 25]")
  expect rows_in(`a & 1 \\` + "{dropped} {term} & 2") == ["1 a: 1=1 of 1", "1 {term}: 1=2 of 1"]
}

test "comments are dropped, but an escaped & or % is text" {
  expect rows_in([`R\&D, \% & 1 \\% & 2`, `% b & 3 \\ \end{tabular}`, `& 4\%`].join("\n"))
    == [`1 R\&D, \%: 1=1 of 1`, `3 : 1=4\% of 1`]
}

test "a multicolumn counts as that many cells, with its text in the first" {
  expect rows_in(`\multicolumn{2}{l}{\emph{a}} & \multicolumn {3} {p{2cm}|} { 0.10 }* & 2`)
    == [`1 \emph{a}: 2=0.10 * 5=2 of 5`]
  expect rows_in(`& \multicolumn{4000000000}{c}{1} & 2`) == ["1 : 1=1 4000000001=2 of 4000000001"]
}

test "other markup stays in its cell, and hides no other" {
  markup = each(
    `\hlinewd{1pt}`,
    `\shortstack{1\\2}`,
    `\shortstack{1\tabularnewline2}`,
    `\tabularnewlines`,
    `\multicolumn{0}{c}{1}`,
    `\multicolumn{2}{c}{1`,
    `1}`,
  )
  expect rows_in(`a & ` + markup + ` & 2} \\ b & 3`)
    == ["1 a: 1={markup} 2=2} of 2", "1 b: 1=3 of 1"]
}

test "a tabular that's unclosed or nested is refused" {
  expect helpers.refusal(() => read("{opening}\n{closing}\n{opening}\n% {closing}"))
    == ["line 3: this tabular isn't closed"]
  inner = each(opening + closing, `\multicolumn{1}{c}{\begin{tabular}{c}a\end{tabular}}`)
  expect helpers.refusal(() => read("\n{opening}\n{inner}\n{closing}"))
    == ["line 3: this tabular is inside the one from line 2"]
  expect read("% {opening}\n{opening}\n{closing}") succeeds
}

test "a line outside the tabulars is loose if it has a separating & and a digit" {
  lines = [
    `Card \& Krueger (1994)`,
    "a & b % 1",
    "1 % &",
    `1 \\& a`,
    opening,
    "a & 1",
    closing + " a & 2",
    opening + "a & 1" + closing,
  ]
  document = read(lines.join("\n"))
  expect document.tables.size == 2 and document.loose_lines == [4, 7]
}

test "a figure may use math mode and superscript marks" {
  expect as_typeset(
    each(
      `$-$0.450$^{**}$`,
      `$ -0.450 ^{*}$$^*$`,
      `\(-0.450^{\ast \ast}\)`,
      `-0.450\sym{**}`,
      `-0.450^{**}`,
    )
  ) == "-0.450**"
  expect as_typeset(each(`$(0.120)$`, `($0.120$)$^{}$`)) == "(0.120)"
  expect as_typeset(each(`\(0.45^\dagger\)`, `0.45\sym{\dag}`)) == "0.45†"
  expect as_typeset(each(`$0.45^{\ddagger}$`, `0.45$^\ddag$`)) == "0.45‡"
  expect as_typeset(`[$-$0.1, 0.3]\sym{+}`) == "[-0.1, 0.3]+"
  expect rows_in(`$\beta^*$ & $-$ & $1$`) == [`1 $\beta^*$: 2=1 of 2`]
}

test "a command is unknown just if typesetting leaves it in the cell" {
  expect as_printed(each(`0.1\textdagger`, `$0.1^\star$`, `$0.1\ast`)).has_unknown_command
  expect not as_printed(each(`$0.1^\ast$`, `0.1\sym{}`, `7\%`, `\$US5, \$US7`)).has_unknown_command
}

test "a cell with other markup isn't a number" {
  cell = each(
    `0.45$^{2}$`,
    `$10^3$`,
    `0.45$^{*2}$`,
    `0.45\sym{a}`,
    `$0.45_1$`,
    `$^{+}$0.45`,
    `\textbf{0.45}`,
    `$1{,}234$`,
    `$1\,234$`,
    `\$0.45`,
    `\$0.45\$`,
    `$0.45`,
    `\(0.45`,
    `0.45\%`,
    `\phantom{-}0.45`,
    `$0.45\times10^{3}$`,
    `0.45$^\daggers$`,
  )
  expect figure.Figure.parse(marks.without_mark(as_typeset(cell))) is none
}
