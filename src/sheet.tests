fn figures_of(text: Str) -> Text {
  read(text).map(row => row.entry.figures.map((_, figure) => figure.text).join(" ")).join("; ")
}

fn refusal(text: Str) -> Text {
  _ = read(text) catch e {
    return e.problems.map(problem => "{problem.line}: {problem.message}").join("; ")
  }

  "accepted"
}

test "columns are found by name, in any order, between commas or tabs" {
  expect figures_of("t,Std. Err.,Coef.\n4.5,0.10,0.45\n") == "0.45 0.10 4.5"
  expect figures_of("\u{feff}estimate\tse\r\n1,234.5\t 20.0\u{a0}\r\n") == "1,234.5 20.0"
}

test "brackets are dropped where they can't mean a minus sign" {
  expect figures_of("se,ratio,lower,upper\n(0.10),[4.5],[0.25, 0.65]\n") == "0.10 4.5 0.25 0.65"
  expect refusal("estimate\n(0.45)\n") == "2: the estimate \"(0.45)\" isn't a number"
  expect refusal("lower\n(0.45)\n") == "2: the lower limit \"(0.45)\" isn't a number"
}

test "headings and blank lines aren't entries, but count as lines" {
  rows = read("term,estimate\nPanel A,\n\n,\nage,0.1\n")
  expect rows.map(row => "{row.line} {row.term}") == ["5 age"]
}

test "nothing is passed over in silence" {
  expect refusal("estimate,sd\n1,2\n").starts_with("1: there's no column called \"sd\"")
  expect refusal("t,ratio\n1,2\n") == "1: the column \"ratio\" repeats an earlier one"
  expect refusal("estimate,se\n1,234.5,2\n") == "2: this row has 3 cells, but the header has 2"
  expect refusal("estimate\n1\n\"2\n").starts_with("3: ")
  expect refusal(each("", "estimate\n")) == "1: the file has no entries"
}
