import ./helpers { refusal, usual }

fn problems_in(names: Str, lines: [Text], settings: Settings = usual) -> List<Text> {
  layout = read_layout(names)
  refusal(() => read(lines.join("\n"), layout, settings))
}

// Describes each entry, by its line, its column, its term, its figures and its mark.
fn entries_in(names: Str, lines: [Text]) -> List<Text> {
  found = read(lines.join("\n"), read_layout(names), usual)
  found.entries.map(placed => {
    figures = placed.entry.figures.map((kind, figure) => "{kind.name}={figure.text}").join(" ")
    mark = if placed.entry.stars is some(stars) { stars.mark() else "" } else { "?" }
    "{placed.line}.{placed.origin.column() else 0} {placed.term}: {figures}{mark}"
  })
}

test "ROWS names each row under an estimate once" {
  expect read_layout("skip,ci,skip") == [:figure(:estimate), :skipped, :limits, :skipped]
  expect read_layout("{each("ratio", "t", "z")}, se,abs_ratio")
    == [:figure(:estimate), :figure(:ratio), :figure(:error), :figure(:absolute_ratio)]
  expect read_layout(
    each("", " ", "se,", "sd", "estimate", "se t", "se,se", "t,z", "ci,skip,ci")
  ) fails BadLayout { .. }
}

test "each estimate takes the figures below it, exactly as they're printed" {
  expect entries_in("t,se", [
    "a,0.450***,--,-.10", ",(4.50),,[-1.0]", ",[0.100],,0.10", "b,,2,", ",,(2)*,", ",,,(.)",
  ])
    == [
      "1.1 a: estimate=0.450 error=0.100 ratio=4.50***",
      "1.3 a: estimate=-.10 error=0.10 ratio=-1.0",
      "4.2 b: estimate=2 ratio=2*",
    ]
}

test "a block of the wrong shape is refused under its first line" {
  expect problems_in("se,t", [
    "a,1", ",(3)", "b,1", ",(3)", ",(3)", ",(3)", "c,1,", ",(3),", ",(3)",
  ])
    == [
      "line 1: this block has 1 bracketed row, but --grid names 2",
      "line 3: this block has 3 bracketed rows, but --grid names 2",
      "line 7: this block's rows differ in length, with 3 cells in the first and 2 in another",
    ]
}

test "a cell that can't be read is refused under its own line and column" {
  expect problems_in("se", ["a,1,(0.4),1,1*,1", ",(O.1),(3),(3),(3)**,(3)†"]) == [
    "line 2, column 1: the standard error \"(O.1)\" isn't a number",
    "line 1, column 2: the estimate \"(0.4)\" isn't a number",
    "line 2, column 4: this entry has two different marks, * and **",
    "line 2, column 5: the mark \"†\" isn't one of the star cutoffs",
  ]
}

test "a figure or a mark with no estimate is refused" {
  top = "a,1,{each("", "--", ".")}"
  expect problems_in("se", [top, ",(3),(3)"])
    == ["line 2, column 2: the standard error is under no estimate"]
  expect problems_in("se", [top, ",(3),(.)*"]) == ["line 2, column 2: the mark * has no estimate"]
}

test "no cutoff is guessed, and a missing one is reported once" {
  lines: List<Text> = ["a,1,1", ",(3),(3)", "b,1*,1*", ",(3),(3)"]
  [missing] = problems_in("se", lines, Settings {}) else panic("there's one problem")
  expect missing.starts_with("line 3: stars need their cutoffs")
  [bad] = problems_in("se", lines, Settings { freedom: "lots" }) else panic("there's one problem")
  expect bad.starts_with("line 1: can't read the degrees of freedom")
}

test "a grid with no entries is refused" {
  expect problems_in("se", [each("", "N,100")]) == ["line 1: the file has no entries"]
}

fn with_limits(cell: Str) -> List<Text> { ["a\t1", "\t{cell}"] }

test "both limits are in one pair of brackets, around a comma or a semicolon" {
  expect entries_in("ci", with_limits(each("[-0.10,2.0]", "(-0.10; 2.0)", "[ -0.10 , 2.0 ]")))
    == ["1.1 a: estimate=1 lower=-0.10 upper=2.0"]
  expect entries_in("ci", with_limits("[0.1, 2]**")) == ["1.1 a: estimate=1 lower=0.1 upper=2**"]
  cell = each(
    "[0.1]",
    "[0.1, 2)",
    "[0.1, ]",
    "[0.1 2]",
    "[1; 2; 3]",
    "[[1, 2]]",
    "[1*, 2]",
    "[0,1; 0,3]",
  )
  expect problems_in("ci", with_limits(cell))
    == ["line 2, column 1: the limits \"{cell}\" aren't two numbers in brackets"]
}

test "limits with commas of their own are read only if there's one way to" {
  expect entries_in("ci", with_limits(each("[1,234, 567]", "[1,234;567]")))
    == ["1.1 a: estimate=1 lower=1,234 upper=567"]
  expect entries_in("ci", with_limits("[1,234]")) == ["1.1 a: estimate=1 lower=1 upper=234"]
  expect entries_in("ci", with_limits("[1,234.5,2,345.6]"))
    == ["1.1 a: estimate=1 lower=1,234.5 upper=2,345.6"]
  cell = each("[1,234,567]", "(-1,234,567.8)", "[1,234,567,890]")
  expect problems_in("ci", with_limits(cell))
    == ["line 2, column 1: the limits \"{cell}\" have two readings: put a semicolon between them"]
}

test "a point is a missing limit" {
  expect entries_in("ci", with_limits(each("[.,.]", "(.)", "[.]"))) == ["1.1 a: estimate=1"]
  expect entries_in("ci", with_limits("[., 2]")) == ["1.1 a: estimate=1 upper=2"]
}

test "a skipped cell is ignored, even under no estimate" {
  cell = each("[0.04]", "[<0.001]", "(+0.04)", "[1e+00]", "n.s.")
  expect entries_in("se,skip", ["a,1*,", ",(3),", ",{cell},[0.5]*"])
    == ["1.1 a: estimate=1 error=3*"]
}

test "a mark in a skipped cell leaves just that entry's stars unknown" {
  cell = each("[0.04]**", "[0.04**]", "[0.04]+", "(0.04+)", "†")
  expect entries_in("skip,se", ["a,1{each("", "*")},2", ",{cell},[0.5]", ",(3),(3)"])
    == ["1.1 a: estimate=1 error=3?", "1.2 a: estimate=2 error=3"]
}

test "each tabular is a table of its own, and what isn't checked is in line order" {
  (opening, closing) = (`\begin{tabular}{lc}`, `\end{tabular}`)
  block = `a & 1 \\ & (3) \\`
  lines = [opening, block, "b & 2", closing, "c & 3", opening, `& (4) \\`, block, closing]
  found = read(lines.join("\n"), read_layout("se"), usual)
  expect found.entries.map(placed => placed.line) == [2, 8]
  expect found.entries[0].origin.table_key() != found.entries[1].origin.table_key()
  expect found.unchecked.map(row => "{row.line}{row.term}") == ["3b", "5", "7"]
}
