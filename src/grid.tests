import ./helpers { usual }

// Describes each entry, or else each problem.
fn outcome(names: Str, lines: [Str], settings: Settings = usual) -> List<Text> {
  found = read(lines.join("\n"), read_layout(names), settings) catch Unreadable(e) {
    return e.problems.map(
      problem => "{sheet.place(problem.line, problem.column)}: {problem.message}"
    )
  }

  found.rows.map(row => {
    figures = row.entry.figures.map((column, figure) => "{column.name}={figure.text}").join(" ")
    mark = if row.entry.stars is some(stars) { stars.mark() else "" } else { "?" }
    "{row.line}.{row.column else 0} {row.term}: {figures}{mark}"
  })
}

test "ROWS names each row under an estimate once" {
  expect read_layout("{each("ratio", "t", "z")}, se,abs_ratio")
    == [:figure(:estimate), :figure(:ratio), :figure(:error), :figure(:absolute_ratio)]
  expect read_layout(
    each("", " ", "se,", "sd", "estimate", "se t", "se,se", "t,z")
  ) fails BadLayout { .. }
}

test "each estimate takes the figures below it, exactly as they're printed" {
  expect outcome("t,se", [
    "a,0.450***,--,-.10", ",(4.50),,[-1.0]", ",[0.100],,0.10", "b,,2,", ",,(2)*,", ",,,(.)",
  ])
    == [
      "1.1 a: estimate=0.450 error=0.100 ratio=4.50***",
      "1.3 a: estimate=-.10 error=0.10 ratio=-1.0",
      "4.2 b: estimate=2 ratio=2*",
    ]
}

test "a block of the wrong shape is refused under its first line" {
  expect outcome("se,t", ["a,1", ",(3)", "b,1", ",(3)", ",(3)", ",(3)", "c,1,", ",(3),", ",(3)"])
    == [
      "line 1: this block has 1 bracketed row, but --grid names 2",
      "line 3: this block has 3 bracketed rows, but --grid names 2",
      "line 7: this block's rows differ in length, with 3 cells in the first and 2 in another",
    ]
}

test "a cell that can't be read is refused under its own line and column" {
  expect outcome("se", ["a,1,(0.4),1,1*,1", ",(O.1),(3),(3),(3)**,(3)†"]) == [
    "line 2, column 1: the standard error \"(O.1)\" isn't a number",
    "line 1, column 2: the estimate \"(0.4)\" isn't a number",
    "line 2, column 4: this entry has two different marks, * and **",
    "line 2, column 5: the mark \"†\" isn't one of the star cutoffs",
  ]
}

test "a figure or a mark with no estimate is refused" {
  top = "a,1,{each("", "--", ".")}"
  expect outcome("se", [top, ",(3),(3)"])
    == ["line 2, column 2: the standard error is under no estimate"]
  expect outcome("se", [top, ",(3),(.)*"]) == ["line 2, column 2: the mark * has no estimate"]
}

test "no cutoff is guessed, and a missing one is reported once" {
  lines = ["a,1,1", ",(3),(3)", "b,1*,1*", ",(3),(3)"]
  [missing] = outcome("se", lines, Settings {}) else panic("there's one problem")
  expect missing.starts_with("line 3: stars need their cutoffs")
  [bad] = outcome("se", lines, Settings { freedom: "lots" }) else panic("there's one problem")
  expect bad.starts_with("line 1: can't read the degrees of freedom")
}

test "a grid with no entries is refused" {
  expect outcome("se", [each("", "N,100")]) == ["line 1: the file has no entries"]
}
