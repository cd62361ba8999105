import ./helpers { refusal }

fn figures_of(text: Str) -> Text {
  defaults = Settings { confidence: "none" }
  read(text, defaults).entries
    .map(placed => placed.entry.figures.map((_, figure) => figure.text).join(" "))
    .join("; ")
}

fn problems_in(text: Str, defaults: Settings = Settings {}) -> List<Text> {
  refusal(() => read(text, defaults))
}

test "columns are found by name, in any order, between commas or tabs" {
  expect figures_of("t,Std. Err.,Coef.\n4.5,0.10,0.45\n") == "0.45 0.10 4.5"
  expect figures_of("\u{feff}estimate\tse\r\n1,234.5\t 20.0\u{a0}\r\n") == "1,234.5 20.0"
}

test "brackets are dropped where they can't mean a minus sign" {
  expect figures_of("se,ratio,lower,upper\n(0.10),[4.5],[0.25, 0.65]\n") == "0.10 4.5 0.25 0.65"
  expect problems_in("estimate\n(0.45)\n") == ["line 2: the estimate \"(0.45)\" isn't a number"]
  expect problems_in("lower\n(0.45)\n") == ["line 2: the lower limit \"(0.45)\" isn't a number"]
}

test "headings and blank lines aren't entries, but count as lines" {
  reading = read("term,estimate\nPanel A,\n\n,\nage,0.1\n", Settings {})
  expect reading.entries.map(placed => "{placed.line} {placed.term}") == ["5 age"]
}

test "nothing is passed over in silence" {
  expect problems_in("estimate,sd\n1,2\n")[0].starts_with("line 1: there's no column called \"sd\"")
  expect problems_in("t,ratio\n1,2\n") == ["line 1: the column \"ratio\" repeats an earlier one"]
  expect problems_in("estimate,se\n1,234.5,2\n")
    == ["line 2: this row has 3 cells, but the header has 2"]
  expect problems_in("estimate\n1\n\"2\n")[0].starts_with("line 3: ")
  expect problems_in(each("", "estimate\n")) == ["line 1: the file has no entries"]
}

const two_stars = Settings { stars: "* p<0.1, ** p<0.05", freedom: "normal" }

fn ranks(text: Str) -> List<Int?> {
  read(text, two_stars).entries.map(placed => placed.entry.stars?.rank)
}

test "a mark may follow a figure or have a column, and a question mark leaves it unknown" {
  expect ranks("estimate,se,stars\n1**,1,\n1,(1)*,\n1,1,**\n1*,1,*\n1,1,\n1,1,?\n")
    == [2, 1, 2, 1, 0, none]
  expect problems_in("estimate,stars\n1*,**\n", two_stars)
    == ["line 2: this row has two different marks, ** and *"]
  expect problems_in("estimate\n1***\n", two_stars)
    == ["line 2: the mark \"***\" isn't one of the star cutoffs"]
}

test "a coefficient that may be fixed needs no stars, but its lack of them is still recorded" {
  text = "estimate,se,t\n1.00,0.00,\n1.00,0.00,500\n1.00**,0.00,\n0,(.),\n"
  expect ranks(text) == [0, 0, 2, 0]
  expect read(text, two_stars).entries.map(placed => placed.entry.is_possible())
    == [true, false, true, true]
}

test "a row's cutoffs replace the defaults" {
  expect ranks("estimate,star_cutoffs\n1**,\n1**,** t>3\n1**,none\n") == [2, 1, none]
  reading = read("lower,confidence,df\n1,,\n1,,10\n1,90%,\n", Settings {
    confidence: "95%",
    freedom: "normal",
  })

  expect reading.entries.filter_map(placed => placed.entry.confidence?.high.to_decimal(3))
    == ["1.96", "2.229", "1.645"]
}

test "no cutoff is guessed, and a missing one is reported once" {
  expect problems_in("estimate\n1\n1*\n1*\n")[0].starts_with("line 3: stars need their cutoffs")
  expect problems_in("lower\n1\n1\n")[0].starts_with("line 2: limits need their cutoff")
  expect problems_in("lower\n1\n1\n", Settings { confidence: "95%" })
      .sum(text => text.count("degrees of freedom"))
    == 1
  expect problems_in("estimate,df\n1,lots\n")[0]
    .starts_with("line 2: can't read the degrees of freedom")
}

test "a row keeps its line number after a cell that has line breaks" {
  reading = read("term,estimate\n\"a\nb\",1\n\nc,2\n", Settings {})
  expect reading.entries.map(placed => placed.line) == [2, 5]
}

type Written = sound | heading | blank | misprinted | short

test "every row is read or else listed as unreadable, wherever it stands" (lines: List<Written>) {
  var text = "term,estimate,se\nfirst,1,1\n", sound: List<Int> = [2], unreadable = List<Int>()
  for at, line in lines {
    text.add(match line {
      :sound => "a,0.45,(0.10)\n"
      :heading => "Panel A,,\n"
      :blank => "\n"
      :misprinted => "a,0.45,(O.10)\n"
      :short => "a,0.45\n"
    })

    if line == :sound { sound.push(at + 3) }
    if line is :misprinted | :short { unreadable.push(at + 3) }
  }

  reading = read(text, Settings {}) catch e {
    expect e.problems.map(problem => problem.line) == unreadable
    return
  }

  expect unreadable.is_empty() and reading.entries.map(placed => placed.line) == sound
}

test "a blank line may come before a header that has tabs" {
  expect figures_of("\nestimate\tse\n0.45\t0.10\n") == "0.45 0.10"
}

test "the header decides the separator, whatever blank rows come before it" {
  (separator, ending) = (each(",", "\t"), each("\n", "\r\n"))
  blank = each("", " ", "\t", "\u{a0}", separator)
  lines = [blank, blank, "estimate{separator}se", "0.45{separator}0.10"]
  expect figures_of("{each("", "\u{feff}")}{lines.join(ending)}") == "0.45 0.10"
}

test "a cell with a line break and a separator is refused under the line where it opens" {
  (separator, ending) = (each(",", "\t"), each("\n", "\r\n"))
  cell = each("{separator}1{ending}b", "{ending}{separator}", "a\r{separator}b")
  rows = ["estimate;table;term", "x;;", "1;\"a", "b\";\"{cell}\"", "y;;"]
  expect problems_in(rows.join(ending).replace(";", separator)) == [
    "line 2: the estimate \"x\" isn't a number",
    "line 4: a quoted cell has both a line break and a separator: is its quote a ditto mark?",
  ]
}

test "a cell with a line break may have the separator that the file doesn't use" {
  expect figures_of(each("term\testimate\n\"a,\nb\"\t1\n", "term,estimate\n\"a\t\nb\",1\n")) == "1"
}
