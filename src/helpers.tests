import random
import ./cutoffs { Settings }
import ./entry { Entry }
import ./figure { Figure }
import ./range { End, Range }
import ./reading { Reading, Unreadable }
import ./sheet

pub const usual = Settings {
  stars: "* p<0.1, ** p<0.05, *** p<0.01",
  confidence: "95%",
  freedom: "normal",
}

// Reads lines of estimate,se,ratio,lower,upper.
pub fn read_typed(lines: Str, settings: Settings = usual) -> Reading {
  sheet.read("estimate,se,ratio,lower,upper\n{lines}", settings)
}

pub fn entry_of(line: Str, settings: Settings = usual) -> Entry {
  read_typed(line, settings).entries[0].entry
}

// Returns the problems that a file is refused with, in main's words. It's empty if there are none.
pub fn refusal<T>(read: fn() -> T fails Unreadable) -> List<Text> {
  _ = read() catch e { return e.problems.map(problem => problem.text()) }
  []
}

type Hundredths = Int where -12 <= it <= 40

// An entry of small figures, which are as likely to clash as not.
pub data Sample { cells: [Hundredths?; 5], is_coarse: [Bool; 5], stars: StarCount, is_rough: Bool }
  where cells.any(cell => cell is not none)

pub type StarCount = Int where 0 <= it <= 3

fn Sample.line(self) -> Text {
  figures = List.filled_by(5, at => match @cells[at] {
    some(n) if at == 2 => "{n}e-1"
    some(n) => if @is_coarse[at] { "{n / 10}e-1" } else { "{n}e-2" }
    none => ""
  })

  "{figures.join(",")},{"*".repeat(@stars)}"
}

fn Sample.settings(self) -> Settings {
  if @is_rough { Settings { ..usual, freedom: "3+" } } else { usual }
}

// They all get the first one's cutoffs.
pub fn read_samples(samples: [Sample]) -> Reading {
  lines = samples.map(sample => sample.line()).join("\n")
  sheet.read("estimate,se,ratio,lower,upper,stars\n{lines}", samples[0].settings())
}

pub fn Sample.entry(self) -> Entry { read_samples([self]).entries[0].entry }

// A row of a file, under the names that the report gives its cells.
pub type Cells = Map<Text, Text>

pub const field_labels: List<Text> = [
  "estimate", "standard error", "ratio", "lower limit", "upper limit", "absolute ratio", "stars",
]

pub fn cells(estimate: Str, error: Str, ratio: Str, stars: Str) -> Cells {
  var row = Map.of(field_labels, label => (label, Text("")))
  (row["estimate"], row["standard error"]) = (estimate, error)
  (row["ratio"], row["stars"]) = (ratio, stars)
  row["star cutoffs"] = "* p<0.1; ** p<0.05; *** p<0.01"
  (row["confidence"], row["df"]) = ("95%", "normal")
  row
}

pub fn read_cells(table: [Cells]) -> Reading {
  lines = table.map(row => row.values().join(",")).join("\n")
  header = "estimate,se,ratio,lower,upper,abs_ratio,stars,star_cutoffs,confidence,df"
  sheet.read("{header}\n{lines}", Settings {})
}

// Two rows, which have most likely been spoiled in some way that an author might spoil them.
pub fn careless_table(edit rng: random.Rng) -> List<Cells> {
  is_printed = List.filled_by(6, at => rng.chance(if at == 5 { 0.15 } else { 0.65 }) or at == 0)
  var table = List.filled_by(2, _ => careless_row(edit rng, is_printed))
  label = field_labels[rng.below(field_labels.size)]
  (first, second) = (copy table[0][label], copy table[1][label])
  if rng.chance(0.4) { table[0][label] = second }
  if rng.chance(0.4) and not first.is_empty() { table[1][label] = first }
  table
}

fn careless_row(edit rng: random.Rng, is_printed: [Bool]) -> Cells {
  error = [0.0003, 0.004, 0.1, 0.7][rng.below(4)] * (1.0 + rng.float())
  ratio = [0.1, 1.7, 1.98, 2.6, 8.0][rng.below(5)] * (1.0 + rng.normal() / 50.0)
  estimate = error * ratio * if rng.chance(0.5) { 1.0 } else { -1.0 }
  margin = error * [1.96, 1.96, 1.96, 1.96, 1.96, 1.645, 2.06][rng.below(7)]
  values = [estimate, error, estimate / error, estimate - margin, estimate + margin, ratio]

  var row = cells("", "", "", "*".repeat([1.645, 1.96, 2.576].count(cutoff => ratio > cutoff)))
  if rng.chance(0.15) { row["df"] = "25" }
  if rng.chance(0.15) {
    row["star cutoffs"] = "* t>1.645; ** t>1.96; *** t>2.576"
    (row["confidence"], row["df"]) = ("1.96se", "")
  }

  habit = rng.below(6)
  for at, value in values {
    if is_printed[at] {
      row[field_labels[at]] = rounded(value, rng.between(2, 4), habit)
    }
  }

  (label, other) = (field_labels[rng.below(5)], field_labels[rng.below(5)])
  text = copy row[label]
  if text.is_empty() { return row }
  match rng.below(12) {
    0 => row[label] = if text.starts_with("-") { text[1..] } else { "-{text}" }
    1 => row[label] = ((text.to_float() else panic("it's a number")) * 10.0).to_fixed(3)
    2 => row[label] = "{text}00"
    3 => row[label] =
      "{text[..text.size - 2]}{text[text.size - 1..]}{text[text.size - 2..text.size - 1]}"
    4 | 5 => (row[label], row[other]) = (copy row[other], text)
    6 => row["stars"] = "*".repeat(rng.below(4))
    7 => (row["standard error"], row["ratio"]) = (copy row["ratio"], copy row["standard error"])
    else => {}
  }

  row
}

// With habit 0 the author cuts digits off, and with habit 1 rounds twice.
fn rounded(value: F64, places: Int, habit: Int) -> Text {
  scale = F64(10).powi(places)
  size = match habit {
    0 => (value.abs() * scale).floor()
    1 => ((value.abs() * scale * 10.0).round() / 10.0).round()
    else => (value.abs() * scale).round()
  }

  "{if value < 0.0 { "-" } else { "" }}{(size / scale).to_fixed(places)}"
}

// Reads the ranges at the end of one of the report's lines, after the words that lead up to them.
pub fn ranges_on(line: Str, lead: Str) -> List<Range> {
  words = line.cut_text(lead).1 else panic("\"{line}\" shows no range")
  bare = words.trim_prefix("an absolute ratio of ").trim_prefix("a margin of ")
  bare.trim_suffix(" standard errors").split_text(" or ").map(one => range_in(one))
}

// Reads a range back from the words that the report uses.
pub fn range_in(words: Str) -> Range {
  match words.split(' ').list() {
    ["anything"] => Range {}
    ["exactly", value] => Range { low: end_at(value), high: end_at(value) }
    [low, "to", high] => Range { low: end_at(low), high: end_at(high) }
    ["at", "least", low] => Range { low: end_at(low) }
    ["more", "than", low] => Range { low: end_at(low, is_open: true) }
    ["at", "most", high] => Range { high: end_at(high) }
    ["less", "than", high] => Range { high: end_at(high, is_open: true) }
    else => {
      (low, some(high)) = words.cut_text(" and ") else panic("\"{words}\" isn't a range")
      Range { low: range_in(low).low, high: range_in(high).high }
    }
  }
}

fn end_at(text: Str, is_open: Bool = false) -> End {
  End { value: (Figure.parse(text) else panic("\"{text}\" isn't a number")).value(), is_open }
}
