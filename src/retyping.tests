// These tests print drawn entries as a paper would, and hold what's read to the entries themselves.
import random
import ./grid
import ./helpers { Cells, careless_table, usual }
import ./papers { Format, as_table, printed_row }
import ./report
import ./sheet

// A point stands for a figure that's missing.
fn shown(figure: Str) -> Text {
  if figure.is_empty() { "." } else { figure }
}

fn cell_under(name: Str, entry: Cells) -> Text {
  match name {
    "se" => "({shown(entry["standard error"])})"
    "t" => "[{shown(entry["ratio"])}]"
    "abs_ratio" => "({shown(entry["absolute ratio"])})"
    "ci" => "[{shown(entry["lower limit"])}, {shown(entry["upper limit"])}]"
    else => if entry["stars"] == "?" { "[0.04]**" } else { "[0.04]" }
  }
}

// A paper, and the same entries typed a row each. `places` has each typed row's line and column.
data Paper {
  format: Format,
  names: List<Text>,
  lines: List<Text> = [],
  typed: List<Text> = [],
  places: List<(Int, Int)> = [],
}

// Prints a block at the end of a table's lines, and types its entries.
fn Paper.add_block(edit self, edit lines: List<Text>, table: Int, term: Str, entries: [Cells?]) {
  line = @lines.size + lines.size + 2
  var top: List<Text> = [term]
  for at, entry in entries {
    top.push(
      if entry is some(cells) { cells["estimate"] + cells["stars"].trim_suffix("?") } else { "--" }
    )
    if entry is some(cells) {
      figures = helpers.field_labels.map(label => cells[label]).join(",")
      @typed.push("{table},{at + 1},{term},{figures}")
      @places.push((line, at + 1))
    }
  }

  lines.push(printed_row(@format, top))
  for name in copy @names {
    under = entries.map(entry => if entry is some(cells) { cell_under(name, cells) } else { "" })
    lines.push(printed_row(@format, [Text("")] + under))
  }
}

// Each table has two terms and two models, and its pairs of careless entries run down or across.
fn draw_paper(edit rng: random.Rng, format: Format) -> Paper {
  var paper = Paper { format, names: ["se", "t", "abs_ratio", "ci", "skip"] }
  rng.shuffle(edit paper.names)
  for table in 0..if format == :latex { 2 } else { 1 } {
    var drawn = careless_table(edit rng) + careless_table(edit rng)
    if rng.chance(0.5) { drawn.swap(1, 2) }
    if rng.chance(0.3) { drawn[rng.below(4)]["stars"] = "?" }
    entries = drawn.map(cells => if cells["estimate"].is_empty() { none } else { some(cells) })
    var lines = List<Text>()
    for pair in entries.chunks(2) {
      if pair.all(entry => entry is none) { continue }
      paper.add_block(edit lines, table, ["a", "b", "c", ""][rng.below(4)], pair)
    }

    paper.lines.append(as_table(lines, format))
  }

  paper
}

// Returns the report on the typed rows, with each one renamed for its place in the paper.
fn Paper.typed_report(self) -> Text {
  // The blank lines keep a typed row's number apart from any in the paper.
  header = "\n".repeat(998) + "table,model,term,estimate,se,t,lower,upper,abs_ratio,stars\n"
  reading = sheet.read(header + @typed.join("\n"), usual)
  var text =
    report.check(reading, shows_ranges: true).text().replace("this line and", "this entry and")
  for at, placed in reading.entries {
    (line, column) = @places[at]
    :typed(table, model) = placed.origin else panic("it was typed")
    text = text
      .replace("Line {placed.line}, {table}, {model}", "Line {line}, column {column}")
      .replace("line {placed.line}", "line {line}, column {column}")
  }

  text
}

test "a grid gets the same report as its entries do when they're typed a row each" {
  set_time_limit(120s)
  var rng = random.new(1), reports = ""
  for turn in 0..30 {
    paper = draw_paper(edit rng, Format.all[turn % 3])
    found = grid.read(paper.lines.join("\n"), grid.read_layout(paper.names.join(",")), usual)
    text = report.check(found, shows_ranges: true).text()
    expect text == paper.typed_report()
    reports.add(text)
  }

  expect reports.contains("have swapped") and reports.contains("a column has shifted")
}
