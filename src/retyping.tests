// These tests print drawn entries as a paper would, and hold what's read to the entries themselves.
import random
import unicode
import ./cutoffs { Settings }
import ./grid
import ./helpers { Cells, careless_table, usual }
import ./reading { Reading, Unreadable }
import ./report
import ./sheet

type Format = commas | tabs | latex

// Prints a row on one line. In LaTeX, its figures are in math mode, with their stars raised.
fn printed_row(format: Format, cells: [Text]) -> Text {
  match format {
    :commas => cells.map(cell => "\"{cell}\"").join(",")
    :tabs => cells.join("\t")
    :latex => {
      figures = cells[1..].map(cell => {
        stars = "*".repeat(cell.count("*"))
        if cell.is_empty() { "" } else { "${cell.trim_suffix(stars)}^\{{stars}}$" }
      })

      ([cells[0]] + figures).join(" & ") + ` \\`
    }
  }
}

fn cell_under(name: Str, entry: Cells) -> Text {
  figure = entry.map((label, text) => (label, if text.is_empty() { Text(".") } else { text }))
  shown = Map.of_pairs(figure)
  match name {
    "se" => "({shown["standard error"]})"
    "t" => "[{shown["ratio"]}]"
    "abs_ratio" => "({shown["absolute ratio"]})"
    "ci" => "[{shown["lower limit"]}, {shown["upper limit"]}]"
    else => if entry["stars"] == "?" { "[0.04]**" } else { "[0.04]" }
  }
}

// A paper, and the same entries typed a row each. `places` has each typed row's line and column.
data Paper {
  format: Format,
  names: List<Text>,
  lines: List<Text> = [],
  typed: List<Text> = [],
  places: List<(Int, Int)> = [],
}

fn Paper.add_block(edit self, table: Int, term: Str, entries: [Cells?]) {
  var top: List<Text> = [term]
  for at, entry in entries {
    top.push(
      if entry is some(cells) { cells["estimate"] + cells["stars"].trim_suffix("?") } else { "--" }
    )
    if entry is some(cells) {
      figures = helpers.field_labels.map(label => cells[label]).join(",")
      @typed.push("{table},{at + 1},{term},{figures}")
      @places.push((@lines.size + 1, at + 1))
    }
  }

  @lines.push(printed_row(@format, top))
  for name in copy @names {
    under = entries.map(entry => if entry is some(cells) { cell_under(name, cells) } else { "" })
    @lines.push(printed_row(@format, [Text("")] + under))
  }
}

// Each table has two terms and two models, and its pairs of careless entries run down or across.
fn draw_paper(edit rng: random.Rng, format: Format) -> Paper {
  var paper = Paper { format, names: ["se", "t", "abs_ratio", "ci", "skip"] }
  rng.shuffle(edit paper.names)
  for table in 0..if format == :latex { 2 } else { 1 } {
    if format == :latex { paper.lines.push(`\begin{tabular}{lcc}`) }
    var drawn = careless_table(edit rng) + careless_table(edit rng)
    if rng.chance(0.5) { drawn.swap(1, 2) }
    if rng.chance(0.3) { drawn[rng.below(4)]["stars"] = "?" }
    entries = drawn.map(cells => if cells["estimate"].is_empty() { none } else { some(cells) })
    for pair in entries.chunks(2) {
      if pair.all(entry => entry is none) { continue }
      paper.add_block(table, ["a", "b", "c", ""][rng.below(4)], pair)
    }

    if format == :latex { paper.lines.push(`\end{tabular}`) }
  }

  paper
}

// Returns the report on the typed rows, with each one renamed for its place in the paper.
fn Paper.typed_report(self) -> Text {
  // The blank lines keep a typed row's number apart from any in the paper.
  header = "\n".repeat(998) + "table,model,term,estimate,se,t,lower,upper,abs_ratio,stars\n"
  reading = sheet.read(header + @typed.join("\n"), usual)
  var text =
    report.check(reading, shows_ranges: true).text().replace("this line and", "this entry and")
  for at, placed in reading.entries {
    (line, column) = @places[at]
    :typed(table, model) = placed.origin else panic("it was typed")
    text = text
      .replace("Line {placed.line}, {table}, {model}", "Line {line}, column {column}")
      .replace("line {placed.line}", "line {line}, column {column}")
  }

  text
}

test "a grid gets the same report as its entries do when they're typed a row each" {
  set_time_limit(120s)
  var rng = random.new(1), reports = ""
  for turn in 0..30 {
    paper = draw_paper(edit rng, Format.all[turn % 3])
    found = grid.read(paper.lines.join("\n"), grid.read_layout(paper.names.join(",")), usual)
    text = report.check(found, shows_ranges: true).text()
    expect text == paper.typed_report()
    reports.add(text)
  }

  expect reports.contains("have swapped") and reports.contains("a column has shifted")
}

type Shape = empty | dashes | estimate | error | square | word | misprint

data Drawn { has_term: Bool, cells: [Shape; 2], is_short: Bool }

// A figure's digits give its line and its column.
fn cell_at(shape: Shape, line: Int, column: Int) -> Text {
  figure = "{line}.{column}0"
  match shape {
    :empty => ""
    :dashes => "--"
    :estimate => figure
    :error => "({figure})"
    :square => "[{figure}]"
    :word => "Yes"
    :misprint => "{figure}O"
  }
}

// Puts the rows between two sound blocks, and returns whether the grid was accepted.
fn accounts_for(middle: [Drawn], format: Format) -> Bool {
  sound: List<Drawn> = [
    Drawn { has_term: true, cells: [:estimate, :estimate], is_short: false },
    Drawn { has_term: false, cells: [:error, :error], is_short: false },
  ]
  var lines: List<Text> = [if format == :latex { `\begin{tabular}{lcc}` } else { "" }]
  var figures = List<(Int, Int)>()
  for row in sound + middle + sound {
    line = lines.size + 1
    var cells: List<Text> = [if row.has_term { "x" } else { "" }]
    for at, shape in row.cells[..2 - Int(row.is_short)] {
      cells.push(cell_at(shape, line, at + 1))
      if shape is not :empty | :dashes | :word { figures.push((line, at + 1)) }
    }

    lines.push(printed_row(format, cells))
  }

  if format == :latex { lines.push(`\end{tabular}`) }
  found = grid.read(lines.join("\n"), grid.read_layout("se"), usual) catch _ { return false }
  for (line, column) in figures {
    readers = found.entries.filter(
      placed => placed.entry.figures.any((_, figure) => figure.text == "{line}.{column}0")
    )
    is_listed = found.unchecked.any(row => row.line == line)
    expect readers.map(placed => placed.origin.column())
      == if is_listed { [] } else { [some(column)] }
  }

  true
}

test "every figure is in its own column's entry, or listed, or else the grid is refused" (
  middle: [Drawn?; 4],
  format: Format,
) {
  expect accounts_for([], format)
  _ = accounts_for(middle.filter_map(row => row), format)
}

// Reads lines that were printed in this format. The first is line 2 of the file.
fn read_lines(lines: [Text], format: Format, names: Str = "se") -> Reading {
  (top, bottom) = if format == :latex {
    (`\begin{tabular}{lccc}`, `\end{tabular}`)
  } else {
    ("", "")
  }

  grid.read("{top}\n{lines.join("\n")}\n{bottom}", grid.read_layout(names), usual)
}

// A numbering leaves the model at `gap` without a number, if there is one.
type Piece = block | observations | years | blank | heading | numbering(first: First, gap: Gap)
type First = u64 where it >= 1
type Gap = Int where 0 <= it <= 3

test "however the panels number their models, the entries are just the paper's own" (
  pieces: List<Piece>,
  format: Format,
) {
  var rows = List<List<Text>>(), entry_lines = List<Int>(), listed = List<Int>()
  for piece in pieces + [Piece.block] {
    line = rows.size + 2
    match piece {
      :block => {
        rows.append([["x", "0.5***", "", ""], ["", "(0.1)", "", ""]])
        entry_lines.push(line)
      }
      :observations => rows.push(["N", "526", "526", "526"])
      :years => rows.push(["", "1990", "2000", "2010"])
      :blank => rows.push(["", "", "", ""])
      :heading => rows.push(["Panel B", "", "", ""])
      :numbering(first, gap) => {
        var cells = List.filled_by(if gap < 3 { 2 } else { 3 }, at => "({i128(first) + i128(at)})")
        if gap < 3 { cells.insert(gap, "--") }
        rows.push([Text("")] + cells)
      }
    }

    if piece is not :block | :blank | :heading | :numbering(1, _) { listed.push(line) }
  }

  found = read_lines(rows.map(cells => printed_row(format, cells)), format)
  expect found.entries.map(placed => placed.line) == entry_lines
  expect found.unchecked.map(row => row.line) == listed
}

test "whole numbers are errors, unless they could be the models' numbers" {
  errors = [each(0..6), each(0..6), each(0..6)].filter(error => error < 5)
  if errors.is_empty() { return }
  top = "x{",9".repeat(errors.size)}"
  under = errors.map(error => ",({error})").join("")
  found = read_lines([top, under, "y,0.5", ",(0.1)"], :commas)
  numberings: List<List<Int>> = [[1], [1, 2], [1, 2, 3], [2, 3], [2, 3, 4], [3, 4]]
  expect found.entries.count(placed => placed.term == "x")
    == if numberings.has(errors) { 0 } else { errors.size }
}

// Draws any command. Its q keeps it from being one that's known, or beginning like one.
data Command { letters: List<Letter>, setting: Setting }
type Letter = u8 where it.is_letter()
type Setting = bare | raised | in_sym | with_argument | in_multicolumn

fn Command.after(self, p_value: Str) -> Text {
  name = `\q` + @letters.map(letter => "{Char(letter)}").join("")
  match @setting {
    :bare => p_value + name
    :raised => "{p_value}$^\{{name}}$"
    :in_sym => "{p_value}\\sym\{{name}}"
    :with_argument => "{p_value}{name}\{a}"
    :in_multicolumn => "\\multicolumn\{1}\{c}\{{p_value}{name}}"
  }
}

// None of these has a mark or an unknown command.
table PValue | text: Str {
  plain      | "[0.07]"
  in_math    | `[\(<\)0.1]$^{}$`
  empty_sym  | `[0.07]\sym{}`
  percent    | `[7\%]`
  dollars    | `[\$US5, \$US7]`
  two_lines  | `[0.07]{\\ns}`
  one_dollar | `[\$5]`
}

// Returns the marks of two entries side by side, with none for unknown stars. Only the first has
// `own_mark`, and `skipped` in one of its two skip cells.
fn marks_with(skipped: Str, own_mark: Str, format: Format) -> List<Text?> {
  rows: List<List<Text>> = [
    ["a", "0.18{own_mark}", "0.18"],
    ["", "[0.5]", "[0.5]"],
    ["", "(0.10)", "(0.10)"],
    ["", skipped, "[0.5]"],
  ]
  lines = rows.map(cells => if format == :latex {
    cells.join("&") + `\\`
  } else {
    printed_row(format, cells)
  })

  read_lines(lines, format, "skip,se,skip").entries
    .map(placed => placed.entry.stars.map(stars => Text(stars.mark() else "")))
}

test "in LaTeX, any unknown command in a skip cell stands in for a mark that's missing" (
  p_value: PValue,
  command: Command?,
  has_own_mark: Bool,
  format: Format,
) {
  own_mark = Text(if has_own_mark { "*" } else { "" })
  skipped = if command is some(drawn) { drawn.after(p_value.text) } else { Text(p_value.text) }
  may_be_marked = format == :latex and command is not none and not has_own_mark
  expect marks_with(skipped, own_mark, format) == [if may_be_marked { none } else { own_mark }, ""]
}

test "no known mark is lost from a skip cell, whatever else is in it" {
  mark = each(`*`, `$^\ast$`, `\sym{\dag}`, `$^{\dagger}$`, `\(^\ddagger\)`, `\ddag`)
  expect marks_with(each(PValue.all).text + mark, "", :latex) == [none, ""]
}

type Label = word | ditto | two_lines | with_separator

table label_text(label: Label, separator: Str) -> Text {
  :word           | _ => "a"
  :ditto          | _ => "\""
  :two_lines      | _ => "\"a\nb\""
  :with_separator | _ => "\"a{separator}b\""
}

test "whatever quotes the labels have, each row is read or listed, or else the file is refused" (
  labels: List<[Label; 2]>,
  is_grid: Bool,
  has_tabs: Bool,
) {
  separator = if has_tabs { "\t" } else { "," }
  top = if is_grid { "x,0.5\n,(0.1)\n" } else { "table,term,estimate\nT,x,0.5\n" }
  var text = top.replace(",", separator), lines: List<Int> = [if is_grid { 1 } else { 2 }]
  for pair in labels {
    lines.push(text.count("\n") + 1)
    for label in pair { text.add(label_text(label, separator) + separator) }
    text.add("0.5\n")
  }

  found = (if is_grid {
    grid.read(text, grid.read_layout("se"), usual)
  } else {
    sheet.read(text, usual)
  }) catch Unreadable(_) {
    expect labels.any(pair => pair.has(:ditto))
    return
  }

  expect found.entries.map(placed => placed.line) + found.unchecked.map(row => row.line) == lines
}

// Returns all of Unicode's decimal digits.
fn every_digit() -> List<Char> {
  ends = unicode.category_ranges("Nd") else panic("that's their category")
  var digits = List<Char>()
  for pair in ends.chunks(2) {
    for code in pair[0]..=pair[1] { digits.push(Char.of(u32(code)) else panic("it's assigned")) }
  }

  digits
}

// A row was pasted with this between its cells, so that they all became its term.
table Paste  | between: Str {
  commas     | ","
  spaces     | "  "
  semicolons | ";"
}

test "a figure in any digits is listed, whichever cell it was pasted into" {
  (format, paste) = (each(Format.all), each([none] + Paste.all.map(paste => some(paste))))
  sound = [printed_row(format, ["a", "0.5"]), printed_row(format, ["", "(0.1)"])]
  var lines = List<Text>(), listed = List<Int>()

  // The last four are no decimal digits.
  digits = every_digit()
  for at, digit in digits + ['x', '²', '①', '½'] {
    var cells: List<Text> = ["b", "({digit})"]
    if paste is some(pasted) {
      cells = [cells.join(pasted.between)] + List.filled(at % 3, Text(""))
    }

    if at < digits.size and (paste is none or format != :latex) { listed.push(lines.size + 2) }
    lines.push(printed_row(format, cells))
  }

  found = read_lines(lines + sound, format)
  expect found.entries.size == 1 and found.unchecked.map(row => row.line) == listed
}

test "a row outside the tabulars is listed, whatever its digits" {
  outside = every_digit().map(digit => "b & {digit}\n")
  text = outside.join("") + `\begin{tabular}{lc} a & 0.5 \\ & (0.1) \end{tabular}`
  expect grid.read(text, grid.read_layout("se"), usual).unchecked.map(row => row.line)
    == List.filled_by(outside.size, at => at + 1)
}

// Returns the message, or none if the entry is accepted.
fn complaint(settings: Settings, is_grid: Bool) -> Text? {
  {
    if is_grid {
      _ = grid.read("a,0.5*\n,[0.1; 0.9]", grid.read_layout("ci"), settings)
    } else {
      _ = sheet.read("estimate,lower,upper\n0.5*,0.1,0.9", settings)
    }
  } catch Unreadable(e) {
    return e.problems[0].message
  }

  none
}

test "whichever cutoff is missing, a grid is told of its option, and a typed row of its column too" {
  settings = Settings {
    stars: each("", "* p<0.1", "* t>1.645"),
    confidence: each("", "95%", "1.96se"),
    freedom: each("", "normal"),
  }

  has_level = settings.stars == "* p<0.1" or settings.confidence == "95%"
  (option, column) = if has_level and settings.freedom.is_empty() {
    ("--df", "df")
  } else if settings.confidence.is_empty() {
    ("--confidence", "confidence")
  } else if settings.stars.is_empty() {
    ("--stars", "star_cutoffs")
  } else {
    expect complaint(settings, is_grid: each(true, false)) is none
    return
  }

  typed = complaint(settings, is_grid: false) else panic("a cutoff is missing")
  expect typed.contains(": give {option} or a {column} column, such as ")
  expect complaint(settings, is_grid: true) == typed.replace(" or a {column} column", "")
}

// Changes one byte of a valid file, or cuts the file short there.
test "a damaged grid is refused or read, and never causes a panic" (position: u16, byte: u8?) {
  var input = copy each(
    "a,\"1,234.5**\",--\n,\"[1,000.1; 1,400]\",\n,[0.04]†,\nN,12,12\n",
    `1 & \begin{tabular}[t]{lc}\cmidrule[1pt](lr){1-2} é & \multicolumn{2}{c}{$-$0.4\sym{*}} \\[1em]`
      + ` & \([-1, 0]\) & \\ & [0.04] & \end{tabular}%`,
  ).bytes
  at = Int(position) % input.size
  if byte is some(other) { input[at] = other } else { input.truncate(at) }
  found = grid.read(input.utf8_lossy(), grid.read_layout("ci,skip"), usual) catch Unreadable(e) {
    expect not e.problems.is_empty()
    return
  }

  expect not found.entries.is_empty()
}
