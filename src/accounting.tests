// These tests account for every figure of a file: it's in an entry, or listed, or else refused.
import unicode
import ./grid
import ./helpers { usual }
import ./papers { Format, printed_row, read_lines }
import ./reading { Unreadable }
import ./sheet

type Shape = empty | dashes | estimate | error | square | word | misprint

data Drawn { has_term: Bool, cells: [Shape; 2], is_short: Bool }

// A figure's digits give its line and its column.
fn cell_at(shape: Shape, line: Int, column: Int) -> Text {
  figure = "{line}.{column}0"
  match shape {
    :empty => ""
    :dashes => "--"
    :estimate => figure
    :error => "({figure})"
    :square => "[{figure}]"
    :word => "Yes"
    :misprint => "{figure}O"
  }
}

// Puts the rows between two sound blocks, and returns whether the grid was accepted.
fn accounts_for(middle: [Drawn], format: Format) -> Bool {
  sound: List<Drawn> = [
    Drawn { has_term: true, cells: [:estimate, :estimate], is_short: false },
    Drawn { has_term: false, cells: [:error, :error], is_short: false },
  ]
  var lines = List<Text>(), figures = List<(Int, Int)>()
  for row in sound + middle + sound {
    line = lines.size + 2
    var cells: List<Text> = [if row.has_term { "x" } else { "" }]
    for at, shape in row.cells[..2 - Int(row.is_short)] {
      cells.push(cell_at(shape, line, at + 1))
      if shape is not :empty | :dashes | :word { figures.push((line, at + 1)) }
    }

    lines.push(printed_row(format, cells))
  }

  found = read_lines(lines, format) catch _ { return false }
  for (line, column) in figures {
    readers = found.entries.filter(
      placed => placed.entry.figures.any((_, figure) => figure.text == "{line}.{column}0")
    )
    is_listed = found.unchecked.any(row => row.line == line)
    expect readers.map(placed => placed.origin.column())
      == if is_listed { [] } else { [some(column)] }
  }

  true
}

test "every figure is in its own column's entry, or listed, or else the grid is refused" (
  middle: [Drawn?; 4],
  format: Format,
) {
  expect accounts_for([], format)
  _ = accounts_for(middle.filter_map(row => row), format)
}

type Label = word | ditto | two_lines | with_separator

table label_text(label: Label, separator: Str) -> Text {
  :word           | _ => "a"
  :ditto          | _ => "\""
  :two_lines      | _ => "\"a\nb\""
  :with_separator | _ => "\"a{separator}b\""
}

test "whatever quotes the labels have, each row is read or listed, or else the file is refused" (
  labels: List<[Label; 2]>,
  is_grid: Bool,
  has_tabs: Bool,
) {
  separator = if has_tabs { "\t" } else { "," }
  top = if is_grid { "x,0.5\n,(0.1)\n" } else { "table,term,estimate\nT,x,0.5\n" }
  var text = top.replace(",", separator), lines: List<Int> = [if is_grid { 1 } else { 2 }]
  for pair in labels {
    lines.push(text.count("\n") + 1)
    for label in pair { text.add(label_text(label, separator) + separator) }
    text.add("0.5\n")
  }

  found = (if is_grid {
    grid.read(text, grid.read_layout("se"), usual)
  } else {
    sheet.read(text, usual)
  }) catch Unreadable(_) {
    expect labels.any(pair => pair.has(:ditto))
    return
  }

  expect found.entries.map(placed => placed.line) + found.unchecked.map(row => row.line) == lines
}

// Returns all of Unicode's decimal digits.
fn every_digit() -> List<Char> {
  ends = unicode.category_ranges("Nd") else panic("that's their category")
  var digits = List<Char>()
  for pair in ends.chunks(2) {
    for code in pair[0]..=pair[1] { digits.push(Char.of(u32(code)) else panic("it's assigned")) }
  }

  digits
}

// A row was pasted with this between its cells, so that they all became its term.
table Paste  | between: Str {
  commas     | ","
  spaces     | "  "
  semicolons | ";"
}

test "a figure in any digits is listed, whichever cell it was pasted into" {
  (format, paste) = (each(Format.all), each([none] + Paste.all.map(paste => some(paste))))
  sound = [printed_row(format, ["a", "0.5"]), printed_row(format, ["", "(0.1)"])]
  var lines = List<Text>(), listed = List<Int>()

  // The last four are no decimal digits.
  digits = every_digit()
  for at, digit in digits + ['x', '²', '①', '½'] {
    var cells: List<Text> = ["b", "({digit})"]
    if paste is some(pasted) {
      cells = [cells.join(pasted.between)] + List.filled(at % 3, Text(""))
    }

    if at < digits.size and (paste is none or format != :latex) { listed.push(lines.size + 2) }
    lines.push(printed_row(format, cells))
  }

  found = read_lines(lines + sound, format)
  expect found.entries.size == 1 and found.unchecked.map(row => row.line) == listed
}

test "a row outside the tabulars is listed, whatever its digits" {
  outside = every_digit().map(digit => "b & {digit}\n")
  text = outside.join("") + `\begin{tabular}{lc} a & 0.5 \\ & (0.1) \end{tabular}`
  expect grid.read(text, grid.read_layout("se"), usual).unchecked.map(row => row.line)
    == List.filled_by(outside.size, at => at + 1)
}
