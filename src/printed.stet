// The rows of a table as a paper prints it, with the models across, and the blocks that they form.
import big { Integer }
import csv
import unicode
import ./cells { between }
import ./figure { Figure }
import ./marks
import ./reading { Problem, Unreadable }
import ./separated

// `cells` has the models' cells that aren't empty, by column. The first model is column 1.
pub data PrintedRow {
  line: Int,
  term: Text,
  column_count: Int,
  cells: Map<Int, PrintedCell>,
  is_latex: Bool = false,
}

// Only LaTeX has commands. An unknown one is left in the text, and may print anything.
pub data PrintedCell { text: Text, has_unknown_command: Bool = false }

// Reads a file whose cells are between tabs or commas.
pub fn read_separated(text: Str) -> List<PrintedRow> {
  separator: csv.Separator = if text.has('\t') { '\t' } else { ',' }
  var reader = csv.reader(text, separator)
  var rows = List<PrintedRow>()
  {
    while separated.next_row(edit reader, separator) is some(cells) {
      var row = PrintedRow {
        line: reader.line,
        term: cells[0],
        column_count: cells.size - 1,
        cells: Map(),
      }

      for column in 1..cells.size { row.fill(column, PrintedCell { text: cells[column] }) }
      rows.push(row)
    }
  } catch Problem(problem) {
    fail Unreadable { problems: [problem] }
  }

  rows
}

// A cell of only dashes stays empty.
pub fn PrintedRow.fill(edit self, column: Int, take cell: PrintedCell) {
  if not cell.text.char_list().all(c => c is '-' | '\u{2010}'..='\u{2015}' | '\u{2212}') {
    @cells[column] = cell
  }
}

// A block is a row of estimates, and then the bracketed rows under it. `strays` are the rows that
// may hold a figure, but are in no block.
pub data Arrangement { blocks: List<List<PrintedRow>>, strays: List<PrintedRow> }

spec fn Arrangement.has(self, row: PrintedRow) -> Bool {
  @strays.has(row) or any block in @blocks { block.has(row) }
}

pub fn arrange(table: [PrintedRow]) -> Arrangement {
  // No row that may hold a figure is lost.
  claim every row in table {
    row.is_ignored() or not row.may_hold_figure() or result.has(row)
  }

  // No block takes a later panel's model numbers for figures.
  claim every block in result.blocks {
    every row in block { not row.may_number_models() }
  }

  rows = table.filter(row => not row.is_ignored())
  var blocks = List<List<PrintedRow>>(), strays = List<PrintedRow>(), start = 0
  while start < rows.size {
    invariant every row in rows[..start] {
      not row.may_hold_figure() or strays.has(row) or any block in blocks { block.has(row) }
    }

    var end = start + 1
    while end < rows.size and rows[end].is_bracketed() and not rows[end].may_number_models() {
      invariant every row in rows[start + 1..end] { not row.may_number_models() }

      end += 1
    }

    run = rows[start..end]
    if run.size > 1 and not run[0].is_bracketed() and run[0].has_number() {
      blocks.push(run)
    } else {
      strays.append(run.filter(row => row.may_hold_figure()))
    }

    start = end
  }

  Arrangement { blocks, strays }
}

// Whether it's blank, or only numbers the models from (1).
fn PrintedRow.is_ignored(self) -> Bool {
  @term.is_empty()
    and @cells.map((_, cell) => cell.text) == List.filled_by(@cells.size, at => "({at + 1})")
}

// Whether it counts on as a later panel's models do, as in (3), (4). Errors could do that too.
fn PrintedRow.may_number_models(self) -> Bool {
  claim if result { @is_bracketed() }

  if not @term.is_empty() or @cells.size < 2 { return false }
  cells = @cells.values()
  first = whole_number_in(cells[0].text) else return false
  for at, cell in cells {
    if whole_number_in(cell.text) != first.add_int(at) { return false }
  }

  first.compare(Integer.from_int(2)) >= 0
}

// Returns none unless the cell is a whole number in round brackets.
fn whole_number_in(cell: Str) -> Integer? {
  inside = unicode.trim(try between(cell, "(", ")"))
  if not inside.bytes.all(c => c.is_digit() or c == ',') { return none }
  Figure.parse(inside)?.units
}

fn PrintedRow.is_bracketed(self) -> Bool {
  @term.is_empty()
    and @cells.any((_, cell) => cell.text.starts_with("(") or cell.text.starts_with("["))
}

fn PrintedRow.has_number(self) -> Bool {
  @cells.any((_, cell) => Figure.parse(marks.without_mark(cell.text)) is not none)
}

// A row that was pasted with other separators has all its figures in its term.
fn PrintedRow.may_hold_figure(self) -> Bool {
  if @cells.is_empty() { return not @is_latex and has_digit(@term) }
  @cells.any((_, cell) => has_digit(cell.text))
}

// Any script's digits count, though only 0 to 9 make a number.
pub fn has_digit(text: Str) -> Bool { text.chars.any(c => unicode.is_digit(c)) }
