// The rows of a table as a paper prints it, with the models across, and the blocks that they form.
import big { Integer }
import csv
import unicode
import ./cells { between }
import ./figure { Figure }
import ./marks
import ./reading { Problem, Unreadable }
import ./separated

// `cells` has the models' cells that aren't empty, by column. The first model is column 1.
pub data PrintedRow {
  line: Int,
  term: Text,
  column_count: Int,
  cells: Map<Int, PrintedCell>,
  is_latex: Bool = false,
}

// Only LaTeX has commands. An unknown one is left in the text, and may print anything.
pub data PrintedCell { text: Text, has_unknown_command: Bool = false }

// Reads a file whose cells are between tabs or commas.
pub fn read_separated(text: Str) -> List<PrintedRow> {
  separator: csv.Separator = if text.has('\t') { '\t' } else { ',' }
  var reader = csv.reader(text, separator)
  var rows = List<PrintedRow>()
  {
    while separated.next_row(edit reader, separator) is some(cells) {
      var row = PrintedRow {
        line: reader.line,
        term: cells[0],
        column_count: cells.size - 1,
        cells: Map(),
      }

      for column in 1..cells.size { row.fill(column, PrintedCell { text: cells[column] }) }
      rows.push(row)
    }
  } catch Problem(problem) {
    fail Unreadable { problems: [problem] }
  }

  rows
}

// A cell of only dashes stays empty.
pub fn PrintedRow.fill(edit self, column: Int, take cell: PrintedCell) {
  if not cell.text.char_list().all(c => c is '-' | '\u{2010}'..='\u{2015}' | '\u{2212}') {
    @cells[column] = cell
  }
}

// A block is a row of estimates, and then the bracketed rows under it. `strays` are the rows that
// may hold a figure, but are in no block.
pub data Arrangement { blocks: List<List<PrintedRow>>, strays: List<PrintedRow> }

spec fn Arrangement.has(self, row: PrintedRow) -> Bool {
  @strays.has(row) or any block in @blocks { block.has(row) }
}

pub fn arrange(table: [PrintedRow]) -> Arrangement {
  // No row that may hold a figure is lost.
  claim every row in table {
    row.role() is :blank | :first_numbers or not row.may_hold_figure() or result.has(row)
  }

  // No block takes a later panel's model numbers for figures.
  claim every block in result.blocks {
    every row in block { row.role() != :later_numbers }
  }

  rows =
    table.map(row => Classified { row, role: row.role() }).filter(one => not one.role.is_ignored)
  var blocks = List<List<PrintedRow>>(), strays = List<PrintedRow>(), start = 0
  while start < rows.size {
    invariant every one in rows[..start] {
      not one.row.may_hold_figure()
        or strays.has(one.row)
        or any block in blocks { block.has(one.row) }
    }

    var end = start + 1
    while end < rows.size and rows[end].role.continues_block {
      invariant every one in rows[start + 1..end] { one.role != :later_numbers }

      end += 1
    }

    run = rows[start..end].map(one => copy one.row)
    if run.size > 1 and rows[start].role.may_begin_block and run[0].has_number() {
      blocks.push(run)
    } else {
      strays.append(run.filter(row => row.may_hold_figure()))
    }

    start = end
  }

  Arrangement { blocks, strays }
}

// What a row is to the blocks around it. A later panel's model numbers, such as (3), (4), could be
// errors instead, so they're listed and not ignored. But as figures they could accuse an author, so
// they're in no block: they end the one above, and aren't estimates for the rows below.
table Role      | is_ignored: Bool | may_begin_block: Bool | continues_block: Bool {
  blank         | true             | false                 | false
  first_numbers | true             | false                 | false
  later_numbers | false            | false                 | false
  bracketed     | false            | false                 | true
  other         | false            | true                  | false
}

data Classified { row: read PrintedRow, role: Role }

fn PrintedRow.role(self) -> Role {
  if not @term.is_empty() { return :other }
  if @cells.is_empty() { return :blank }
  if @numbering() is some(role) { return role }
  is_bracketed = @cells.any((_, cell) => cell.text.starts_with("(") or cell.text.starts_with("["))
  if is_bracketed { :bracketed } else { :other }
}

// The models' numbers count up by one. The first panel's are dropped without a word, so they have
// to be exactly (1), (2) and so on. A later panel's may be spelled in any way, but it takes two.
fn PrintedRow.numbering(self) -> Role? {
  texts = @cells.map((_, cell) => cell.text[..])
  first = try whole_number_in(try texts.first())
  is_from_one = texts[0] == "(1)"
  for at, text in texts {
    is_next = if is_from_one {
      text == "({at + 1})"
    } else {
      whole_number_in(text) == first.add_int(at)
    }

    if not is_next { return none }
  }

  if is_from_one { return :first_numbers }
  if texts.size >= 2 and first.compare(Integer.from_int(2)) >= 0 { :later_numbers } else { none }
}

// Returns none unless the cell is a whole number in round brackets.
fn whole_number_in(cell: Str) -> Integer? {
  inside = unicode.trim(try between(cell, "(", ")"))
  if not inside.bytes.all(c => c.is_digit() or c == ',') { return none }
  Figure.parse(inside)?.units
}

fn PrintedRow.has_number(self) -> Bool {
  @cells.any((_, cell) => Figure.parse(marks.without_mark(cell.text)) is not none)
}

// A row that was pasted with other separators has all its figures in its term.
fn PrintedRow.may_hold_figure(self) -> Bool {
  if @cells.is_empty() { return not @is_latex and has_digit(@term) }
  @cells.any((_, cell) => has_digit(cell.text))
}

// Any script's digits count, though only 0 to 9 make a number.
pub fn has_digit(text: Str) -> Bool { text.chars.any(c => unicode.is_digit(c)) }
