// Reads an editor's file, which has a header and then a row for each entry.
import csv
import unicode
import ./entry { Column, Entry }
import ./figure { Figure }

pub data Row { line: Int, table_name: Text, model: Text, term: Text, entry: Entry }
pub data Problem { line: Int, message: Text }

// Holds the first problem on each line, so that they can all be mended at once.
pub data Unreadable { problems: List<Problem> }

data BadCell { message: Text }

// What a column of the file holds.
type Field = figure(Column) | table_name | model | term | note

// Names are compared in lower case, without their spaces, points, hyphens and underscores.
table field_named(key: Str) -> Field? {
  "estimate" or "coef" or "coefficient" => :figure(:estimate)
  "se" or "stderr" or "standarderror"   => :figure(:error)
  "ratio" or "t" or "z"                 => :figure(:ratio)
  "absratio" or "|t|" or "|z|"          => :figure(:absolute_ratio)
  "lower"                               => :figure(:lower)
  "upper"                               => :figure(:upper)
  "table"                               => :table_name
  "model"                               => :model
  "term" or "variable"                  => :term
  "note" or "notes"                     => :note
  else                                  => none
}

pub fn read(text: Str) -> List<Row> {
  var reader = csv.reader(text, if text.cut('\n').0.has('\t') { '\t' } else { ',' })
  var header: List<Field>? = none, rows = List<Row>(), problems = List<Problem>()
  loop {
    has_row = reader.next() catch e {
      problems.push(Problem { line: e.line, message: "{e.kind.message()}" })
      break
    }

    if not has_row { break }
    cells = reader.row.map(cell => Text(unicode.trim(cell)))
    if cells.all(cell => cell.is_empty()) { continue }
    {
      if header is some(fields) {
        row = read_row(reader.line, fields, cells)

        // A row with no figures is a heading, such as "Panel A".
        if not row.entry.figures.is_empty() { rows.push(row) }
      } else {
        header = read_header(cells)
      }
    } catch e {
      problems.push(Problem { line: reader.line, message: e.message })
      if header is none { break }
    }
  }

  if problems.is_empty() and rows.is_empty() {
    problems.push(Problem { line: reader.line, message: "the file has no entries" })
  }

  if not problems.is_empty() { fail Unreadable { problems } }
  rows
}

// An unknown name is refused, since a column that was passed over would go unchecked.
fn read_header(names: [Text]) -> List<Field> {
  var fields = List<Field>()
  for name in names {
    key = name.lower_ascii().split_in(ascii_set(" ._-")).join("")
    field = field_named(key)
      else fail BadCell { message: "there's no column called \"{name}\": {known_columns}" }
    if field != :note and fields.has(field) {
      fail BadCell { message: "the column \"{name}\" repeats an earlier one" }
    }

    fields.push(field)
  }

  fields
}

const known_columns = "use table, model, term, estimate, se, ratio, abs_ratio, lower, upper or note"

fn read_row(line: Int, fields: [Field], cells: [Text]) -> Row {
  if cells.size != fields.size {
    fail BadCell {
      message: "this row has {cells.size.with_noun("cell", "cells")}, but the header has {fields.size}",
    }
  }

  var figures = Map<Column, Figure>()
  for column in Column.all {
    written = cell_of(:figure(column), fields, cells)
    if written.is_empty() { continue }
    figures[column] = Figure.parse(without_brackets(written, column))
      else fail BadCell { message: "the {column.label} \"{written}\" isn't a number" }
  }

  Row {
    line,
    table_name: cell_of(:table_name, fields, cells),
    model: cell_of(:model, fields, cells),
    term: cell_of(:term, fields, cells),
    entry: Entry { figures },
  }
}

// A column that the file leaves out is read as empty.
fn cell_of(field: Field, fields: [Field], cells: [Text]) -> Str {
  if fields.find(field) is some(at) { cells[at] } else { "" }
}

// Brackets around an estimate or a limit are left to be refused, since they may mean a minus sign.
fn without_brackets(cell: Str, column: Column) -> Str {
  inside = match column {
    :estimate => none
    :lower => cell.strip_prefix("[")
    :upper => cell.strip_suffix("]")
    :error | :ratio | :absolute_ratio => between(cell, "(", ")") else between(cell, "[", "]")
  }

  unicode.trim(inside else cell)
}

fn between(text: Str, opening: Str, closing: Str) -> Str? {
  (try text.strip_prefix(opening)).strip_suffix(closing)
}
