// Reads a table as a paper prints it, with each estimate's other figures in the rows under it.
import ./cutoffs { BadCutoff, Cutoffs, Settings }
import ./entry { Column }
import ./figure { Figure }
import ./printed { PrintedRow }
import ./sheet { BadCell, Problem, Row, Unreadable }

// What one row of a block holds.
pub type Content = figure(Column)

table content_named(name: Str) -> Content? {
  "se"                  => :figure(:error)
  "ratio" or "t" or "z" => :figure(:ratio)
  "abs_ratio"           => :figure(:absolute_ratio)
  else                  => none
}

pub data BadLayout { message: Text }

// Reads the ROWS of --grid, and returns what each row of a block holds, from the estimates down.
pub fn read_layout(names: Str) -> List<Content> {
  var layout: List<Content> = [:figure(:estimate)]
  for name in names.split(',') {
    content = content_named(name.trim()) else fail BadLayout {
      message: "there's no row called \"{name}\": use se, ratio or abs_ratio",
    }

    if layout.has(content) {
      fail BadLayout { message: "the row \"{name}\" repeats an earlier one" }
    }

    layout.push(content)
  }

  layout
}

// Both are in reading order.
pub data Grid { rows: List<Row>, unchecked: List<Unchecked> }

// A row that may hold a figure, but is in no entry.
pub data Unchecked { line: Int, term: Text }

pub fn read(text: Str, layout: [Content], settings: Settings) -> Grid {
  found = printed.arrange(printed.read_separated(text))
  Grid {
    rows: read_blocks(found.blocks.map(rows => Block { rows }), layout, settings),
    unchecked: found.strays.map(row => Unchecked { line: row.line, term: row.term }),
  }
}

data Block { rows: List<PrintedRow> }

fn read_blocks(blocks: [Block], layout: [Content], settings: Settings) -> List<Row> {
  first = blocks.first()
    else fail Unreadable { problems: [Problem { line: 1, message: "the file has no entries" }] }
  var rows = List<Row>(), problems = List<Problem>(), line = first.rows[0].line
  {
    given = settings.parse()
    for block in blocks {
      line = block.rows[0].line
      if block.flaw(layout) is some(message) {
        problems.push(Problem { line, message })
        continue
      }

      for model in block.models() {
        row = block.entry(model, layout, settings, given) catch Problem(problem) {
          problems.push(problem)
          continue
        }

        if row is some(found) { rows.push(found) }
      }
    }
  } catch BadCutoff(bad) {
    // This would spoil the later entries too, so reading stops.
    problems.push(Problem { line, message: bad.message })
  }

  if not problems.is_empty() { fail Unreadable { problems } }
  rows
}

// Says what's wrong with the block's shape, if anything.
fn Block.flaw(self, layout: [Content]) -> Text? {
  if @rows.size != layout.size {
    under = (@rows.size - 1).with_noun("bracketed row", "bracketed rows")
    return "this block has {under}, but --grid names {layout.size - 1}"
  }

  odd = try @rows.first_where(row => row.model_count != @rows[0].model_count)
  "this block's rows differ in length, with {@rows[0].model_count + 1} cells in the first and {odd.model_count + 1} in another"
}

// Returns the columns that have anything in them, from left to right.
fn Block.models(self) -> List<Int> {
  Set.of(@rows.flat_map(row => row.cells.keys())).keys().sorted()
}

// Returns none if the model has no estimate here, and nothing under it.
fn Block.entry(self, model: Int, layout: [Content], settings: Settings, given: Cutoffs) -> Row? {
  top = @rows[0]
  figures = @figures(model, layout)
  Mark { text: mark, line: mark_line } = @mark(model)
  if not figures.has(:estimate) {
    if figures.keys().first() is some(column) {
      row = @row_of(column, layout) else panic("a figure comes from a row")
      fail problem(row.line, model, "the {column.quantity.label} is under no estimate")
    }

    if not mark.is_empty() {
      fail problem(mark_line, model, "the mark {mark} has no estimate")
    }

    return none
  }

  entry = sheet.with_cutoffs(figures, mark, settings, given) catch BadCell(bad) {
    fail problem(mark_line, model, bad.message)
  }

  Row {
    line: top.line,
    column: model,
    table_name: "",
    model: "{model}",
    term: top.term,
    settings,
    entry,
  }
}

// The figures are in the order of a typed row's, whatever the layout, and so are the explanations.
fn Block.figures(self, model: Int, layout: [Content]) -> Map<Column, Figure> {
  var figures = Map<Column, Figure>()
  for column in Column.all {
    row = @row_of(column, layout) else continue
    cell = row.cells.get(model) else continue
    figure = sheet.read_figure(cell, column) catch bad {
      fail problem(row.line, model, bad.message)
    }

    if figure is some(found) { figures[column] = found }
  }

  figures
}

fn Block.row_of(self, column: Column, layout: [Content]) -> read PrintedRow? {
  @rows[try layout.find(:figure(column))]
}

// The text is empty for an entry with no mark.
data Mark { text: Text, line: Int }

fn Block.mark(self, model: Int) -> Mark {
  var mark = Mark { text: "", line: @rows[0].line }
  for row in @rows {
    text = cutoffs.split_mark(row.cells.get(model) else continue).1
    if text.is_empty() or text == mark.text { continue }
    if not mark.text.is_empty() {
      fail problem(row.line, model, "this entry has two different marks, {mark.text} and {text}")
    }

    mark = Mark { text, line: row.line }
  }

  mark
}

fn problem(line: Int, model: Int, message: Str) -> Problem {
  Problem { line, column: model, message }
}
