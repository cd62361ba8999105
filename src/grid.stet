// Reads a table as a paper prints it, with each estimate's other figures in the rows under it.
import unicode
import ./cells { BadCell, in_brackets, number_in, read_figure }
import ./cutoffs { BadCutoff, Cutoffs, Settings }
import ./entry { FigureKind }
import ./figure { Figure }
import ./latex { Document }
import ./marks { Mark }
import ./printed { PrintedRow }
import ./reading { PlacedEntry, Problem, Reading, Unchecked, Unreadable }

// What one row of a block holds.
pub type Content = figure(FigureKind) | limits | skipped

table content_named(name: Str) -> Content? {
  "se"                  => :figure(:error)
  "ratio" or "t" or "z" => :figure(:ratio)
  "abs_ratio"           => :figure(:absolute_ratio)
  "ci"                  => :limits
  "skip"                => :skipped
  else                  => none
}

pub data BadLayout { message: Text }

// Reads the ROWS of --grid, and returns what each row of a block holds, from the estimates down.
pub fn read_layout(names: Str) -> List<Content> {
  var layout: List<Content> = [:figure(:estimate)]
  for name in names.split(',') {
    content = content_named(name.trim()) else fail BadLayout {
      message: "there's no row called \"{name}\": use se, ratio, abs_ratio, ci or skip",
    }

    if content != :skipped and layout.has(content) {
      fail BadLayout { message: "the row \"{name}\" repeats an earlier one" }
    }

    layout.push(content)
  }

  layout
}

pub fn read(text: Str, layout: [Content], settings: Settings) -> Reading {
  document = if latex.is_latex(text) {
    latex.read(text)
  } else {
    Document { tables: [printed.read_separated(text)], loose_lines: [] }
  }

  read_document(document, layout, settings)
}

fn read_document(document: Document, layout: [Content], settings: Settings) -> Reading {
  // Unless the grid is refused, every block is read, and every other row with a figure is listed.
  claim if succeeds {
    every table in document.tables {
      every block in printed.arrange(table).blocks { is_read(block, layout, result.entries) }
    }
  }

  claim if succeeds {
    every table in document.tables {
      every stray in printed.arrange(table).strays { is_listed(stray.line, result.unchecked) }
    }
  }

  claim if succeeds {
    every line in document.loose_lines { is_listed(line, result.unchecked) }
  }

  var blocks = List<Block>(), unchecked = List<Unchecked>()
  for table_index, table in document.tables {
    invariant every done in document.tables[..table_index] {
      every rows in printed.arrange(done).blocks {
        any block in blocks { identical(block.rows, rows) }
      }
    }

    found = printed.arrange(table)
    blocks.append(found.blocks.map(rows => Block { table_index, rows }))
    unchecked.append(found.strays.map(row => Unchecked { line: row.line, term: row.term }))
  }

  unchecked.append(document.loose_lines.map(line => Unchecked { line, term: "" }))
  unchecked.sort_by(row => row.line)
  Reading { entries: read_blocks(blocks, layout, settings), unchecked }
}

spec fn is_listed(line: Int, unchecked: [Unchecked]) -> Bool {
  any row in unchecked { row.line == line }
}

// The layout names each of the block's rows, and each column that has a figure there has its entry.
spec fn is_read(block: [PrintedRow], layout: [Content], entries: [PlacedEntry]) -> Bool {
  block.size == layout.size and every row in block {
    every column, _ in row.cells { is_column_read(block, column, layout, entries) }
  }
}

spec fn is_column_read(
  block: [PrintedRow],
  column: Int,
  layout: [Content],
  entries: [PlacedEntry],
) -> Bool {
  holds_figures(Map(), block, column, layout)
    or any placed in entries { is_entry_of(placed, block, column, layout) }
}

data Block { table_index: Int, rows: List<PrintedRow> }

fn read_blocks(blocks: [Block], layout: [Content], settings: Settings) -> List<PlacedEntry> {
  claim if succeeds {
    every block in blocks { is_read(block.rows, layout, result) }
  }

  first = blocks.first()
    else fail Unreadable { problems: [Problem { line: 1, message: "the file has no entries" }] }
  var entries = List<PlacedEntry>(), problems = List<Problem>(), line = first.rows[0].line
  {
    given = settings.parse()
    for at, block in blocks {
      invariant if problems.is_empty() {
        every done in blocks[..at] { is_read(done.rows, layout, entries) }
      }

      line = block.rows[0].line
      entries.append(block.entries(layout, settings, given, edit problems))
    }
  } catch BadCutoff(bad) {
    // This would spoil the later entries too, so reading stops.
    problems.push(Problem { line, message: bad.with_advice(has_columns: false) })
  }

  if not problems.is_empty() { fail Unreadable { problems } }
  entries
}

fn Block.entries(
  self,
  layout: [Content],
  settings: Settings,
  given: Cutoffs,
  edit problems: List<Problem>,
) -> List<PlacedEntry> {
  claim problems.size >= (old problems).size
  claim if succeeds and problems.is_empty() { is_read(@rows, layout, result) }

  if @flaw(layout) is some(message) {
    problems.push(Problem { line: @rows[0].line, message })
    return []
  }

  var entries = List<PlacedEntry>()
  columns = @columns()
  for at, column in columns {
    invariant if problems.is_empty() {
      every done in columns[..at] { is_column_read(@rows, done, layout, entries) }
    }

    placed = @entry(column, layout, settings, given) catch Problem(problem) {
      problems.push(problem)
      continue
    }

    if placed is some(found) { entries.push(found) }
  }

  entries
}

// Says what's wrong with the block's shape, if anything.
fn Block.flaw(self, layout: [Content]) -> Text? {
  if @rows.size != layout.size {
    under = (@rows.size - 1).with_noun("bracketed row", "bracketed rows")
    return "this block has {under}, but --grid names {layout.size - 1}"
  }

  odd = try @rows.first_where(row => row.column_count != @rows[0].column_count)
  "this block's rows differ in length, with {@rows[0].column_count + 1} cells in the first and {odd.column_count + 1} in another"
}

// Returns the columns that have anything in them, from left to right.
fn Block.columns(self) -> List<Int> {
  claim every row in @rows {
    every column, _ in row.cells { result.has(column) }
  }

  Set.of(@rows.flat_map(row => row.cells.keys())).keys().sorted()
}

// Returns none if the column has no estimate here, and nothing under it.
fn Block.entry(
  self,
  column: Int,
  layout: [Content],
  settings: Settings,
  given: Cutoffs,
) -> PlacedEntry? {
  claim if succeeds and result is some(placed) { is_entry_of(placed, @rows, column, layout) }
  claim if succeeds and result is none { holds_figures(Map(), @rows, column, layout) }

  top = @rows[0]
  figures = @figures(column, layout)
  (own_mark, mark_line) = @own_mark(column, layout)
  if not figures.has(:estimate) {
    if figures.keys().first() is some(kind) {
      row = @row_of(kind, layout) else panic("a figure comes from a row")
      fail problem(row.line, column, "the {kind.quantity.label} is under no estimate")
    }

    if own_mark != :absent {
      fail problem(mark_line, column, "the mark {own_mark.text()} has no estimate")
    }

    return none
  }

  mark = @with_skipped_cells(own_mark, column, layout)
  entry = reading.with_cutoffs(figures, mark, settings, given) catch BadCell(bad) {
    fail problem(mark_line, column, bad.message)
  }

  PlacedEntry {
    line: top.line,
    origin: :grid(@table_index, column),
    term: top.term,
    settings,
    entry,
  }
}

spec fn is_entry_of(
  placed: PlacedEntry,
  block: [PrintedRow],
  column: Int,
  layout: [Content],
) -> Bool {
  block.size > 0
    and placed.line == block[0].line
    and placed.origin.column() == column
    and holds_figures(placed.entry.figures, block, column, layout)
}

// The figures are in the order of a typed row's, whatever the layout, and so are the explanations.
fn Block.figures(self, column: Int, layout: [Content]) -> Map<FigureKind, Figure> {
  claim if succeeds { holds_figures(result, @rows, column, layout) }

  var figures = Map<FigureKind, Figure>()
  for at, kind in FigureKind.all {
    invariant every other: FigureKind {
      if Int(other) < at {
        holds_figure(figures, @rows, column, layout, other)
      } else {
        not figures.has(other)
      }
    }

    row = @row_of(kind, layout) else continue
    cell = row.cells.get(column) else continue
    figure = read_figure(part_of(cell.text, kind), kind) catch bad {
      fail problem(row.line, column, bad.message)
    }

    if figure is some(found) { figures[kind] = found }
  }

  figures
}

// Each number in this column's cells has become the figure that its row is named for. None is
// skipped, and none is made up.
spec fn holds_figures(
  figures: Map<FigureKind, Figure>,
  block: [PrintedRow],
  column: Int,
  layout: [Content],
) -> Bool {
  every kind: FigureKind { holds_figure(figures, block, column, layout, kind) }
}

spec fn holds_figure(
  figures: Map<FigureKind, Figure>,
  block: [PrintedRow],
  column: Int,
  layout: [Content],
  kind: FigureKind,
) -> Bool {
  content: Content = if kind is :lower | :upper { :limits } else { :figure(kind) }
  if layout.find(content) is some(at)
      and at < block.size
      and block[at].cells.get(column) is some(cell) {
    number_for(cell.text, kind) returns number and figures.get(kind)?.text == number
  } else {
    not figures.has(kind)
  }
}

fn number_for(cell: Str, kind: FigureKind) -> Text? { number_in(part_of(cell, kind), kind) }

fn Block.row_of(self, kind: FigureKind, layout: [Content]) -> read PrintedRow? {
  @rows[try layout.find(if kind is :lower | :upper { :limits } else { :figure(kind) })]
}

// Returns the part of a cell that has this figure. That's all of it, except for a limit.
fn part_of(cell: Str, kind: FigureKind) -> Str {
  match kind {
    :lower => limits_in(cell).0
    :upper => limits_in(cell).1
    else => cell
  }
}

// A comma may mark thousands too, so each one is tried, and just one may leave two limits.
fn limits_in(cell: Str) -> (Str, Str) {
  bare = marks.without_mark(cell)
  if bare is "." | "(.)" | "[.]" { return (".", ".") }
  inside = in_brackets(bare) else fail not_limits(cell)
  var found: (Str, Str)? = none
  for at, c in inside.bytes {
    if c is not ',' | ';' { continue }
    (lower, upper) = (unicode.trim(inside[..at]), unicode.trim(inside[at + 1..]))
    if not (is_limit(lower) and is_limit(upper)) { continue }
    if found is not none {
      fail BadCell {
        message: "the limits \"{cell}\" have two readings: put a semicolon between them",
      }
    }

    found = (lower, upper)
  }

  found else fail not_limits(cell)
}

fn is_limit(text: Str) -> Bool { text == "." or Figure.parse(text) is not none }

fn not_limits(cell: Str) -> BadCell {
  BadCell { message: "the limits \"{cell}\" aren't two numbers in brackets" }
}

// Returns the mark on the column's figures, and the first line that has it.
fn Block.own_mark(self, column: Int, layout: [Content]) -> (Mark, Int) {
  var mark = Mark.absent, line = @rows[0].line
  for at, row in @rows {
    if layout[at] == :skipped { continue }
    cell = row.cells.get(column) else continue
    joined = mark.with_figure_cell(cell.text) catch two {
      fail problem(row.line, column, "this entry has {two.words()}")
    }

    if joined != mark { (mark, line) = (joined, row.line) }
  }

  (mark, line)
}

fn Block.with_skipped_cells(self, take mark: Mark, column: Int, layout: [Content]) -> Mark {
  for at, row in @rows {
    if layout[at] == :skipped and row.cells.get(column) is some(cell) {
      mark = mark.with_skipped_cell(cell.text, cell.has_unknown_command)
    }
  }

  mark
}

fn problem(line: Int, column: Int, message: Str) -> Problem { Problem { line, column, message } }
