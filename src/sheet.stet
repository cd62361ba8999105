// Reads typed rows, which have a header and then a row for each entry.
import csv
import ./cells { BadCell, number_in, read_figure }
import ./cutoffs { BadCutoff, Cutoffs, Settings }
import ./entry { FigureKind }
import ./figure { Figure }
import ./marks { Mark }
import ./reading { PlacedEntry, Problem, Reading, Unreadable }
import ./separated

// What a column of the file holds.
type Field =
  | figure(FigureKind)
  | stars
  | star_cutoffs
  | confidence
  | freedom
  | table_name
  | model
  | term
  | note

// Names are compared in lower case, without their spaces, points, hyphens and underscores.
table field_named(key: Str) -> Field? {
  "estimate" or "coef" or "coefficient" => :figure(:estimate)
  "se" or "stderr" or "standarderror"   => :figure(:error)
  "ratio" or "t" or "z"                 => :figure(:ratio)
  "absratio" or "|t|" or "|z|"          => :figure(:absolute_ratio)
  "lower"                               => :figure(:lower)
  "upper"                               => :figure(:upper)
  "stars"                               => :stars
  "starcutoffs"                         => :star_cutoffs
  "confidence"                          => :confidence
  "df"                                  => :freedom
  "table"                               => :table_name
  "model"                               => :model
  "term" or "variable"                  => :term
  "note" or "notes"                     => :note
  else                                  => none
}

// A row's own cutoffs take the place of the defaults.
pub fn read(text: Str, defaults: Settings) -> Reading {
  separator = separator_of(text)
  var reader = csv.reader(text, separator)
  var entries = List<PlacedEntry>(), problems = List<Problem>()
  {
    fields = read_header(next_cells(edit reader, separator) else [])
    var row_reader = RowReader { fields, defaults, parsed: Map() }
    while next_cells(edit reader, separator) is some(cells) {
      placed = row_reader.read_row(reader.line, cells) catch BadCell(bad) {
        problems.push(Problem { line: reader.line, message: bad.message })
        continue
      }

      if placed is some(found) { entries.push(found) }
    }
  } catch e {
    // Each of these would spoil the later rows too, so reading stops.
    problems.push(match e {
      Problem(problem) => problem
      BadCell(bad) => Problem { line: reader.line, message: bad.message }
      BadCutoff(bad) => Problem { line: reader.line, message: bad.with_advice(has_columns: true) }
    })
  }

  if problems.is_empty() and entries.is_empty() {
    problems.push(Problem { line: reader.line, message: "the file has no entries" })
  }

  if not problems.is_empty() { fail Unreadable { problems } }
  Reading { entries }
}

// The header decides. Its names have letters, which the blank rows before it don't.
fn separator_of(text: Str) -> csv.Separator {
  header = text.split('\n').first_where(line => line.bytes.any(c => c.is_letter()))
  if header is some(line) and line.has('\t') { '\t' } else { ',' }
}

// Returns the trimmed cells of the next row that isn't blank.
fn next_cells(edit reader: csv.Reader, separator: csv.Separator) -> List<Text>? {
  loop {
    cells = try separated.next_row(edit reader, separator)
    if cells.any(cell => not cell.is_empty()) { return cells }
  }
}

// An unknown name is refused, since a column that was passed over would go unchecked.
fn read_header(names: [Text]) -> List<Field> {
  var fields = List<Field>()
  for name in names {
    key = name.lower_ascii().split_in(ascii_set(" ._-")).join("")
    field = field_named(key)
      else fail BadCell { message: "there's no column called \"{name}\": {known_columns}" }
    if field != :note and fields.has(field) {
      fail BadCell { message: "the column \"{name}\" repeats an earlier one" }
    }

    fields.push(field)
  }

  fields
}

const known_columns = "use table, model, term, estimate, se, ratio, abs_ratio, lower, upper, stars, star_cutoffs, confidence, df or note"

// Critical values are slow to work out, so `parsed` keeps the cutoffs that have been seen.
type RowReader { fields: List<Field>, defaults: Settings, parsed: Map<Settings, Cutoffs> }

// Returns none for a row with no figures, which is a heading such as "Panel A".
fn RowReader.read_row(edit self, line: Int, cells: [Text]) -> PlacedEntry? {
  claim if succeeds and result is some(placed) {
    placed.line == line and (old self).holds_figures(cells, placed.entry.figures)
  }

  claim if succeeds and result is none {
    every kind: FigureKind { (old self).number(cells, kind) is none }
  }

  if cells.size != @fields.size {
    fail BadCell {
      message: "this row has {cells.size.with_noun("cell", "cells")}, but the header has {@fields.size}",
    }
  }

  (figures, mark) = @read_figures(cells)
  if figures.is_empty() and mark == :absent { return none }
  settings = Settings {
    stars: @cell(cells, :star_cutoffs) else @defaults.stars,
    confidence: @cell(cells, :confidence) else @defaults.confidence,
    freedom: @cell(cells, :freedom) else @defaults.freedom,
  }

  if not @parsed.has(settings) { @parsed[settings] = settings.parse() }
  PlacedEntry {
    line,
    origin: :typed(@cell(cells, :table_name) else "", @cell(cells, :model) else ""),
    term: @cell(cells, :term) else "",
    settings,
    entry: reading.with_cutoffs(figures, mark, settings, @parsed[settings]),
  }
}

// Returns the figures, and the mark that's in the stars column or after one of them.
fn RowReader.read_figures(self, cells: [Text]) -> (Map<FigureKind, Figure>, Mark) {
  claim if succeeds { @holds_figures(cells, result.0) }

  var figures = Map<FigureKind, Figure>()
  var mark = marks.in_stars_column(@cell(cells, :stars) else "")
  for at, kind in FigureKind.all {
    invariant every other: FigureKind {
      if Int(other) < at { @holds_figure(cells, figures, other) } else { not figures.has(other) }
    }

    written = @cell(cells, :figure(kind)) else continue
    mark = mark.with_figure_cell(written) catch two {
      fail BadCell { message: "this row has {two.words()}" }
    }

    if read_figure(written, kind) is some(figure) { figures[kind] = figure }
  }

  (figures, mark)
}

// Each cell's number has become its own column's figure. None is skipped, and none is made up.
spec fn RowReader.holds_figures(self, cells: [Text], figures: Map<FigureKind, Figure>) -> Bool {
  every kind: FigureKind { @holds_figure(cells, figures, kind) }
}

spec fn RowReader.holds_figure(
  self,
  cells: [Text],
  figures: Map<FigureKind, Figure>,
  kind: FigureKind,
) -> Bool {
  if @number(cells, kind) returns number { figures.get(kind)?.text == number }
}

fn RowReader.number(self, cells: [Text], kind: FigureKind) -> Text? {
  number_in(try @cell(cells, :figure(kind)), kind)
}

// Returns none if the cell is empty, or the file has no such column.
fn RowReader.cell(self, cells: [Text], field: Field) -> Str? {
  cell = cells[try @fields.find(field)]
  if cell.is_empty() { none } else { cell }
}
