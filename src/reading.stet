// What comes of reading a file, whether it has typed rows or a grid.
import ./cells { BadCell }
import ./cutoffs { BadCutoff, Cutoffs, Settings }
import ./entry { Entry, FigureKind, Stars }
import ./figure { Figure }
import ./marks { Mark }

// Both are in reading order. Only a grid has unchecked rows.
pub data Reading { entries: List<PlacedEntry>, unchecked: List<Unchecked> = [] }

// A row that may hold a figure, but is in no entry.
pub data Unchecked { line: Int, term: Text }

// An entry, with where it stands in the file and the cutoffs that it was given.
pub data PlacedEntry { line: Int, origin: Origin, term: Text, settings: Settings, entry: Entry }

// The table and the model that an entry belongs to. A typed row names them, and a grid counts them.
pub type Origin = typed(table_name: Text, model: Text) | grid(table_index: Int, column: Int)

pub fn Origin.column(self) -> Int? {
  if self is :grid(_, column) { column } else { none }
}

// Two entries of a file have the same key just if they're in the same table.
pub fn Origin.table_key(self) -> Text {
  match self {
    :typed(table_name, _) => table_name
    :grid(table_index, _) => "{table_index}"
  }
}

pub fn place(line: Int, column: Int?) -> Text {
  if column is some(number) { "line {line}, column {number}" } else { "line {line}" }
}

pub data Problem { line: Int, column: Int? = none, message: Text }

pub fn Problem.text(self) -> Text { "{place(@line, @column)}: {@message}" }

// A file is refused with all the problems that were found, so that they can be mended at once.
pub data Unreadable { problems: List<Problem> }

// Makes an entry, and fails if it needs a cutoff that wasn't given.
pub fn with_cutoffs(
  take figures: Map<FigureKind, Figure>,
  mark: Mark,
  settings: Settings,
  given: Cutoffs,
) -> Entry {
  claim if succeeds { identical(result.figures, old figures) }
  claim if succeeds {
    has_limits = result.figures.has(:lower) or result.figures.has(:upper)
    result.confidence == if has_limits { given.confidence } else { none }
  }

  // Where stars are in use, no mark escapes its test, and nor does the lack of one.
  claim if succeeds {
    (result.stars is not none) == (given.legend is not none and mark != :unknown)
  }

  claim if succeeds and result.stars is some(stars) {
    stars.legend == given.legend
      and stars.is_marked(if mark is :printed(text) { text.bytes } else { [] })
  }

  var entry = Entry { figures }
  if entry.figures.has(:lower) or entry.figures.has(:upper) {
    if settings.confidence.is_empty() {
      fail BadCutoff { message: "limits need their cutoff", missing: :confidence }
    }

    entry.confidence = given.confidence
  }

  if mark == :unknown { return entry }
  if given.legend is some(legend) {
    entry.stars = Stars.marked(legend, mark.text())
      else fail BadCell { message: "the mark \"{mark.text()}\" isn't one of the star cutoffs" }
  } else if settings.stars.is_empty() and mark != :absent {
    fail BadCutoff { message: "stars need their cutoffs", missing: :stars }
  }

  entry
}
