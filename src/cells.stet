// Reads the figure in one cell, of a typed row or of a grid.
import unicode
import ./entry { FigureKind }
import ./figure { Figure }
import ./marks

pub data BadCell { message: Text }

// Returns none if the figure is missing.
pub fn read_figure(cell: Str, kind: FigureKind) -> Figure? {
  claim if succeeds { result?.text == number_in(cell, kind) }

  Figure.parse(try number_in(cell, kind))
    else fail BadCell { message: "the {kind.quantity.label} \"{cell}\" isn't a number" }
}

// Returns what's in a figure's cell, without its mark and brackets, or none if it's missing.
pub fn number_in(cell: Str, kind: FigureKind) -> Text? {
  number = without_brackets(marks.without_mark(cell), kind)
  if number == "." { none } else { number }  // This is how Stata prints a missing number.
}

// Brackets around an estimate or a limit are left to be refused, since they may mean a minus sign.
fn without_brackets(cell: Str, kind: FigureKind) -> Str {
  inside = match kind {
    :estimate => none
    :lower => cell.strip_prefix("[")
    :upper => cell.strip_suffix("]")
    :error | :ratio | :absolute_ratio => in_brackets(cell)
  }

  unicode.trim(inside else cell)
}

pub fn in_brackets(text: Str) -> Str? { between(text, "(", ")") else between(text, "[", "]") }

pub fn between(text: Str, opening: Str, closing: Str) -> Str? {
  (try text.strip_prefix(opening)).strip_suffix(closing)
}
