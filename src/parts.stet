// The separate statements that an entry makes, any of which may be the one that's wrong.
import ./entry { Column, Entry }
import ./facts { Quantity }
import ./range { Range }

pub type Part = figure(Column) | stars | confidence

// One part of an entry: how it was printed, and the range that it puts on a quantity. `places` is
// how many decimals it takes to compare another range with that one.
pub data Statement { which: Part, printed: Text, quantity: Quantity, range: Range, places: Size }

// A cutoff that's worked out from a level has this many decimals.
const cutoff_places = 3

pub fn Part.label(self) -> Str {
  match self {
    :figure(column) => column.quantity.label
    :stars => "stars"
    :confidence => "confidence"
  }
}

// The confidence cutoff is first, and then the rest in the order that a table prints them.
pub fn statements(entry: Entry) -> List<Statement> {
  var found = List<Statement>()
  if entry.confidence is some(cutoff) {
    range = Range.between(cutoff.low, cutoff.high)
    found.push(Statement {
      which: :confidence,
      printed: cutoff.text,
      quantity: :multiplier,
      range,
      places: cutoff_places,
    })
  }

  for column in Column.all {
    figure = entry.figures.get(column) else continue
    found.push(Statement {
      which: :figure(column),
      printed: figure.text,
      quantity: column.quantity,
      range: figure.range(),
      places: max(1 - figure.exponent, 0),
    })
  }

  if entry.stars is some(stars) {
    found.push(Statement {
      which: :stars,
      printed: stars.mark() else "(none)",
      quantity: :absolute_ratio,
      range: stars.range(),
      places: cutoff_places,
    })
  }

  found
}

// Returns the entry as it would be if it made only these statements.
pub fn restrict(entry: Entry, kept: [Statement]) -> Entry {
  parts = kept.map(statement => statement.which)
  var rest = entry
  rest.figures.retain((column, _) => parts.has(:figure(column)))
  if not parts.has(:stars) { rest.stars = none }
  if not parts.has(:confidence) { rest.confidence = none }
  rest
}
