// The separate statements that an entry makes, any of which may be the one that's wrong.
import ./entry { Entry, FigureKind, confidence_fact, figure_fact, stars_fact }
import ./facts { Fact }
import ./fraction { Rational }
import ./linear { Point }

pub type Part = figure(FigureKind) | stars | confidence

// One part of an entry: how it was printed, and the range that it puts on a quantity. A figure's
// `last_place` is the power of ten that its last digit stands for.
pub data Statement { which: Part, printed: Text, fact: Fact, last_place: Int? = none }

// Whether the entry prints this, and it means no more than it should. That can't be put in terms of
// the values that produce the whole entry, since an impossible one has none.
pub spec fn Statement.is_made_by(self, entry: Entry) -> Bool {
  opaque
  match @which {
    :figure(kind) => entry.figures.get(kind) is some(figure)
      and @printed == figure.text
      and @fact.quantity == kind.quantity
      and every x: Rational { @fact.range.has(x) == figure.can_come_from(x) }
    :stars => entry.stars is some(stars)
      and @printed == (stars.mark() else "(none)")
      and @fact.quantity == :absolute_ratio
      and @follows_from(Entry { ..entry, confidence: none })
    :confidence => entry.confidence is some(cutoff)
      and @printed == cutoff.text
      and @fact.quantity == :multiplier
      and @follows_from(Entry { ..entry, stars: none })
  }
}

spec fn Statement.follows_from(self, entry: Entry) -> Bool {
  every point: Point {
    if entry.meets_cutoffs(point) { @fact.holds_at(point) }
  }
}

pub fn Part.label(self) -> Str {
  match self {
    :figure(kind) => kind.quantity.label
    :stars => "stars"
    :confidence => "confidence"
  }
}

// The confidence cutoff is first, and then the rest in the order that a table prints them.
pub fn statements(entry: Entry) -> List<Statement> {
  claim every statement in result { statement.is_made_by(entry) }

  var found = List<Statement>()
  if entry.confidence is some(cutoff) {
    found.push(Statement {
      which: :confidence,
      printed: cutoff.text,
      fact: confidence_fact(cutoff),
    })
  }

  for kind in FigureKind.all {
    figure = entry.figures.get(kind) else continue
    found.push(Statement {
      which: :figure(kind),
      printed: figure.text,
      fact: figure_fact(kind, figure),
      last_place: figure.exponent,
    })
  }

  if entry.stars is some(stars) {
    found.push(Statement {
      which: :stars,
      printed: stars.mark() else "(none)",
      fact: stars_fact(stars),
    })
  }

  found
}

// Returns the entry as it would be if it made only these statements.
pub fn restrict(entry: Entry, kept: [Statement]) -> Entry {
  parts = kept.map(statement => statement.which)
  var rest = entry
  rest.figures.retain((kind, _) => parts.has(:figure(kind)))
  if not parts.has(:stars) { rest.stars = none }
  if not parts.has(:confidence) { rest.confidence = none }
  rest
}
