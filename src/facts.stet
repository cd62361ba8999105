// What's known about an entry's unrounded values, and what follows from it.
//
// Every printed figure confines some quantity to a range. Once the estimate's sign is fixed, each
// quantity is a quotient of two linear sums, so each end of a range is a linear inequality. Solving
// those together loses nothing, as narrowing the ranges a pair at a time would.
import ./fraction { Fraction, Rational }
import ./linear { Axis, Inequality, Point, Vector, all_hold }
import ./range { End, Range }

// The multiplier is how many standard errors lie between the estimate and a limit. The reach is the
// estimate's size in margins, which passes 1 as the limits leave zero out.
pub table Quantity | label: Str {
  estimate         | "estimate"
  error            | "standard error"
  ratio            | "ratio"
  absolute_ratio   | "absolute ratio"
  lower            | "lower limit"
  upper            | "upper limit"
  multiplier       | "margin"
  reach            | "reach"
}

pub data Fact { quantity: Quantity, range: Range }

// Whether these could be a regression's unrounded results.
pub spec fn is_result(point: Point) -> Bool {
  point.unit > 0 and point.error > 0 and point.margin > 0
}

pub spec fn Quantity.at(self, point: Point) -> Rational {
  match self {
    :estimate => Rational { top: point.estimate, bottom: point.unit }
    :error => Rational { top: point.error, bottom: point.unit }
    :ratio => Rational { top: point.estimate, bottom: point.error }
    :absolute_ratio => Rational { top: max(point.estimate, -point.estimate), bottom: point.error }
    :lower => Rational { top: point.estimate - point.margin, bottom: point.unit }
    :upper => Rational { top: point.estimate + point.margin, bottom: point.unit }
    :multiplier => Rational { top: point.margin, bottom: point.error }
    :reach => Rational { top: max(point.estimate, -point.estimate), bottom: point.margin }
  }
}

pub spec fn Fact.holds_at(self, point: Point) -> Bool { @range.has(@quantity.at(point)) }

pub spec fn all_fit(facts: [Fact], point: Point) -> Bool {
  is_result(point) and every fact in facts { fact.holds_at(point) }
}

// Returns unrounded values that fit all the facts at once, or none if no values do.
pub fn find_values(facts: [Fact]) -> Vector? {
  claim if result is none {
    every point: Point { not all_fit(facts, point) }
  }

  claim if result is some(found) { all_fit(facts, found.point()) }

  linear.solve(inequalities(facts, :positive)) else linear.solve(inequalities(facts, :negative))
}

// Returns the values of a quantity that the facts allow, lowest first. Stars say nothing of the
// estimate's sign, so there may be a range for each.
pub fn narrow(facts: [Fact], quantity: Quantity) -> List<Range> {
  ranges = Sign.all
    .map(sign => range_for_sign(facts, quantity, sign))
    .filter(range => not range.is_empty())
  [first, second] = ranges else return ranges
  if first.meets(second) { return [first.hull(second)] }
  if first.sample().compare(second.sample()) < 0 { [first, second] } else { [second, first] }
}

fn range_for_sign(facts: [Fact], quantity: Quantity, sign: Sign) -> Range {
  system = inequalities(facts, sign)
  if quantity == :error { return linear.quotient_range(system, :error, :unit) }
  if quantity == :multiplier { return linear.quotient_range(system, :margin, :error) }

  // The top is k * estimate + m * margin, where k is 1 or -1. Make it an unknown in the estimate's
  // place, by putting k * (top - m * margin) for the estimate.
  Vector { estimate: k, margin: m, .. } = quantity.top(sign)
  rewritten = system.map(inequality => {
    var changed = inequality
    changed.weights.estimate = inequality.weights.estimate.mul(k)
    changed.weights.margin = inequality.weights.margin.sub(changed.weights.estimate.mul(m))
    changed
  })

  linear.quotient_range(rewritten, :estimate, quantity.bottom())
}

// The estimate's sign. Zero has both.
table Sign | factor: Int {
  positive | 1
  negative | -1
}

spec fn Sign.holds_at(self, point: Point) -> Bool {
  if self == :positive { point.estimate >= 0 } else { point.estimate <= 0 }
}

fn inequalities(facts: [Fact], sign: Sign) -> List<Inequality> {
  claim every point: Point {
    all_hold(result, point) == (sign.holds_at(point) and all_fit(facts, point))
  }

  var system: List<Inequality> = [
    Inequality { weights: Vector.along(:unit), is_strict: true },
    Inequality { weights: Vector.along(:error), is_strict: true },
    Inequality { weights: Vector.along(:margin), is_strict: true },
    Inequality { weights: Quantity.absolute_ratio.top(sign), is_strict: false },
  ]

  for at, fact in facts {
    invariant every point: Point {
      all_hold(system, point) == (sign.holds_at(point) and all_fit(facts[..at], point))
    }

    top = fact.quantity.top(sign)
    if fact.range.low is some(low) { system.push(above(top, fact.quantity.bottom(), low)) }
    if fact.range.high is some(high) { system.push(below(top, fact.quantity.bottom(), high)) }
  }

  system
}

fn Quantity.top(self, sign: Sign) -> Vector {
  match self {
    :estimate | :ratio => Vector.along(:estimate)
    :error => Vector.along(:error)
    :absolute_ratio | :reach => Vector.of(estimate: sign.factor)
    :lower => Vector.of(margin: -1, estimate: 1)
    :upper => Vector.of(margin: 1, estimate: 1)
    :multiplier => Vector.along(:margin)
  }
}

fn Quantity.bottom(self) -> Axis {
  match self {
    :estimate | :error | :lower | :upper => :unit
    :ratio | :absolute_ratio | :multiplier => :error
    :reach => :margin
  }
}

// Says that top / bottom is above this end.
fn above(top: Vector, bottom: Axis, end: End) -> Inequality {
  claim every point: Point {
    result.holds_at(point)
      == end.allows_above(Rational { top: top.sum_at(point), bottom: point.on(bottom) })
  }

  weights = linear.mix(end.value.denominator, top, end.value.numerator.neg(), Vector.along(bottom))
  Inequality { weights, is_strict: end.is_open }
}

fn below(top: Vector, bottom: Axis, end: End) -> Inequality {
  claim every point: Point {
    result.holds_at(point)
      == end.allows_below(Rational { top: top.sum_at(point), bottom: point.on(bottom) })
  }

  weights = linear.mix(end.value.denominator.neg(), top, end.value.numerator, Vector.along(bottom))
  Inequality { weights, is_strict: end.is_open }
}
