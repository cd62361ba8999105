// What's known about an entry's unrounded values, and what follows from it.
//
// Every printed figure confines some quantity to a range. Once the estimate's sign is fixed, each
// quantity is a quotient of two linear sums, so each end of a range is a linear inequality. Solving
// those together loses nothing, as narrowing the ranges a pair at a time would.
import ./fraction { Fraction, Rational }
import ./linear { Axis, Inequality, Point, Vector, all_hold }
import ./range { End, Range }

// The multiplier is how many standard errors lie between the estimate and a limit. The estimate's
// size in margins passes 1 as the limits leave zero out.
pub table Quantity | label: Str {
  estimate         | "estimate"
  error            | "standard error"
  ratio            | "ratio"
  absolute_ratio   | "absolute ratio"
  lower            | "lower limit"
  upper            | "upper limit"
  multiplier       | "margin"
  size_in_margins  | "size in margins"
}

// A fixed coefficient has no ratio, multiplier or size in margins, so a fact about one of those
// rules it out, unless it `spares_fixed`.
pub data Fact { quantity: Quantity, range: Range, spares_fixed: Bool = false }

// Whether these could be a regression's unrounded results.
pub spec fn is_result(point: Point) -> Bool { is_estimated(point) or is_fixed(point) }

pub spec fn is_estimated(point: Point) -> Bool {
  point.unit > 0 and point.error > 0 and point.margin > 0
}

// A coefficient that was fixed or dropped has an error of exactly zero, and limits that equal it.
pub spec fn is_fixed(point: Point) -> Bool {
  point.unit > 0 and point.error == 0 and point.margin == 0
}

pub spec fn Quantity.at(self, point: Point) -> Rational {
  match self {
    :estimate => Rational { top: point.estimate, bottom: point.unit }
    :error => Rational { top: point.error, bottom: point.unit }
    :ratio => Rational { top: point.estimate, bottom: point.error }
    :absolute_ratio => Rational { top: max(point.estimate, -point.estimate), bottom: point.error }
    :lower => Rational { top: point.estimate - point.margin, bottom: point.unit }
    :upper => Rational { top: point.estimate + point.margin, bottom: point.unit }
    :multiplier => Rational { top: point.margin, bottom: point.error }
    :size_in_margins => Rational { top: max(point.estimate, -point.estimate), bottom: point.margin }
  }
}

// Whether the quantity is in one of these ranges, or else is one that a fixed coefficient lacks.
pub spec fn Quantity.is_within(self, ranges: [Range], point: Point) -> Bool {
  range.covers(ranges, @at(point)) or (is_fixed(point) and @at(point).bottom == 0)
}

pub spec fn Fact.holds_at(self, point: Point) -> Bool {
  @range.has(@quantity.at(point)) or (@spares_fixed and is_fixed(point))
}

pub spec fn all_fit(facts: [Fact], point: Point) -> Bool {
  is_result(point) and every fact in facts { fact.holds_at(point) }
}

// Returns unrounded values that fit all the facts at once, or none if no values do. They're a fixed
// coefficient's only as a last resort.
pub fn find_values(facts: [Fact]) -> Vector? {
  claim if result is none {
    every point: Point { not all_fit(facts, point) }
  }

  claim if result is some(found) { all_fit(facts, found.point()) }
  claim if result is some(found) and is_fixed(found.point()) {
    every point: Point { not (is_estimated(point) and all_fit(facts, point)) }
  }

  linear.solve(inequalities(facts, :positive))
    else linear.solve(inequalities(facts, :negative))
    else find_fixed_values(facts)
}

// Does the same, but only for a fixed coefficient.
pub fn find_fixed_values(facts: [Fact]) -> Vector? {
  claim if result is none {
    every point: Point { not (is_fixed(point) and all_fit(facts, point)) }
  }

  claim if result is some(found) { is_fixed(found.point()) and all_fit(facts, found.point()) }

  linear.solve(inequalities(facts, :fixed))
}

// Returns the values of a quantity that the facts allow, lowest first. Stars say nothing of the
// estimate's sign, so there may be a range for each sign, and another for a fixed coefficient.
pub fn narrow(facts: [Fact], quantity: Quantity) -> List<Range> {
  claim every point: Point {
    if all_fit(facts, point) { quantity.is_within(result, point) }
  }

  range.union([
    range_in_case(facts, quantity, :positive),
    range_in_case(facts, quantity, :negative),
    range_in_case(facts, quantity, :fixed),
  ])
}

fn range_in_case(facts: [Fact], quantity: Quantity, case: Case) -> Range {
  claim every point: Point {
    if case.holds_at(point) and all_fit(facts, point) and quantity.at(point).bottom > 0 {
      result.has(quantity.at(point))
    }
  }

  system = inequalities(facts, case)
  if quantity == :error { return linear.quotient_range(system, :error, :unit) }
  if quantity == :multiplier { return linear.quotient_range(system, :margin, :error) }

  top = quantity.top(case)
  linear.quotient_range(in_terms_of(top, system), :estimate, quantity.bottom())
}

// The top is k * estimate + m * margin, where k is 1 or -1. This makes it an unknown in the
// estimate's place, by putting k * (top - m * margin) for the estimate.
fn in_terms_of(top: Vector, system: [Inequality]) -> List<Inequality> {
  proved require top.estimate.value() == 1 or top.estimate.value() == -1
  proved require top.error.value() == 0, top.unit.value() == 0
  claim every point: Point {
    if all_hold(system, point) {
      all_hold(result, Point { ..point, estimate: top.sum_at(point) })
    }
  }

  Vector { estimate: k, margin: m, .. } = top
  system.map(inequality => {
    var changed = inequality
    changed.weights.estimate = inequality.weights.estimate.mul(k)
    changed.weights.margin = inequality.weights.margin.sub(changed.weights.estimate.mul(m))
    changed
  })
}

// An estimate of each sign, where zero has both, or else a fixed coefficient.
table Case | sign: Int {
  positive | 1
  negative | -1
  fixed    | 1
}

spec fn Case.holds_at(self, point: Point) -> Bool {
  match self {
    :positive => is_estimated(point) and point.estimate >= 0
    :negative => is_estimated(point) and point.estimate <= 0
    :fixed => is_fixed(point)
  }
}

fn Case.inequalities(self) -> List<Inequality> {
  claim every point: Point { all_hold(result, point) == @holds_at(point) }

  if self == :fixed {
    return [
      Inequality { weights: Vector.of(unit: 1), is_strict: true },
      Inequality { weights: Vector.of(error: 1), is_strict: false },
      Inequality { weights: Vector.of(error: -1), is_strict: false },
      Inequality { weights: Vector.of(margin: 1), is_strict: false },
      Inequality { weights: Vector.of(margin: -1), is_strict: false },
    ]
  }

  [
    Inequality { weights: Vector.of(unit: 1), is_strict: true },
    Inequality { weights: Vector.of(error: 1), is_strict: true },
    Inequality { weights: Vector.of(margin: 1), is_strict: true },
    Inequality { weights: Vector.of(estimate: @sign), is_strict: false },
  ]
}

fn inequalities(facts: [Fact], case: Case) -> List<Inequality> {
  claim every point: Point {
    all_hold(result, point) == (case.holds_at(point) and all_fit(facts, point))
  }

  if case == :fixed and facts.any(fact => fact.needs_an_error()) {
    return [Inequality { weights: Vector.of(), is_strict: true }]  // Nothing meets 0 > 0.
  }

  var system = case.inequalities()
  for at, fact in facts {
    invariant every point: Point {
      all_hold(system, point) == (case.holds_at(point) and all_fit(facts[..at], point))
    }

    (top, bottom) = (fact.quantity.top(case), fact.quantity.bottom())
    if case == :fixed and fact.spares_fixed { continue }
    if fact.range.low is some(low) { system.push(above(top, bottom, low)) }
    if fact.range.high is some(high) { system.push(below(top, bottom, high)) }
  }

  system
}

// Whether this rules out a fixed coefficient by itself, as some fact of most entries does.
fn Fact.needs_an_error(self) -> Bool {
  is_above_zero = @range.low is some(low) and low.value.numerator.sign() > 0
  not @spares_fixed and (@quantity.bottom() != :unit or (@quantity == :error and is_above_zero))
}

fn Quantity.top(self, case: Case) -> Vector {
  match self {
    :estimate | :ratio => Vector.along(:estimate)
    :error => Vector.along(:error)
    :absolute_ratio | :size_in_margins => Vector.of(estimate: case.sign)
    :lower => Vector.of(margin: -1, estimate: 1)
    :upper => Vector.of(margin: 1, estimate: 1)
    :multiplier => Vector.along(:margin)
  }
}

fn Quantity.bottom(self) -> Axis {
  match self {
    :estimate | :error | :lower | :upper => :unit
    :ratio | :absolute_ratio | :multiplier => :error
    :size_in_margins => :margin
  }
}

// Says that top / bottom is above this end.
fn above(top: Vector, bottom: Axis, end: End) -> Inequality {
  claim every point: Point {
    result.holds_at(point)
      == end.allows_above(Rational { top: top.sum_at(point), bottom: point.on(bottom) })
  }

  weights = linear.mix(end.value.denominator, top, end.value.numerator.neg(), Vector.along(bottom))
  Inequality { weights, is_strict: end.is_open }
}

fn below(top: Vector, bottom: Axis, end: End) -> Inequality {
  claim every point: Point {
    result.holds_at(point)
      == end.allows_below(Rational { top: top.sum_at(point), bottom: point.on(bottom) })
  }

  weights = linear.mix(end.value.denominator.neg(), top, end.value.numerator, Vector.along(bottom))
  Inequality { weights, is_strict: end.is_open }
}
