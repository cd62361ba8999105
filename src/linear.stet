// Solves systems of linear inequalities exactly, by Fourier-Motzkin elimination.
//
// An entry has three unknowns: its estimate, its standard error, and the margin between the
// estimate and each confidence limit. They're written over one denominator, the unit, so that all
// the arithmetic is on whole numbers.
import big { Integer }
import ./fraction { Fraction, Rational }
import ./range { End, Range }

pub type Axis = margin | estimate | error | unit

// A number for each axis: either the weights of a sum, or a point.
pub data Vector { margin: Integer, estimate: Integer, error: Integer, unit: Integer }

// Says that the weighted sum of the unknowns is at least zero, or if it's strict, more than zero.
pub data Inequality { weights: Vector, is_strict: Bool }

// Any point, for claims to range over.
pub spec data Point { margin: Int, estimate: Int, error: Int, unit: Int }

pub spec fn Point.on(self, axis: Axis) -> Int {
  match axis {
    :margin => @margin
    :estimate => @estimate
    :error => @error
    :unit => @unit
  }
}

pub spec fn Vector.point(self) -> Point {
  Point {
    margin: @margin.value(),
    estimate: @estimate.value(),
    error: @error.value(),
    unit: @unit.value(),
  }
}

pub spec fn Vector.sum_at(self, point: Point) -> Int {
  @margin.value() * point.margin
    + @estimate.value() * point.estimate
    + @error.value() * point.error
    + @unit.value() * point.unit
}

pub spec fn Inequality.holds_at(self, point: Point) -> Bool {
  if @is_strict { @weights.sum_at(point) > 0 } else { @weights.sum_at(point) >= 0 }
}

pub spec fn all_hold(system: [Inequality], point: Point) -> Bool {
  every inequality in system { inequality.holds_at(point) }
}

pub fn Vector.of(margin: Int = 0, estimate: Int = 0, error: Int = 0, unit: Int = 0) -> Vector {
  Vector {
    margin: Integer.from_int(margin),
    estimate: Integer.from_int(estimate),
    error: Integer.from_int(error),
    unit: Integer.from_int(unit),
  }
}

pub fn Vector.along(axis: Axis) -> Vector {
  claim every point: Point { result.sum_at(point) == point.on(axis) }

  match axis {
    :margin => Vector.of(margin: 1)
    :estimate => Vector.of(estimate: 1)
    :error => Vector.of(error: 1)
    :unit => Vector.of(unit: 1)
  }
}

pub fn Vector.on(self, axis: Axis) -> read Integer {
  match axis {
    :margin => @margin
    :estimate => @estimate
    :error => @error
    :unit => @unit
  }
}

// Returns x times a, plus y times b.
pub fn mix(x: Integer, a: Vector, y: Integer, b: Vector) -> Vector {
  claim every point: Point {
    result.sum_at(point) == x.value() * a.sum_at(point) + y.value() * b.sum_at(point)
  }

  claim every axis: Axis {
    result.on(axis).value() == x.value() * a.on(axis).value() + y.value() * b.on(axis).value()
  }

  Vector {
    margin: x.mul(a.margin).add(y.mul(b.margin)),
    estimate: x.mul(a.estimate).add(y.mul(b.estimate)),
    error: x.mul(a.error).add(y.mul(b.error)),
    unit: x.mul(a.unit).add(y.mul(b.unit)),
  }
}

// Returns a solution whose unit is positive, or none if there isn't one.
pub fn solve(system: [Inequality]) -> Vector? {
  claim if result is none {
    every point: Point { not (all_hold(system, point) and point.unit > 0) }
  }

  claim if result is some(found) { all_hold(system, found.point()) }

  errors = quotient_range(system, :error, :unit)
  if errors.is_empty() { return none }

  // Choose the unknowns in turn. Elimination has made sure that each leaves room for the next.
  var found = Vector.of(unit: 1).moved(:error, errors.sample())
  found = found.moved(:estimate, room(eliminate(system, :margin), found, :estimate).sample())
  found = found.moved(:margin, room(system, found, :margin).sample())
  if not system.all(inequality => inequality.allows(found)) {
    panic("a solution was chosen wrongly")
  }

  found
}

// Returns how far the point can move along an axis and still meet the system.
fn room(system: [Inequality], point: Vector, axis: Axis) -> Range {
  var range = Range {}
  for inequality in system {
    weights = inequality.weights
    range =
      range.intersection(line_range(weights.on(axis), weights.dot(point), inequality.is_strict))
  }

  range
}

// Moves the point along an axis, and scales it up so that it stays whole.
fn Vector.moved(self, axis: Axis, distance: Fraction) -> Vector {
  mix(distance.denominator, self, distance.numerator, Vector.along(axis))
}

fn Inequality.allows(self, point: Vector) -> Bool {
  claim result == @holds_at(point.point())

  sum = @weights.dot(point)
  is_positive(sum) or (sum.is_zero() and not @is_strict)
}

fn Vector.dot(self, point: Vector) -> Integer {
  claim result.value() == @sum_at(point.point())

  @margin.mul(point.margin)
    .add(@estimate.mul(point.estimate))
    .add(@error.mul(point.error))
    .add(@unit.mul(point.unit))
}

// Returns the range of `top` divided by `bottom`, over the solutions where `bottom` is positive.
pub fn quotient_range(system: [Inequality], top: Axis, bottom: Axis) -> Range {
  require top != bottom
  claim every point: Point {
    if all_hold(system, point) and point.on(bottom) > 0 {
      result.has(Rational { top: point.on(top), bottom: point.on(bottom) })
    }
  }

  others = Axis.all.filter(axis => axis != top and axis != bottom)
  var range = Range {}
  for inequality in eliminate(eliminate(system, others[0]), others[1]) {
    weights = inequality.weights
    range =
      range.intersection(line_range(weights.on(top), weights.on(bottom), inequality.is_strict))
  }

  range
}

spec fn ignores(system: [Inequality], axis: Axis) -> Bool {
  every inequality in system { inequality.weights.on(axis).value() == 0 }
}

// Returns what the system says about the other axes. There's room for a value on this axis just if
// each of its lower bounds is under each of its upper bounds.
fn eliminate(system: [Inequality], axis: Axis) -> List<Inequality> {
  claim every point: Point {
    if all_hold(system, point) { all_hold(result, point) }
  }

  claim ignores(result, axis)
  claim every other: Axis {
    if ignores(system, other) { ignores(result, other) }
  }

  var kept = List<Inequality>()
  for low in system {
    if low.weights.on(axis).is_zero() { kept.push(low) }
    if not is_positive(low.weights.on(axis)) { continue }
    for high in system {
      if is_positive(high.weights.on(axis).neg()) { kept.push(cancel(low, high, axis)) }
    }
  }

  kept
}

// Adds up multiples of a lower and an upper bound, so that the axis cancels.
fn cancel(low: Inequality, high: Inequality, axis: Axis) -> Inequality {
  proved require low.weights.on(axis).value() > 0, high.weights.on(axis).value() < 0
  claim every point: Point {
    if low.holds_at(point) and high.holds_at(point) { result.holds_at(point) }
  }

  claim result.weights.on(axis).value() == 0
  claim every other: Axis {
    if low.weights.on(other).value() == 0 and high.weights.on(other).value() == 0 {
      result.weights.on(other).value() == 0
    }
  }

  (x, y) = (high.weights.on(axis).neg(), low.weights.on(axis))
  weights = mix(x, low.weights, y, high.weights)
  Inequality { weights, is_strict: low.is_strict or high.is_strict }
}

// Returns the values of x for which slope * x + offset is at least zero, or strictly more.
fn line_range(slope: Integer, offset: Integer, is_strict: Bool) -> Range {
  claim every x: Rational {
    spec height = slope.value() * x.top + offset.value() * x.bottom
    if x.bottom > 0 and (height > 0 or (height == 0 and not is_strict)) { result.has(x) }
  }

  if is_positive(slope) {
    Range {
      low: End {
        value: Fraction { numerator: offset.neg(), denominator: slope },
        is_open: is_strict,
      },
    }
  } else if is_positive(slope.neg()) {
    Range {
      high: End {
        value: Fraction { numerator: offset, denominator: slope.neg() },
        is_open: is_strict,
      },
    }
  } else if is_positive(offset) or (offset.is_zero() and not is_strict) {
    Range {}
  } else {
    Range.between(Fraction.whole(1), Fraction.whole(0))
  }
}

fn is_positive(n: Integer) -> Bool {
  claim result == (n.value() > 0)

  n.compare(Integer.from_int(0)) > 0
}
