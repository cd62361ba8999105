// A range of exact numbers, each end of which may be closed, open or missing.
import ./fraction { Fraction, Rational }

pub data End { value: Fraction, is_open: Bool = false }
pub data Range { low: End? = none, high: End? = none }

pub spec fn End.allows_above(self, x: Rational) -> Bool {
  if @is_open { @value.gap_to(x) > 0 } else { @value.gap_to(x) >= 0 }
}

pub spec fn End.allows_below(self, x: Rational) -> Bool {
  if @is_open { @value.gap_to(x) < 0 } else { @value.gap_to(x) <= 0 }
}

pub spec fn Range.has(self, x: Rational) -> Bool {
  x.bottom > 0
    and (if @low is some(low) { low.allows_above(x) } else { true })
    and (if @high is some(high) { high.allows_below(x) } else { true })
}

pub fn Range.between(low: Fraction, high: Fraction) -> Range {
  Range { low: End { value: low }, high: End { value: high } }
}

pub fn Range.is_empty(self) -> Bool {
  claim if result {
    every x: Rational { not @has(x) }
  }

  low = @low else return false
  high = @high else return false
  prove every x: Rational {
    if @has(x) { are_in_order(low, high) }
  } by {
    ends_are_in_order(low, high, x)
  }

  order = low.value.compare(high.value)
  order > 0 or (order == 0 and (low.is_open or high.is_open))
}

// Returns the numbers that are in both ranges.
pub fn Range.intersection(self, other: Range) -> Range {
  claim every x: Rational {
    if @has(x) and other.has(x) { result.has(x) }
  }

  Range { low: tighter(@low, other.low, 1), high: tighter(@high, other.high, -1) }
}

pub fn Range.meets(self, other: Range) -> Bool { not @intersection(other).is_empty() }

// Returns some number in the range, provided that it isn't empty.
pub fn Range.sample(self) -> Fraction {
  match (@low, @high) {
    (some(low), some(high)) => low.value.mediant(high.value)
    (some(low), none) => low.value.plus(1)
    (none, some(high)) => high.value.plus(-1)
    (none, none) => Fraction.whole(0)
  }
}

// Returns the end that allows less. `inward` is 1 for two low ends, and -1 for two high ones.
fn tighter(first: End?, second: End?, inward: Int) -> End? {
  claim result == first or result == second

  a = first else return second
  b = second else return first
  order = a.value.compare(b.value)
  if order == inward or (order == 0 and a.is_open) { first } else { second }
}

spec fn are_in_order(low: End, high: End) -> Bool {
  left = low.value.numerator.value() * high.value.denominator.value()
  right = high.value.numerator.value() * low.value.denominator.value()
  if low.is_open or high.is_open { left < right } else { left <= right }
}

// If a number lies between two ends, the low one comes first.
proof fn ends_are_in_order(low: End, high: End, x: Rational) {
  require x.bottom > 0, low.allows_above(x), high.allows_below(x)
  claim are_in_order(low, high)

  spec (a, b) = (low.value.numerator.value(), low.value.denominator.value())
  spec (c, d) = (high.value.numerator.value(), high.value.denominator.value())
  prove b > 0 and d > 0
  prove (c * b - a * d) * x.bottom == low.value.gap_to(x) * d - high.value.gap_to(x) * b
  prove low.value.gap_to(x) * d >= 0 and high.value.gap_to(x) * b <= 0
}
