// A range of exact numbers, each end of which may be closed, open or missing.
import ./fraction { Fraction, Rational }

pub data End { value: Fraction, is_open: Bool = false }
pub data Range { low: End? = none, high: End? = none }

pub spec fn End.allows_above(self, x: Rational) -> Bool {
  if @is_open { @value.gap_to(x) > 0 } else { @value.gap_to(x) >= 0 }
}

pub spec fn End.allows_below(self, x: Rational) -> Bool {
  if @is_open { @value.gap_to(x) < 0 } else { @value.gap_to(x) <= 0 }
}

pub spec fn Range.has(self, x: Rational) -> Bool {
  x.bottom > 0
    and (if @low is some(low) { low.allows_above(x) } else { true })
    and (if @high is some(high) { high.allows_below(x) } else { true })
}

pub spec fn covers(ranges: [Range], x: Rational) -> Bool {
  any range in ranges { range.has(x) }
}

pub fn Range.between(low: Fraction, high: Fraction) -> Range {
  Range { low: End { value: low }, high: End { value: high } }
}

pub fn Range.is_empty(self) -> Bool {
  claim if result {
    every x: Rational { not @has(x) }
  }

  low = @low else return false
  high = @high else return false
  prove every x: Rational {
    if @has(x) { are_in_order(low, high) }
  } by {
    ends_are_in_order(low, high, x)
  }

  order = low.value.compare(high.value)
  order > 0 or (order == 0 and (low.is_open or high.is_open))
}

// Returns the numbers that are in both ranges.
pub fn Range.intersection(self, other: Range) -> Range {
  claim every x: Rational { result.has(x) == (@has(x) and other.has(x)) }

  Range { low: tighter(@low, other.low, 1), high: tighter(@high, other.high, -1) }
}

pub fn Range.meets(self, other: Range) -> Bool {
  claim if not result {
    every x: Rational { not (@has(x) and other.has(x)) }
  }

  not @intersection(other).is_empty()
}

// Returns the least range that covers both.
pub fn Range.hull(self, other: Range) -> Range {
  claim every x: Rational {
    if @has(x) or other.has(x) { result.has(x) }
  }

  Range { low: looser(@low, other.low, 1), high: looser(@high, other.high, -1) }
}

// Returns the same numbers in as few ranges as will hold them, lowest first.
pub fn union(ranges: [Range]) -> List<Range> {
  claim every x: Rational {
    if covers(ranges, x) { covers(result, x) }
  }

  var separate = List<Range>()
  for range in ranges {
    if not range.is_empty() { separate = joined_to(separate, range) }
  }

  separate.sort_with((a, b) => a.sample().compare(b.sample()) < 0)
  separate
}

// Adds a range to some that have gaps between them, and makes it one with those that it touches.
fn joined_to(separate: [Range], added: Range) -> List<Range> {
  claim every x: Rational {
    if covers(separate, x) or added.has(x) { covers(result, x) }
  }

  var joined = added, others = List<Range>()
  for other in separate {
    if other.touches(added) { joined = joined.hull(other) } else { others.push(other) }
  }

  others + [joined]
}

// Whether there's no gap between the two.
fn Range.touches(self, other: Range) -> Bool { @closed().meets(other) or @meets(other.closed()) }

fn Range.closed(self) -> Range {
  Range {
    low: @low.map(end => End { value: end.value }),
    high: @high.map(end => End { value: end.value }),
  }
}

// Returns a range that covers this one, and whose ends have at most this many decimal places.
pub fn Range.rounded_outward(self, places: Size) -> Range {
  claim every x: Rational {
    if @has(x) { result.has(x) }
  }

  Range {
    low: @low.map(end => end.rounded(places, :floor)),
    high: @high.map(end => end.rounded(places, :ceiling)),
  }
}

pub fn all_rounded_outward(ranges: [Range], places: Size) -> List<Range> {
  claim result.size == ranges.size
  claim every x: Rational {
    if covers(ranges, x) { covers(result, x) }
  }

  ranges.map(range => range.rounded_outward(places))
}

fn End.rounded(self, places: Size, rounding: Round) -> End {
  claim if rounding == :floor { result.allows_all_above(self) }
  claim if rounding == :ceiling { result.allows_all_below(self) }

  value = @value.rounded(places, rounding)
  End { value, is_open: @is_open and value.compare(@value) == 0 }
}

// How a range's ends are written. Only `padded` keeps trailing zeros.
pub type Places = exact | at_most(Size) | padded(Size)

fn End.written(self, places: Places) -> Text {
  match places {
    :exact => @value.to_exact_decimal()
    :at_most(count) => @value.to_decimal(count)
    :padded(count) => @value.to_fixed(count)
  }
}

// The ends have to be decimals that fit in these places, so round the range first.
pub fn Range.words(self, places: Places = :exact) -> Text {
  if @low is some(low) and @high is some(high) and not low.is_open and not high.is_open {
    (first, last) = (low.written(places), high.written(places))
    return if first == last { "exactly {first}" } else { "{first} to {last}" }
  }

  var limits = List<Text>()
  if @low is some(low) {
    limits.push("{if low.is_open { "more than" } else { "at least" }} {low.written(places)}")
  }

  if @high is some(high) {
    limits.push("{if high.is_open { "less than" } else { "at most" }} {high.written(places)}")
  }

  if limits.is_empty() { "anything" } else { limits.join(" and ") }
}

// Returns some number in the range, provided that it isn't empty.
pub fn Range.sample(self) -> Fraction {
  match (@low, @high) {
    (some(low), some(high)) => low.value.mediant(high.value)
    (some(low), none) => low.value.plus(1)
    (none, some(high)) => high.value.plus(-1)
    (none, none) => Fraction.whole(0)
  }
}

// Returns the end that allows less. `inward` is 1 for two low ends, and -1 for two high ones.
fn tighter(first: End?, second: End?, inward: Int) -> End? {
  claim result == first or result == second
  claim every end in [first, second] {
    if end is some(other) {
      result is some(tight)
        and (inward != 1 or other.allows_all_above(tight))
        and (inward != -1 or other.allows_all_below(tight))
    }
  }

  a = first else return second
  b = second else return first
  order = a.value.compare(b.value)
  if order == inward or (order == 0 and a.is_open) { first } else { second }
}

// Returns the end that allows more, which is none if either is missing.
fn looser(first: End?, second: End?, inward: Int) -> End? {
  claim if result is some(end) {
    first is some(a)
      and second is some(b)
      and (inward != 1 or (end.allows_all_above(a) and end.allows_all_above(b)))
      and (inward != -1 or (end.allows_all_below(a) and end.allows_all_below(b)))
  }

  (a, b) = (try first, try second)
  order = a.value.compare(b.value)
  if order == inward or (order == 0 and a.is_open) { b } else { a }
}

// Whether this low end allows all that the other does.
spec fn End.allows_all_above(self, other: End) -> Bool {
  @value.excess(other.value) <= -Int(@is_open and not other.is_open)
}

spec fn End.allows_all_below(self, other: End) -> Bool {
  @value.excess(other.value) >= Int(@is_open and not other.is_open)
}

proof fn looser_low_end(loose: End, tight: End, x: Rational) {
  about loose.allows_all_above(tight), tight.allows_above(x)
  claim if x.bottom > 0 and loose.allows_all_above(tight) and tight.allows_above(x) {
    loose.allows_above(x)
  }

  if x.bottom > 0 and loose.allows_all_above(tight) {
    fraction.order_carries(loose.value, tight.value, x)
  }
}

proof fn looser_high_end(loose: End, tight: End, x: Rational) {
  about loose.allows_all_below(tight), tight.allows_below(x)
  claim if x.bottom > 0 and loose.allows_all_below(tight) and tight.allows_below(x) {
    loose.allows_below(x)
  }

  if x.bottom > 0 and loose.allows_all_below(tight) {
    fraction.order_carries(tight.value, loose.value, x)
  }
}

spec fn are_in_order(low: End, high: End) -> Bool {
  left = low.value.numerator.value() * high.value.denominator.value()
  right = high.value.numerator.value() * low.value.denominator.value()
  if low.is_open or high.is_open { left < right } else { left <= right }
}

// If a number lies between two ends, the low one comes first.
proof fn ends_are_in_order(low: End, high: End, x: Rational) {
  require x.bottom > 0, low.allows_above(x), high.allows_below(x)
  claim are_in_order(low, high)

  spec (a, b) = (low.value.numerator.value(), low.value.denominator.value())
  spec (c, d) = (high.value.numerator.value(), high.value.denominator.value())
  prove (c * b - a * d) * x.bottom == low.value.gap_to(x) * d - high.value.gap_to(x) * b
}
