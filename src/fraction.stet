// Exact fractions of any size. Verdicts turn on whether two ranges just touch, so floats won't do.
import big { Integer, power }

// A fraction isn't kept in its lowest terms, so compare two with `compare`, and not with `==`.
pub data Fraction { numerator: Integer, denominator: Integer } where denominator.sign() > 0

// Any rational number, for claims to range over. It's only meaningful if `bottom` is positive.
pub spec data Rational { top: Int, bottom: Int }

// A number that has the sign of x minus this fraction.
pub spec fn Fraction.gap_to(self, x: Rational) -> Int {
  x.top * @denominator.value() - @numerator.value() * x.bottom
}

// A number that has the sign of this fraction minus the other.
pub spec fn Fraction.excess(self, other: Fraction) -> Int {
  @numerator.value() * other.denominator.value() - other.numerator.value() * @denominator.value()
}

// What's above the greater of two fractions is above the lesser, and the reverse for what's below.
pub proof fn order_carries(lesser: Fraction, greater: Fraction, x: Rational) {
  require x.bottom > 0, lesser.excess(greater) <= 0

  spec is_apart = lesser.excess(greater) < 0
  claim if greater.gap_to(x) >= 0 { lesser.gap_to(x) >= Int(is_apart or greater.gap_to(x) > 0) }
  claim if lesser.gap_to(x) <= 0 { greater.gap_to(x) <= -Int(is_apart or lesser.gap_to(x) < 0) }

  prove greater.gap_to(x) * lesser.denominator.value()
      - lesser.gap_to(x) * greater.denominator.value()
    == lesser.excess(greater) * x.bottom
}

pub fn Fraction.whole(n: Int) -> Fraction {
  Fraction { numerator: Integer.from_int(n), denominator: Integer.from_int(1) }
}

// Returns `units` times ten to the power `exponent`.
pub fn Fraction.decimal(units: Integer, exponent: Int) -> Fraction {
  claim result.numerator.value() == units.value() * power(10, max(exponent, 0))
  claim result.denominator.value() == power(10, max(-exponent, 0))

  scale = Integer.from_int(10).pow(exponent.abs())
  if exponent < 0 {
    Fraction { numerator: copy units, denominator: scale }
  } else {
    Fraction { numerator: units.mul(scale), denominator: Integer.from_int(1) }
  }
}

// Returns -1, 0 or 1, as this fraction is less than, equal to or greater than `other`.
pub fn Fraction.compare(self, other: Fraction) -> Int {
  claim -1 <= result <= 1
  claim (result < 0) == (@excess(other) < 0), (result > 0) == (@excess(other) > 0)

  @numerator.mul(other.denominator).compare(other.numerator.mul(@denominator))
}

pub fn Fraction.negated(self) -> Fraction {
  Fraction { numerator: @numerator.neg(), denominator: @denominator }
}

pub fn Fraction.plus(self, n: Int) -> Fraction {
  Fraction { numerator: @numerator.add(@denominator.mul_int(n)), denominator: @denominator }
}

// The mediant lies strictly between two fractions that differ, and has fewer digits than their
// mean.
pub fn Fraction.mediant(self, other: Fraction) -> Fraction {
  Fraction {
    numerator: @numerator.add(other.numerator),
    denominator: @denominator.add(other.denominator),
  }
}

pub fn Fraction.rounded(self, places: Size, rounding: Round) -> Fraction {
  claim if rounding == :floor { result.excess(self) <= 0 }
  claim if rounding == :ceiling { result.excess(self) >= 0 }

  Fraction.decimal(@units(places, rounding), -places)
}

// Writes the nearest decimal that has this many places.
pub fn Fraction.to_fixed(self, places: Size) -> Text {
  units = @units(places, :half_even)
  digits = units.abs().decimal().pad_start(places + 1, '0')
  point = digits.size - places
  sign = if units.negative { "-" } else { "" }
  if places == 0 { return "{sign}{digits}" }
  "{sign}{digits[..point]}.{digits[point..]}"
}

// Does the same, but leaves off trailing zeros.
pub fn Fraction.to_decimal(self, places: Size) -> Text {
  @to_fixed(places).without_trailing_zeros()
}

// Writes a fraction whose denominator is a power of ten, without trailing zeros.
pub fn Fraction.to_exact_decimal(self) -> Text {
  digits = @denominator.decimal()
  if digits.trim_chars("0") != "1" { panic("only a decimal can be written exactly") }
  @to_decimal(digits.size - 1)
}

// Returns the fraction as a count of units in this decimal place.
pub fn Fraction.units(self, places: Size, rounding: Round) -> Integer {
  scaled = @numerator.mul(Integer.from_int(10).pow(places))
  scaled.div_rounded(@denominator, rounding) else panic("a denominator isn't zero")
}
