// A number as a paper prints it, and the range of unrounded numbers that it stands for.
import big { Integer, Nat, power }
import ./fraction { Fraction, Rational }
import ./notation
import ./range { Range }

// The figure is `units` times ten to the power `exponent`, which is the place of its last digit. So
// 0.50 is 50 and -2, while 0.5 is 5 and -1.
pub type Figure {
  pub readonly text: Text,
  pub readonly units: Integer,
  pub readonly exponent: Int,
  pub readonly is_negative_zero: Bool,
}
  // A figure means just what its text says, whether it was read or made up for an explanation.
  claim @units.value() == notation.units(@text)
  claim @exponent == notation.exponent(@text)
  claim @is_negative_zero == (notation.has_minus(@text) and @units.value() == 0)

// Whether x is within half a unit of the last printed digit. A tie may go either way, since
// programs break ties differently. Only a number that isn't positive is printed as -0.00.
pub spec fn Figure.can_come_from(self, x: Rational) -> Bool {
  x.bottom > 0
    and -@unit(x) <= 2 * @distance(x) <= @unit(x)
    and (not @is_negative_zero or @distance(x) <= 0)
}

// The last digit's unit, and x minus the figure, both multiplied by what clears their fractions.
spec fn Figure.unit(self, x: Rational) -> Int { power(10, max(@exponent, 0)) * x.bottom }

spec fn Figure.distance(self, x: Rational) -> Int {
  x.top * power(10, max(-@exponent, 0)) - @units.value() * @unit(x)
}

pub fn Figure.value(self) -> Fraction { Fraction.decimal(@units, @exponent) }

pub fn Figure.range(self) -> Range {
  claim every x: Rational { result.has(x) == @can_come_from(x) }

  Range.between(@least(), @greatest())
}

pub fn Figure.least(self) -> Fraction { @plus_hundredths(-50) }

pub fn Figure.greatest(self) -> Fraction {
  @plus_hundredths(if @is_negative_zero { 0 } else { 50 })
}

// Returns the figure plus this many hundredths of its last digit.
pub fn Figure.plus_hundredths(self, hundredths: Int) -> Fraction {
  claim every x: Rational {
    result.gap_to(x) == 100 * @distance(x) - hundredths * @unit(x)
  }

  Fraction { numerator, denominator } =
    Fraction.decimal(@units.mul_int(100).add_int(hundredths), @exponent)
  Fraction { numerator, denominator: denominator.mul_int(100) }
}

// Makes a figure that wasn't printed anywhere, with a text that states its precision.
pub fn Figure.of(units: Integer, exponent: Int, is_negative_zero: Bool = false) -> Figure {
  require not is_negative_zero or units.is_zero()
  claim result.units == units, result.exponent == exponent
  claim result.is_negative_zero == is_negative_zero

  sign = if units.negative or is_negative_zero { "-" } else { "" }
  digits = units.magnitude.decimal()
  proof decimal_back(units.magnitude.value())
  text = if exponent > 0 {
    proof notation.with_exponent(sign, digits, exponent)
    "{sign}{digits}e{exponent}"
  } else if exponent == 0 {
    proof notation.without_point(sign, digits)
    "{sign}{digits}"
  } else {
    padded = digits.pad_start(1 - exponent, '0')
    point = padded.size + exponent
    proof notation.leading_zeros(1 - exponent - digits.bytes.char_count(), digits)
    prove padded.bytes[..point] + padded.bytes[point..] == padded
    proof notation.with_point(sign, padded.bytes[..point], padded.bytes[point..])
    "{sign}{padded[..point]}.{padded[point..]}"
  }

  Figure { text, units, exponent, is_negative_zero }
}

// Only the precision differs, and not the number or its sign.
pub spec fn Figure.is_coarser_form_of(self, other: Figure) -> Bool {
  @exponent >= other.exponent
    and @units.value() * power(10, @exponent - other.exponent) == other.units.value()
    and @is_negative_zero == other.is_negative_zero
}

// Drops the trailing zeros that come after the point, so 1.200e3 keeps just its 1 and its 2.
pub fn Figure.without_padding(self) -> Figure {
  claim result.is_coarser_form_of(self)

  after_point = (@text.cut('.').1 else "").lower_ascii()
  @without_zeros_past(@exponent + after_point.find_or_end('e'))
}

// Drops the trailing zeros whose places are smaller than ten to the power `exponent`.
pub fn Figure.without_zeros_past(self, exponent: Int) -> Figure {
  claim result.is_coarser_form_of(self), result.exponent <= max(@exponent, exponent)

  room = exponent - @exponent
  zeros = @units.magnitude.decimal().bytes.reversed().skip(0, "0")
  dropped = if @units.is_zero() { room } else { min(zeros, room) }
  if dropped <= 0 { return self }
  scale = Integer.from_int(10).pow(dropped)
  division = @units.div_rem_truncated(scale) else panic("a power of ten isn't zero")
  if not division.remainder.is_zero() { panic("only zeros are dropped") }
  Figure.of(division.quotient, @exponent + dropped, @is_negative_zero)
}

// Reads a figure such as 0.50, -.5, 1,234.5 or 1.20e-05.
pub fn Figure.parse(text: Str) -> Figure? {
  claim if result is some(figure) { figure.text == text }

  (written, power) = text.cut(if text.has('E') { 'E' } else { 'e' })
  mantissa = try parse_mantissa(written)
  shift = if power is some(digits) { try parse_exponent(digits) } else { 0 }
  Figure {
    text,
    units: mantissa.units,
    exponent: shift - mantissa.decimals,
    is_negative_zero: mantissa.has_minus and mantissa.units.is_zero(),
  }
}

data Mantissa { units: Integer, decimals: Size, has_minus: Bool }

fn parse_mantissa(text: Str) -> Mantissa? {
  claim if result is some(found) {
    found.units.value() == notation.whole_number(text)
      and found.decimals == (text.bytes.cut('.').1 else []).size
      and found.has_minus == notation.has_minus(text)
  }

  claim if result is not none { not text.has('e') and not text.has('E') }

  (signed, after_point) = text.cut('.')
  (has_minus, grouped) = split_sign(signed)
  decimals = after_point else ""
  whole = try without_commas(grouped)
  digits = "{whole}{decimals}"
  magnitude = (try Nat.parse_decimal(digits, digits.size)).to_integer()
  prove notation.digits_in(grouped) == whole
  prove notation.digits_in(decimals) == decimals
  prove notation.digits_in(text) == digits
  Mantissa {
    units: if has_minus { magnitude.neg() } else { magnitude },
    decimals: decimals.size,
    has_minus,
  }
}

// Typeset tables use a minus sign or an en dash as often as a hyphen.
fn split_sign(text: Str) -> (Bool, Str) {
  claim result.0 == notation.has_minus(text)
  claim notation.digits_in(result.1) == notation.digits_in(text)
  claim result.1.has('e') == text.has('e'), result.1.has('E') == text.has('E')

  for minus in ["-", "\u{2212}", "\u{2013}"] {
    if text.strip_prefix(minus) is some(rest) { return (true, rest) }
  }

  (false, text.strip_prefix("+") else text)
}

// Commas have to mark off thousands, so that a decimal comma, as in 0,450, is refused.
fn without_commas(whole: Str) -> Text? {
  claim if result is some(rest) { rest == whole.bytes.filter(c => c != ',') }

  groups = whole.split(',').list()
  proof notation.joined_groups(whole)
  if groups.size == 1 { return whole }
  leads = 1 <= groups[0].size <= 3 and not groups[0].starts_with("0")
  if leads and groups[1..].all(group => group.size == 3) { groups.join("") } else { none }
}

// Three digits cover all that statistical software can print. With more, a cell of a few bytes
// could stand for a number that fills the memory.
fn parse_exponent(text: Str) -> Int? {
  claim if result is some(shift) { shift == notation.whole_number(text) }

  (has_minus, digits) = split_sign(text)
  if digits.size > 3 { return none }
  size = try digits.parse_digits(10)
  if has_minus { -size } else { size }
}
