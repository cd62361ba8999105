// A number as a paper prints it, and the range of unrounded numbers that it stands for.
import big { Integer, power }
import ./fraction { Fraction, Rational }
import ./range { Range }

// The figure is `units` times ten to the power `exponent`, which is the place of its last digit. So
// 0.50 is 50 and -2, while 0.5 is 5 and -1.
pub data Figure { text: Text, units: Integer, exponent: Int, is_negative_zero: Bool = false }
  where not is_negative_zero or units.is_zero()

// Whether x is within half a unit of the last printed digit. A tie may go either way, since
// programs break ties differently. Only a number that isn't positive is printed as -0.00.
pub spec fn Figure.can_come_from(self, x: Rational) -> Bool {
  x.bottom > 0
    and -@unit(x) <= 2 * @distance(x) <= @unit(x)
    and (not @is_negative_zero or @distance(x) <= 0)
}

// The last digit's unit, and x minus the figure, both multiplied by what clears their fractions.
spec fn Figure.unit(self, x: Rational) -> Int { power(10, max(@exponent, 0)) * x.bottom }

spec fn Figure.distance(self, x: Rational) -> Int {
  x.top * power(10, max(-@exponent, 0)) - @units.value() * @unit(x)
}

pub fn Figure.value(self) -> Fraction { Fraction.decimal(@units, @exponent) }

pub fn Figure.range(self) -> Range {
  claim every x: Rational { result.has(x) == @can_come_from(x) }

  Range.between(@least(), @greatest())
}

pub fn Figure.least(self) -> Fraction { @plus_hundredths(-50) }

pub fn Figure.greatest(self) -> Fraction {
  @plus_hundredths(if @is_negative_zero { 0 } else { 50 })
}

// Returns the figure plus this many hundredths of its last digit.
pub fn Figure.plus_hundredths(self, hundredths: Int) -> Fraction {
  claim every x: Rational {
    result.gap_to(x) == 100 * @distance(x) - hundredths * @unit(x)
  }

  Fraction { numerator, denominator } =
    Fraction.decimal(@units.mul_int(100).add_int(hundredths), @exponent)
  Fraction { numerator, denominator: denominator.mul_int(100) }
}

// Makes a figure that wasn't printed anywhere, with a text that states its precision.
pub fn Figure.of(units: Integer, exponent: Int, is_negative_zero: Bool = false) -> Figure {
  number = if exponent > 0 {
    "{units}e{exponent}"
  } else {
    Fraction.decimal(units, exponent).to_fixed(-exponent)
  }

  Figure {
    text: if is_negative_zero { "-{number}" } else { number },
    units,
    exponent,
    is_negative_zero,
  }
}

// Drops the trailing zeros whose places are smaller than ten to the power `exponent`.
pub fn Figure.without_zeros_past(self, exponent: Int) -> Figure {
  dropped = min(@units.decimal().bytes.reversed().skip(0, "0"), exponent - @exponent)
  if dropped <= 0 { return self }
  Figure.of(
    Fraction.decimal(@units, -dropped).units(0, :down),
    @exponent + dropped,
    @is_negative_zero,
  )
}

// Reads a figure such as 0.50, -.5, 1,234.5 or 1.20e-05.
pub fn Figure.parse(text: Str) -> Figure? {
  (has_minus, unsigned) = split_sign(text)
  (mantissa, power) = unsigned.cut(if unsigned.has('E') { 'E' } else { 'e' })
  (grouped, after_point) = mantissa.cut('.')
  decimals = after_point else ""
  digits = "{try without_commas(grouped)}{decimals}"
  if not is_digits(digits) { return none }
  magnitude = try Integer.parse_decimal(digits, digits.size)
  shift = if power is some(written) { try parse_exponent(written) } else { 0 }
  Figure {
    text,
    units: if has_minus { magnitude.neg() } else { magnitude },
    exponent: shift - decimals.size,
    is_negative_zero: has_minus and magnitude.is_zero(),
  }
}

// Typeset tables use a minus sign or an en dash as often as a hyphen.
fn split_sign(text: Str) -> (Bool, Str) {
  for minus in ["-", "\u{2212}", "\u{2013}"] {
    if text.strip_prefix(minus) is some(rest) { return (true, rest) }
  }

  (false, text.strip_prefix("+") else text)
}

// Commas have to mark off thousands, so that a decimal comma, as in 0,450, is refused.
fn without_commas(whole: Str) -> Text? {
  groups = whole.split(',').list()
  if groups.size == 1 { return whole }
  leads = 1 <= groups[0].size <= 3 and not groups[0].starts_with("0")
  if leads and groups[1..].all(group => group.size == 3) { groups.join("") } else { none }
}

// Three digits cover all that statistical software can print. With more, a cell of a few bytes
// could stand for a number that fills the memory.
fn parse_exponent(text: Str) -> Int? {
  (has_minus, digits) = split_sign(text)
  if not is_digits(digits) or digits.size > 3 { return none }
  size = try digits.to_int()
  if has_minus { -size } else { size }
}

fn is_digits(text: Str) -> Bool {
  not text.is_empty() and text.bytes.all(byte => byte.is_digit())
}
