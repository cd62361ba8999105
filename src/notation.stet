// What the text of a figure means. Only claims use this, and it shares nothing with the parser.
//
// It only has to make sense of a text that's a figure, so it passes over commas and plus signs.

// The figure as a count of units in its last place, so -1,234.50e-3 gives -123450.
pub spec fn units(text: [u8]) -> Int { whole_number(mantissa(text)) }

// The power of ten that its last digit stands for, so -1,234.50e-3 gives -5.
pub spec fn exponent(text: [u8]) -> Int {
  whole_number(after_mantissa(text)) - (mantissa(text).cut('.').1 else []).size
}

pub spec fn has_minus(text: [u8]) -> Bool {
  text.starts_with("-") or text.starts_with("\u{2212}") or text.starts_with("\u{2013}")
}

pub spec fn digits_in(text: [u8]) -> [u8] { text.filter(c => '0' <= c <= '9') }

pub spec fn whole_number(text: [u8]) -> Int {
  size = value_of_digits(digits_in(text), 10)
  if has_minus(text) { -size } else { size }
}

pub spec fn mantissa(text: [u8]) -> [u8] {
  text[..text.find_where(c => c == 'e' or c == 'E') else text.size]
}

pub spec fn after_mantissa(text: [u8]) -> [u8] { text[min(mantissa(text).size + 1, text.size)..] }

// A trailing zero is stated precision: 0.50 is the same number as 0.5, in units a tenth the size.
pub proof fn trailing_zero_is_precision(text: [u8]) {
  require text.has('.'), not text.has('e'), not text.has('E')
  claim units(text + "0") == 10 * units(text)
  claim exponent(text + "0") == exponent(text) - 1

  prove mantissa(text) == text and mantissa(text + "0") == text + "0"
}

// The rest are lemmas, about the texts that figure.stet reads and writes.

spec fn is_digits(text: [u8]) -> Bool {
  every c in text { '0' <= c <= '9' }
}

spec fn signed(sign: [u8], digits: [u8]) -> Int {
  if sign == "-" { -value_of_digits(digits, 10) } else { value_of_digits(digits, 10) }
}

pub proof fn without_point(sign: [u8], digits: [u8]) {
  require sign == "" or sign == "-", is_digits(digits), digits.size > 0
  claim units(sign + digits) == signed(sign, digits)
  claim exponent(sign + digits) == 0
  claim has_minus(sign + digits) == (sign == "-")

  prove mantissa(sign + digits) == sign + digits
  prove digits_in(sign + digits) == digits
}

pub proof fn with_point(sign: [u8], whole: [u8], decimals: [u8]) {
  require sign == "" or sign == "-", is_digits(whole), is_digits(decimals)

  spec text = sign + whole + "." + decimals
  claim units(text) == signed(sign, whole + decimals)
  claim exponent(text) == -decimals.size
  claim has_minus(text) == (sign == "-")

  prove mantissa(text) == text
  prove digits_in(text) == whole + decimals
  cut_join(sign + whole, '.', decimals)
}

pub proof fn with_exponent(sign: [u8], digits: [u8], shift: Int) {
  require sign == "" or sign == "-", is_digits(digits), digits.size > 0, shift > 0

  spec text = sign + digits + "e" + decimal(shift)
  claim units(text) == signed(sign, digits)
  claim exponent(text) == shift
  claim has_minus(text) == (sign == "-")

  without_point(sign, digits)
  without_point("", decimal(shift))
  prove after_mantissa(text) == decimal(shift)
}

pub proof fn leading_zeros(count: Int, digits: [u8]) {
  claim value_of_digits(repeated_byte('0', count) + digits, 10) == value_of_digits(digits, 10)
}

pub proof fn joined_groups(text: [u8]) {
  decreases text.size
  claim text.parts(',').join("") == text.filter(c => c != ',')

  end = text.find_or_end(',')
  prove text[..end].filter(c => c != ',') == text[..end]
  if end < text.size { joined_groups(text[end + 1..]) }
}
