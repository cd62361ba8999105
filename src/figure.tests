fn ends(text: Str) -> Text {
  figure = Figure.parse(text) else return "unreadable"
  Range { low: some(low), high: some(high) } = figure.range() else return "endless"
  "{low.value.to_decimal(20)} {high.value.to_decimal(20)}"
}

test "trailing zeros count as stated precision" {
  expect ends("0.5") == "0.45 0.55"
  expect ends("0.50") == "0.495 0.505"
  expect ends("0.500") == "0.4995 0.5005"
  expect ends("1200") == "1199.5 1200.5"
  expect ends("1.2e3") == "1150 1250"
  expect ends("1.20E-05") == "0.00001195 0.00001205"
}

test "figures are read as papers print them" {
  expect ends(each("-.25", "\u{2212}0.25", "\u{2013}0.25", "-25e\u{2212}2")) == "-0.255 -0.245"
  expect ends(each("1,234,567", "+1234567", "1234567.")) == "1234566.5 1234567.5"
}

test "a zero with a minus sign isn't positive, and one without may have lost its sign" {
  expect ends("-0.00") == "-0.005 0"
  expect ends("0.00") == "-0.005 0.005"
}

test "anything else is refused" {
  expect ends(
    each("", ".", "-", "--1", "1.2.3", "1e", "e5", "1e1000", "1 2", "NaN", ".-5", "<0.01")
  ) == "unreadable"
  expect ends(each("0,450", "1,23", "1234,567", ",123", "1.234,5")) == "unreadable"
}

// The forms that README.md and NOTES.md allow, for short texts whose digits are 0 and 1.
fn is_figure(text: Str) -> Bool {
  (mantissa, power) = text.cut('e')
  (whole, decimals) = unsigned(mantissa).cut('.')
  is_grouped = whole.strip_prefix("1,") is some(group) and group.size == 3 and is_bits(group)
  (is_grouped or is_bits(whole))
    and is_bits(decimals else "")
    and whole.size + (decimals else "").size > 0
    and (if power is some(shift) {
      is_bits(unsigned(shift)) and 1 <= unsigned(shift).size <= 3
    } else {
      true
    })
}

fn unsigned(text: Str) -> Str { text.strip_prefix("-") else text.strip_prefix("+") else text }
fn is_bits(text: Str) -> Bool { text.bytes.all(c => c is '0' | '1') }

// The claims say what a text means once it's accepted, and this says which texts are.
test "every text of up to five characters is accepted just if it's a figure" {
  var texts: List<Text> = [""]
  for _ in 0..5 {
    texts = texts.flat_map(text => "01.,e-+ ".char_list().map(c => "{text}{c}"))
    expect texts.filter(text => (Figure.parse(text) is not none) != is_figure(text)) == []
  }
}

test "a number is in the range of the figure that it's rounded to" (millionths: i32, cut: u8) {
  places = Int(cut) % 7
  figure = Figure.parse((F64(millionths) / 1e6).to_fixed(places)) else panic("that's a figure")
  exact = Fraction.decimal(Integer.from_int(millionths), -6)
  expect figure.range().meets(Range.between(exact, exact))
  expect figure.exponent == -places
}

test "a figure that's made has a text that reads back the same" (units: i32, exponent: i8) {
  made = Figure.of(Integer.from_int(units), exponent)
  expect Figure.parse(made.text) == made
}

test "only zeros past the given place are dropped" {
  dropped = ["0.4500", "120.0", "0.405", "-0.100", "0.000", "-0.000"].map(text => {
    (Figure.parse(text) else panic("that's a figure")).without_zeros_past(0).text
  })

  expect dropped == ["0.45", "120", "0.405", "-0.1", "0", "-0"]
}
