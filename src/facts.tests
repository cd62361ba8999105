import ./figure { Figure }

fn printed(quantity: Quantity, text: Str) -> Fact {
  figure = Figure.parse(text) else panic("that's a figure")
  Fact { quantity, range: figure.range() }
}

fn is_possible(figures: [(Quantity, Str)]) -> Bool {
  find_values(figures.map(((quantity, text)) => printed(quantity, text))) is not none
}

test "a ratio has to be reachable from the estimate and its error" {
  // The quotient runs from 0.445 / 0.105 = 4.238 to 0.455 / 0.095 = 4.789.
  ratio = each("4.23", "4.24", "4.79", "4.80")
  expect is_possible([(:estimate, "0.45"), (:error, "0.10"), (:ratio, ratio)])
    == (ratio is "4.24" | "4.79")
}

test "an absolute ratio allows either sign, and a signed one doesn't" {
  expect is_possible([(:estimate, "-0.45"), (:error, "0.10"), (:absolute_ratio, "4.5")])
  expect not is_possible([(:estimate, "-0.45"), (:error, "0.10"), (:ratio, "4.5")])
}

test "an error that's printed as zero allows a huge ratio, and a negative one nothing" {
  expect is_possible([(:estimate, "0.45"), (:error, "0.00"), (:ratio, "123456.7")])
  expect not is_possible([(:error, "-0.01")])
  expect not is_possible([(:error, each("-0.01", "-0.00")), (:ratio, "4.5")])
}

test "figures that only fit at a tie are possible" {
  // The estimate has to be 0.15 exactly, with limits of -0.05 and 0.35.
  expect is_possible([(:estimate, "0.1"), (:lower, "0.0"), (:upper, "0.4")])
  expect not is_possible([(:estimate, "0.1"), (:lower, "0.0"), (:upper, "0.5")])
}

test "a limit can't be the estimate itself, unless the coefficient is fixed" {
  expect is_possible([(:estimate, "0.5"), (:lower, "0.5"), (:ratio, "4.5")])
  expect not is_possible([(:estimate, "0.5"), (:lower, "0.6"), (:ratio, "4.5")])
  expect is_possible([(:estimate, "0.5"), (:lower, "0.6")])
  expect not is_possible([(:estimate, "0.5"), (:lower, "0.7")])
}

fn narrowed(figures: [(Quantity, Str)], quantity: Quantity) -> Text {
  ranges = narrow(figures.map(((each_quantity, text)) => printed(each_quantity, text)), quantity)
  ranges.map(range => range.rounded_outward(3).words()).join(" or ")
}

test "figures narrow one another" {
  expect narrowed([(:estimate, "0.45"), (:error, "0.10")], :ratio) == "4.238 to 4.79"
  expect narrowed([(:estimate, "0.45"), (:error, "0.1"), (:ratio, "4.5")], :error)
    == "0.097 to 0.103"
  expect narrowed([(:estimate, "-0.45"), (:upper, "-0.25")], :lower) == "-0.665 to -0.635"
  expect narrowed([(:error, "0.10"), (:absolute_ratio, "2.0")], :estimate)
    == "-0.216 to -0.185 or 0.185 to 0.216"
  expect narrowed([(:error, "0.10"), (:absolute_ratio, "0.0")], :estimate) == "-0.006 to 0.006"
  expect narrowed([(:ratio, "4.5")], :error) == "more than 0"
  expect narrowed([], :error) == "at least 0"
}

type Small = Int where -4 <= it <= 8
data Drawn { quantity: Quantity, low: Small, width: Small, spares_fixed: Bool }
type Few = List<Drawn> where it.size <= 4

test "a value is in a narrowed range just if it fits the facts" (
  drawn: Few,
  quantity: Quantity,
  value: Small,
) {
  known = drawn.map(one => Fact {
    quantity: one.quantity,
    range: Range.between(Fraction.whole(one.low), Fraction.whole(one.low + one.width.abs())),
    spares_fixed: one.spares_fixed,
  })

  exactly = Range.between(Fraction.whole(value), Fraction.whole(value))
  fits = find_values(known + [Fact { quantity, range: exactly }]) is not none
  expect narrow(known, quantity).any(range => range.meets(exactly)) == fits
}
