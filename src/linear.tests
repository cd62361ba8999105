fn at_least_zero(weights: Vector) -> Inequality { Inequality { weights, is_strict: false } }

fn ends(range: Range) -> Text {
  if range.is_empty() { return "empty" }
  [range.low, range.high]
    .map(end => match end {
      some(at) => "{at.value.to_decimal(6)}{if at.is_open { "(open)" } else { "" }}"
      none => "none"
    })
    .join(" ")
}

// The estimate is from 2 to 3, and the standard error from 4 to 5.
fn box() -> List<Inequality> {
  [
    at_least_zero(Vector.of(estimate: 1, unit: -2)),
    at_least_zero(Vector.of(estimate: -1, unit: 3)),
    at_least_zero(Vector.of(error: 1, unit: -4)),
    at_least_zero(Vector.of(error: -1, unit: 5)),
  ]
}

test "a quotient's range is as narrow as the system makes it" {
  expect ends(quotient_range(box(), :estimate, :unit)) == "2 3"
  expect ends(quotient_range(box(), :estimate, :error)) == "0.4 0.75"
  expect ends(quotient_range(box(), :margin, :unit)) == "none none"
}

test "a strict inequality leaves an open end, which can leave no room" {
  half = Inequality { weights: Vector.of(estimate: 2, error: -1), is_strict: true }
  expect ends(quotient_range(box() + [half], :estimate, :unit)) == "2(open) 3"

  corner = Vector.of(estimate: 4, error: -3)
  expect ends(quotient_range(box() + [at_least_zero(corner)], :error, :unit)) == "4 4"
  expect quotient_range(box() + [Inequality { weights: corner, is_strict: true }], :error, :unit)
    .is_empty()
}
