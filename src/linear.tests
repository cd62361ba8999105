fn at_least_zero(weights: Vector) -> Inequality { Inequality { weights, is_strict: false } }

fn ends(range: Range) -> Text {
  if range.is_empty() { return "empty" }
  [range.low, range.high]
    .map(end => match end {
      some(at) => "{at.value.to_decimal(6)}{if at.is_open { "(open)" } else { "" }}"
      none => "none"
    })
    .join(" ")
}

// The estimate is from 2 to 3, and the standard error from 4 to 5.
fn box() -> List<Inequality> {
  [
    at_least_zero(Vector.of(estimate: 1, unit: -2)),
    at_least_zero(Vector.of(estimate: -1, unit: 3)),
    at_least_zero(Vector.of(error: 1, unit: -4)),
    at_least_zero(Vector.of(error: -1, unit: 5)),
  ]
}

test "a quotient's range is as narrow as the system makes it" {
  expect ends(quotient_range(box(), :estimate, :unit)) == "2 3"
  expect ends(quotient_range(box(), :estimate, :error)) == "0.4 0.75"
  expect ends(quotient_range(box(), :margin, :unit)) == "none none"
}

test "a strict inequality leaves an open end, which can leave no room" {
  half = Inequality { weights: Vector.of(estimate: 2, error: -1), is_strict: true }
  expect ends(quotient_range(box() + [half], :estimate, :unit)) == "2(open) 3"

  corner = Vector.of(estimate: 4, error: -3)
  expect ends(quotient_range(box() + [at_least_zero(corner)], :error, :unit)) == "4 4"
  expect quotient_range(box() + [Inequality { weights: corner, is_strict: true }], :error, :unit)
    .is_empty()
}

type Weight = Int where -3 <= it <= 3
data Drawn { weights: [Weight; 4], is_strict: Bool }
type Few = List<Drawn> where it.size <= 7

// `solve` panics if its solution is wrong, which it would be if elimination had lost a bound.
test "any small system is solved, or has no solution at a small point" (
  drawn: Few,
  at: [Weight; 3],
) {
  var system: List<Inequality> = [Inequality { weights: Vector.along(:unit), is_strict: true }]
  for Drawn { weights: [a, b, c, d], is_strict } in drawn {
    system.push(Inequality { weights: Vector.of(a, b, c, d), is_strict })
  }

  if solve(system) is none {
    expect not system.all(inequality => inequality.allows(Vector.of(at[0], at[1], at[2], 1)))
  }
}
