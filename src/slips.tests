import ./cutoffs { Settings }
import ./helpers { entry_of }

fn explained(line: Str) -> List<Text> {
  entry = entry_of(line)
  expect not entry.is_possible()
  find(entry).map(slip => slip.description)
}

// Each of these spoils the entry 0.453***,0.127,3.57,0.204,0.702 in one way.
test "a wrong mark is named" {
  expect explained("0.453**,0.127,3.57,0.204,0.702") == ["the stars should be ***"]
  expect explained("0.100*,0.100,1.00,-0.096,0.296") == ["there should be no stars"]
}

test "figures in the wrong columns are named" {
  expect explained("0.453***,3.57,0.127,0.204,0.702")
    == ["the standard error and the ratio are swapped"]
  expect explained("0.453***,0.127,3.57,0.702,0.204")
    == ["the lower limit and the upper limit are swapped"]
  expect explained("-0.453***,3.57,,-0.702,-0.204")
    == ["the standard error 3.57 is really the absolute ratio"]
}

test "a misprinted figure is named, with what it should be" {
  expect explained("0.453***,0.127,3.57,-0.204,0.702")
    == ["the lower limit should be 0.204 (a wrong sign)"]
  expect explained("0.453***,1.27,3.57,0.204,0.702")
    == ["the standard error should be 0.127 (a misplaced decimal point)"]
  expect explained("0.435***,0.127,3.57,0.204,0.702")
    == ["the estimate should be 0.453 (transposed digits)"]
  expect explained("0.450***,0.0127,3.57,0.0205,0.0703")
    == ["the estimate should be 0.045 (a misplaced decimal point)"]
}

test "padding with zeros is named" {
  expect explained("0.450***,0.130,3.570,0.200,0.700") == [
    "trailing zeros were added to the standard error 0.13, the lower limit 0.2 and the upper limit 0.7",
  ]
}

test "dropping a negative zero's padding doesn't drop its sign" {
  expect explained("-0.000,0.001,0.30,,")
    == ["the estimate should be 0.000 (a wrong sign)", "the ratio should be -0.30 (a wrong sign)"]
  expect explained("-0.000,0.010,-0.30,,").has("trailing zeros were added to the estimate -0")
}

test "a figure that's simply wrong has no explanation" {
  expect explained("0.453***,0.127,3.57,0.204,0.861").is_empty()
}

test "padding is found on a zero, and before an exponent" {
  expect explained("0.0000,0.0100,0.30,,").any(words => words.starts_with("trailing zeros"))
  expect explained("1.200E+03***,1.010E+02,12.2,,")
    == ["trailing zeros were added to the estimate 12e2"]
}

type Thousandths = Int where 1 <= it <= 3000
type Places = Int where 0 <= it <= 3

test "an honest entry that's spoiled only by added zeros is explained by them" (
  estimate: Thousandths,
  error: Thousandths,
  places: [Places; 3],
  zeros: [Places; 3],
) {
  (sign, power) = (each("", "-"), each("", "e-4", "E+04"))
  values = [F64(estimate) / 1000.0, F64(error) / 1000.0, F64(estimate) / F64(error)]
  padded = List.filled_by(3, at => {
    point = if places[at] == 0 { "." } else { "" }
    "{values[at].to_fixed(places[at])}{point}{"0".repeat(zeros[at])}"
  })

  entry = entry_of("{sign}{padded[0]}{power},{padded[1]}{power},{sign}{padded[2]},,", Settings {})
  expect entry.is_possible() or find(entry).any(slip => slip.description.starts_with("trailing"))
}
