fn of(numerator: Int, denominator: Int) -> Fraction {
  Fraction { numerator: Integer.from_int(numerator), denominator: Integer.from_int(denominator) }
}

test "fractions compare by value" {
  expect of(1, 3).compare(of(2, 6)) == 0
  expect of(-1, 2).compare(of(-1, 3)) == -1
  expect Fraction.decimal(Integer.from_int(12), 2).compare(Fraction.whole(1200)) == 0
}

test "rounding goes the way that's asked, on both sides of zero" {
  expect of(2, 3).rounded(2, :floor).to_decimal(2) == "0.66"
  expect of(2, 3).rounded(2, :ceiling).to_decimal(2) == "0.67"
  expect of(-2, 3).rounded(2, :floor).to_decimal(2) == "-0.67"
  expect of(-2, 3).rounded(2, :ceiling).to_decimal(2) == "-0.66"
}

test "a decimal is written plainly" {
  expect of(1, 200).to_decimal(5) == "0.005"
  expect of(1200, 1).to_decimal(0) == "1200"
  expect of(1200, 1).to_decimal(2) == "1200"
  expect of(-1, 1000).to_decimal(1) == "0"
}
