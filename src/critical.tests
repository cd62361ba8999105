import math { pi }

fn ends(level: Level, freedom: Str) -> Text {
  (low, high) = bracket(level, Freedom.parse(freedom) else return "unreadable")
  "{low.to_decimal(3)} {high.to_decimal(3)}"
}

test "critical values match the published tables" {
  expect ends(0.10, "normal") == "1.644 1.645"  // 1.644854
  expect ends(0.05, "Normal") == "1.959 1.96"   // 1.959964
  expect ends(0.001, "normal") == "3.29 3.291"  // 3.290527
  expect ends(0.05, "1") == "12.706 12.707"     // 12.706205
  expect ends(0.01, "10") == "3.169 3.17"       // 3.169273
  expect ends(0.05, "120") == "1.979 1.98"      // 1.979930
  expect ends(0.5, "1") == "0.999 1.001"        // exactly 1
}

test "degrees of freedom that are only roughly known give a wider range" {
  expect ends(0.05, "30+") == "1.959 2.043"
  expect ends(0.05, "10..30") == "2.042 2.229"
  expect ends(0.05, "9000000000000000000") == "1.959 1.96"
  expect ends(0.05, each("", "0", "-3", "30..10", "12.7", "+", "many")) == "unreadable"
}

test "the closed forms for one and two degrees agree, down to the least level" {
  level = each(least_level, 1e-9, 1e-4, 0.05, 0.9, 0.999999)
  (one, two) = (invert(level, t => student_tails(t, 1)), invert(level, t => student_tails(t, 2)))
  expect one.is_near(1.0 / (pi * level / 2.0).tan(), slack(one) / 100.0)
  expect two.is_near((1.0 - level) * (2.0 / (level * (2.0 - level))).sqrt(), slack(two) / 100.0)
}

// Simpson's rule on the density, after putting t = sqrt(degrees) / tan(angle).
fn integrated_tails(t: F64, degrees: Degrees) -> F64 {
  area_under_sine((F64(degrees).sqrt() / t).atan(), degrees - 1)
    / area_under_sine(pi / 2.0, degrees - 1)
}

fn area_under_sine(end: F64, power: Int) -> F64 {
  steps = 100_000
  var sum = 0.0
  for i in 0..=steps {
    weight = if i == 0 or i == steps { 1.0 } else if i % 2 == 1 { 4.0 } else { 2.0 }
    sum += weight * (end * F64(i) / F64(steps)).sin().pow(F64(power))
  }

  sum * end
}

test "integrating the density puts each critical value well inside its slack" {
  level = each(least_level, 0.001, 0.05, 0.10, 0.9)
  degrees = each(3, 7, 48, 1001, most_degrees)
  t = invert(level, at => student_tails(at, degrees))
  expect integrated_tails(t - slack(t) / 10.0, degrees) > level
  expect integrated_tails(t + slack(t) / 10.0, degrees) < level
}

test "a critical value is found for any level and degrees" (millionths: u32, degrees: Degrees) {
  level = F64(millionths % 999_999 + 1) / 1e6
  (low, high) = bracket(level, :between(degrees, degrees))
  expect low.compare(high) < 0 and bracket(level, :normal).0.compare(low) <= 0
}
