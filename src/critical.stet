// Turns a two-sided significance level into a range that holds its critical value.
import big { Integer }
import ./fraction { Fraction }

pub type Degrees = Int where it >= 1

// What's known of the degrees of freedom. `at_least` allows the normal distribution too.
pub type Freedom = normal | between(Degrees, Degrees) | at_least(Degrees)

// The floating-point work below is tested down to this level.
pub const least_level = 1e-12
pub type Level = F64 where least_level <= it < 1.0

// Past this, Student's t is bracketed between this many degrees and the normal distribution.
pub const most_degrees = 100_000

// Reads "normal", "120", "12..13" or "30+".
pub fn Freedom.parse(text: Str) -> Freedom? {
  if text.equals_no_case_ascii("normal") { return :normal }
  if text.strip_suffix("+") is some(least) { return :at_least(try parse_degrees(least)) }
  (first, second) = text.cut_text("..")
  (least, most) = (try parse_degrees(first), try parse_degrees(second else first))
  if least <= most { :between(least, most) } else { none }
}

fn parse_degrees(text: Str) -> Degrees? { Degrees.of(try text.parse_digits(10)) }

// Returns a number below the critical value, and one above it. They're rounded outward to three
// places, so that they also allow an author who took 1.96 from a textbook for 1.959964.
pub fn bracket(level: Level, freedom: Freedom) -> (Fraction, Fraction) {
  // The critical value falls as the degrees of freedom rise.
  least = match freedom {
    :between(_, most) if most <= most_degrees => invert(level, t => student_tails(t, most))
    else => invert(level, normal_tails)
  }

  greatest = match freedom {
    :normal => least
    :between(fewest, _) | :at_least(fewest) =>
      invert(level, t => student_tails(t, min(fewest, most_degrees)))
  }

  (
    thousandths(((least - slack(least)) * 1000.0).floor()),
    thousandths(((greatest + slack(greatest)) * 1000.0).ceil()),
  )
}

// This is far more than the floating-point error in a critical value.
fn slack(value: F64) -> F64 { 1e-7 * (1.0 + value) }

fn thousandths(count: F64) -> Fraction {
  Fraction.decimal(Integer.from_float(count) else panic("a critical value is finite"), -3)
}

// Finds where a falling function of t crosses the level, by bisection.
fn invert(level: Level, tails: fn(F64) -> F64) -> F64 {
  var low = 0.0, high = 1.0
  while tails(high) > level { high *= 2.0 }
  for _ in 0..50 {
    middle = (low + high) / 2.0
    if tails(middle) > level { low = middle } else { high = middle }
  }

  high
}

// The chance of a ratio further from zero than t.
fn normal_tails(t: F64) -> F64 { (t / F64(2).sqrt()).erfc() }

// The same for Student's t, which is the regularized incomplete beta function I(x; degrees/2, 1/2).
fn student_tails(t: F64, degrees: Degrees) -> F64 {
  (a, b) = (F64(degrees) / 2.0, 0.5)
  odds = t * t / F64(degrees)
  (x, y) = (1.0 / (1.0 + odds), odds / (1.0 + odds))
  front = ((a + b).ln_gamma() - a.ln_gamma() - b.ln_gamma() - a * odds.log1p() + b * y.ln()).exp()

  // The continued fraction converges quickly on one side of this point, and symmetry gives the
  // other.
  if x < (a + 1.0) / (a + b + 2.0) {
    front / (a * beta_fraction(x, a, b))
  } else {
    1.0 - front / (b * beta_fraction(y, b, a))
  }
}

// Evaluates 1 + d1 / (1 + d2 / (1 + ...)), from DLMF 8.17.22, by Lentz's method.
fn beta_fraction(x: F64, a: F64, b: F64) -> F64 {
  var value = 1.0, numerators = 1.0, denominators = 0.0
  for step in 1..100_000 {
    m = F64(step / 2)
    d = if step % 2 == 0 {
      m * (b - m) * x / ((a + 2.0 * m - 1.0) * (a + 2.0 * m))
    } else {
      -(a + m) * (a + b + m) * x / ((a + 2.0 * m) * (a + 2.0 * m + 1.0))
    }

    numerators = 1.0 + d / numerators
    denominators = 1.0 / (1.0 + d * denominators)
    value *= numerators * denominators
    if step % 2 == 1 and (numerators * denominators - 1.0).abs() < 1e-15 { return value }
  }

  panic("the continued fraction converges")
}
