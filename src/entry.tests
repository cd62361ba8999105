import ./cutoffs { Settings }
import ./helpers { entry_of, usual }

test "trailing zeros can make an entry impossible" {
  expect entry_of("0.5***,0.1,4.00,,").is_possible()
  expect not entry_of("0.50***,0.10,4.00,,").is_possible()
}

test "limits have to lie the stated number of errors from the estimate" {
  expect entry_of("0.450***,0.100,,0.254,0.646").is_possible()
  expect not entry_of("0.450***,0.100,,0.286,0.614").is_possible()
  expect entry_of("0.450***,0.100,,0.286,0.614", Settings {
    ..usual,
    confidence: each("90%", "none"),
  }).is_possible()

  expect not entry_of("0.450***,,,0.286,0.714", Settings { ..usual, confidence: "none" })
    .is_possible()
}

test "stars have to be earned, and so does their absence" {
  (sign, mark) = (each("", "-"), each("", "*", "**", "***"))
  expect entry_of("{sign}0.210{mark},0.100,,,").is_possible() == (mark == "**")
  expect entry_of("{sign}0.196{mark},0.100,,,").is_possible() == (mark is "*" | "**")
  expect entry_of("{sign}0.010{mark},0.100,,,").is_possible() == (mark == "")
}

test "a star agrees with limits at the same level, however little is known of the cutoff" {
  rough = Settings { ..usual, freedom: "5+" }
  expect not entry_of("0.300**,,,-0.010,0.610", rough).is_possible()
  expect not entry_of("-0.300*,,,-0.590,-0.010", rough).is_possible()
  expect entry_of("0.300*,,,-0.010,0.610", rough).is_possible()
  expect entry_of("0.300**,,,-0.010,0.610", Settings { ..rough, confidence: "99%" }).is_possible()
}

// Rounds to the nearest, with a tie going either way.
fn printed(top: Int, bottom: Int, places: Size, is_tie_up: Bool) -> Text {
  scale = 10.pow(places)
  units = top.abs().mul_div(scale, bottom, if is_tie_up { :half_up } else { :half_down })
    else panic("it fits")
  "{if top < 0 { "-" } else { "" }}{units}e-{places}"
}

type Places = Int where 0 <= it <= 4
type Error = Int where 1 <= it <= 30_000

test "an honest author is never accused" (
  estimate: i16,
  error: Error,
  places: [Places; 5],
  is_tie_up: Bool,
) {
  // The values are in thousandths, and the limits are 1.96 errors away.
  (b, size) = (Int(estimate), Int(estimate).abs())
  mark = "*".repeat([1645, 1960, 2576].count(cutoff => size * 1000 >= cutoff * error))
  cells = [
    (b, 1000),
    (error, 1000),
    (b, error),
    (100 * b - 196 * error, 100_000),
    (100 * b + 196 * error, 100_000),
  ]
  line = List.filled_by(5, i => printed(cells[i].0, cells[i].1, places[i], is_tie_up)).join(",")
  expect entry_of("{line}{mark}").is_possible()
}

test "a coefficient may be fixed only if its limits could equal it" {
  expect entry_of(each("1.00,0.00,,1.00,1.00", "1.00,,,1.00,1.00")).is_possible()
  expect not entry_of(each("1.00,0.00,,0.80,1.20", "1.00,0.00,,0.80,", "1.00,,,0.99,1.01"))
    .may_be_fixed()
}

test "a fixed coefficient is never accused, whichever of its figures are printed" {
  (error, lower, upper) = (each("", "0.000", "-0.000"), each("", "1.00"), each("", "1.0"))
  expect entry_of("1.000,{error},,{lower},{upper}").is_possible()
}

test "a mark or a ratio shows that a coefficient isn't fixed" {
  expect not entry_of(each("1.000*,0.000,,,", "1.000,0.000,0.00,,", "1.000***,-0.000,,,"))
    .is_possible()
}

test "critical values that are printed to different precisions needn't be one number" {
  // The stars' cutoff may be 1.96, which a ratio of 1.98 passes, while the limits use 2.
  settings = Settings { stars: "* t>2", confidence: "2.000se" }
  expect entry_of("0.1980*,0.1000,,-0.0020,0.3980", settings).is_possible()
}

test "an honest author is never accused, however the critical values are rounded" {
  // These are in thousandths, and the error is 1.
  (star_cutoff, multiplier) = (each(1960, 2000, 2042), each(1960, 2000, 2042))
  ratio = each(1950, 1980, 2020, 2050)
  stated = printed(star_cutoff, 1000, each(0..4), true)
  confidence = printed(multiplier, 1000, each(0..4), true)

  // One figure in both places stands for one number, as NOTES.md says.
  if stated == confidence and star_cutoff != multiplier { return }
  mark = if ratio > star_cutoff { "*" } else { "" }
  line = "{ratio}e-3{mark},1.000,,{ratio - multiplier}e-3,{ratio + multiplier}e-3"
  expect entry_of(line, Settings { stars: "* t>{stated}", confidence: "{confidence}se" })
    .is_possible()
}

// How a cutoff is written for stars and for limits, and its true critical value, in millionths.
data Known { stars: Text, confidence: Text, value: Int }

// `published` has the critical values for 10%, 5% and 1%.
fn known_cutoffs(published: [Int; 3]) -> List<Known> {
  levels = List.filled_by(3, at => {
    percent = [10, 5, 1][at]
    Known { stars: "{percent}%", confidence: "{100 - percent}%", value: published[at] }
  })

  // Two of these are as small as levels, and the coarse 2 is really below 1.96.
  figures = [
    ("0.02", 20_000),
    ("0.05", 50_000),
    ("2", 1_900_000),
    ("1.96", 1_960_000),
    ("2.000", 2_000_000),
    ("2.0", 2_040_000),
    ("2.58", 2_576_000),
  ]
  levels
    + figures.map(((text, value)) => Known { stars: "t>{text}", confidence: "{text}se", value })
}

test "an honest author is never accused, however the cutoffs mix levels and critical values" {
  (freedom, published) = each(
    ("normal", [1_644_854, 1_959_964, 2_575_829]),
    ("30", [1_697_261, 2_042_272, 2_749_996]),
    ("3+", [2_015_048, 2_570_582, 4_032_143]),  // The author had 5.
  )
  known = known_cutoffs(published)
  (star, limits) = (known[each(0..known.size)], known[each(0..known.size)])
  settings = Settings { stars: "* {star.stars}", confidence: limits.confidence, freedom }

  // The error is 1, and the estimate is just to one side of either cutoff.
  for size in [star.value - 10, star.value + 10, limits.value - 10, limits.value + 10] {
    mark = if size > star.value { "*" } else { "" }
    for b in [size, -size] {
      line = "{b}e-6{mark},1.000000,,{b - limits.value}e-6,{b + limits.value}e-6"
      expect entry_of(line, settings).is_possible()
    }
  }
}

test "a mark beyond the limits' own level has to agree with them too" {
  rough = Settings { ..usual, freedom: "3+" }
  expect not entry_of("0.300***,,,-0.010,0.610", rough).is_possible()
  expect not entry_of("0.300,,,0.010,0.590", rough).is_possible()
}

test "a mark has to reach the cutoffs of the weaker marks too" {
  settings = Settings { stars: "* t>1.65, ** t>2" }
  expect not entry_of(",,1.55**,,", settings).is_possible()
}

test "marks and limits pass together just if some p-value gives both" {
  (confidence, rank) = (each(80, 90, 93, 95, 99), each(0..=3))
  (sign, leaves_out_zero) = (each(1, -1), each(true, false))

  // These p-values are in thousandths, with one in each gap between the levels.
  is_honest = [5, 30, 60, 80, 150, 500].any(p => {
    [100, 50, 10].count(level => p < level) == rank
      and (p < 1000 - 10 * confidence) == leaves_out_zero
  })

  // With so little known of the cutoffs, a ratio a hundredth off the margin can have any mark.
  near = if leaves_out_zero { 3 } else { -3 }
  limits = [sign * near, sign * (600 - near)].sorted().map(limit => "{limit}e-3").join(",")
  settings = Settings { ..usual, confidence: "{confidence}%", freedom: "1+" }
  expect entry_of("{sign * 300}e-3{"*".repeat(rank)},,,{limits}", settings).is_possible()
    == is_honest
}
