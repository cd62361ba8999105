fn ends(cutoff: Cutoff) -> Text { "{cutoff.low.to_decimal(9)} {cutoff.high.to_decimal(9)}" }

fn legend(text: Str, freedom: Freedom? = :normal) -> Text {
  grades = parse_legend(text, freedom) catch e { return e.message }
  grades.map(grade => "{grade.mark} {ends(grade.cutoff)}").join(", ")
}

test "a table's note is read in any order and in the usual spellings" {
  note = each("** p<0.05, * p<0.1", "*p < .10; \u{2217}\u{2217}P ≤ .05", "* 10%, ** 5 %")
  expect legend(note) == "* 1.644 1.645, ** 1.959 1.96"
  expect legend("* p<0.05, † p<0.10") == "† 1.644 1.645, * 1.959 1.96"
}

test "a legend's grades go from the weakest up, whatever their kind and their order in the note" {
  grades = each(
    ["† p<0.1", "* 5%", "+ p<1e-3"],
    ["† p<0.05000001", "* 5%", "+ p<0.04999999"],  // These three have one range.
    ["† t>1.65", "* t>2", "+ t>10.5"],
    ["† t>0.01", "* t>0.05", "+ t>0.1"],
  )
  (first, step) = (each(0..3), each(1, 2))
  note = List.filled_by(3, at => Text(grades[(first + at * step) % 3])).join(", ")
  expect parse_legend(note, :at_least(1)).map(grade => grade.mark).join(" ") == "† * +"
}

test "a critical value is a rounded figure, and needs no degrees of freedom" {
  expect legend("** |t|>=2.576, * t>1.96", none) == "* 1.955 1.965, ** 2.5755 2.5765"
  expect ends(parse_confidence("2 SE", none)) == "1.5 2.5"
}

test "a confidence level is the same cutoff as the significance level that it leaves" {
  confidence = parse_confidence("95%", :normal)
  grades = parse_legend("* p<0.1, ** p<0.050", :normal)
  expect grades.map(grade => grade.cutoff.is_same_as(confidence)) == [false, true]
  expect not parse_confidence("0.05se", none).is_same_as(confidence)
}

test "a cutoff that could be misread is refused" {
  expect legend(each("", "p<0.05", "* 0.05", "* p>0.05", "* t<2", "* p<0.05,"))
    .starts_with("can't read")
  expect legend(each("* p<0", "* p<5", "* 100%", "* p<1e999")).contains("less than 1")
  expect legend(each("* p<0.1, * p<0.05", "* p<0.1, ** 10%", "* t>2, ** t>2.0")).contains("repeat")
  expect legend("* p<0.1, ** t>2").contains("mix")
  expect legend("* t>0").contains("positive")
  expect legend("* p<0.1", none).contains("needs the degrees of freedom")
  expect parse_confidence(each("95", "0.95", "1.96", "100%", "0%"), :normal) fails BadCutoff { .. }
}

test "two numbers aren't run together, and a setting of only spaces isn't taken for none" {
  settings = each(
    Settings { freedom: "30 40" },
    Settings { confidence: "9 5%", freedom: "normal" },
    Settings { stars: "* t>1 96" },
    Settings { stars: " " },
    Settings { confidence: " " },
  )
  expect settings.parse() fails BadCutoff { .. }
  expect Settings { stars: " None ", freedom: "30 .. 40" }.parse() succeeds
}

test "stars at 95% and limits at 5% aren't taken at their word" {
  settings = each(
    Settings { stars: "* 90%, ** 95%, *** 99%", freedom: "normal" },
    Settings { confidence: "5%", freedom: "normal" },
  )
  expect settings.parse() fails BadCutoff { .. }
}

test "a percentage is read just if it gives the larger of its two possible critical values" {
  percent = each(1..100)
  stars = Settings { stars: "* {percent}%", freedom: "normal" }
  limits = Settings { confidence: "{100 - percent}%", freedom: "normal" }
  if percent > 50 {
    expect each(stars, limits).parse() fails BadCutoff { .. }
    return
  }

  cutoff = limits.parse().confidence else panic("it was given")
  expect legend(stars.stars) == "* {ends(cutoff)}"

  // Half of the normal distribution is within 0.6745 of zero.
  expect cutoff.low.units(3, :floor).compare(Integer.from_int(674)) >= 0
}
