import ./helpers { entry_of, usual }

fn explained(line: Str, settings: Settings = usual) -> List<Text> {
  entry = entry_of(line, settings)
  expect not entry.is_possible()
  find(entry, settings)
}

test "figures that were cut short are explained, on both sides of zero" {
  // 0.4599 / 0.1001 is 4.594.
  sign = each("", "-")
  expect explained("{sign}0.45***,0.100,{sign}4.59,,")
    == ["the figures were cut short, and not rounded"]
}

test "figures that were rounded twice are explained" {
  // 0.4446 becomes 0.445, and then 0.45.
  expect explained("0.45***,0.100000,4.446,,") == ["the figures were rounded twice"]
}

test "limits at another level are explained" {
  expect explained("0.450***,0.100,,0.286,0.614") == ["the limits are 90% limits"]
  expect explained("0.450,0.100,,0.192,0.708", Settings { confidence: "1.96se" })
    == ["the limits are 99% limits, from the normal distribution"]
}

test "cutoffs from the other distribution are explained" {
  expect explained("0.2000*,0.1000,,,")
    == ["the cutoffs came from Student's t, with 20 or more degrees of freedom"]
  expect explained("0.2000**,0.1000,,,", Settings { ..usual, freedom: "25" })
    == ["the cutoffs came from the normal distribution"]
}

test "spaces around the degrees of freedom don't hide an explanation" {
  expect explained("0.2000*,0.1000,,,", Settings { ..usual, freedom: " normal" }).size == 1
}

test "the explanations don't depend on how the degrees of freedom are spelled" {
  (line, plain) = each(("0.2000*,0.1000,,,", "normal"), ("0.2000**,0.1000,,,", "25..26"))
  spelled = each(" {plain}", "{plain} ", plain.upper_ascii(), plain.replace("..", " .. "))
  expect explained(line, Settings { ..usual, freedom: spelled })
    == explained(line, Settings { ..usual, freedom: plain })
}
