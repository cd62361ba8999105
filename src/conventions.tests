import random
import ./helpers { entry_of, read_typed, usual }

fn explained(line: Str, settings: Settings = usual) -> List<Text> {
  entry = entry_of(line, settings)
  expect not entry.is_possible()
  find(entry, settings)
}

test "figures that were cut short are explained, on both sides of zero" {
  // 0.4599 / 0.1001 is 4.594.
  sign = each("", "-")
  expect explained("{sign}0.45***,0.100,{sign}4.59,,")
    == ["the figures were cut short, and not rounded"]
}

test "figures that were rounded twice are explained" {
  // 0.4446 becomes 0.445, and then 0.45.
  expect explained("0.45***,0.100000,4.446,,") == ["the figures were rounded twice"]
}

test "limits at another level are explained" {
  expect explained("0.450***,0.100,,0.286,0.614") == ["the limits are 90% limits"]
  expect explained("0.450,0.100,,0.192,0.708", Settings { confidence: "1.96se" })
    == ["the limits are 99% limits, from the normal distribution"]
}

test "cutoffs from the other distribution are explained" {
  expect explained("0.2000*,0.1000,,,")
    == ["the cutoffs came from Student's t, with 20 or more degrees of freedom"]
  expect explained("0.2000**,0.1000,,,", Settings { ..usual, freedom: "25" })
    == ["the cutoffs came from the normal distribution"]
}

test "spaces around the degrees of freedom don't hide an explanation" {
  expect explained("0.2000*,0.1000,,,", Settings { ..usual, freedom: " normal" }).size == 1
}

test "the explanations don't depend on how the degrees of freedom are spelled" {
  (line, plain) = each(("0.2000*,0.1000,,,", "normal"), ("0.2000**,0.1000,,,", "25..26"))
  spelled = each(" {plain}", "{plain} ", plain.upper_ascii(), plain.replace("..", " .. "))
  expect explained(line, Settings { ..usual, freedom: spelled })
    == explained(line, Settings { ..usual, freedom: plain })
}

// Returns the fewest degrees of freedom, from 20 up, that give each different set of cutoffs.
fn distinct_degrees(settings: Settings) -> List<Int> {
  var found: List<Int> = [20], degrees = 20, step = 1
  var current = Settings { ..settings, freedom: "20" }.parse()
  while degrees < 1_000_000_000 {
    ahead = Settings { ..settings, freedom: "{degrees + step}" }.parse()
    if ahead == current {
      (degrees, step) = (degrees + step, step * 2)
    } else if step > 1 {
      step /= 2
    } else {
      (degrees, current) = (degrees + 1, ahead)
      found.push(degrees)
    }
  }

  found
}

// Roughly the critical value of Student's t that matches the normal's z, for 10 to 10,000 degrees.
fn some_critical_value(edit rng: random.Rng, z: F64) -> F64 {
  z + (z.powi(3) + z) / (4.0 * F64(10).pow(1.0 + 3.0 * rng.float()))
}

// An entry whose ratio is at a star's cutoff for some degrees, and whose limits are for others.
fn borderline_entry(edit rng: random.Rng) -> Text {
  grade = rng.below(3)
  ratio = some_critical_value(edit rng, [1.644854, 1.959964, 2.575829][grade])
  margin = if rng.chance(0.2) { 1.96 } else { some_critical_value(edit rng, 1.959964) }
  places = rng.between(2, 5)
  mark = "*".repeat(grade + Int(rng.chance(0.3)))
  error = if rng.chance(0.7) { F64(1).to_fixed(places) } else { "" }
  limits = [ratio - margin, ratio + margin].map(limit => limit.to_fixed(places)).join(",")
  "{ratio.to_fixed(places)}{mark},{error},,{limits}"
}

test "Student's t is offered just if one number of degrees, 20 or more, makes the entry pass" {
  set_time_limit(120s)
  settings = each(
    usual,
    Settings { ..usual, confidence: "1.96se" },
    Settings { ..usual, stars: "* t>1.645, ** t>1.96, *** t>2.576" },
  )
  var rng = random.new(1)
  lines = List
    .filled_by(150, _ => borderline_entry(edit rng))
    .filter(line => not entry_of(line, settings).is_possible())
  var can_pass = Set<Text>()
  for degrees in distinct_degrees(settings) {
    reading = read_typed(lines.join("\n"), Settings { ..settings, freedom: "{degrees}" })
    for at, placed in reading.entries {
      if placed.entry.is_possible() { can_pass.add(lines[at]) }
    }
  }

  expect 0 < can_pass.size < lines.size
  for line in lines {
    is_offered = explained(line, settings).any(words => words.contains("Student's t"))
    expect (line, is_offered) == (line, can_pass.has(line))
  }
}

test "Student's t is found where just one number of degrees fits, and not between two" {
  // These are the published 95% values for 19 to 23 degrees, and then two that fall between them.
  margin = each("2.09302", "2.08596", "2.07961", "2.07387", "2.06866", "2.08300", "2.07100")
  found = explained("0.00000,1.00000,,-{margin},{margin}")
  expect found.any(words => words.contains("Student's t"))
    == (margin is not "2.09302" | "2.08300" | "2.07100")
}

test "Student's t is found however many degrees it takes" {
  // The normal's cutoff of 7.13051 would earn this ratio a star. The margin is 1.96099, and the
  // limits' cutoff is still over 1.961 at 100,000 degrees.
  settings = Settings { ..usual, stars: "* p<1e-12", confidence: "95.0119%" }
  line = "7.131100,1.000000,,5.170110,9.092090"
  degrees = each(100_000, 120_000)
  expect entry_of(line, Settings { ..settings, freedom: "{degrees}" }).is_possible()
    == (degrees == 120_000)
  expect explained(line, settings).any(words => words.contains("Student's t"))
}
