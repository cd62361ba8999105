import ./cutoffs { Settings }
import ./decimals { Decimals }
import ./helpers { Sample, entry_of, usual }

fn summary(line: Str, settings: Settings = usual) -> List<Text> {
  find(entry_of(line, settings)).map(found => {
    premises = found.premises.map(premise => premise.which.label()).join(" + ")
    implied = Decimals.automatic.sides(found).implied.words()
    "{premises} -> {found.disputed.which.label()} {implied}"
  })
}

test "a contradiction names only the figures that it needs" {
  expect summary("0.45***,0.10,3.10,0.25,0.65")
    == ["estimate + standard error -> ratio 4.238 to 4.79"]
  expect summary("0.45,-0.10,,,") == [" -> standard error at least 0"]
}

test "one wrong figure gives one contradiction, and two give two" {
  expect summary("0.45***,0.30,4.50,0.25,0.65")
    == ["estimate + ratio -> standard error 0.098 to 0.102"]
  expect suspects(entry_of("0.45***,0.30,4.50,0.25,0.65")) == [:figure(:error)]
  expect summary("0.45*,0.10,4.50,0.25,0.95").size == 2
  expect suspects(entry_of("0.45*,0.10,4.50,0.25,0.95")).is_empty()
}

test "a narrow gap is shown with enough decimals to see it" {
  // 0.115 / 0.535 is 0.214953, which four decimals would show as touching 0.215 to 0.225.
  expect summary("0.11,0.54,0.22,,") == ["estimate + standard error -> ratio 0.19266 to 0.21496"]
}

test "ranges that only touch at an open end are a contradiction" {
  expect summary("0.5,0.10,,0.6,", Settings { confidence: "none" })
    == ["estimate + standard error -> lower limit less than 0.55"]
}

test "figures that a fixed coefficient could print aren't a contradiction by themselves" {
  expect summary("1.00,0.00,,0.80,", Settings { ..usual, confidence: "none" })
    == ["estimate + standard error + lower limit -> stars at least 199"]
  expect summary(",-0.00,1.0,,") == ["ratio -> standard error more than 0"]
}

test "stars that clash with the limits are shown on a limit" {
  expect summary("0.300**,,,-0.010,", Settings { ..usual, freedom: "5+" })
    == ["confidence + estimate + stars -> lower limit 0 to 0.1546"]
}

test "every impossible entry has a contradiction, with no figure to spare" (sample: Sample) {
  entry = sample.entry()
  found = find(entry)
  expect found.is_empty() == entry.is_possible()
  for one in found {
    conflict = one.premises + [one.disputed]
    expect not one.implied.is_empty() and not restrict(entry, conflict).is_possible()
    expect conflict.all(spare => restrict(entry, except(conflict, [spare])).is_possible())
  }
}
