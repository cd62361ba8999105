import random
import ./cutoffs { Settings }
import ./helpers {
  Cells, Sample, careless_table, entry_of, ranges_on, read_cells, read_samples, usual,
}
import ./sheet

fn argued(line: Str, settings: Settings = usual) -> Text {
  argument(contradiction.find(entry_of(line, settings))[0], :automatic)
}

test "stars are shown as a range of ratios" {
  expect argued("0.210***,0.100,,,") == """
    estimate 0.210         means 0.2095 to 0.2105
    standard error 0.100   means 0.0995 to 0.1005
    so the absolute ratio  must be 2.084 to 2.116
    but stars ***          means an absolute ratio of at least 2.575

    """
}

test "limits at another level are shown against the cutoff" {
  expect argued("0.450***,0.100,4.50,0.286,0.614") == """
    estimate 0.450        means 0.4495 to 0.4505
    standard error 0.100  means 0.0995 to 0.1005
    lower limit 0.286     means 0.2855 to 0.2865
    so the margin         must be 1.621 to 1.659 standard errors
    but confidence 95%    means a margin of 1.959 to 1.96 standard errors

    """
}

test "what the stars say about the limits is pointed out" {
  rough = Settings { ..usual, freedom: "3+" }
  expect argued("0.300{each("**", "***")},,,-0.010,", rough)
    .contains("mean that the limits leave zero out")
  expect argued("0.300{each("", "*")},,,0.010,", rough)
    .contains("mean that the limits include zero")
}

test "a figure that's impossible by itself needs no other" {
  expect argued("0.45,-0.10,,,") == """
    any standard error        must be at least 0
    but standard error -0.10  means -0.105 to -0.095

    """
}

test "a label can't send control characters to the terminal" {
  reading = sheet.read("term,se\n\"a\u{1b}[2J\nb\",-1\n", Settings {})
  expect check(reading).text().starts_with("Line 2, a\u{fffd}[2J\u{fffd}b: impossible\n")
}

test "entries that nothing could contradict are counted apart" {
  reading = sheet.read("estimate,se,t,stars\n1,1,,?\n1,,,*\n,1,1,?\n1,,1,?\n,,2,*\n2,1,,*\n", usual)
  expect reading.entries.map(placed => can_clash(placed.entry))
    == [false, false, false, true, true, true]
  expect check(reading).text()
    == "6 entries: 0 impossible, 3 possible, 3 with too few figures to test.\n"
}

test "a ratio beside its absolute value, or a limit beside a ratio's size or a mark, is tested" {
  reading = sheet.read("t,|t|,lower,stars\n2.0,2.0,,?\n,3.0,0.2,?\n,,-0.2,*\n", usual)
  expect check(reading).text() == "3 entries: 0 impossible, 3 possible.\n"
}

// Returns lines that fill up to three of the columns of figures, grouped by which ones they fill.
fn lines_by_layout() -> Map<List<Bool>, List<List<Text>>> {
  var lines: List<List<Text>> = [[]]
  for kind in FigureKind.all {
    is_signed = kind is not :error | :absolute_ratio
    choices: List<Text> = if is_signed { ["", "0.1", "9.0", "-9.0"] } else { ["", "0.1", "9.0"] }
    lines = lines.flat_map(line => choices.map(cell => line + [cell]))
  }

  lines
    .filter(line => 1 <= line.count(cell => not cell.is_empty()) <= 3)
    .group_by(line => line.map(cell => cell.is_empty()))
}

test "an entry has too few figures to test just if no others in their places could clash" {
  (mark, confidence) = (each("?", "", "*", "***"), each("95%", "none"))
  for _, lines in lines_by_layout() {
    body = lines.map(line => "{line.join(",")},{mark}\n").join("")
    reading =
      sheet.read("estimate,se,t,|t|,lower,upper,stars\n{body}", Settings { ..usual, confidence })
    could_fail = reading.entries.any(placed => not placed.entry.is_possible())
    for placed in reading.entries {
      if placed.entry.is_possible() { expect can_clash(placed.entry) == could_fail }
    }
  }
}

test "a fixed coefficient's range includes its error of zero, and its stars aren't tested" {
  reading = sheet.read("estimate,se,stars\n1.00,0.00,\n1.00,0.00,?\n1.00,0.00,***\n", usual)
  expect reading.entries.map(placed => can_clash(placed.entry)) == [false, false, true]
  for at, errors in ["exactly 0", "0 to 0.005", "more than 0 and at most 0.005"] {
    expect narrowed(reading.entries[at].entry, :automatic).ends_with("narrowed: {errors}\n")
  }
}

test "with decimals, one number is still exact, and an open end is closed only if it moves" {
  reading = sheet.read("estimate,se,stars\n1.00,0.00,\n1.00,0.00,***\n", usual)
  expect narrowed(reading.entries[0].entry, :fixed(2)).ends_with("narrowed: exactly 0.00\n")
  expect narrowed(reading.entries[1].entry, :fixed(2))
    .ends_with("narrowed: more than 0.00 and at most 0.01\n")

  // Given an error, the estimate has to be above its lower limit.
  entry = entry_of("0.5,0.10,,0.5,", Settings { confidence: "none" })
  expect narrowed(entry, :fixed(2)).ends_with("narrowed: at least 0.45 and less than 0.55\n")
  expect narrowed(entry, :fixed(1)).ends_with("narrowed: 0.4 to 0.6\n")
}

test "an entry is possible only if fixed just if every positive error would earn it a star" {
  (units, error, mark) = (each(-9..=9), each(0, 1), each("", "?"))
  (cutoff, shows_ranges) = (each(165, 420, 1250), each(true, false))
  reading = sheet.read("estimate,se,stars\n{units}e-3,{error}e-3,{mark}\n", Settings {
    stars: "* t>{cutoff}e-2",
  })

  report = check(reading, shows_ranges)

  // An error that's printed as zero is at most half a unit.
  least_ratio = 2 * units.abs() - 1
  needs_fixing = error == 0 and mark == "" and 100 * least_ratio > cutoff
  expect report.sections[0].starts_with("Line 2: possible only if fixed\n") == needs_fixing
  expect report.summary.contains("fixed") == needs_fixing
  if needs_fixing {
    expect report.summary == "1 entry: 0 impossible, 0 possible, 1 possible only if fixed.\n"
  }
}

test "any two entries get a full report, with an exact count" (first: Sample, second: Sample) {
  report = check(read_samples([first, second]), shows_ranges: true)
  expect report.text().count(": impossible\n  Contradiction:\n") == report.impossible_count
}

// Returns the row with just the cells that these lines quote.
fn quoted_cells(row: Cells, lines: [Str]) -> Cells {
  var quoted = copy row
  for label, edit cell in quoted {
    printed = if label == "stars" and cell.is_empty() { "(none)" } else { cell[..] }
    is_quoted = lines.any(line => line.trim_prefix("but ").starts_with("{label} {printed}  "))
    if is_quoted or label is "df" | "star cutoffs" { continue }
    cell = match label {
      "stars" => "?"
      "confidence" => "none"
      else => ""
    }
  }

  quoted
}

test "as it's printed, a contradiction quotes enough figures, and ranges that miss" (seed: u64) {
  var rng = random.new(seed)
  for row in careless_table(edit rng) {
    for found in contradiction.find(read_cells([row]).entries[0].entry) {
      for decimals in [Decimals.automatic, :fixed(rng.below(13))] {
        text = argument(found, decimals)
        lines = text.lines()
        implied = ranges_on(lines[lines.size - 2], "must be ")
        stated = ranges_on(lines[lines.size - 1], "means ")[0]
        expect implied.all(range => not range.is_empty() and not range.meets(stated))
        expect not read_cells([quoted_cells(row, lines)]).entries[0].entry.is_possible()
      }
    }
  }
}

// Changes one byte of a valid file, or cuts the file short there.
test "a damaged file is refused or checked, and never causes a panic" (position: u16, byte: u8?) {
  var input = copy "term,estimate,se,|t|,lower,upper,df,confidence\n\"a\",-4.5e-01***,(0.10),4.50,[-0.65,-0.25],30+,95%\n".bytes
  at = Int(position) % input.size
  if byte is some(other) { input[at] = other } else { input.truncate(at) }
  reading = sheet.read(input.utf8_lossy(), usual) catch e {
    expect not e.problems.is_empty()
    return
  }

  expect check(reading, shows_ranges: true).text().contains(" possible")
}

test "an entry from a grid is named by its line and column, and so is its partner" {
  var reading = sheet.read(
    "table,model,term,estimate,se,t\n1,2,a,0.453***,0.850,3.57\n1,2,b,1.920**,0.127,2.26\n",
    usual,
  )
  for edit placed in reading.entries { placed.origin = :grid(1, 2) }
  report = check(reading).text()
  expect report.starts_with("Line 2, column 2, a: impossible\n")
  expect report.contains("- this entry and line 3, column 2 (b) have swapped the standard error\n")
}
