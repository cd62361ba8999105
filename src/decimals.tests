// Reads the ranges back from reports that were made with --decimals, and compares them with the
// exact ones.
import big { Integer }
import random
import ./cutoffs { Settings }
import ./fraction { Fraction }
import ./helpers { Sample, careless_table, ranges_on, read_cells, read_samples, read_typed }
import ./range { End }
import ./reading { Reading }
import ./report

type PlaceCount = Int where 0 <= it <= 12

// Returns the cells of a line, which have two or more spaces between them.
fn cells_on(line: Str) -> List<Str> {
  line.split_text("  ").map(cell => cell.trim()).filter(cell => not cell.is_empty())
}

const leads: List<Text> = ["means ", "must be ", "narrowed: "]

fn lead_of(cell: Str) -> Text? { leads.first_where(lead => cell.starts_with(lead)) }

fn without_ranges(text: Str) -> List<List<Text>> {
  text.lines().map(line => cells_on(line).map(cell => lead_of(cell) else Text(cell)))
}

// The model doesn't round as the code does. It takes the whole number of units at or below the end.
fn model_end(exact: End, places: Size, is_high: Bool) -> End {
  scaled = exact.value.numerator.mul(Integer.from_int(10).pow(places))
  division = scaled.div_rem_truncated(exact.value.denominator) else panic("it isn't zero")
  below = division.quotient.add_int(min(division.remainder.sign(), 0))
  moves = not division.remainder.is_zero()
  End {
    value: Fraction.decimal(below.add_int(Int(is_high and moves)), -places),
    is_open: exact.is_open and not moves,
  }
}

fn model(exact: Range, places: Size) -> Range {
  Range {
    low: exact.low.map(end => model_end(end, places, is_high: false)),
    high: exact.high.map(end => model_end(end, places, is_high: true)),
  }
}

// Returns what each cell that shows ranges should hold, in the report's order.
fn expected_ranges(entry: Entry, decimals: Size) -> List<List<Range>> {
  var cells = List<List<Range>>()
  if entry.is_possible() {
    for statement in parts.statements(entry) {
      if statement.which is not :figure(_) { continue }
      cells.push([model(statement.fact.range, decimals)])
      narrowed = facts.narrow(entry.facts(), statement.fact.quantity)
      cells.push(narrowed.map(range => model(range, decimals)))
    }
  }

  for found in contradiction.find(entry) {
    for premise in found.premises { cells.push([model(premise.fact.range, decimals)]) }
    stated = found.disputed.fact.range
    var places = decimals
    while found.implied.any(range => model(range, places).meets(model(stated, places))) {
      places += 1
    }

    cells.push(found.implied.map(range => model(range, places)))
    cells.push([model(stated, places)])
  }

  cells
}

fn expect_rounded(reading: Reading, decimals: Size) {
  plain = report.check(reading, shows_ranges: true)
  fixed = report.check(reading, shows_ranges: true, decimals: :fixed(decimals))
  expect without_ranges(fixed.text()) == without_ranges(plain.text())
  expect fixed.impossible_count == plain.impossible_count
  for at, section in fixed.sections {
    cells = section.lines().flat_map(line => cells_on(line))
    shown = cells.filter_map(cell => ranges_on(cell, try lead_of(cell)))

    // An end's denominator counts its places, so == compares those as well as its value.
    if section.contains(": possible\n") or section.contains(": impossible\n") {
      expect shown == expected_ranges(reading.entries[at].entry, decimals)
    }
  }
}

test "only a careless table's ranges change, as the model's do" (seed: u64, decimals: PlaceCount) {
  var rng = random.new(seed)
  expect_rounded(read_cells(careless_table(edit rng)), decimals)
}

test "the same goes for small figures, with any ends" (sample: Sample, decimals: PlaceCount) {
  expect_rounded(read_samples([sample]), decimals)
}

test "a gap of any width gets the fewest places that show it, even past 12" {
  zeros = "0".repeat(each(0..20))
  expect_rounded(read_typed("1.{zeros}0,1.{zeros}0,1.{zeros}9,,"), each(0, 2, 12))
}

test "ranges that only touch at an open end get the places that keep it open" {
  reading = read_typed("0.5,0.10,,0.6,", Settings { confidence: "none" })
  text = report.check(reading, decimals: :fixed(each(0, 1, 2))).text()
  expect text.contains("must be less than 0.55\n") and text.contains("means 0.55 to 0.65\n")
}
