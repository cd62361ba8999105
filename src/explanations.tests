// These tests do what an editor would: read each explanation in the report, make the change that
// its words describe to the file, and check the file again. They see nothing but the words.
import random
import ./entry { Entry }
import ./facts { Fact }
import ./figure { Figure }
import ./fraction { Fraction }
import ./helpers { Cells, careless_table, field_labels, read_cells }
import ./range { End, Range }
import ./report

table Kind      | words: Str {
  swap          | "have swapped"
  shift         | "a column has shifted"
  other_stars   | "the stars should be"
  no_stars      | "there should be no stars"
  columns       | "are swapped"
  mislabeled    | "is really the"
  padded        | "trailing zeros were added to"
  sign          | "(a wrong sign)"
  point         | "(a misplaced decimal point)"
  transposed    | "(transposed digits)"
  cut_short     | "the figures were cut short, and not rounded"
  rounded_twice | "the figures were rounded twice"
  level         | "% limits"
  student       | "the cutoffs came from Student's t, with 20 or more degrees of freedom"
  normal        | "the cutoffs came from the normal distribution"
}

// Tries every explanation that the report gives for this table, and returns their kinds.
fn try_explanations(table: [Cells]) -> List<Kind> {
  var kinds = List<Kind>(), at = 0
  for line in report.check(read_cells(table)).text().lines() {
    if line.starts_with("Line ") { at = row_named(line) }
    words = line.strip_prefix("    - ") else continue
    kind = Kind.all.first_where(one => words.contains(one.words))
      else panic("this test can't follow \"{words}\"")
    if not explains(kind, words, copy table, at) {
      panic("\"{words}\" doesn't explain row {at} of {table}")
    }

    kinds.push(kind)
  }

  kinds
}

fn explains(kind: Kind, words: Str, take table: List<Cells>, at: Int) -> Bool {
  row = copy table[at]
  named = field_labels.filter(label => words.contains("the {label}"))
  match kind {
    :swap | :shift => {
      other = row_named(words)
      for label in named {
        table[at][label] = table[other][label]
        if kind == :swap { table[other][label] = row[label] }
      }

      if kind == :swap and not passes(table[other]) { return false }
    }
    :other_stars => table[at]["stars"] = word_after(words, "should be ")
    :no_stars => table[at]["stars"] = ""
    :columns | :mislabeled => {
      [first, second] = named else return false
      if kind == :mislabeled and not words.contains(" {row[first]}{row[second]} is") {
        return false
      }

      table[at][first] = row[second]
      table[at][second] = row[first]
    }
    :padded => for label in named {
      meant = word_after(words, "the {label} ")
      zeros = row[label].strip_prefix(meant) else return false
      if zeros.trim_prefix(".").trim_chars("0") != "" { return false }
      table[at][label] = meant
    }
    :sign | :point | :transposed => {
      meant = word_after(words, "should be ")
      if not is_misprint(kind, row[named[0]], meant) { return false }
      table[at][named[0]] = meant
    }
    :cut_short | :rounded_twice =>
      return passes_if_rounded(kind, read_cells([row]).entries[0].entry)
    :level => {
      table[at]["confidence"] = word_after(words, "limits are ")
      if words.ends_with("from the normal distribution") { table[at]["df"] = "normal" }
    }
    :student => return passes_with_some_degrees(row)
    :normal => table[at]["df"] = "normal"
  }

  passes(table[at])
}

fn passes(row: Cells) -> Bool { report.check(read_cells([row])).impossible_count == 0 }

// Past 100,000 degrees of freedom, the cutoffs no longer change.
fn passes_with_some_degrees(take row: Cells) -> Bool {
  for degrees in 20..=100_001 {
    row["df"] = "{degrees}"
    if read_cells([row]).entries[0].entry.is_possible() { return true }
  }

  false
}

fn row_named(words: Str) -> Int {
  numbers = words.split_in(ascii_set(" :")).filter_map(word => word.to_int())
  numbers[0] - 2
}

fn word_after(words: Str, lead: Str) -> Text {
  rest = words.cut_text(lead).1 else panic("\"{words}\" lacks \"{lead}\"")
  rest.cut(' ').0.trim_suffix(",")
}

fn is_misprint(kind: Kind, printed: Str, meant: Str) -> Bool {
  if kind == :sign { return printed == "-{meant}" or meant == "-{printed}" }
  if kind == :point {
    return significant(printed) == significant(meant) and printed.has('-') == meant.has('-')
  }

  List.filled_by(printed.size - 1, at => at).any(at => {
    var bytes = copy printed.bytes
    bytes.swap(at, at + 1)
    bytes == meant.bytes and bytes[at].is_digit() and bytes[at + 1].is_digit()
  })
}

fn significant(text: Str) -> Text {
  text.cut('e').0.replace(".", "").trim_prefix("-").trim_chars("0")
}

fn passes_if_rounded(kind: Kind, entry: Entry) -> Bool {
  figures = entry.figures.map((figure_kind, figure) => Fact {
    quantity: figure_kind.quantity,
    range: if kind == :cut_short { before_cutting(figure) } else { before_rounding_twice(figure) },
  })

  facts.find_values(figures + Entry { ..entry, figures: Map() }.facts()) is not none
}

// What's cut short to 0.45 is at least that, and less than 0.46.
fn before_cutting(figure: Figure) -> Range {
  is_negative = figure.text.starts_with("-")
  (below, above) = (is_negative or figure.units.is_zero(), not is_negative)
  Range {
    low: End { value: moved(figure, -100 * Int(below)), is_open: below },
    high: End { value: moved(figure, 100 * Int(above)), is_open: above },
  }
}

// What's rounded to three places and then to 0.45 is from 0.4445 to 0.4555.
fn before_rounding_twice(figure: Figure) -> Range {
  Range.between(moved(figure, -55), moved(figure, if figure.is_negative_zero { 0 } else { 55 }))
}

fn moved(figure: Figure, hundredths: Int) -> Fraction {
  Fraction.decimal(figure.units.mul_int(100).add_int(hundredths), figure.exponent - 2)
}

test "every kind of explanation is given for some table, and does what it says" {
  set_time_limit(120s)
  var rng = random.new(1), kinds = Set<Kind>()
  for _ in 0..150 { kinds.extend(try_explanations(careless_table(edit rng))) }
  expect Kind.all.filter(kind => not kinds.has(kind)) == []
}

test "any explanation does what it says" (seed: u64) {
  var rng = random.new(seed)
  expect try_explanations(careless_table(edit rng)) succeeds
}

test "explanations hold for zeros of either sign, and for rows that may be fixed" {
  zero = each("-0.000", "0.000", "3.000")
  first = helpers.cells(zero, each("0.000", "0.001"), each("", "0.30"), stars: "")
  second = helpers.cells("0.200", "0.500", "", stars: "***")
  expect try_explanations([first, second]).size > 0
}

test "a figure isn't said to be cut short from the next one up" {
  // Only 0.11 / 0.100 reaches 1.100, and 0.11 isn't cut to 0.10.
  expect not try_explanations([helpers.cells("0.10", "0.100", "1.100", stars: "")]).has(:cut_short)
}

test "an explanation may leave an entry that's possible only if fixed" {
  expect try_explanations([helpers.cells("0.005", "0.000", "", stars: "*")]).has(:no_stars)
}
