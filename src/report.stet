// Checks each row, and writes the report that an editor reads.
import printf
import unicode
import ./contradiction { Contradiction }
import ./conventions
import ./entry { Entry }
import ./facts { Quantity }
import ./parts { Statement }
import ./range { Range }
import ./sheet { Row }
import ./slips
import ./swaps
import ./wording { listed }

pub data Report { text: Text, impossible_count: Int }

// With `shows_ranges`, the report lists the possible entries too.
pub fn check(rows: [Row], shows_ranges: Bool = false) -> Report {
  claim result.impossible_count == rows.count(row => not row.entry.is_possible())

  is_possible = rows.map(row => row.entry.is_possible())
  mix_ups = swaps.find(rows, is_possible)
  var text = "", impossible_count = 0, untested_count = 0
  for at, row in rows {
    if not is_possible[at] {
      impossible_count += 1
      described = mix_ups[at].map(mix_up => mix_up.description(rows, at))
      text.add(section(row, "impossible", diagnosis(row.entry) + explanations(row, described)))
    } else if not can_clash(row.entry) {
      untested_count += 1
      if shows_ranges { text.add(section(row, untested, "")) }
    } else if shows_ranges {
      text.add(section(row, "possible", narrowed(row.entry)))
    }
  }

  text.add(
    "{rows.size.with_noun("entry", "entries")}: {impossible_count.with_commas()} impossible, "
  )
  text.add("{(rows.size - impossible_count - untested_count).with_commas()} possible")
  text.add(
    if untested_count > 0 { ", {untested_count.with_commas()} with {untested}.\n" } else { ".\n" }
  )
  Report { text, impossible_count }
}

const untested = "too few figures to test"

// An estimate and its error alone, for example, fit whatever they are. Counting them as possible
// would suggest that they had passed a test.
fn can_clash(entry: Entry) -> Bool {
  has_ratio = entry.figures.has(:ratio) or entry.figures.has(:absolute_ratio)
  located = entry.figures.count((column, _) => column is :estimate | :lower | :upper | :ratio)
  if located >= 2 or (has_ratio and entry.stars is not none) { return true }
  tests_stars = entry.stars is not none and not entry.may_be_fixed()
  entry.figures.size + Int(tests_stars) >= 3
}

fn section(row: Row, verdict: Str, body: Str) -> Text {
  "{heading(row)}: {verdict}\n{indented(body)}\n"
}

fn narrowed(entry: Entry) -> Text {
  figures = parts.statements(entry).filter(statement => statement.which is :figure(_))
  lines = figures.map(statement => {
    line: List<Text> = [
      name(statement),
      "means {meaning(statement)}",
      "narrowed: {amount(statement.narrowed(entry), statement.fact.quantity)}",
    ]
    line
  })

  unicode.format_table(lines, [])
}

fn heading(row: Row) -> Text {
  labels = [row.table_name, row.model, row.term].filter(label => not label.is_empty())
  if labels.is_empty() { return "Line {row.line}" }
  printf.replace_control_chars("Line {row.line}, {labels.join(", ")}")
}

fn diagnosis(entry: Entry) -> Text {
  var text = ""
  for found in contradiction.find(entry) { text.add("Contradiction:\n{indented(argument(found))}") }

  suspects = contradiction.suspects(entry).map(suspect => "the {suspect.label()}")
  if suspects.is_empty() {
    text.add("No single change would remove this.\n")
  } else {
    text.add("One change could remove this, to {listed(suspects, "or")}.\n")
  }

  text
}

fn explanations(row: Row, mix_ups: [Text]) -> Text {
  found = mix_ups
    + slips.find(row.entry).map(slip => slip.description)
    + conventions.find(row.entry, row.settings)
  if found.is_empty() { return "None of the simple explanations fits.\n" }
  lines = found.map(description => "  - {printf.replace_control_chars(description)}\n")
  "It would be explained if:\n{lines.join("")}"
}

fn argument(found: Contradiction) -> Text {
  Contradiction { premises, shared_cutoff, disputed, implied } = found
  var lines: List<List<Text>> = premises.map(premise => [name(premise), "means {meaning(premise)}"])
  if shared_cutoff is not none {
    lines.push(["the same cutoff", "sets both the stars and the limits"])
  }

  subject = "{if premises.is_empty() { "any" } else { "so the" }} {disputed.fact.quantity.label}"
  lines.push([subject, "must be {amount(implied, disputed.fact.quantity)}"])
  lines.push(["but {name(disputed)}", "means {meaning(disputed)}"])
  unicode.format_table(lines, [])
}

fn name(statement: Statement) -> Text { "{statement.which.label()} {statement.printed}" }

fn meaning(statement: Statement) -> Text {
  stated = amount([statement.fact.range], statement.fact.quantity)
  match statement.which {
    :figure(_) => stated
    :stars => "an absolute ratio of {stated}"
    :confidence => "a margin of {stated}"
  }
}

fn amount(ranges: [Range], quantity: Quantity) -> Text {
  words = ranges.map(range => range.words()).join(" or ")
  if quantity == :multiplier { "{words} standard errors" } else { words }
}

fn indented(text: Str) -> Text { text.lines().map(line => "  {line}\n").join("") }
