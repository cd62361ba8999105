// Checks each entry, and writes the report that an editor reads.
import big { Integer }
import printf
import unicode
import ./contradiction { Contradiction }
import ./conventions
import ./decimals { Decimals, Rounded, Sides }
import ./entry { Entry, FigureKind }
import ./facts { Quantity }
import ./figure { Figure }
import ./parts { Statement }
import ./reading { PlacedEntry, Reading, Unchecked }
import ./slips
import ./swaps
import ./wording { listed }

// There's a section for each entry, which is empty if the entry isn't listed.
pub data Report { sections: List<Text>, not_checked: Text, summary: Text, impossible_count: Int }

pub fn Report.text(self) -> Text { "{@sections.join("")}{@not_checked}{@summary}" }

// With `shows_ranges`, the report lists the possible entries too.
pub fn check(
  reading: Reading,
  shows_ranges: Bool = false,
  decimals: Decimals = :automatic,
) -> Report {
  claim result.impossible_count == reading.entries.count(placed => not placed.entry.is_possible())
  claim every row in reading.unchecked { result.not_checked.contains(mention(row)) }
  claim result.sections.size == reading.entries.size
  claim every at, placed in reading.entries {
    is_true_of(result.sections[at], placed, placed.entry.is_possible(), shows_ranges)
  }

  Reading { entries, unchecked } = reading
  verdicts = entries.map(placed => placed.entry.verdict())
  is_possible = verdicts.map(verdict => verdict != :impossible)
  mix_ups = swaps.find(entries, is_possible)
  var sections = List<Text>(), impossible_count = 0, fixed_count = 0, untested_count = 0
  for at, placed in entries {
    invariant sections.size == at
    invariant every done in 0..at {
      is_true_of(sections[done], entries[done], is_possible[done], shows_ranges)
    }

    if not is_possible[at] {
      impossible_count += 1
      described = mix_ups[at].map(mix_up => mix_up.description(entries, at))
      body = diagnosis(placed.entry, decimals) + explanations(placed, described)
      sections.push(section(placed, "impossible", body))
    } else if verdicts[at] == :only_if_fixed {
      fixed_count += 1
      sections.push(section(placed, only_if_fixed, fixed_advice))
    } else if not can_clash(placed.entry) {
      untested_count += 1
      sections.push(if shows_ranges { section(placed, untested, "") } else { "" })
    } else {
      sections.push(
        if shows_ranges {
          section(placed, "possible", narrowed(placed.entry, decimals))
        } else {
          ""
        }
      )
    }
  }

  Report {
    sections,
    not_checked: not_checked(unchecked),
    summary: summary(entries.size, impossible_count, fixed_count, untested_count),
    impossible_count,
  }
}

// An entry is called impossible, under its own line number, just if it is. The same goes for one
// that's possible only if fixed.
pub spec fn is_true_of(
  section: [u8],
  placed: PlacedEntry,
  is_possible: Bool,
  shows_ranges: Bool,
) -> Bool {
  if not is_possible { return gives_verdict(section, placed, "impossible") }
  if placed.entry.fits_only_if_fixed() {
    return gives_verdict(section, placed, "possible only if fixed")
  }

  if not shows_ranges { return section.size == 0 }
  gives_verdict(section, placed, "possible")
    or gives_verdict(section, placed, "too few figures to test")
}

// The section's first line begins with the entry's number, and ends with the verdict.
spec fn gives_verdict(section: [u8], placed: PlacedEntry, verdict: [u8]) -> Bool {
  opaque
  first = section.cut('\n').0
  number = "Line " + signed_decimal(placed.line)
  (first.starts_with(number + ":") or first.starts_with(number + ","))
    and first.ends_with(": " + verdict)
}

fn not_checked(unchecked: [Unchecked]) -> Text {
  claim every row in unchecked { result.contains(mention(row)) }

  if unchecked.is_empty() { return "" }
  "Not checked: {unchecked.map(row => mention(row)).join(", ")}.\n"
}

fn mention(row: Unchecked) -> Text {
  term = if row.term.is_empty() { "" } else { " ({printf.replace_control_chars(row.term)})" }
  "line {row.line}{term}"
}

fn summary(total: Int, impossible_count: Int, fixed_count: Int, untested_count: Int) -> Text {
  possible_count = total - impossible_count - fixed_count - untested_count
  counts = "{impossible_count.with_commas()} impossible, {possible_count.with_commas()} possible"
  fixed = if fixed_count > 0 { ", {fixed_count.with_commas()} {only_if_fixed}" } else { "" }
  rest = if untested_count > 0 { ", {untested_count.with_commas()} with {untested}" } else { "" }
  "{total.with_noun("entry", "entries")}: {counts}{fixed}{rest}.\n"
}

const untested = "too few figures to test"
const only_if_fixed = "possible only if fixed"

const fixed_advice =
  "No positive standard error fits. Check that the paper fixed or dropped this coefficient."

// An estimate and its error alone, for example, fit whatever they are. Counting them as possible
// would suggest that they had passed a test.
fn can_clash(entry: Entry) -> Bool {
  ratios = entry.figures.count((kind, _) => kind is :ratio | :absolute_ratio)
  located = entry.figures.count((kind, _) => kind is :estimate | :lower | :upper | :ratio)
  if located >= 2 or ratios + Int(entry.stars is not none) >= 2 { return true }
  if entry.figures.has(:lower) or entry.figures.has(:upper) { return lone_limit_can_clash(entry) }
  tests_stars = entry.stars is not none and not entry.may_be_fixed()
  entry.figures.size + Int(tests_stars) >= 3
}

// With no estimate, a limit only bears on the ratio's size, through the error or the margin.
fn lone_limit_can_clash(entry: Entry) -> Bool {
  (has_error, has_margin) = (entry.figures.has(:error), entry.confidence is not none)
  if entry.figures.has(:absolute_ratio) { return has_error or has_margin }
  stars = entry.stars else return false
  if entry.may_be_fixed() { return false }
  if has_error { return has_margin or stars.range().high is not none }

  // All that's left is a mark that says that the limits include zero.
  above_zero = Map.of_pairs([(FigureKind.lower, Figure.of(Integer.from_int(1), 0))])
  not Entry { ..entry, figures: above_zero }.is_possible()
}

fn section(placed: PlacedEntry, verdict: Str, body: Str) -> Text {
  proved require not verdict.has('\n')
  claim gives_verdict(result, placed, verdict)

  first = "Line {placed.line}{labels(placed)}: {verdict}"
  rest = "{indented(body)}\n"
  "{first}\n{rest}"
}

fn narrowed(entry: Entry, decimals: Decimals) -> Text {
  figures = parts.statements(entry).filter(statement => statement.which is :figure(_))
  lines = figures.map(statement => {
    line: List<Text> = [
      name(statement),
      "means {meaning(statement, decimals.stated(statement))}",
      "narrowed: {amount(decimals.narrowed(statement, entry), statement.fact.quantity)}",
    ]
    line
  })

  unicode.format_table(lines, [])
}

// Returns the entry's labels, with a comma before each. They can't start a line of their own.
fn labels(placed: PlacedEntry) -> Text {
  claim result.is_empty() or result.starts_with(",")
  claim not result.has('\n')

  all: List<Text> = match placed.origin {
    :typed(table_name, model) => [table_name, model, placed.term]
    :grid(_, column) => ["column {column}", placed.term]
  }

  given = all.filter(label => not label.is_empty())
  if given.is_empty() { "" } else { ", {printf.replace_control_chars(given.join(", "))}" }
}

fn diagnosis(entry: Entry, decimals: Decimals) -> Text {
  var text = ""
  for found in contradiction.find(entry) {
    text.add("Contradiction:\n{indented(argument(found, decimals))}")
  }

  suspects = contradiction.suspects(entry).map(suspect => "the {suspect.label()}")
  if suspects.is_empty() {
    text.add("No single change would remove this.\n")
  } else {
    text.add("One change could remove this, to {listed(suspects, "or")}.\n")
  }

  text
}

fn explanations(placed: PlacedEntry, mix_ups: [Text]) -> Text {
  found = mix_ups
    + slips.find(placed.entry).map(slip => slip.description)
    + conventions.find(placed.entry, placed.settings)
  if found.is_empty() { return "None of the simple explanations fits.\n" }
  lines = found.map(description => "  - {printf.replace_control_chars(description)}\n")
  "It would be explained if:\n{lines.join("")}"
}

fn argument(found: Contradiction, decimals: Decimals) -> Text {
  Contradiction { premises, link, disputed, .. } = found
  Sides { implied, stated } = decimals.sides(found)
  var lines: List<List<Text>> =
    premises.map(premise => [name(premise), "means {meaning(premise, decimals.stated(premise))}"])
  if link is some(fact) {
    sense = if fact.range.low is not none { "leave zero out" } else { "include zero" }
    lines.push(["stars and confidence", "mean that the limits {sense}"])
  }

  subject = "{if premises.is_empty() { "any" } else { "so the" }} {disputed.fact.quantity.label}"
  lines.push([subject, "must be {amount(implied, disputed.fact.quantity)}"])
  lines.push(["but {name(disputed)}", "means {meaning(disputed, stated)}"])
  unicode.format_table(lines, [])
}

fn name(statement: Statement) -> Text { "{statement.which.label()} {statement.printed}" }

fn meaning(statement: Statement, shown: Rounded) -> Text {
  stated = amount(shown, statement.fact.quantity)
  match statement.which {
    :figure(_) => stated
    :stars => "an absolute ratio of {stated}"
    :confidence => "a margin of {stated}"
  }
}

fn amount(shown: Rounded, quantity: Quantity) -> Text {
  words = shown.words()
  if quantity == :multiplier { "{words} standard errors" } else { words }
}

fn indented(text: Str) -> Text { text.lines().map(line => "  {line}\n").join("") }
