// Tests whether figures were copied into the wrong row of a table, or under the wrong model.
import ./entry { Entry, Stars }
import ./parts { Part }
import ./sheet { Row }
import ./wording { listed }

// How many impossible entries, on each side of an entry, are tried as its partner in a swap.
// Further off, a fit is more likely to be chance, and trying every pair would take quadratic time.
const reach = 10

// The parts that may move together. A swap of all of an entry's parts can't be seen.
const bundles: List<List<Part>> = [
  [:figure(:estimate)],
  [:figure(:error)],
  [:figure(:ratio)],
  [:figure(:absolute_ratio)],
  [:figure(:lower)],
  [:figure(:upper)],
  [:stars],
  [:figure(:lower), :figure(:upper)],
  [:figure(:estimate), :stars],
  [:figure(:estimate), :figure(:error)],
  [:figure(:estimate), :figure(:error), :stars],
]

// A row that another may have been mixed up with.
data Partner { at: Size, is_adjacent: Bool }

// Returns, for each row, the mix-ups that would each explain it. A possible row has none.
pub fn find(rows: [Row], is_possible: [Bool]) -> List<List<Text>> {
  require is_possible.size == rows.size

  var partners = List.filled(rows.size, List<Partner>())
  positions = List.filled_by(rows.size, at => at)
  for _, column in positions.group_by(at => (rows[at].table_name, rows[at].model)) {
    add_partners(edit partners, column, is_possible)
  }

  for _, across in positions.group_by(at => (rows[at].table_name, rows[at].term)) {
    add_partners(edit partners, across, is_possible)
  }

  List.filled_by(rows.size, at => if is_possible[at] {
    []
  } else {
    mix_ups(rows, at, partners[at])
  })
}

// A swap usually spoils both rows, so a possible row is only tried if it's next to the other.
fn add_partners(edit partners: [List<Partner>], group: [Int], is_possible: [Bool]) {
  places = List.filled_by(group.size, place => place).filter(place => not is_possible[group[place]])
  for index, place in places {
    nearby = places[max(index - reach, 0)..min(index + reach + 1, places.size)]
    for other in (nearby + [place - 1, place + 1]).sorted() {
      if other == place or other < 0 or other >= group.size { continue }
      edit known = partners[group[place]]
      if not known.any(partner => partner.at == group[other]) {
        known.push(Partner { at: group[other], is_adjacent: (other - place).abs() == 1 })
      }
    }
  }
}

fn mix_ups(rows: [Row], at: Size, partners: [Partner]) -> List<Text> {
  entry = rows[at].entry
  all = parts.statements(entry)

  // Replacing a bundle can only help if the rest of the entry is possible.
  promising = bundles.filter(bundle => {
    rest = all.filter(statement => not bundle.has(statement.which))
    rest.size + bundle.size == all.size and parts.restrict(entry, rest).is_possible()
  })

  partners.flat_map(
    partner => mix_ups_with(rows[at], rows[partner.at], partner.is_adjacent, promising)
  )
}

fn mix_ups_with(row: Row, other: Row, is_adjacent: Bool, promising: [List<Part>]) -> List<Text> {
  entry = row.entry
  place = if other.term.is_empty() or other.term == row.term {
    "line {other.line}"
  } else {
    "line {other.line} ({other.term})"
  }

  fitting = promising.filter(bundle => fits(entry, bundle, other.entry))
  swapped = fitting.filter(bundle => fits(other.entry, bundle, entry))
  if not swapped.is_empty() {
    return without_supersets(swapped)
      .map(bundle => "this line and {place} have swapped {names(bundle)}")
  }

  // A shift spoils the neighbor too. Stars take so few values that they often fit by chance.
  if not is_adjacent or other.entry.is_possible() { return [] }
  shifted = fitting.filter(bundle => bundle != [:stars])
  without_supersets(shifted)
    .map(bundle => "a column has shifted, and {names(bundle)} of {place} should be here")
}

// Whether the entry would be possible with the donor's version of these parts.
fn fits(entry: Entry, bundle: [Part], donor: Entry) -> Bool {
  var mended = copy entry
  for moved in bundle {
    match moved {
      :figure(column) => mended.figures[column] = donor.figures.get(column) else return false
      :stars => {
        (some(own), some(given)) = (entry.stars, donor.stars) else return false
        mended.stars = Stars.marked(own.legend, given.mark() else "") else return false
      }
      :confidence => mended.confidence = donor.confidence
    }
  }

  mended.is_possible()
}

fn without_supersets(found: [List<Part>]) -> List<List<Part>> {
  found.filter(
    bundle => not found.any(other => other.size < bundle.size and other.all(one => bundle.has(one)))
  )
}

fn names(bundle: [Part]) -> Text { listed(bundle.map(one => "the {one.label()}"), "and") }
