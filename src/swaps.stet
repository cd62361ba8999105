// Tests whether figures were copied into the wrong row of a table, or under the wrong model.
import ./entry { Entry, FigureKind, Stars }
import ./parts { Part }
import ./reading { PlacedEntry }
import ./wording { listed }

// How many impossible entries, on each side of an entry, are tried as its partner in a swap.
// Further off, a fit is more likely to be chance, and trying every pair would take quadratic time.
const partners_per_side = 10

// The parts that may move together. A swap of all of an entry's parts can't be seen.
const bundles: List<List<Part>> = [
  [:figure(:estimate)],
  [:figure(:error)],
  [:figure(:ratio)],
  [:figure(:absolute_ratio)],
  [:figure(:lower)],
  [:figure(:upper)],
  [:stars],
  [:figure(:lower), :figure(:upper)],
  [:figure(:estimate), :stars],
  [:figure(:estimate), :figure(:error)],
  [:figure(:estimate), :figure(:error), :stars],
]

// An entry that another may have been mixed up with.
data Partner { at: Size, is_adjacent: Bool }

// The entry's `bundle` belongs to the `other` entry. In a swap, the reverse is true as well, and in
// a shift, nothing is said of the other entry.
pub data MixUp { other: Size, bundle: List<Part>, is_swap: Bool }

// With the mix-up undone, this entry is possible. If it's a swap, so is the other.
pub spec fn MixUp.explains(self, entries: [PlacedEntry], at: Int) -> Bool {
  opaque
  0 <= at < entries.size
    and @other < entries.size
    and fits(entries[at].entry, @bundle, entries[@other].entry)
    and (not @is_swap or fits(entries[@other].entry, @bundle, entries[at].entry))
}

pub fn MixUp.description(self, entries: [PlacedEntry], at: Size) -> Text {
  other = entries[@other]
  column = other.origin.column()
  var place = reading.place(other.line, column)
  if not other.term.is_empty() and other.term != entries[at].term { place.add(" ({other.term})") }

  names = listed(@bundle.map(one => "the {one.label()}"), "and")
  if @is_swap {
    "this {if column is none { "line" } else { "entry" }} and {place} have swapped {names}"
  } else {
    "a column has shifted, and {names} of {place} should be here"
  }
}

// Returns, for each entry, the mix-ups that would each explain it. A possible entry has none.
pub fn find(entries: [PlacedEntry], is_possible: [Bool]) -> List<List<MixUp>> {
  require is_possible.size == entries.size
  claim result.size == entries.size
  claim every at, found in result {
    every mix_up in found { mix_up.explains(entries, at) }
  }

  var partners = List.filled(entries.size, List<Partner>())
  positions = List.filled_by(entries.size, at => at)
  for _, down in positions.group_by(at => entries[at].origin) {
    add_partners(edit partners, down, is_possible)
  }

  for _, across in positions.group_by(at => (entries[at].origin.table_key(), entries[at].term)) {
    add_partners(edit partners, across, is_possible)
  }

  List.filled_by(entries.size, at => if is_possible[at] {
    []
  } else {
    mix_ups(entries, at, partners[at])
  })
}

// A swap usually spoils both entries, so a possible entry is only tried if it's next to the other.
fn add_partners(edit partners: [List<Partner>], group: [Int], is_possible: [Bool]) {
  places = List.filled_by(group.size, place => place).filter(place => not is_possible[group[place]])
  for index, place in places {
    nearby =
      places[max(index - partners_per_side, 0)..min(index + partners_per_side + 1, places.size)]
    for other in (nearby + [place - 1, place + 1]).sorted() {
      if other == place or other < 0 or other >= group.size { continue }
      edit known = partners[group[place]]
      if not known.any(partner => partner.at == group[other]) {
        known.push(Partner { at: group[other], is_adjacent: (other - place).abs() == 1 })
      }
    }
  }
}

fn mix_ups(entries: [PlacedEntry], at: Size, partners: [Partner]) -> List<MixUp> {
  claim every mix_up in result { mix_up.explains(entries, at) }

  promising = promising_bundles(entries[at].entry)
  var found = List<MixUp>()
  for partner in partners { found.append(mix_ups_with(entries, at, partner, promising)) }
  found
}

// Replacing a bundle can only help if the rest of the entry is possible.
fn promising_bundles(entry: Entry) -> List<List<Part>> {
  all = parts.statements(entry)
  bundles.filter(bundle => {
    rest = all.filter(statement => not bundle.has(statement.which))
    rest.size + bundle.size == all.size and parts.restrict(entry, rest).is_possible()
  })
}

fn mix_ups_with(
  entries: [PlacedEntry],
  at: Size,
  partner: Partner,
  promising: [List<Part>],
) -> List<MixUp> {
  claim every mix_up in result { mix_up.explains(entries, at) }

  (entry, other) = (entries[at].entry, entries[partner.at].entry)
  fitting = promising.filter(bundle => fits(entry, bundle, other))
  swapped = fitting.filter(bundle => fits(other, bundle, entry))
  prove every bundle in fitting {
    MixUp { other: partner.at, bundle, is_swap: false }.explains(entries, at)
  }

  prove every bundle in swapped {
    MixUp { other: partner.at, bundle, is_swap: true }.explains(entries, at)
  }

  if not swapped.is_empty() {
    return without_supersets(swapped)
      .map(bundle => MixUp { other: partner.at, bundle, is_swap: true })
  }

  // A shift spoils the neighbor too. Stars take so few values that they often fit by chance.
  if not partner.is_adjacent or other.is_possible() { return [] }
  shifted = fitting.filter(bundle => bundle != [:stars])
  without_supersets(shifted).map(bundle => MixUp { other: partner.at, bundle, is_swap: false })
}

fn fits(entry: Entry, bundle: [Part], donor: Entry) -> Bool {
  with_parts_of(entry, bundle, donor) is some(mended) and mended.is_possible()
}

// Returns the entry with the donor's version of these parts, or none if they can't be moved.
fn with_parts_of(entry: Entry, bundle: [Part], donor: Entry) -> Entry? {
  claim if result is some(mended) { has_parts_of(mended, entry, bundle, donor) }

  var mended = copy entry
  for at, moved in bundle {
    invariant has_parts_of(mended, entry, bundle[..at], donor)

    match moved {
      :figure(kind) => mended.figures[kind] = try donor.figures.get(kind)
      :stars =>
        mended.stars = try Stars.marked((try entry.stars).legend, (try donor.stars).mark() else "")
      :confidence => mended.confidence = donor.confidence
    }
  }

  mended
}

// Just the bundle has moved. A mark that moves is judged by the cutoffs of the entry that it joins.
spec fn has_parts_of(mended: Entry, entry: Entry, bundle: [Part], donor: Entry) -> Bool {
  has_right_stars = if bundle.has(:stars) {
    mended.stars is some(stars)
      and entry.stars is some(own)
      and donor.stars is some(given)
      and stars.legend == own.legend
      and stars.is_marked(
        if given.rank == 0 { [] } else { given.legend[given.rank - 1].mark.bytes }
      )
  } else {
    mended.stars == entry.stars
  }

  has_right_stars
    and mended.confidence == (if bundle.has(:confidence) { donor } else { entry }).confidence
    and every kind: FigureKind {
      mended.figures.get(kind)
        == (if bundle.has(:figure(kind)) { donor } else { entry }).figures.get(kind)
    }
}

fn without_supersets(found: [List<Part>]) -> List<List<Part>> {
  claim every bundle in result { found.has(bundle) }

  found.filter(
    bundle => not found.any(other => other.size < bundle.size and other.all(one => bundle.has(one)))
  )
}
