// How many decimal places each of the report's ranges gets.
//
//                               automatic                          fixed(N)
//   What a statement means      exact                              N
//   A narrowed range            2 past the figure, and 1 or more   N
//   A contradiction: must be    1 past the figure, or more         N, or more
//   A contradiction: but        exact                              the same as "must be"
//
// A contradiction gets more only to show its gap. A range is only ever rounded outward, and its
// ends keep their trailing zeros just if the places are fixed.
import ./contradiction { Contradiction, grants, misses }
import ./entry { Entry }
import ./facts
import ./fraction { Rational }
import ./linear { Point }
import ./parts { Statement }
import ./range { Places, Range, covers }

// They're fixed by --decimals.
pub type Decimals = automatic | fixed(Size)

// Ranges as a reader sees them, which have been rounded to their places.
pub type Rounded { pub readonly ranges: List<Range>, places: Places }

pub fn Rounded.words(self) -> Text { @ranges.map(one => one.words(@places)).join(" or ") }

fn rounded(ranges: [Range], places: Places) -> Rounded {
  claim result.ranges.size == ranges.size
  claim every x: Rational {
    if covers(ranges, x) { covers(result.ranges, x) }
  }

  match places {
    :exact => Rounded { ranges, places }
    :at_most(count) | :padded(count) => Rounded {
      ranges: range.all_rounded_outward(ranges, count),
      places,
    }
  }
}

// Returns the range that a statement means.
pub fn Decimals.stated(self, statement: Statement) -> Rounded {
  claim every x: Rational {
    if statement.fact.range.has(x) { covers(result.ranges, x) }
  }

  rounded([statement.fact.range], match self {
    :automatic => :exact
    :fixed(count) => :padded(count)
  })
}

// Returns the values that the whole entry leaves for a statement's quantity.
pub fn Decimals.narrowed(self, statement: Statement, entry: Entry) -> Rounded {
  claim every point: Point {
    if entry.can_come_from(point) { statement.fact.quantity.is_within(result.ranges, point) }
  }

  rounded(facts.narrow(entry.facts(), statement.fact.quantity), match self {
    :automatic => :at_most(places_to_compare(statement) + 1)
    :fixed(count) => :padded(count)
  })
}

// A figure's range ends one place past its last digit, and a cutoff gets the three of a level's.
fn places_to_compare(statement: Statement) -> Size {
  if statement.last_place is some(exponent) { max(1 - exponent, 0) } else { 3 }
}

// The two sides of a contradiction.
pub data Sides { implied: Rounded, stated: Rounded }

// Uses as many places as it takes for a reader to see the gap, even if fewer were fixed.
pub fn Decimals.sides(self, found: Contradiction) -> Sides {
  // Neither side leaves out a value that its figures allow.
  claim every point: Point {
    if grants(found.premises, found.link, point) {
      found.disputed.fact.quantity.is_within(result.implied.ranges, point)
    }
  }

  claim every x: Rational {
    if found.disputed.fact.range.has(x) { covers(result.stated.ranges, x) }
  }

  // There's still a range to show, and the two sides still have no number in common.
  claim result.implied.ranges.size > 0
  claim every x: Rational {
    not (covers(result.implied.ranges, x) and covers(result.stated.ranges, x))
  }

  var fewest = match self {
    :automatic => places_to_compare(found.disputed)
    :fixed(count) => count
  }

  // More places never close a gap, and one may take thousands. So this overshoots and then bisects.
  var count = fewest, step = 1, sides = @sides_at(found, count)
  while not sides.are_apart() {
    (fewest, count, step) = (count + 1, count + step, 2 * step)
    sides = @sides_at(found, count)
  }

  while fewest < count {
    middle = (fewest + count) / 2
    coarser = @sides_at(found, middle)
    if coarser.are_apart() { (count, sides) = (middle, coarser) } else { fewest = middle + 1 }
  }

  sides
}

fn Decimals.sides_at(self, found: Contradiction, count: Size) -> Sides {
  (implied, stated) = match self {
    :automatic => (Places.at_most(count), Places.exact)
    :fixed(_) => (Places.padded(count), Places.padded(count))
  }

  Sides {
    implied: rounded(found.implied, implied),
    stated: rounded([found.disputed.fact.range], stated),
  }
}

fn Sides.are_apart(self) -> Bool { @stated.ranges.all(one => misses(@implied.ranges, one)) }
