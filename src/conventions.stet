// Tests whether an author may simply have rounded, or set cutoffs, in another way than was stated.
import ./critical { Degrees }
import ./cutoffs { BadCutoff, Settings }
import ./entry { Entry, Stars }
import ./facts { Fact }
import ./figure { Figure }
import ./range { End, Range }

const fewest_degrees = 20

// Describes each convention that would explain an impossible entry.
pub fn find(entry: Entry, stated: Settings) -> List<Text> {
  var found = Rounding.all
    .filter(rounding => fits(entry, rounding))
    .map(rounding => Text(rounding.description))
  for (description, settings) in other_settings(entry, stated) {
    if with_settings(copy entry, settings).is_possible() { found.push(description) }
  }

  // Every number past `most_degrees` gives the same cutoffs, so the first stands for them all.
  if stated.given_freedom() is some(:normal)
      and fits_one_of_degrees(entry, stated, fewest_degrees, critical.most_degrees + 1) {
    found.push(
      "the cutoffs came from Student's t, with {fewest_degrees} or more degrees of freedom"
    )
  }

  found
}

// How far the true value may be from the figure, toward zero and away from it, in hundredths of the
// last digit. Rounding twice takes 0.4445 to 0.445 and then to 0.45.
table Rounding | toward: Int | away: Int | description: Str {
  truncated    | 0           | 100       | "the figures were cut short, and not rounded"
  twice        | 55          | 55        | "the figures were rounded twice"
}

fn fits(entry: Entry, rounding: Rounding) -> Bool {
  figures = entry.figures.map((kind, figure) => Fact {
    quantity: kind.quantity,
    range: range_of(figure, rounding),
  })

  facts.find_values(figures + Entry { ..entry, figures: Map() }.facts()) is not none
}

fn range_of(figure: Figure, rounding: Rounding) -> Range {
  below = if figure.units.sign() > 0 { rounding.toward } else { rounding.away }
  above = if figure.is_negative_zero {
    0
  } else if figure.units.sign() < 0 {
    rounding.toward
  } else {
    rounding.away
  }

  // A value that's a whole unit away would have been cut to the next figure.
  Range {
    low: End { value: figure.plus_hundredths(-below), is_open: below == 100 },
    high: End { value: figure.plus_hundredths(above), is_open: above == 100 },
  }
}

fn other_settings(entry: Entry, stated: Settings) -> List<(Text, Settings)> {
  var others = List<(Text, Settings)>()
  given = stated.given_freedom()
  if entry.confidence is not none {
    freedom = if given is none { "normal" } else { stated.freedom }
    assumed = if given is none { ", from the normal distribution" } else { "" }
    for confidence in ["90%", "95%", "99%"] {
      others.push(
        ("the limits are {confidence} limits{assumed}", Settings { ..stated, confidence, freedom })
      )
    }
  }

  if given is some(freedom) and freedom != :normal {
    others.push(
      ("the cutoffs came from the normal distribution", Settings { ..stated, freedom: "normal" })
    )
  }

  others
}

// Whether the entry passes with some one number of degrees of freedom in this range. A range lets
// each cutoff vary separately, so failing it rules out all its numbers, but passing it isn't
// enough.
fn fits_one_of_degrees(entry: Entry, stated: Settings, fewest: Degrees, most: Degrees) -> Bool {
  settings = Settings { ..stated, freedom: "{fewest}..{most}" }
  if not with_settings(copy entry, settings).is_possible() { return false }
  if fewest == most { return true }

  // A critical value is nearly linear in 1 / degrees, so the harmonic mean halves its range.
  middle = 2 * fewest * most / (fewest + most)
  fits_one_of_degrees(entry, stated, fewest, middle)
    or fits_one_of_degrees(entry, stated, middle + 1, most)
}

// The settings have to give the stars the same marks as before.
fn with_settings(take entry: Entry, settings: Settings) -> Entry {
  cutoffs = settings.parse() catch _ {
    panic("valid settings stay valid with a usual level or distribution")
  }

  if entry.confidence is not none { entry.confidence = cutoffs.confidence }
  if entry.stars is some(stars) and cutoffs.legend is some(legend) {
    entry.stars = Stars { legend, rank: stars.rank }
  }

  entry
}
