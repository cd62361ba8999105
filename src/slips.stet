// Tests the simple mistakes that can be made within one entry.
import ./entry { Entry, FigureKind, Stars }
import ./figure { Figure }
import ./wording { listed }

// A mistake that may have been made, and the entry as it would be without it.
pub data Slip { description: Text, mended: Entry }

// Returns the mistakes that would each explain an impossible entry.
pub fn find(entry: Entry) -> List<Slip> {
  claim every slip in result { slip.mended.is_possible() }

  candidates = wrong_stars(entry) + wrong_kinds(entry) + padded_zeros(entry) + misprints(entry)
  candidates.filter(slip => slip.mended.is_possible())
}

fn wrong_stars(entry: Entry) -> List<Slip> {
  printed = entry.stars else return []
  List.filled_by(printed.legend.size + 1, rank => {
    stars = Stars { legend: printed.legend, rank }
    description = if stars.mark() is some(mark) {
      "the stars should be {mark}"
    } else {
      "there should be no stars"
    }

    Slip { description, mended: Entry { ..entry, stars } }
  })
}

fn wrong_kinds(entry: Entry) -> List<Slip> {
  var slips = List<Slip>()
  for first, a in entry.figures {
    for second, b in entry.figures {
      if Int(first) >= Int(second) { continue }
      slips.push(Slip {
        description: "the {first.quantity.label} and the {second.quantity.label} are swapped",
        mended: with_figure(with_figure(entry, first, b), second, a),
      })
    }
  }

  // Some papers put standard errors in parentheses and some put ratios, so one passes for the
  // other.
  for (printed, meant) in mistaken_kinds {
    if entry.figures.has(meant) { continue }
    var mended = entry
    figure = mended.figures.swap_remove(printed) else continue
    slips.push(Slip {
      description: "the {printed.quantity.label} {figure.text} is really the {meant.quantity.label}",
      mended: with_figure(mended, meant, figure),
    })
  }

  slips
}

const mistaken_kinds: [(FigureKind, FigureKind)] = [
  (:error, :ratio),
  (:error, :absolute_ratio),
  (:ratio, :error),
  (:absolute_ratio, :error),
]

// A spreadsheet that shows 0.45 as 0.450 claims a precision that the number never had.
fn padded_zeros(entry: Entry) -> List<Slip> {
  var mended = entry, changes = List<Text>()
  for _, edit figure in mended.figures { figure = figure.without_padding() }
  if not mended.is_possible() { return [] }

  // Put back the zeros that do no harm.
  for kind, printed in entry.figures {
    restored = with_figure(mended, kind, printed)
    if restored.is_possible() {
      mended = restored
    } else {
      changes.push("the {kind.quantity.label} {mended.figures[kind].text}")
    }
  }

  [Slip { description: "trailing zeros were added to {listed(changes, "and")}", mended }]
}

fn misprints(entry: Entry) -> List<Slip> {
  var slips = List<Slip>()
  for kind, figure in entry.figures {
    for (cause, readings) in [
      ("a wrong sign", with_sign_changed(figure)),
      ("a misplaced decimal point", with_point_moved(figure)),
      ("transposed digits", with_digits_transposed(figure)),
    ] {
      for reading in readings {
        slips.push(Slip {
          description: "the {kind.quantity.label} should be {reading.text} ({cause})",
          mended: with_figure(entry, kind, reading),
        })
      }
    }
  }

  slips
}

fn with_sign_changed(figure: Figure) -> List<Figure> {
  [Figure.of(figure.units.neg(), figure.exponent)]
}

// In a column of three decimals, 0.450 may be a slip for 0.045, so the zeros that move past the
// last printed place are dropped.
fn with_point_moved(figure: Figure) -> List<Figure> {
  if figure.units.is_zero() { return [] }
  [-3, -2, -1, 1, 2, 3].map(
    places => Figure.of(figure.units, figure.exponent + places).without_zeros_past(figure.exponent)
  )
}

// Nobody copies out a longer figure by hand, and each pair of digits takes a test of the whole
// entry.
const most_typed_bytes = 30

fn with_digits_transposed(figure: Figure) -> List<Figure> {
  var readings = List<Figure>()
  for at in 1..min(figure.text.size, most_typed_bytes) {
    var bytes = copy figure.text.bytes
    if not (bytes[at - 1].is_digit() and bytes[at].is_digit()) { continue }
    bytes.swap(at - 1, at)
    if Figure.parse(bytes.utf8() else panic("only digits moved")) is some(reading) {
      readings.push(reading)
    }
  }

  readings
}

fn with_figure(take entry: Entry, kind: FigureKind, figure: Figure) -> Entry {
  entry.figures[kind] = figure
  entry
}
