// One entry of a regression table, and the verdict on it.
import ./cutoffs { Cutoff, Grade }
import ./facts { Fact, Quantity, is_estimated, is_fixed }
import ./figure { Figure }
import ./fraction { Fraction, Rational }
import ./linear { Point }
import ./range { End, Range }

// The figures that a paper may print for an entry.
pub table FigureKind | quantity: Quantity {
  estimate           | :estimate
  error              | :error
  ratio              | :ratio
  absolute_ratio     | :absolute_ratio
  lower              | :lower
  upper              | :upper
}

// `rank` counts the grades that the entry has earned, so it's 0 for an entry with no mark.
pub data Stars { legend: Frozen<List<Grade>>, rank: Size } where rank <= legend.size

// What's missing says nothing: the stars are none if the table doesn't use them.
pub data Entry {
  figures: Map<FigureKind, Figure>,
  stars: Stars? = none,
  confidence: Cutoff? = none,
}

// Whether these unrounded values could have been printed as this entry. No figure can come from the
// ratio of a fixed coefficient, which would be divided by zero.
pub spec fn Entry.can_come_from(self, point: Point) -> Bool {
  @meets_cutoffs(point)
    and every kind, figure in @figures { figure.can_come_from(kind.quantity.at(point)) }
}

// A fixed coefficient could print this entry, but no positive standard error could.
pub spec fn Entry.fits_only_if_fixed(self) -> Bool {
  (any point: Point { is_fixed(point) and @can_come_from(point) })
    and every point: Point { not (point.error > 0 and @can_come_from(point)) }
}

// A fixed coefficient's limits equal it at any confidence, and it has no ratio to earn a mark with.
pub spec fn Entry.meets_cutoffs(self, point: Point) -> Bool {
  if is_fixed(point) {
    return if @stars is some(stars) { stars.rank == 0 } else { true }
  }

  is_estimated(point)
    and (if @confidence is some(cutoff) { has_margin(point, cutoff) } else { true })
    and (if @stars is some(stars) { @has_stars(point, stars) } else { true })
}

spec fn has_margin(point: Point, cutoff: Cutoff) -> Bool {
  multiplier = Quantity.multiplier.at(point)
  cutoff.low.gap_to(multiplier) >= 0 and cutoff.high.gap_to(multiplier) <= 0
}

// The ratio reaches the cutoffs of its mark and the weaker ones, and passes none of the rest. A tie
// may go either way.
spec fn Entry.has_stars(self, point: Point, stars: Stars) -> Bool {
  (every grade in stars.legend[..stars.rank] { @reaches(point, grade.cutoff) })
    and every grade in stars.legend[stars.rank..] { @stays_within(point, grade.cutoff) }
}

// A ratio that reaches the limits' own cutoff, or a higher one, has limits that leave zero out.
spec fn Entry.reaches(self, point: Point, cutoff: Cutoff) -> Bool {
  leaves_out_zero = point.estimate - point.margin >= 0 or point.estimate + point.margin <= 0
  cutoff.low.gap_to(Quantity.absolute_ratio.at(point)) >= 0
    and (if @confidence is some(own) and cutoff.is_at_least(own) { leaves_out_zero } else { true })
}

spec fn Entry.stays_within(self, point: Point, cutoff: Cutoff) -> Bool {
  includes_zero = point.estimate - point.margin <= 0 <= point.estimate + point.margin
  cutoff.high.gap_to(Quantity.absolute_ratio.at(point)) <= 0
    and (if @confidence is some(own) and own.is_at_least(cutoff) { includes_zero } else { true })
}

pub fn Entry.is_possible(self) -> Bool {
  // An entry is called impossible only when no unrounded values could produce it.
  claim if not result {
    every point: Point { not @can_come_from(point) }
  }

  // An entry passes only when some do.
  claim if result {
    any point: Point { @can_come_from(point) }
  }

  @verdict() != :impossible
}

pub type Verdict = impossible | only_if_fixed | possible

pub fn Entry.verdict(self) -> Verdict {
  claim (result == :impossible) == every point: Point { not @can_come_from(point) }
  claim (result == :only_if_fixed) == @fits_only_if_fixed()

  found = facts.find_values(@facts()) else return :impossible
  if found.error.is_zero() { :only_if_fixed } else { :possible }
}

pub fn Entry.facts(self) -> List<Fact> {
  claim every point: Point { facts.all_fit(result, point) == @can_come_from(point) }

  var known = @figures.map((kind, figure) => figure_fact(kind, figure))
  if @confidence is some(cutoff) { known.push(confidence_fact(cutoff)) }
  if @stars is some(stars) { known.append(@stars_and_link(stars)) }
  known
}

// The verdict and the report's statements both get their facts from these three.
pub fn figure_fact(kind: FigureKind, figure: Figure) -> Fact {
  Fact { quantity: kind.quantity, range: figure.range() }
}

pub fn confidence_fact(cutoff: Cutoff) -> Fact {
  Fact { quantity: :multiplier, range: Range.between(cutoff.low, cutoff.high), spares_fixed: true }
}

pub fn stars_fact(stars: Stars) -> Fact {
  Fact { quantity: :absolute_ratio, range: stars.range(), spares_fixed: stars.rank == 0 }
}

fn Entry.stars_and_link(self, stars: Stars) -> List<Fact> {
  claim every point: Point {
    if is_estimated(point) { facts.all_fit(result, point) == @has_stars(point, stars) }
  }

  claim every point: Point {
    if is_fixed(point) { facts.all_fit(result, point) == (stars.rank == 0) }
  }

  var known: List<Fact> = [stars_fact(stars)]
  if @link_of(stars) is some(fact) { known.push(fact) }
  known
}

// The link is what the stars say about the limits beyond what the two cutoffs' ranges do: that they
// leave zero out, or that they include it. It's none if the stars say neither.
pub fn Entry.link(self) -> Fact? {
  claim if result is some(fact) {
    every point: Point {
      if @meets_cutoffs(point) { fact.holds_at(point) }
    }
  }

  @link_of(try @stars)
}

fn Entry.link_of(self, stars: Stars) -> Fact? {
  own = try @confidence
  one = End { value: Fraction.whole(1) }
  var sizes = Range {}
  if stars.reached().any(grade => grade.cutoff.is_at_least(own)) { sizes.low = one }
  if stars.missed().any(grade => own.is_at_least(grade.cutoff)) { sizes.high = one }
  if sizes.low is none and sizes.high is none { return none }
  Fact { quantity: :size_in_margins, range: sizes, spares_fixed: stars.rank == 0 }
}

pub fn Entry.may_be_fixed(self) -> Bool { facts.find_fixed_values(@facts()) is not none }

// The absolute ratios that can earn these stars. Every cutoff counts, since a coarse t>2 allows
// less than t>1.65 does.
pub fn Stars.range(self) -> Range {
  claim every x: Rational {
    result.has(x)
      == (x.bottom > 0
        and (every grade in @reached() { grade.cutoff.low.gap_to(x) >= 0 })
        and every grade in @missed() { grade.cutoff.high.gap_to(x) <= 0 })
  }

  var ratios = Range {}
  for grade in @reached() {
    ratios = ratios.intersection(Range { low: End { value: grade.cutoff.low } })
  }

  for grade in @missed() {
    ratios = ratios.intersection(Range { high: End { value: grade.cutoff.high } })
  }

  ratios
}

pub fn Stars.mark(self) -> Text? { @legend.get(@rank - 1)?.mark }

fn Stars.reached(self) -> [Grade] { @legend[..@rank] }
fn Stars.missed(self) -> [Grade] { @legend[@rank..] }

pub spec fn Stars.is_marked(self, mark: [u8]) -> Bool {
  if mark.size == 0 { @rank == 0 } else { @rank > 0 and @legend[@rank - 1].mark == mark }
}

// Returns none if the legend has no such mark.
pub fn Stars.marked(legend: Frozen<List<Grade>>, mark: Str) -> Stars? {
  claim if result is some(stars) { stars.legend == legend and stars.is_marked(mark) }

  rank = if mark.is_empty() { 0 } else { try legend.find_where(grade => grade.mark == mark) + 1 }
  Stars { legend, rank }
}
