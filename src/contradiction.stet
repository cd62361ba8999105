// Finds which of an impossible entry's figures contradict one another.
import ./entry { Entry }
import ./facts { Fact, is_result }
import ./fraction { Rational }
import ./linear { Point }
import ./parts { Part, Statement, restrict, statements }
import ./range { Range, covers }

// The premises confine the disputed statement's quantity to the `implied` ranges, which miss the
// one that it states. Without any one of the premises, they wouldn't. If their stars and
// confidence cutoff together say whether the limits include zero, that's the `link`.
pub type Contradiction {
  pub readonly premises: List<Statement>,
  pub readonly link: Fact?,
  pub readonly disputed: Statement,
  pub readonly implied: List<Range>,
}
  // The implied ranges follow from what's named, and leave out no value that it allows.
  claim every point: Point {
    if grants(@premises, @link, point) { @disputed.fact.quantity.is_within(@implied, point) }
  }

  // There's a range to show, and it has no number in common with the disputed one.
  claim @implied.size > 0
  claim every x: Rational { not (covers(@implied, x) and @disputed.fact.range.has(x)) }

  // No author could honestly have printed the named figures, even for a fixed coefficient.
  claim every point: Point {
    not (grants(@premises, @link, point) and @disputed.fact.holds_at(point))
  }

pub spec fn grants(premises: [Statement], link: Fact?, point: Point) -> Bool {
  is_result(point)
    and (if link is some(fact) { fact.holds_at(point) } else { true })
    and every premise in premises { premise.fact.holds_at(point) }
}

// Whether all that it names is in the entry.
pub spec fn Contradiction.is_about(self, entry: Entry) -> Bool {
  @disputed.is_made_by(entry)
    and all_made_by(@premises, entry)
    and (@link is none or (has_both_cutoffs(@premises) and @link == entry.link()))
}

spec fn all_made_by(named: [Statement], entry: Entry) -> Bool {
  every statement in named { statement.is_made_by(entry) }
}

// Sets aside as few statements as will make the entry possible, and returns a contradiction for
// each. So one wrong figure gives one contradiction, however many others it disagrees with.
pub fn find(entry: Entry) -> List<Contradiction> {
  claim every found in result { found.is_about(entry) }

  all = statements(entry)

  // The later statements are worked out from the earlier ones, so they're set aside first.
  doubted =
    smallest_subset(all.reversed(), subset => restrict(entry, except(all, subset)).is_possible())
  trusted = except(all, doubted)
  var found = List<Contradiction>()
  for statement in reverse doubted {
    premises =
      smallest_subset(trusted, subset => not restrict(entry, subset + [statement]).is_possible())
    found.push(show(entry, premises + [statement]))
  }

  found
}

// Returns each part that could be the only one that's wrong.
pub fn suspects(entry: Entry) -> List<Part> {
  all = statements(entry)
  all.filter(one => restrict(entry, except(all, [one])).is_possible()).map(one => one.which)
}

// Disputes the last of these statements whose range the others miss. Stars and the confidence
// cutoff may say more together than their ranges do, but a figure says no more, so there's always
// one. Figures that only fit a fixed coefficient leave a ratio no range, so that isn't disputed.
fn show(entry: Entry, conflict: [Statement]) -> Contradiction {
  proved require all_made_by(conflict, entry)
  claim result.is_about(entry)

  for disputed in conflict.reversed() {
    premises = except(conflict, [disputed])
    link = if has_both_cutoffs(premises) { entry.link() } else { none }
    known = facts_of(premises, link)
    if disputed.fact.spares_fixed and facts.find_fixed_values(known) is not none { continue }
    implied = facts.narrow(known, disputed.fact.quantity)
    if implied.is_empty() or not misses(implied, disputed.fact.range) { continue }
    return Contradiction { premises, link, disputed, implied }
  }

  panic("a conflict includes a figure")
}

fn has_both_cutoffs(premises: [Statement]) -> Bool {
  premises.any(one => one.which == :stars) and premises.any(one => one.which == :confidence)
}

fn facts_of(premises: [Statement], link: Fact?) -> List<Fact> {
  claim every point: Point {
    if grants(premises, link, point) { facts.all_fit(result, point) }
  }

  var known = premises.map(premise => premise.fact)
  if link is some(fact) { known.push(fact) }
  known
}

pub fn misses(ranges: [Range], stated: Range) -> Bool {
  claim if result {
    every x: Rational { not (covers(ranges, x) and stated.has(x)) }
  }

  not ranges.any(range => range.meets(stated))
}

fn except(all: [Statement], removed: [Statement]) -> List<Statement> {
  all.filter(statement => not removed.any(other => other.which == statement.which))
}

// An entry has at most eight statements, so every subset can be tried. Earlier ones win a tie.
fn smallest_subset(all: [Statement], is_enough: fn([Statement]) -> Bool) -> List<Statement> {
  claim every statement in result { all.has(statement) }

  masks = List.filled_by(1 << all.size, mask => mask).sorted_by(mask => u64(mask).count_ones())
  for mask in masks {
    var subset = List<Statement>()
    for at, statement in all {
      if (mask >> at) & 1 == 1 { subset.push(statement) }
    }

    if is_enough(subset) { return subset }
  }

  panic("all of the statements are enough")
}
