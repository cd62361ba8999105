// Finds which of an impossible entry's figures contradict one another.
import ./entry { Entry }
import ./facts
import ./parts { Part, Statement, restrict, statements }
import ./range { Range }

// The premises confine the disputed statement's quantity to the `implied` ranges, which miss the
// one that it states. Without any one of the premises, they wouldn't.
pub type Contradiction {
  pub readonly premises: List<Statement>,
  pub readonly disputed: Statement,
  pub readonly implied: List<Range>,
}
  claim every range in @implied { not range.meets(@disputed.range) }

// Sets aside as few statements as will make the entry possible, and returns a contradiction for
// each. So one wrong figure gives one contradiction, however many others it disagrees with.
pub fn find(entry: Entry) -> List<Contradiction> {
  all = statements(entry)

  // The later statements are worked out from the earlier ones, so they're set aside first.
  doubted =
    smallest_subset(all.reversed(), subset => restrict(entry, except(all, subset)).is_possible())
  trusted = except(all, doubted)
  doubted.reversed().map(statement => {
    premises =
      smallest_subset(trusted, subset => not restrict(entry, subset + [statement]).is_possible())
    show(entry, premises + [statement])
  })
}

// Returns each part that could be the only one that's wrong.
pub fn suspects(entry: Entry) -> List<Part> {
  all = statements(entry)
  all.filter(one => restrict(entry, except(all, [one])).is_possible()).map(one => one.which)
}

// Disputes the last of these statements whose range the others miss. Stars and the confidence
// cutoff may say more together than their ranges do, but a figure says no more, so there's always
// one. Figures that only fit a fixed coefficient leave a ratio no range, so that isn't disputed.
fn show(entry: Entry, conflict: [Statement]) -> Contradiction {
  for disputed in conflict.reversed() {
    premises = except(conflict, [disputed])
    exact = facts.narrow(restrict(entry, premises).facts(), disputed.quantity)
    if exact.is_empty() or exact.any(range => range.meets(disputed.range)) { continue }

    // Use as many decimals as it takes for a reader to see the gap.
    var places = disputed.places
    loop {
      implied = exact.map(range => range.rounded_outward(places))
      if not implied.any(range => range.meets(disputed.range)) {
        return Contradiction { premises, disputed, implied }
      }

      places += 1
    }
  }

  panic("a conflict includes a figure")
}

fn except(all: [Statement], removed: [Statement]) -> List<Statement> {
  all.filter(statement => not removed.any(other => other.which == statement.which))
}

// An entry has at most eight statements, so every subset can be tried. Earlier ones win a tie.
fn smallest_subset(all: [Statement], is_enough: fn([Statement]) -> Bool) -> List<Statement> {
  masks = List.filled_by(1 << all.size, mask => mask).sorted_by(mask => u64(mask).count_ones())
  for mask in masks {
    var subset = List<Statement>()
    for at, statement in all {
      if (mask >> at) & 1 == 1 { subset.push(statement) }
    }

    if is_enough(subset) { return subset }
  }

  panic("all of the statements are enough")
}
