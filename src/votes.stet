// Works out the odds of one gate from those of its causes, which have to be independent.
import ./chance { Chance, certain }
import ./real { Real, one, sum_of_products, zero }

// The chances that an event occurs and that it doesn't. To get either by subtracting the other from
// 1 would lose its digits if it's tiny.
pub data Odds { yes: Real, no: Real }

pub fn Odds.of(chance: Chance) -> Odds {
  Odds { yes: Real.of_chance(chance), no: Real.of_chance(certain - chance) }
}

// A cause's sway is the chance that it decides the gate, because the others are just one short. So
// it's also how much the gate's chance moves with that cause's.
pub data Vote { odds: Odds, sways: List<Real> }

// A gate occurs once `needed` of its causes do, and can't once more than `spare` of them don't.
data Quorum { needed: Int, spare: Int }

// The chances that `fewest`, `fewest + 1` and so on occur, out of `size` of a gate's causes. Counts
// that would settle the gate are left out, so "any of" and "all of" only ever have one.
data Tally { size: Int = 0, fewest: Int = 0, chances: List<Real> = [] }

// The causes are tallied in pairs, then in fours and so on. As in a heap, bundle n is made of
// bundles 2n and 2n + 1, so the single causes come last, and bundle 1 has them all.
pub fn Vote.of(causes: [Odds], needed: Size) -> Vote {
  require 1 <= needed <= causes.size

  (size, quorum) = (causes.size, Quorum { needed, spare: causes.size - needed })
  var bundles = List.filled(2 * size, Bundle {})
  for at, cause in causes { bundles[size + at] = Bundle.of_one(cause, quorum) }
  for at in reverse 1..size {
    bundles[at] = Bundle.of_two(bundles[2 * at], bundles[2 * at + 1], quorum)
  }

  bundles[1].outside.chances = [one]
  for at in 2..bundles.size {
    bundles[at].outside = bundles[at / 2].outside.join(bundles[at ^ 1].inside, quorum)
  }

  // The only count of all the other causes that leaves the gate unsettled is one short.
  Vote { odds: bundles[1].settles, sways: bundles[size..].map(bundle => bundle.outside.chances[0]) }
}

// Some of a gate's causes. `settles` has the chances that they alone make it occur, or rule it out.
data Bundle {
  settles: Odds = Odds { yes: zero, no: zero },
  inside: Tally = Tally {},
  outside: Tally = Tally {},
}

fn Bundle.of_one(cause: Odds, quorum: Quorum) -> Bundle {
  var bundle = Bundle { inside: Tally { size: 1, fewest: Int(quorum.spare == 0) } }
  if quorum.spare == 0 {
    bundle.settles.no = cause.no
  } else {
    bundle.inside.chances.push(cause.no)
  }

  if quorum.needed == 1 {
    bundle.settles.yes = cause.yes
  } else {
    bundle.inside.chances.push(cause.yes)
  }

  bundle
}

fn Bundle.of_two(first: Bundle, second: Bundle, quorum: Quorum) -> Bundle {
  var unsettled = zero
  for chance in first.inside.chances { unsettled = unsettled.plus(chance) }

  // The gate is settled by the first bundle, or else by the second, or else by the two together.
  var yes = first.settles.yes.plus(unsettled.times(second.settles.yes))
  var no = first.settles.no.plus(unsettled.times(second.settles.no))
  inside = first.inside.join(second.inside, quorum)
  for count in quorum.needed..=first.inside.most() + second.inside.most() {
    yes = yes.plus(first.inside.chance_with(second.inside, count))
  }

  for count in first.inside.fewest + second.inside.fewest..inside.fewest {
    no = no.plus(first.inside.chance_with(second.inside, count))
  }

  Bundle { settles: Odds { yes, no }, inside }
}

fn Tally.most(self) -> Int { @fewest + @chances.size - 1 }

fn Tally.join(self, other: Tally, quorum: Quorum) -> Tally {
  size = @size + other.size
  (fewest, most) = (max(size - quorum.spare, 0), min(size, quorum.needed - 1))
  chances = List.filled_by(most - fewest + 1, more => @chance_with(other, fewest + more))
  Tally { size, fewest, chances }
}

// The chance that the two tallies add up to `count`.
fn Tally.chance_with(self, other: Tally, count: Int) -> Real {
  (low, high) = (max(@fewest, count - other.most()), min(@most(), count - other.fewest))
  ours = @chances[low - @fewest..=high - @fewest]
  theirs = other.chances[count - high - other.fewest..=count - low - other.fewest]
  sum_of_products(ours, theirs)
}
