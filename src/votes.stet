// Works out the odds of one gate from those of its causes, which have to be independent.
import ./chance { Chance, certain }
import ./real { Real, one, sum_of_products, zero }

// The chances that an event occurs and that it doesn't. To get either by subtracting the other from
// 1 would lose its digits if it's tiny.
pub data Odds { yes: Real, no: Real }

pub fn Odds.of(chance: Chance) -> Odds {
  Odds { yes: Real.of_chance(chance), no: Real.of_chance(certain - chance) }
}

// A cause's sway is the chance that it decides the gate, because the others are just one short. So
// it's also how much the gate's chance moves with that cause's.
pub data Vote { odds: Odds, sways: List<Real> }

// A gate occurs once `needed` of its causes do, and can't once more than `spare` of them don't.
data Quorum { needed: Int, spare: Int }

// The chances that `fewest`, `fewest + 1` and so on occur, out of `size` of a gate's causes. Counts
// that would settle the gate are left out, so "any of" and "all of" only ever have one.
data Tally { size: Int = 0, fewest: Int = 0, chances: List<Real> = [] }

// The causes are tallied in pairs, then in fours and so on. As in a heap, part n is made of parts
// 2n and 2n + 1, so the single causes come last, and part 1 has them all.
pub fn Vote.of(causes: [Odds], needed: Size) -> Vote {
  require 1 <= needed <= causes.size

  (size, quorum) = (causes.size, Quorum { needed, spare: causes.size - needed })
  var parts = List.filled(2 * size, Part {})
  for at, cause in causes { parts[size + at] = Part.of_one(cause, quorum) }
  for at in reverse 1..size {
    parts[at] = Part.of_two(parts[2 * at], parts[2 * at + 1], quorum)
  }

  parts[1].outside.chances = [one]
  for at in 2..parts.size {
    parts[at].outside = parts[at / 2].outside.join(parts[at ^ 1].inside, quorum)
  }

  // The only count of all the other causes that leaves the gate unsettled is one short.
  Vote { odds: parts[1].settles, sways: parts[size..].map(part => part.outside.chances[0]) }
}

// Some of a gate's causes. `settles` has the chances that they alone make it occur, or rule it out.
data Part {
  settles: Odds = Odds { yes: zero, no: zero },
  inside: Tally = Tally {},
  outside: Tally = Tally {},
}

fn Part.of_one(cause: Odds, quorum: Quorum) -> Part {
  var part = Part { inside: Tally { size: 1, fewest: Int(quorum.spare == 0) } }
  if quorum.spare == 0 { part.settles.no = cause.no } else { part.inside.chances.push(cause.no) }
  if quorum.needed == 1 {
    part.settles.yes = cause.yes
  } else {
    part.inside.chances.push(cause.yes)
  }

  part
}

fn Part.of_two(first: Part, second: Part, quorum: Quorum) -> Part {
  var unsettled = zero
  for chance in first.inside.chances { unsettled = unsettled.plus(chance) }

  // The gate is settled by the first part, or else by the second, or else by the two together.
  var yes = first.settles.yes.plus(unsettled.times(second.settles.yes))
  var no = first.settles.no.plus(unsettled.times(second.settles.no))
  inside = first.inside.join(second.inside, quorum)
  for count in quorum.needed..=first.inside.most() + second.inside.most() {
    yes = yes.plus(first.inside.chance_with(second.inside, count))
  }

  for count in first.inside.fewest + second.inside.fewest..inside.fewest {
    no = no.plus(first.inside.chance_with(second.inside, count))
  }

  Part { settles: Odds { yes, no }, inside }
}

fn Tally.most(self) -> Int { @fewest + @chances.size - 1 }

fn Tally.join(self, other: Tally, quorum: Quorum) -> Tally {
  size = @size + other.size
  (fewest, most) = (max(size - quorum.spare, 0), min(size, quorum.needed - 1))
  chances = List.filled_by(most - fewest + 1, more => @chance_with(other, fewest + more))
  Tally { size, fewest, chances }
}

// The chance that the two tallies add up to `count`.
fn Tally.chance_with(self, other: Tally, count: Int) -> Real {
  (low, high) = (max(@fewest, count - other.most()), min(@most(), count - other.fewest))
  ours = @chances[low - @fewest..=high - @fewest]
  theirs = other.chances[count - high - other.fewest..=count - low - other.fewest]
  sum_of_products(ours, theirs)
}
