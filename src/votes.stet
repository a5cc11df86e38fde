// Works out the odds of one gate from those of its causes, which have to be independent.
import ./chance { Chance, certain }
import ./real { Real, one, zero }

// The chances that an event occurs and that it doesn't. To get either by subtracting the other from
// 1 would lose its digits if it's tiny.
pub data Odds { yes: Real, no: Real }

pub fn Odds.of(chance: Chance) -> Odds {
  Odds { yes: Real.of_chance(chance), no: Real.of_chance(certain - chance) }
}

// A cause's sway is the chance that it decides the gate, because the others are just one short. So
// it's also how much the gate's chance moves with that cause's.
pub data Vote { odds: Odds, sways: List<Real> }

pub fn Vote.of(causes: [Odds], needed: Size) -> Vote {
  require 1 <= needed <= causes.size

  spare = causes.size - needed
  from_first = tallies(needed, spare, at => causes[at])
  from_last = tallies(needed, spare, at => causes[causes.size - 1 - at])

  var yes = zero, no = zero, sways = List.filled(causes.size, zero)
  for hits in 0..needed {
    for misses in 0..=spare {
      (next, cell) = (hits + misses, hits * (spare + 1) + misses)
      so_far = from_first[cell]
      if hits == needed - 1 { yes = yes.plus(so_far.times(causes[next].yes)) }
      if misses == spare { no = no.plus(so_far.times(causes[next].no)) }

      // The opposite cell has the hits and misses that the later causes have to make up.
      sways[next] = sways[next].plus(so_far.times(from_last[from_last.size - 1 - cell]))
    }
  }

  Vote { odds: Odds { yes, no }, sways }
}

// As the causes are counted one by one, a gate is unsettled while it has fewer than `needed` hits
// and at most `spare` misses. Returns the chance of each such tally, in rows by the number of hits.
fn tallies(needed: Size, spare: Size, cause: fn(Int) -> Odds) -> List<Real> {
  width = spare + 1
  var chances = List.filled(needed * width, zero)
  chances[0] = one
  for hits in 0..needed {
    for misses in 0..width {
      (next, cell) = (cause(hits + misses), hits * width + misses)
      so_far = chances[cell]
      if hits + 1 < needed { chances[cell + width] = so_far.times(next.yes) }
      if misses < spare {
        chances[cell + 1] = chances[cell + 1].plus(so_far.times(next.no))
      }
    }
  }

  chances
}
