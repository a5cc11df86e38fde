// The chances and shares that are shown. Each is rounded once, here, for both the report and the
// sheets.
import ./cases { Solution, solve }
import ./chance { Chance }
import ./findings { Finding, Findings }
import ./parts { Folded }
import ./real { Real }
import ./rounding { Rounded, Share }
import ./tree { Tree }

// `chances` has an item for each event that's shown, and the other lists for each failure.
pub type Risks { pub readonly chances: List<Rounded>, shares: List<Share>, unrounded: List<Real> }

// Everything is worked out on the whole tree, so a part has its branch's chance, and changes no
// other number.
pub fn Risks.of(whole: Tree, given: [Chance], shown: Folded) -> Risks {
  Solution { chances, gains } = solve(whole, given)
  failures = shown.sources[..shown.tree.failure_count()]
  Risks {
    chances: shown.sources.map(event => Rounded.of(chances[event])),
    shares: failures.map(failure => Share.of(gains[failure], chances[whole.top()])),
    unrounded: failures.map(failure => chances[failure]),
  }
}

// The findings with their chances, likeliest first. Ties stay in the order of their labels.
pub fn Risks.rank_findings(self, found: Findings) -> List<(Finding, Rounded)> {
  claim result.size == found.singles.size + found.pairs.size

  // No finding is left out, and a single shows the same chance as its failure's box.
  claim every index, failure in found.singles {
    @chances.get(failure) is some(chance) and result.has((found.single(index), chance))
  }

  claim every index, pair in found.pairs {
    result.has((found.pair(index), @chance_of_both(pair.0, pair.1)))
  }

  claim every later in 0..result.size {
    every earlier in 0..later { goes_before(result[earlier], result[later]) }
  }

  var ranked = List<(Finding, Rounded)>()
  for index, failure in found.singles { ranked.push((found.single(index), @chances[failure])) }
  for index, (first, second) in found.pairs {
    invariant every at, (finding, _) in ranked {
      if finding.is_single() {
        finding.index == at and at < found.singles.size
      } else {
        finding.index == at - found.singles.size
      }
    }

    ranked.push((found.pair(index), @chance_of_both(first, second)))
  }

  ranked.sort_by(((_, chance)) => (chance.digits == 0, -chance.exponent, -chance.digits))
  ranked
}

fn Risks.chance_of_both(self, first: Size, second: Size) -> Rounded {
  Rounded.of(@unrounded[first].times(@unrounded[second]))
}

// The failures with their shares, largest first. Ties stay in the order of their labels.
pub fn Risks.rank_failures(self) -> List<(Size, Share)> {
  claim result.size == @shares.size
  claim every failure, share in @shares { result.has((failure, share)) }
  claim every later in 0..result.size {
    every earlier in 0..later {
      (a, b) = (result[earlier], result[later])
      if a.1 == b.1 { a.0 < b.0 } else { a.1.hundredths > b.1.hundredths }
    }
  }

  var ranked = List<(Size, Share)>()
  for failure, share in @shares { ranked.push((failure, share)) }
  ranked.sort_by(((_, share)) => -share.hundredths)
  ranked
}

// The rest of this file defines the terms that the claims use.

spec fn goes_before(a: (Finding, Rounded), b: (Finding, Rounded)) -> Bool {
  is_likelier(a.1, b.1) or (not is_likelier(b.1, a.1) and has_earlier_label(a.0, b.0))
}

spec fn is_likelier(a: Rounded, b: Rounded) -> Bool {
  a.digits != 0 and (b.digits == 0 or (a.exponent, a.digits) > (b.exponent, b.digits))
}

spec fn has_earlier_label(a: Finding, b: Finding) -> Bool {
  if a.is_single() == b.is_single() { a.index < b.index } else { a.is_single() }
}
