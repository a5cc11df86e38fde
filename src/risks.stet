// The chances and shares that are shown. Each is rounded once, here, for both the report and the
// sheets.
import ./cases { Solution, solve }
import ./chance { Chance }
import ./findings { Findings }
import ./real { Real }
import ./rounding { Rounded, Share }
import ./tree { Tree }

// `chances` has an item for each event, and the other lists for each failure.
pub type Risks { pub readonly chances: List<Rounded>, shares: List<Share>, unrounded: List<Real> }

// A finding's index among the singles or the pairs.
pub type Finding = single(Size) | pair(Size)

pub fn Risks.of(tree: Tree, given: [Chance]) -> Risks {
  Solution { chances, gains } = solve(tree, given)
  Risks {
    chances: chances.map(chance => Rounded.of(chance)),
    shares: gains.map(gain => Share.of(gain, chances[tree.top()])),
    unrounded: chances[..given.size],
  }
}

// The findings with their chances, likeliest first. Ties stay in the order of their labels.
pub fn Risks.rank_findings(self, found: Findings) -> List<(Finding, Rounded)> {
  var ranked = List<(Finding, Rounded)>()
  for index, failure in found.singles { ranked.push((:single(index), @chances[failure])) }
  for index, (first, second) in found.pairs {
    ranked.push((:pair(index), Rounded.of(@unrounded[first].times(@unrounded[second]))))
  }

  ranked.sort_by(((_, chance)) => (chance.digits == 0, -chance.exponent, -chance.digits))
  ranked
}

// The failures with their shares, largest first. Ties stay in the order of their labels.
pub fn Risks.rank_failures(self) -> List<(Size, Share)> {
  var ranked = List<(Size, Share)>()
  for failure, share in @shares { ranked.push((failure, share)) }
  ranked.sort_by(((_, share)) => -share.hundredths)
  ranked
}
