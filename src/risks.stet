// The chances and shares that are shown. Each is rounded once, here, for both the report and the
// sheets.
import ./cases { Solution, solve }
import ./chance { Chance }
import ./rounding { Rounded, Share }
import ./tree { Tree }

// `chances` has an item for each event, and `shares` for each failure.
pub type Risks { pub readonly chances: List<Rounded>, shares: List<Share> }

pub fn Risks.of(tree: Tree, given: [Chance]) -> Risks {
  Solution { chances, gains } = solve(tree, given)
  Risks {
    chances: chances.map(chance => Rounded.of(chance)),
    shares: gains.map(gain => Share.of(gain, chances[tree.top()])),
  }
}
