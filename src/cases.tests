import ./outline

fn solved(text: Str, steps: Int) -> Solution {
  tree = outline.parse(text).tree
  solve(tree, List<Chance>.filled(tree.failure_count(), chance.certain / 2), steps)
}

// Any two neighbors are enough, and every failure is shared.
fn ring(name: Str, size: Int) -> Text {
  gates = List.filled_by(size, at => {
    "  {name}g{at}: all of\n   {name}f{at}\n   {name}f{(at + 1) % size}\n"
  })

  " {name}: any of\n{gates.join("")}"
}

test "a tree that needs too many steps is refused" {
  _ = solved("T: any of\n{ring("r", 8)}", 1_000_000)
  expect solved("T: any of\n{ring("r", 16)}", 1_000_000) fails TooTangled {}
}

test "events that are shared in separate branches don't multiply the work" {
  _ = solved("T: any of\n{List.filled_by(50, at => ring("r{at}", 4)).join("")}", 1_000_000)
}

test "shared gates over a few failures don't multiply the work" {
  gates = List.filled_by(100, at => "g{at}: 2 of\n g{at + 1}\n g{at + 2}\n g{at + 3}\n")
  _ = solved(gates.join(""), 100_000)
}
