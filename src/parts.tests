import random
import ./outline { Outline }
import ./samples { Model, Recipe }
import ./typist

// The summary of the tree that's shown with these parts, or else what's shared.
fn with_parts(text: Str, names: [Str]) -> Text {
  Outline { tree, first_lines, .. } = outline.parse(text)
  parts = Set.of(names.map(name => samples.event_named(name, tree)))
  folded = Folded.of(tree, parts, first_lines) catch e {
    shared = "{tree.events[e.cause].name} with {tree.events[e.outsider].name}"
    return "{tree.events[e.branch].name} shares {shared}"
  }

  samples.summary_of(folded.tree)
}

test "a part is a failure at each of its uses, and is numbered by its first mention" {
  expect with_parts("T: all of\n a\n P: any of\n  x\n G: any of\n  b\n  P", ["P"])
    == "a; P; b; G 1 [2, 1]; T 3 [0, 1, 3]"
  expect with_parts("T: all of\n G\nP: any of\n x\nG: any of\n b\n P", ["P"])
    == "P; b; G 1 [1, 0]; T 1 [2]"
}

test "a part inside another goes with it, even if it shares a cause there" {
  text = "T: all of\n P: all of\n  Q: any of\n   x\n   y\n  x\n a"
  expect with_parts(text, ["Q", "P"]) == "P; a; T 2 [0, 1]"
  expect with_parts(text, ["Q"]) == "Q shares x with P"
}

test "a branch can't be a part if a failure or a gate in it is used outside it" {
  text = "T: all of\n P: any of\n  G: all of\n   x\n   y\n  a\n H: any of\n  b\n  "
  expect with_parts(text + "x", ["P"]) == "P shares x with H"
  expect with_parts(text + "G", ["P"]) == "P shares G with H"
  expect with_parts(text + "G", ["P", "G"]) == "P shares G with H"
}

test "two parts can't share a cause, and nor can a part and its twin" {
  text = "T: all of\n P: any of\n  x\n Q: any of\n  x"
  expect with_parts(text, ["P"]) == "P shares x with Q"
  expect with_parts(text, ["P", "Q"]) == "P shares x with Q"
}

// The events that can be reached from `start` without going below any of `stops`.
fn reached(tree: Tree, start: Size, stops: Set<Size>) -> Set<Size> {
  var found = Set.of([start])
  for event in reverse 0..tree.events.size {
    if found.has(event) and not stops.has(event) and tree.events[event].gate is some(gate) {
      found.extend(gate.causes)
    }
  }

  found
}

// Whether something inside a branch also has a way to the top fault around it.
fn is_leaky(tree: Tree, branch: Size) -> Bool {
  reached(tree, branch, Set()).intersection(reached(tree, tree.top(), Set.of([branch]))).size > 1
}

test "any one or two gates are folded, unless an outermost one shares a cause" (
  failures: u8,
  recipes: List<Recipe>,
  seed: u64,
) {
  model = Model.of(failures, recipes)
  Outline { tree, first_lines, .. } = outline.parse(typist.type_out(model, seed).text)
  expect Folded.of(tree, Set(), first_lines).tree == tree

  var rng = random.new(seed)
  for first in model.failures()..tree.top() {
    for second in first..tree.top() {
      parts = Set<Size>.of([first, second])
      shown = reached(tree, tree.top(), parts)
      leaky = parts.filter(branch => shown.has(branch) and is_leaky(tree, branch))
      Folded { tree: small, sources } = Folded.of(tree, parts, first_lines) catch e {
        inside = reached(tree, e.branch, Set())
        expect leaky.has(e.branch) and inside.has(e.cause) and not inside.has(e.outsider)
        expect tree.gate_of(e.outsider).causes.has(e.cause)
        continue
      }

      expect leaky.is_empty() and sources.sorted() == shown.keys().sorted()
      expect small.events.map(event => event.name) == sources.map(at => tree.events[at].name)
      count = sources.count(source => tree.is_failure(source) or parts.has(source))
      expect sources[..count].map(source => first_lines[source]).is_sorted()

      // Whatever fails, each event that's shown occurs just when it does in the whole tree.
      outcome =
        tree.outcome(List<Size>.filled_by(model.failures(), at => at).filter(_ => rng.chance(0.5)))
      failed = List<Size>.filled_by(count, at => at).filter(at => outcome[sources[at]])
      expect small.outcome(failed) == sources.map(source => outcome[source])
    }
  }
}
