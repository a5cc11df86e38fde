// Follows each finding from its failures up to the top fault.
import ./findings { Finding, Findings }
import ./repeats { Repeats, first_twin }
import ./tree { Tree }

// The lines of the drawing that each kind of finding travels along, as pairs of effect and cause.
pub type Routes { singles: Set<(Size, Size)>, pairs: Set<(Size, Size)> }

pub data Marks { has_single: Bool, has_pair: Bool }

// Says which events are on the route of `failed`.
fn route_of(tree: Tree, failed: [Size]) -> List<Bool> {
  claim result.size == tree.events.size
  claim every event in 0..result.size {
    result[event] == (tree.occurs(event, failed) and leads_on(tree, event, result, 0))
  }

  claim every event in 0..result.size { result[event] == is_on_route(tree, failed, event) } by {
    route_is_unique(tree, failed, result, event)
  }

  occurring = tree.outcome(failed)
  var route = List.filled(tree.events.size, false)
  route[tree.top()] = occurring[tree.top()]
  for effect in reverse 0..tree.events.size {
    invariant every event in 0..route.size {
      route[event] == (occurring[event] and leads_on(tree, event, route, effect))
    }

    if not route[effect] { continue }
    gate = tree.events[effect].gate else continue
    spec before = route
    for at, cause in gate.causes {
      invariant every event in 0..route.size {
        route[event] == (before[event] or (occurring[event] and gate.causes[..at].has(event)))
      }

      if occurring[cause] { route[cause] = true }
    }
  }

  route
}

fn add_lines(edit lines: Set<(Size, Size)>, tree: Tree, repeats: Repeats, failed: [Size]) {
  proved require repeats.belong_to(tree)

  claim every drawn: Size, cause: Size {
    lines.has((drawn, cause))
      == ((old lines).has((drawn, cause)) or travels(tree, failed, cause, drawn))
  }

  route = route_of(tree, failed)
  for effect, event in tree.events {
    invariant every drawn: Size, cause: Size {
      lines.has((drawn, cause))
        == ((old lines).has((drawn, cause)) or any earlier in 0..effect {
          passes(tree, failed, cause, earlier) and first_twin(tree, earlier) == drawn
        })
    }

    if not route[effect] { continue }
    gate = event.gate else continue
    spec before = lines
    for at, cause in gate.causes {
      invariant every drawn: Size, other: Size {
        lines.has((drawn, other))
          == (before.has((drawn, other))
            or (drawn == first_twin(tree, effect)
              and gate.causes[..at].has(other)
              and route[other]))
      }

      if route[cause] { lines.add((repeats.drawn_event(effect), cause)) }
    }
  }
}

pub fn Routes.of(found: Findings, tree: Tree, repeats: Repeats) -> Routes {
  proved require repeats.belong_to(tree)

  claim result.follow(found, tree)

  var singles = Set<(Size, Size)>(), pairs = Set<(Size, Size)>()
  for at, failure in found.singles {
    invariant are_lines_of_singles(singles, found.singles[..at], tree)

    add_lines(edit singles, tree, repeats, [failure])
  }

  for at, (first, second) in found.pairs {
    invariant are_lines_of_pairs(pairs, found.pairs[..at], tree)

    add_lines(edit pairs, tree, repeats, [first, second])
  }

  Routes { singles, pairs }
}

pub fn Routes.of_only(finding: Finding, tree: Tree, repeats: Repeats) -> Routes {
  proved require repeats.belong_to(tree)

  claim result.follow_only(finding, tree)

  var singles = Set<(Size, Size)>(), pairs = Set<(Size, Size)>()
  if finding.second is some(second) {
    add_lines(edit pairs, tree, repeats, [finding.first, second])
  } else {
    add_lines(edit singles, tree, repeats, [finding.first])
  }

  Routes { singles, pairs }
}

// What travels to a drawn event from any of the given causes.
pub fn Routes.marks(self, effect: Size, causes: [Size]) -> Marks {
  Marks {
    has_single: causes.any(cause => @singles.has((effect, cause))),
    has_pair: causes.any(cause => @pairs.has((effect, cause))),
  }
}

// The rest of this file defines the terms that the claims use, and proves a lemma about them.

// The events that carry `failed` to the top fault are those that occur, and are either the top
// fault or a cause of an event that carries it. An event that occurs to no effect isn't on the
// route.
pub spec fn is_on_route(tree: Tree, failed: [Size], event: Int) -> Bool {
  decreases tree.events.size - event

  tree.occurs(event, failed)
    and (event == tree.top() or any effect in event + 1..tree.events.size {
      tree.causes_of(effect).has(event) and is_on_route(tree, failed, effect)
    })
}

// Whether `failed` travels along the line from `cause` up to a drawn gate. Twins share a drawn
// branch, so its lines carry the routes of them all.
pub spec fn travels(tree: Tree, failed: [Size], cause: Int, drawn: Int) -> Bool {
  any effect in 0..tree.events.size {
    passes(tree, failed, cause, effect) and first_twin(tree, effect) == drawn
  }
}

pub spec fn passes(tree: Tree, failed: [Size], cause: Int, effect: Int) -> Bool {
  tree.causes_of(effect).has(cause)
    and is_on_route(tree, failed, cause)
    and is_on_route(tree, failed, effect)
}

// Whether these are just the lines that the findings travel along.
pub spec fn Routes.follow(self, found: Findings, tree: Tree) -> Bool {
  are_lines_of_singles(@singles, found.singles, tree)
    and are_lines_of_pairs(@pairs, found.pairs, tree)
}

// Whether these are just the lines that one finding travels along.
pub spec fn Routes.follow_only(self, finding: Finding, tree: Tree) -> Bool {
  every effect: Size, cause: Size {
    @singles.has((effect, cause))
        == (finding.second is none and travels(tree, [finding.first], cause, effect))
      and @pairs.has((effect, cause))
        == (finding.second is some(second)
          and travels(tree, [finding.first, second], cause, effect))
  }
}

pub spec fn are_lines_of_singles(lines: Set<(Size, Size)>, singles: [Size], tree: Tree) -> Bool {
  every effect: Size, cause: Size {
    lines.has((effect, cause)) == any failure in singles { travels(tree, [failure], cause, effect) }
  }
}

pub spec fn are_lines_of_pairs(
  lines: Set<(Size, Size)>,
  pairs: [(Size, Size)],
  tree: Tree,
) -> Bool {
  every effect: Size, cause: Size {
    lines.has((effect, cause))
      == any pair in pairs { travels(tree, [pair.0, pair.1], cause, effect) }
  }
}

// Whether `event` is the top fault, or a cause of an event on the route, from `first` on.
spec fn leads_on(tree: Tree, event: Int, route: [Bool], first: Size) -> Bool {
  event == tree.top() or any effect in first..min(route.size, tree.events.size) {
    route[effect] and tree.events[effect].gate is some(gate) and gate.causes.has(event)
  }
}

proof fn route_is_unique(tree: Tree, failed: [Size], route: [Bool], event: Int) {
  require route.size == tree.events.size, 0 <= event < route.size
  require every each in 0..route.size {
    route[each] == (tree.occurs(each, failed) and leads_on(tree, each, route, 0))
  }

  decreases route.size - event

  claim route[event] == is_on_route(tree, failed, event)

  prove every effect in event + 1..route.size {
    route[effect] == is_on_route(tree, failed, effect)
  } by {
    route_is_unique(tree, failed, route, effect)
  }
}
