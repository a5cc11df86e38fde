// Follows each finding from its failures up to the top fault.
import ./findings { Findings }
import ./repeats { Repeats }
import ./tree { Tree }

// The lines of the drawing that each kind of finding travels along, as pairs of effect and cause.
pub type Routes { singles: Set<(Size, Size)>, pairs: Set<(Size, Size)> }

pub data Marks { has_single: Bool, has_pair: Bool }

// Says which events carry `failed` to the top fault: those that occur, and are either the top fault
// or a cause of an event that carries it. An event that occurs to no effect isn't on the route.
fn route_of(tree: Tree, failed: [Size]) -> List<Bool> {
  claim result.size == tree.events.size
  claim every event in 0..result.size {
    result[event] == (tree.occurs(event, failed) and leads_on(tree, event, result, 0))
  }

  occurring = tree.outcome(failed)
  var route = List.filled(tree.events.size, false)
  route[tree.top()] = occurring[tree.top()]
  for effect in reverse 0..tree.events.size {
    invariant every event in 0..route.size {
      route[event] == (occurring[event] and leads_on(tree, event, route, effect))
    }

    if not route[effect] { continue }
    gate = tree.events[effect].gate else continue
    spec before = route
    for at, cause in gate.causes {
      invariant every event in 0..route.size {
        route[event] == (before[event] or (occurring[event] and gate.causes[..at].has(event)))
      }

      if occurring[cause] { route[cause] = true }
    }
  }

  route
}

// Whether `event` is the top fault, or a cause of an event on the route, from `first` on.
spec fn leads_on(tree: Tree, event: Int, route: [Bool], first: Size) -> Bool {
  event == tree.top() or any effect in first..min(route.size, tree.events.size) {
    route[effect] and tree.events[effect].gate is some(gate) and gate.causes.has(event)
  }
}

// Twins share a drawn branch, so its lines carry the routes of them all.
fn add_lines(edit lines: Set<(Size, Size)>, tree: Tree, repeats: Repeats, failed: [Size]) {
  route = route_of(tree, failed)
  for effect, event in tree.events {
    if not route[effect] { continue }
    gate = event.gate else continue
    for cause in gate.causes {
      if route[cause] { lines.add((repeats.drawn_event(effect), cause)) }
    }
  }
}

pub fn Routes.of(found: Findings, tree: Tree, repeats: Repeats) -> Routes {
  var singles = Set<(Size, Size)>(), pairs = Set<(Size, Size)>()
  for failure in found.singles { add_lines(edit singles, tree, repeats, [failure]) }
  for (first, second) in found.pairs { add_lines(edit pairs, tree, repeats, [first, second]) }
  Routes { singles, pairs }
}

// What travels to a drawn event from any of the given causes.
pub fn Routes.marks(self, effect: Size, causes: [Size]) -> Marks {
  Marks {
    has_single: causes.any(cause => @singles.has((effect, cause))),
    has_pair: causes.any(cause => @pairs.has((effect, cause))),
  }
}
