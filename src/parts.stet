// Folds branches into parts, each of which is then one failure.
import arrays
import ./outline { name_key }
import ./tree { Event, Gate, Tree }

// The tree that's shown, and for each of its events, that event's index in the whole tree.
pub type Folded { pub readonly tree: Tree, pub readonly sources: List<Size> }

// `cause` is inside `branch`, and is also a cause of `outsider`, which isn't. To fold that branch
// would make two events of one, which can hide a single failure.
pub data SharedCause { branch: Size, cause: Size, outsider: Size }

pub data NotAPart { message: Text }

// Folds the branches that have these names, which match as they do in the outline.
pub fn fold_named(whole: Tree, names: [Text], first_lines: [Int]) -> Folded {
  Folded.of(whole, find_branches(whole, names), first_lines) catch SharedCause(shared) {
    [branch, cause, outsider] =
      arrays.map([shared.branch, shared.cause, shared.outsider], event => whole.events[event].name)
    message = "\"{branch}\" can't be one part, since \"{cause}\" is inside it, and is also a cause "
      + "of \"{outsider}\". Choose a branch that has all the uses of its causes"
    fail NotAPart { message }
  }
}

fn find_branches(tree: Tree, names: [Text]) -> Set<Size> {
  var branches = Set<Size>(), by_name = Map<Text, Size>()
  if names.is_empty() { return branches }
  for index, event in tree.events { by_name[name_key(event.name)] = index }

  for name in names {
    event = by_name.get(name_key(name))
      else fail NotAPart { message: "this tree has no event \"{name}\"" }
    spelling = tree.events[event].name
    if tree.is_failure(event) {
      fail NotAPart {
        message: "\"{spelling}\" is already a failure. Name an event that has causes",
      }
    }

    if event == tree.top() {
      fail NotAPart { message: "\"{spelling}\" is the top fault. Name a branch below it" }
    }

    branches.add(event)
  }

  branches
}

// `first_lines` has the line of each event's first mention, by which the failures are numbered.
pub fn Folded.of(whole: Tree, parts: Set<Size>, first_lines: [Int]) -> Folded {
  var failures = List<Size>(), gates = List<Size>()
  for event, holder in find_holders(whole, parts) {
    if holder is not none { continue }
    if whole.is_failure(event) or parts.has(event) {
      failures.push(event)
    } else {
      gates.push(event)
    }
  }

  failures.sort_by(event => first_lines[event])
  sources = failures + gates
  var position = List<Size>.filled(whole.events.size, 0)
  for at, source in sources { position[source] = at }

  events = sources.map(source => {
    Event { name, gate } = whole.events[source]
    if gate is some(kept) and not parts.has(source) {
      Event { name, gate: Gate { ..kept, causes: kept.causes.map(cause => position[cause]) } }
    } else {
      Event { name }
    }
  })

  Folded { tree: Tree { events }, sources }
}

// Says, for each event, which part it's inside, if any. Of nested parts, the outermost counts.
fn find_holders(tree: Tree, parts: Set<Size>) -> List<Size?> {
  var holders = List<Size?>.filled(tree.events.size, none)
  var used_by = List<Size?>.filled(tree.events.size, none)
  for effect in reverse 0..tree.events.size {
    gate = tree.events[effect].gate else continue
    holder = if holders[effect] is none and parts.has(effect) {
      some(effect)
    } else {
      holders[effect]
    }

    for cause in gate.causes {
      if used_by[cause] is some(other) and holders[cause] != holder {
        if holder is some(branch) { fail SharedCause { branch, cause, outsider: other } }
        if holders[cause] is some(branch) { fail SharedCause { branch, cause, outsider: effect } }
      }

      holders[cause] = holder
      used_by[cause] = effect
    }
  }

  holders
}
