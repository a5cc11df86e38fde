// Folds branches into parts, each of which is then one failure.
part proofs/parts

import ./names { name_key }
import ./tree { Event, Gate, Tree }

// The tree that's shown, and for each of its events, that event's index in the whole tree.
pub type Folded { pub readonly tree: Tree, pub readonly sources: List<Size> }

// `cause` is inside `branch`, and is also a cause of `outsider`, which isn't. To fold that branch
// would make two events of one, which can hide a single failure.
pub data SharedCause { branch: Size, cause: Size, outsider: Size }

pub data NotAPart { message: Text }

// Folds the branches that have these names, which match as they do in the outline.
pub fn fold_named(whole: Tree, names: [Text], first_lines: [Int]) -> Folded {
  Folded.of(whole, find_branches(whole, names), first_lines) catch SharedCause(shared) {
    branch = whole.events[shared.branch].name
    cause = whole.events[shared.cause].name
    outsider = whole.events[shared.outsider].name
    message = "\"{branch}\" can't be one part, since \"{cause}\" is inside it, and is also a cause "
      + "of \"{outsider}\". Choose a branch that has all the uses of its causes"
    fail NotAPart { message }
  }
}

fn find_branches(tree: Tree, names: [Text]) -> Set<Size> {
  var branches = Set<Size>(), by_name = Map<Text, Size>()
  if names.is_empty() { return branches }
  for index, event in tree.events { by_name[name_key(event.name)] = index }

  for name in names {
    event = by_name.get(name_key(name))
      else fail NotAPart { message: "this tree has no event \"{name}\"" }
    spelling = tree.events[event].name
    if tree.is_failure(event) {
      fail NotAPart {
        message: "\"{spelling}\" is already a failure. Name an event that has causes",
      }
    }

    if event == tree.top() {
      fail NotAPart { message: "\"{spelling}\" is the top fault. Name a branch below it" }
    }

    branches.add(event)
  }

  branches
}

// `first_lines` has the line of each event's first mention, by which the failures are numbered.
pub fn Folded.of(whole: Tree, parts: Set<Size>, first_lines: [Int]) -> Folded {
  claim if succeeds { result.is_fold_of(whole, parts) }
  claim if succeeds { result.sources[result.tree.top()] == whole.top() }

  // Nobody is misled into taking one cause for two, and parts are only refused for that.
  claim if succeeds { result.splits_no_cause(whole) }
  claim if fails {
    any branch in parts { is_unfit(branch, whole, parts) }
  }

  holders = find_holders(whole, parts)
  sources = list_shown(whole, parts, holders, first_lines)
  folded = Folded { tree: Tree { events: copy_events(whole, parts, sources) }, sources }
  proof holders_keep_apart(folded, holders, whole, parts)
  folded
}

// Says, for each event, which part it's inside, if any. Of nested parts, the outermost counts.
fn find_holders(tree: Tree, parts: Set<Size>) -> List<Size?> {
  claim if succeeds { are_holders(result, tree, parts, 0) }
  claim if fails {
    any branch in parts { is_unfit(branch, tree, parts) }
  }

  var holders = List<Size?>.filled(tree.events.size, none)
  var used_by = List<Size?>.filled(tree.events.size, none)
  for effect in reverse 0..tree.events.size {
    invariant are_holders(holders, tree, parts, effect)
    invariant are_inside(holders, tree, parts, effect)
    invariant are_uses(used_by, holders, tree, parts, effect)
    invariant every later in effect..tree.events.size {
      every cause in tree.causes_of(later) { used_by[cause] is not none }
    }

    gate = tree.events[effect].gate else continue
    holder = if holders[effect] is none and parts.has(effect) {
      some(effect)
    } else {
      holders[effect]
    }

    for at, cause in gate.causes {
      invariant are_holders(holders, tree, parts, effect + 1)
      invariant are_inside(holders, tree, parts, effect)
      invariant are_uses(used_by, holders, tree, parts, effect)
      invariant holder == holder_below(effect, holders, parts)
      invariant every done in gate.causes[..at] {
        holders[done] == holder and used_by[done] is not none
      }

      invariant every later in effect + 1..tree.events.size {
        every used in tree.causes_of(later) { used_by[used] is not none }
      }

      if used_by[cause] is some(other) and holders[cause] != holder {
        proof clash_is_unfit(holders, tree, parts, effect, effect, other, cause)
        proof clash_is_unfit(holders, tree, parts, effect, other, effect, cause)
        if holder is some(branch) { fail SharedCause { branch, cause, outsider: other } }
        if holders[cause] is some(branch) { fail SharedCause { branch, cause, outsider: effect } }
      }

      holders[cause] = holder
      used_by[cause] = effect
    }
  }

  holders
}

// The events that are inside no part: first the failures and parts, and then the gates.
fn list_shown(whole: Tree, parts: Set<Size>, holders: [Size?], first_lines: [Int]) -> List<Size> {
  claim result.all_distinct(event => event)
  claim every event: Size {
    result.has(event) == (event < holders.size and holders[event] is none)
  }

  var failures = List<Size>(), gates = List<Size>()
  for event, holder in holders {
    invariant failures.all_distinct(each => each) and gates.all_distinct(each => each)
    invariant every other: Size {
      failures.has(other)
        == (other < event
          and holders[other] is none
          and (whole.is_failure(other) or parts.has(other)))
    }

    invariant every other: Size {
      gates.has(other)
        == (other < event
          and holders[other] is none
          and not (whole.is_failure(other) or parts.has(other)))
    }

    if holder is not none { continue }
    if whole.is_failure(event) or parts.has(event) {
      failures.push(event)
    } else {
      gates.push(event)
    }
  }

  failures.sort_by(event => first_lines[event])
  failures + gates
}

// Copies these events, and leaves out the parts' gates.
fn copy_events(whole: Tree, parts: Set<Size>, sources: [Size]) -> List<Event> {
  proved require every source in sources {
    parts.has(source) or every cause in whole.causes_of(source) { sources.has(cause) }
  }

  claim result.size == sources.size
  claim every at, event in result { is_copy(event, sources[at], sources, whole, parts) }

  var position = List<Size>.filled(whole.events.size, 0)
  for at, source in sources {
    invariant every done in sources[..at] {
      done < position.size and position[done] < sources.size and sources[position[done]] == done
    }

    position[source] = at
  }

  sources.map(source => {
    Event { name, gate } = whole.events[source]
    if gate is some(kept) and not parts.has(source) {
      Event { name, gate: Gate { ..kept, causes: kept.causes.map(cause => position[cause]) } }
    } else {
      Event { name }
    }
  })
}

// The rest of this file defines the terms that the claims use.

// Whether the top fault is shown, no event is shown twice, and each is as it was written.
pub spec fn Folded.is_fold_of(self, whole: Tree, parts: Set<Size>) -> Bool {
  @sources.size == @tree.events.size
    and @sources.has(whole.top())
    and @sources.all_distinct(source => source)
    and every at, event in @tree.events { is_copy(event, @sources[at], @sources, whole, parts) }
}

// A part is a failure, and any other event keeps its rule and its causes. All keep their names.
spec fn is_copy(
  event: Event,
  source: Size,
  sources: [Size],
  whole: Tree,
  parts: Set<Size>,
) -> Bool {
  written = whole.events.get(source) else return false
  event.name == written.name
    and if written.gate is some(gate) and not parts.has(source) {
      event.gate is some(kept)
        and kept.rule == gate.rule
        and kept.causes.size == gate.causes.size
        and every at, cause in kept.causes {
          cause < sources.size and sources[cause] == gate.causes[at]
        }
    } else {
      event.gate is none
    }
}

// Whether nothing in a part is also shown by itself, or is in another part that's shown.
pub spec fn Folded.splits_no_cause(self, whole: Tree) -> Bool {
  every a, first in @sources {
    every b, second in @sources {
      every event: Size {
        if a != b and @tree.is_failure(a) and is_within(event, first, whole) {
          event != second and not (@tree.is_failure(b) and is_within(event, second, whole))
        }
      }
    }
  }
}

// Whether a branch is inside no other part, and shares a cause with an event outside it.
spec fn is_unfit(branch: Size, tree: Tree, parts: Set<Size>) -> Bool {
  (every outer in parts { outer == branch or not is_within(branch, outer, tree) })
    and any insider: Size, outsider: Size, cause: Size {
      is_within(insider, branch, tree)
        and not is_within(outsider, branch, tree)
        and tree.causes_of(insider).has(cause)
        and tree.causes_of(outsider).has(cause)
    }
}

// Whether an event is `branch` itself, or leads to it.
spec fn is_within(event: Size, branch: Size, tree: Tree) -> Bool {
  decreases tree.events.size - event

  event == branch or any effect in event + 1..tree.events.size {
    tree.causes_of(effect).has(event) and is_within(effect, branch, tree)
  }
}
