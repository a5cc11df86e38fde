// Detects the branches that a tree repeats. This shapes the drawing, and saves work on the chances.
// The findings come from the tree as it was written.
part proofs/repeats

import ./tree { Logic, Tree, has_an_effect, logic_tells_twins }

// Events with the same gate over the same causes are twins, and the first stands for them all.
pub type Repeats { drawn_as: List<Size>, twins: Map<Size, List<Size>>, use_counts: List<Int> }

pub fn detect(tree: Tree) -> Repeats {
  claim result.belong_to(tree)

  var drawn_as = List<Size>(), twins = Map<Size, List<Size>>(), by_logic = Map<Logic, Size>()
  var use_counts = List.filled(tree.events.size, 0)
  for index, event in tree.events {
    invariant drawn_as.size == index
    invariant every earlier, drawn in drawn_as { drawn == first_twin(tree, earlier) }
    invariant every logic, first in by_logic {
      first < index and tree.events[first].gate is some(gate) and gate.logic() == logic
    }

    invariant every earlier in 0..index {
      if tree.events[earlier].gate is some(gate) { by_logic.get(gate.logic()) == drawn_as[earlier] }
    }

    invariant every used, count in use_counts { counts_uses(count, tree, used, index, 0) }

    gate = event.gate else {
      drawn_as.push(index)
      continue
    }

    prove every other in 0..index {
      if tree.events[other].gate is some(earlier) {
        tree.are_twins(other, index) == (earlier.logic() == gate.logic())
      }
    } by {
      if tree.events[other].gate is some(earlier) { logic_tells_twins(earlier, gate) }
    }

    first = by_logic.get_or_insert(gate.logic(), index)
    prove first == first_twin(tree, index) by {
      if first != index { twins_share_a_first(tree, first, index) }
    }

    drawn_as.push(first)
    if first == index {
      for at, cause in gate.causes {
        invariant every used, count in use_counts { counts_uses(count, tree, used, index, at) }

        use_counts[drawn_as[cause]] += 1
      }
    } else {
      twins.get_or_insert(first, []).push(index)  // Its causes aren't drawn again, so don't count.
    }
  }

  Repeats { drawn_as, twins, use_counts }
}

// The event whose causes are drawn for this one: itself, or its first twin.
pub fn Repeats.drawn_event(self, event: Size) -> Size { @drawn_as[event] }

// The other events that a drawn event stands for.
pub fn Repeats.twins_of(self, event: Size) -> List<Size> { @twins.get(event) else [] }

// Whether the event, or a twin of it, has more than one place in the drawing.
pub fn Repeats.is_repeated(self, event: Size) -> Bool { @use_counts[@drawn_as[event]] > 1 }

// The rest of this file defines the terms that the claims use.

// The event that stands for this one in the drawing. A failure stands for itself.
pub spec fn first_twin(tree: Tree, event: Int) -> Int {
  opaque

  claim result == event or (0 <= result < event and tree.are_twins(result, event))
  claim every earlier in 0..result { not tree.are_twins(earlier, event) }

  range_list(0, event).find_where(other => tree.are_twins(other, event)) else event
}

// Whether the drawing needs a box for `event` or a twin of it, as cause number `at` of `effect`.
pub spec fn is_use(tree: Tree, event: Int, effect: Int, at: Int) -> Bool {
  first_twin(tree, effect) == effect
    and 0 <= at < tree.causes_of(effect).size
    and first_twin(tree, tree.causes_of(effect)[at]) == event
}

// Whether `event` has no twin, and is the cause of just one gate that's drawn.
pub spec fn is_used_once(tree: Tree, event: Int) -> Bool {
  event < tree.top()
    and first_twin(tree, event) == event
    and every p: Size, i: Size, q: Size, j: Size {
      if is_use(tree, event, p, i) and is_use(tree, event, q, j) { p == q and i == j }
    }
}

// Whether `count` is at least 1 if `event` has a use, and at least 2 if it has several. Only the
// uses before cause number `at` of `effect` are counted.
pub spec fn counts_uses(count: Int, tree: Tree, event: Int, effect: Int, at: Int) -> Bool {
  count >= 0 and every p: Size, i: Size {
    if is_use(tree, event, p, i) and (p < effect or (p == effect and i < at)) {
      count >= 1 and every q: Size, j: Size {
        if is_use(tree, event, q, j) and (q < p or (q == p and j < i)) { count >= 2 }
      }
    }
  }
}

// Whether these are the repeats of `tree`: all its twins are found, and no second use is missed.
pub spec fn Repeats.belong_to(self, tree: Tree) -> Bool {
  size = tree.events.size
  @drawn_as.size == size
    and @use_counts.size == size
    and (every event, drawn in @drawn_as { drawn == first_twin(tree, event) })
    and (every event, count in @use_counts { counts_uses(count, tree, event, size, 0) })
}
