// A fault tree, and what happens in it when some parts fail.

// How many of its causes an event needs.
pub type Rule = any_of | all_of | at_least(Size)

// Each cause is the index of an event in the tree.
pub data Gate { rule: Rule, causes: List<Size> }

// An event that has no gate is a failure, which is where a fault starts.
pub data Event { name: Text, gate: Gate? = none }

// Each event is stored once, however many gates it feeds. Causes come before their effects, so the
// top fault is last, and every event leads to it. The failures come before all the gates, so a
// failure's index also gives its label, and its place in any list that has an item for each
// failure.
pub data Tree { events: List<Event> }
  where events.size > 0,
    every index, event in events {
      if event.gate is some(gate) {
        every cause in gate.causes { cause < index }
      }
    },
    are_all_used(events),
    are_failures_first(events)

fn are_failures_first(events: [Event]) -> Bool {
  first_gate = events.find_where(event => event.gate is not none) else return true
  events[first_gate..].all(event => event.gate is not none)
}

// Whether each event but the last is a cause of some other.
fn are_all_used(events: [Event]) -> Bool {
  claim result == every event in 0..events.size - 1 { is_used(event, events) }

  var used = Set<Size>()
  for at, event in events {
    invariant every cause: Size { used.has(cause) == is_used(cause, events[..at]) }

    if event.gate is some(gate) { used.extend(gate.causes) }
  }

  for event in 0..events.size - 1 {
    if not used.has(event) { return false }
  }

  true
}

spec fn is_used(cause: Int, events: [Event]) -> Bool {
  any event in events { event.gate is some(gate) and gate.causes.has(cause) }
}

pub fn Gate.needed(self) -> Size {
  match @rule {
    :any_of => 1
    :all_of => @causes.size
    :at_least(count) => count
  }
}

// Two gates with equal logic always occur together, however their rules and causes were written.
pub data Logic { needed: Size, causes: List<Size> }

pub fn Gate.logic(self) -> Logic { Logic { needed: @needed(), causes: @causes.sorted() } }

pub fn Tree.top(self) -> Size { @events.size - 1 }

pub fn Tree.is_failure(self, event: Int) -> Bool {
  0 <= event < @events.size and @events[event].gate is none
}

// The failures are the events from 0 up to this.
pub fn Tree.failure_count(self) -> Size { @events.count(event => event.gate is none) }

// The label of a failure, both in the report and on the sheets.
pub fn failure_label(failure: Size) -> Text { "F{failure + 1}" }

pub fn Tree.gate_of(self, event: Size) -> read Gate {
  @events[event].gate else panic("a failure has no gate")
}

pub spec fn Tree.is_gate(self, event: Int) -> Bool {
  0 <= event < @events.size and @events[event].gate is not none
}

pub spec fn Tree.causes_of(self, event: Int) -> [Size] {
  if 0 <= event < @events.size and @events[event].gate is some(gate) { gate.causes } else { [] }
}

// Whether two events have the same gate over the same causes. Each gate is its own twin.
pub spec fn Tree.are_twins(self, a: Int, b: Int) -> Bool {
  @is_gate(a)
    and @is_gate(b)
    and @events[a].gate is some(first)
    and @events[b].gate is some(second)
    and first.needed() == second.needed()
    and is_permutation(first.causes, second.causes)
}

pub proof fn has_an_effect(tree: Tree, event: Int) {
  require 0 <= event < tree.top()

  claim any effect in event + 1..tree.events.size { tree.causes_of(effect).has(event) }
}

pub proof fn logic_tells_twins(a: Gate, b: Gate) {
  claim (a.logic() == b.logic())
    == (a.needed() == b.needed() and is_permutation(a.causes, b.causes))
}

// What a tree means: whether `event` occurs when just the failures in `failed` have happened.
pub spec fn Tree.occurs(self, event: Int, failed: [Size]) -> Bool {
  decreases (event, 1, 0)

  if not 0 <= event < @events.size { return false }
  gate = @events[event].gate else return failed.has(event)
  count = @count_occurring(gate.causes, event, failed)
  match gate.rule {
    :any_of => count >= 1
    :all_of => count == gate.causes.size
    :at_least(needed) => count >= needed
  }
}

// How many of the causes of `effect` occur.
pub spec fn Tree.count_occurring(self, causes: [Size], effect: Int, failed: [Size]) -> Int {
  decreases (effect, 0, causes.size)

  last = causes.last() else return 0
  rest = causes[..causes.size - 1]
  if last >= effect { return 0 }  // No tree has such a cause. Saying so shows that this ends.
  @count_occurring(rest, effect, failed) + Int(@occurs(last, failed))
}

// Says, for each event, whether it occurs when just the failures in `failed` have happened.
pub fn Tree.outcome(self, failed: [Size]) -> List<Bool> {
  claim result.size == @events.size
  claim every event in 0..@events.size { result[event] == @occurs(event, failed) }

  var occurring = List.filled(@events.size, false)
  for index, event in @events {
    invariant every earlier in 0..index { occurring[earlier] == @occurs(earlier, failed) }

    occurring[index] = if event.gate is some(gate) {
      var count = 0
      for at, cause in gate.causes {
        invariant count == @count_occurring(gate.causes[..at], index, failed) and count <= at

        if occurring[cause] { count += 1 }
      }

      count >= gate.needed()
    } else {
      failed.has(index)
    }
  }

  occurring
}

// To draw one twin for another misleads nobody: whatever fails, both occur or neither does.
pub proof fn twins_occur_together(tree: Tree, a: Int, b: Int, failed: [Size]) {
  require tree.are_twins(a, b)

  claim tree.occurs(a, failed) == tree.occurs(b, failed)

  // Each counts its causes that occur, which doesn't depend on their order.
  counts_plainly(tree, tree.causes_of(a), a, failed)
}

proof fn counts_plainly(tree: Tree, causes: [Size], effect: Int, failed: [Size]) {
  require every cause in causes { cause < effect }

  claim tree.count_occurring(causes, effect, failed)
    == causes.count(cause => tree.occurs(cause, failed))
}
