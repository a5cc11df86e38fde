// Detects the branches that a tree repeats. This only shapes the drawing: the findings come from
// the tree as it was written.
import ./tree { Logic, Tree }

// Events with the same gate over the same causes are twins, and the first stands for them all.
pub type Repeats { drawn_as: List<Size>, twins: Map<Size, List<Size>>, use_counts: List<Int> }

pub fn detect(tree: Tree) -> Repeats {
  var drawn_as = List<Size>(), twins = Map<Size, List<Size>>(), by_logic = Map<Logic, Size>()
  var use_counts = List.filled(tree.events.size, 0)
  for index, event in tree.events {
    gate = event.gate else {
      drawn_as.push(index)
      continue
    }

    first = by_logic.get_or_insert(gate.logic(), index)
    drawn_as.push(first)
    if first == index {
      for cause in gate.causes { use_counts[drawn_as[cause]] += 1 }
    } else {
      twins.get_or_insert(first, []).push(index)  // Its causes aren't drawn again, so don't count.
    }
  }

  Repeats { drawn_as, twins, use_counts }
}

// The event whose causes are drawn for this one: itself, or its first twin.
pub fn Repeats.drawn_event(self, event: Size) -> Size { @drawn_as[event] }

// The other events that a drawn event stands for.
pub fn Repeats.twins_of(self, event: Size) -> List<Size> { @twins.get(event) else [] }

// Whether the event, or a twin of it, has more than one place in the drawing.
pub fn Repeats.is_repeated(self, event: Size) -> Bool { @use_counts[@drawn_as[event]] > 1 }
