// Splits a tree into groups whose chances can be worked out separately. Events that are only shared
// inside one branch then add to the work, and don't multiply it.
import graph
import ./repeats { Repeats }
import ./tree { Logic, Tree }

// An event whose odds are worked out from its gate, or else are an input to its group.
pub data Member { event: Size, gate: Logic?, is_shared: Bool }

// Nothing below a group's head is used elsewhere. Its inputs are failures and the heads of earlier
// groups, so they're independent. The members are the inputs that are shared, and then the gates,
// with causes before their effects and the head last.
pub data Group { head: Size, inputs: List<Size> = [], members: List<Member> = [] }

// The top fault's group comes last. A gate's first twin stands for it, as in the drawing, or all
// their causes would count as shared.
pub fn split(tree: Tree, repeats: Repeats) -> List<Group> {
  var gates = Map<Size, Logic>()
  for event, written in tree.events {
    if written.gate is some(gate) and repeats.drawn_event(event) == event {
      causes = gate.causes.map(cause => repeats.drawn_event(cause))
      gates[event] = Logic { needed: gate.needed(), causes }
    }
  }

  var groups = find_heads(gates, tree.top()).map(head => Group { head })

  // Each event is used in just one group, though a head is worked out in another.
  own_group = Map.of_pairs(List.filled_by(groups.size, at => (groups[at].head, at)))
  var used_in = Map<Size, Int>()
  for event in reverse gates.keys() {
    group = own_group.get(event) else used_in[event]
    for cause in gates[event].causes { used_in[cause] = group }
  }

  for event, group in used_in {
    if gates.has(event) and not own_group.has(event) { continue }
    groups[group].inputs.push(event)
    if repeats.is_repeated(event) {
      groups[group].members.push(Member { event, gate: none, is_shared: true })
    }
  }

  for event, gate in gates {
    group = own_group.get(event) else used_in[event]
    is_shared = repeats.is_repeated(event) and not own_group.has(event)
    groups[group].members.push(Member { event, gate, is_shared })
  }

  groups
}

// The gates through which all that's below them has to pass, on its way to the top fault.
fn find_heads(gates: Map<Size, Logic>, top: Size) -> List<Size> {
  causes = graph.Graph.filled_by(top + 1, (edit links, event) => {
    if gates.get(event) is some(gate) {
      for cause in gate.causes { links.add(cause) }
    }
  })

  // All the ways up from an event meet at its dominator. For each gate, `last_meeting` has the
  // latest of those among the events below it.
  dominators = causes.dominators(top)
  var last_meeting = List.filled(top + 1, 0), heads = List<Size>()
  for event, gate in gates {
    for cause in gate.causes {
      meeting = dominators.immediate_dominator(cause) else panic("every cause leads to the top")
      last_meeting[event] = max(last_meeting[event], max(meeting, last_meeting[cause]))
    }

    if last_meeting[event] == event { heads.push(event) }
  }

  heads
}
