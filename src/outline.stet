// Reads a tree from an indented outline, in which each event's causes are listed below it:
//
//     Tub overflows: all of
//       Inlet valve sticks open: chance 0.002
//       Level switch fails: chance 1%
import graph
import ./chance { Chance }
import ./definitions { Definition, chances_of, merge_mentions }
import ./mentions { Mistake, read_mentions }
import ./tree { Event, Gate, Tree }
import ./warnings { Warning, warn_of_close_names }

// `chances` has an item for each failure. They're kept out of the tree, so that they can't affect
// the findings or the routes.
pub data Outline {
  tree: Tree,
  chances: List<Chance>?,
  first_lines: List<Int>,  // Where each event is first mentioned.
  warnings: List<Warning>,
}

pub fn parse(text: Str) -> Outline {
  definitions = merge_mentions(read_mentions(text))
  if definitions.is_empty() { fail Mistake { line: 1, message: "there's no top fault" } }
  order = causes_first(definitions)
  Outline {
    tree: in_order(definitions, order),
    chances: chances_of(definitions),
    first_lines: order.map(index => definitions[index].first_line),
    warnings: warn_of_close_names(definitions),
  }
}

// Orders the definitions so that the failures come first, as they were written, and each gate comes
// after its causes. The first definition is the top fault, and all the others have to lead to it.
fn causes_first(definitions: [Definition]) -> List<Size> {
  causes = graph.Graph.of(definitions, (edit links, definition) => {
    if definition.gate is some(gate) {
      for cause in gate.value.causes { links.add(cause) }
    }
  })

  order = causes.reverse_toposort() catch cycle {
    first = definitions[cycle.nodes[0]]
    names = cycle.nodes.map(node => definitions[node].name).join(" <- ")
    message = "an event can't be its own cause: {names} <- {first.name}"
    fail Mistake { line: gate_line(first), message }
  }

  // allow(slow-guard): the guard loops over the starts, and there is only one.
  if causes.reached([0]).find(false) is some(unused) {
    message = "\"{definitions[unused].name}\" doesn't lead to the top fault"
    fail Mistake { line: gate_line(definitions[unused]), message }
  }

  var sorted = List<Size>()
  for index, definition in definitions {
    if definition.gate is none { sorted.push(index) }
  }

  for node in order {
    if definitions[node].gate is not none { sorted.push(node) }
  }

  sorted
}

// Only a gate can be in a cycle. The first event that doesn't lead to the top fault is a gate too,
// since a failure is only ever mentioned below one.
fn gate_line(definition: Definition) -> Int {
  definition.gate?.line else panic("a failure has no gate")
}

fn in_order(definitions: [Definition], order: [Size]) -> Tree {
  var position = List<Size>.filled(order.size, 0)
  for at, index in order { position[index] = at }

  events = order.map(index => {
    Definition { name, gate, .. } = definitions[index]
    Gate { rule, causes } = gate?.value else return Event { name }
    Event { name, gate: Gate { rule, causes: causes.map(cause => position[cause]) } }
  })

  Tree { events }
}
