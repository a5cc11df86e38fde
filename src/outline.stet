// Reads a tree from an indented outline, in which each event's causes are listed below it:
//
//     Tub overflows: all of
//       Inlet valve sticks open: chance 0.002
//       Level switch fails: chance 1%
import graph
import ./chance { Chance }
import ./close_names { Name }
import ./mentions { Mention, Mistake, chance_on_gate, lacks_rule, read_mentions }
import ./names { name_key }
import ./tree { Event, Gate, Tree }

// Something that may be a mistake. The tree is still read as it was written.
pub data Warning { line: Int, message: Text }

// The failures are the tree's first events, and `chances` has an item for each. They're kept out of
// the tree, so that they can't affect the findings or the routes.
pub data Outline {
  tree: Tree,
  chances: List<Chance>?,
  first_lines: List<Int>,  // Where each event is first mentioned.
  warnings: List<Warning>,
}

// An event, whose `line` is the first that gives its gate or its chance, or else the first that
// names it. The gate's causes are indexes of other definitions.
data Definition { line: Int, first_line: Int, event: Event, chance: Chance? = none }

pub fn parse(text: Str) -> Outline {
  definitions = merge_mentions(read_mentions(text))
  if definitions.is_empty() { fail Mistake { line: 1, message: "there's no top fault" } }
  order = causes_first(definitions)
  Outline {
    tree: in_order(definitions, order),
    chances: chances_of(definitions),
    first_lines: order.map(index => definitions[index].first_line),
    warnings: warn_of_close_names(definitions),
  }
}

// Returns the gate that a mention writes out, if any. `event_of` has each mention's event.
fn written_gate(mention: Mention, mentions: [Mention], event_of: [Size]) -> Gate? {
  if mention.rule is none and mention.causes.is_empty() { return none }
  rule = mention.rule else fail lacks_rule(mention)
  if mention.causes.is_empty() {
    fail Mistake { line: mention.line, message: "\"{mention.name}\" has no causes below it" }
  }

  var seen = Set<Size>()
  for cause in mention.causes {
    if not seen.add(event_of[cause]) {
      message = "\"{mentions[cause].name}\" is already a cause of \"{mention.name}\""
      fail Mistake { line: mentions[cause].line, message }
    }
  }

  gate = Gate { rule, causes: mention.causes.map(cause => event_of[cause]) }
  if gate.needed() > gate.causes.size {
    message = "\"{mention.name}\" needs {gate.needed()} causes, but has only {gate.causes.size}"
    fail Mistake { line: mention.line, message }
  }

  gate
}

// Makes one event of all the mentions of a name, in the order of their first mentions.
fn merge_mentions(mentions: [Mention]) -> List<Definition> {
  var definitions = List<Definition>(), by_name = Map<Text, Size>(), event_of = List<Size>()
  for mention in mentions {
    event = by_name.get_or_insert(name_key(mention.name), definitions.size)
    if event == definitions.size {
      line = mention.line
      definitions.push(Definition { line, first_line: line, event: Event { name: mention.name } })
    }

    event_of.push(event)
  }

  for index, mention in mentions {
    gate = written_gate(mention, mentions, event_of) else continue
    edit known = definitions[event_of[index]]
    if known.event.gate is some(earlier) {
      if earlier.logic() == gate.logic() { continue }
      message = "\"{mention.name}\" has another rule or other causes on line {known.line}"
      fail Mistake { line: mention.line, message }
    }

    known.line = mention.line
    known.event.gate = gate
  }

  for index, mention in mentions { note_chance(edit definitions[event_of[index]], mention) }

  definitions
}

fn note_chance(edit known: Definition, mention: Mention) {
  given = mention.chance else return
  if known.event.gate is not none { fail chance_on_gate(mention.name, mention.line) }
  if known.chance is none {
    known.line = mention.line
    known.chance = given
  } else if known.chance != given {
    message =
      "\"{mention.name}\" has another chance on line {known.line}. Make them equal, or remove one"
    fail Mistake { line: mention.line, message }
  }
}

// Either every failure has a chance, or none does.
fn chances_of(definitions: [Definition]) -> List<Chance>? {
  chances = definitions.filter_map(definition => definition.chance)
  if chances.is_empty() { return none }
  for definition in definitions {
    if definition.event.gate is none and definition.chance is none {
      message = "\"{definition.event.name}\" has no chance, though other failures do. "
        + "Add one after it, such as \": chance 0.002\""
      fail Mistake { line: definition.first_line, message }
    }
  }

  chances
}

// A slip in a name makes two events of one, which can hide a single failure.
fn warn_of_close_names(definitions: [Definition]) -> List<Warning> {
  names = definitions.map(definition => Name.of(name_key(definition.event.name)))
  var warnings = List<Warning>()
  for index, earliest in close_names.find(names) {
    (later, earlier) = (definitions[index], definitions[earliest else continue])
    other = "\"{earlier.event.name}\" on line {earlier.first_line}"
    message = "\"{later.event.name}\" is close to {other}, but is another event"
    warnings.push(Warning { line: later.first_line, message })
  }

  warnings
}

// Orders the definitions so that the failures come first, as they were written, and each gate comes
// after its causes. The first definition is the top fault, and all the others have to lead to it.
fn causes_first(definitions: [Definition]) -> List<Size> {
  causes = graph.Graph.of(definitions, (edit links, definition) => {
    if definition.event.gate is some(gate) {
      for cause in gate.causes { links.add(cause) }
    }
  })

  order = causes.reverse_toposort() catch cycle {
    first = definitions[cycle.nodes[0]]
    names = cycle.nodes.map(node => definitions[node].event.name).join(" <- ")
    message = "an event can't be its own cause: {names} <- {first.event.name}"
    fail Mistake { line: first.line, message }
  }

  // allow(slow-guard): the guard loops over the starts, and there is only one.
  if causes.reached([0]).find(false) is some(unused) {
    message = "\"{definitions[unused].event.name}\" doesn't lead to the top fault"
    fail Mistake { line: definitions[unused].line, message }
  }

  var sorted = List<Size>()
  for index, definition in definitions {
    if definition.event.gate is none { sorted.push(index) }
  }

  for node in order {
    if definitions[node].event.gate is not none { sorted.push(node) }
  }

  sorted
}

fn in_order(definitions: [Definition], order: [Size]) -> Tree {
  var position = List<Size>.filled(order.size, 0)
  for at, index in order { position[index] = at }

  var events = order.map(index => definitions[index].event)
  for edit event in events {
    if edit event.gate is some(gate) { gate.causes = gate.causes.map(cause => position[cause]) }
  }

  Tree { events }
}
