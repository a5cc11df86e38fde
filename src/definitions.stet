// Makes one event of all the mentions of a name, which have to agree on its gate and its chance.
import ./chance { Chance }
import ./mentions { Mention, Mistake, chance_on_gate, lacks_rule }
import ./names { name_key }
import ./tree { Gate }

// A value, and the first line that gives it.
pub data Written<T> { value: T, line: Int }

// All that the outline says of one event. The gate's causes are indexes of other definitions.
pub data Definition {
  name: Text,
  first_line: Int,
  gate: Written<Gate>? = none,
  chance: Written<Chance>? = none,
}

// Returns the events in the order of their first mentions.
pub fn merge_mentions(mentions: [Mention]) -> List<Definition> {
  var definitions = List<Definition>(), by_name = Map<Text, Size>(), event_of = List<Size>()
  for mention in mentions {
    event = by_name.get_or_insert(name_key(mention.name), definitions.size)
    if event == definitions.size {
      definitions.push(Definition { name: mention.name, first_line: mention.line })
    }

    event_of.push(event)
  }

  for index, mention in mentions {
    gate = written_gate(mention, mentions, event_of) else continue
    definitions[event_of[index]].note_gate(gate, mention)
  }

  // Only now is it known which events are failures.
  for index, mention in mentions {
    given = mention.chance else continue
    definitions[event_of[index]].note_chance(given, mention)
  }

  definitions
}

// Returns the gate that a mention writes out, if any. `event_of` has each mention's event.
fn written_gate(mention: Mention, mentions: [Mention], event_of: [Size]) -> Gate? {
  if mention.rule is none and mention.causes.is_empty() { return none }
  rule = mention.rule else fail lacks_rule(mention)
  if mention.causes.is_empty() {
    fail Mistake { line: mention.line, message: "\"{mention.name}\" has no causes below it" }
  }

  var seen = Set<Size>()
  for cause in mention.causes {
    if not seen.add(event_of[cause]) {
      message = "\"{mentions[cause].name}\" is already a cause of \"{mention.name}\""
      fail Mistake { line: mentions[cause].line, message }
    }
  }

  gate = Gate { rule, causes: mention.causes.map(cause => event_of[cause]) }
  if gate.needed() > gate.causes.size {
    message = "\"{mention.name}\" needs {gate.needed()} causes, but has only {gate.causes.size}"
    fail Mistake { line: mention.line, message }
  }

  gate
}

fn Definition.note_gate(edit self, take gate: Gate, mention: Mention) {
  if @gate is some(earlier) {
    if earlier.value.logic() == gate.logic() { return }
    message = "\"{mention.name}\" has another rule or other causes on line {earlier.line}"
    fail Mistake { line: mention.line, message }
  }

  @gate = Written { value: gate, line: mention.line }
}

fn Definition.note_chance(edit self, given: Chance, mention: Mention) {
  if @gate is not none { fail chance_on_gate(mention.name, mention.line) }
  if @chance is some(earlier) {
    if earlier.value == given { return }
    message =
      "\"{mention.name}\" has another chance on line {earlier.line}. Make them equal, or remove one"
    fail Mistake { line: mention.line, message }
  }

  @chance = Written { value: given, line: mention.line }
}

// The failures' chances, in order. Either every failure has one, or none does.
pub fn chances_of(definitions: [Definition]) -> List<Chance>? {
  chances = definitions.filter_map(definition => definition.chance?.value)
  if chances.is_empty() { return none }
  for definition in definitions {
    if definition.gate is none and definition.chance is none {
      message = "\"{definition.name}\" has no chance, though other failures do. "
        + "Add one after it, such as \": chance 0.002\""
      fail Mistake { line: definition.first_line, message }
    }
  }

  chances
}
