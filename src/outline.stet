// Reads a tree from an indented outline, in which each event's causes are listed below it:
//
//     Tub overflows: all of
//       Inlet valve sticks open: chance 0.002
//       Level switch fails: chance 1%
import graph
import unicode
import ./chance { Chance, decimal_places }
import ./close_names { Name }
import ./names { as_seen, is_accent, is_invisible, name_key, without_invisible }
import ./tree { Event, Gate, Rule, Tree }

pub data Mistake { line: Int, message: Text }

// Something that may be a mistake. The tree is still read as it was written.
pub data Warning { line: Int, message: Text }

// The failures are the tree's first events, and `chances` has an item for each. They're kept out of
// the tree, so that they can't affect the findings or the routes.
pub data Outline {
  tree: Tree,
  chances: List<Chance>?,
  first_lines: List<Int>,  // Where each event is first mentioned.
  warnings: List<Warning>,
}

// One line of the outline. Its causes are indexes of other mentions.
data Mention { line: Int, name: Text, rule: Rule?, chance: Chance?, causes: List<Size> = [] }

// An event, whose `line` is the first that gives its gate or its chance, or else the first that
// names it. The gate's causes are indexes of other definitions.
data Definition { line: Int, first_line: Int, event: Event, chance: Chance? = none }

pub fn parse(text: Str) -> Outline {
  definitions = merge_mentions(read_mentions(text))
  if definitions.is_empty() { fail Mistake { line: 1, message: "there's no top fault" } }
  order = causes_first(definitions)
  Outline {
    tree: in_order(definitions, order),
    chances: chances_of(definitions),
    first_lines: order.map(index => definitions[index].first_line),
    warnings: warn_of_close_names(definitions),
  }
}

// Reads a rule such as "any of" or "2 of". Any other text is part of a name.
fn parse_rule(text: Str, line: Int) -> Rule? {
  lower = as_seen(text).lower_ascii()
  amount = try lower.strip_suffix(" of")
  if amount == "any" { return :any_of }
  if amount == "all" { return :all_of }
  digits = amount.trim_prefix("at least ")
  if not digits.bytes.all(byte => byte.is_digit()) { return none }
  count = digits.parse_digits(10) else fail Mistake { line, message: "{digits} is too many" }
  if count == 0 {
    fail Mistake { line, message: "an event needs at least 1 of its causes" }
  }

  :at_least(Size.of(count) else fail Mistake { line, message: "{digits} is too many" })
}

// Reads an ending such as "chance 0.002". Text that begins with another word is part of a name.
fn parse_chance(text: Str, line: Int) -> Chance? {
  rest = try after_chance(text)
  if rest.strip_prefix(" ") is some(number) and chance.parse(number) is some(value) { return value }

  message = "after \"chance\", write a space and a number from 0 to 1 with at most "
    + "{decimal_places} decimal places, such as 0.002, 2e-3 or 0.2%, and nothing more"
  fail Mistake { line, message }
}

// If the text's first word is "chance", returns the rest in lower case.
fn after_chance(text: Str) -> Text? {
  lower = as_seen(text).lower_ascii()
  rest = try lower.strip_prefix("chance")
  if rest.chars.first() is some(next) and continues_word(next) { return none }
  rest
}

fn continues_word(c: Char) -> Bool { unicode.is_letter(c) or unicode.is_digit(c) or is_accent(c) }

fn parse_mention(text: Str, line: Int) -> Mention {
  tidy = unicode.words(text).join(" ")
  if tidy.chars.any(c => c.is_unsafe_to_print()) {
    fail Mistake { line, message: "a name can't hold a control character" }
  }

  (before, after) = tidy.cut_last(':')
  rule = if after is some(ending) { parse_rule(ending, line) } else { none }
  given = if after is some(ending) { parse_chance(ending, line) } else { none }
  name = if rule is none and given is none { tidy[..] } else { before.trim() }
  if name_key(name).is_empty() { fail Mistake { line, message: "this event has no name" } }
  refuse_leftovers(name, line)

  // "Pump stops: any of: chance 0.1" mustn't become a failure with a rule in its name.
  if given is not none and name.cut_last(':') is (gate, some(ending)) {
    if parse_rule(ending, line) is not none { fail chance_on_gate(gate.trim(), line) }
  }

  refuse_early_chance(before, line)
  Mention { line, name, rule, chance: given }
}

// "No drain: chance 0.1: any of" mustn't become a gate with a chance in its name.
fn refuse_early_chance(before_last_colon: Str, line: Int) {
  (_, some(middle)) = before_last_colon.cut(':') else return
  if middle.split(':').any(piece => after_chance(piece) is not none) {
    message = "\"chance\" can only follow a line's last colon. Move a failure's chance to the end, "
      + "remove it from an event that has causes, or reword the name"
    fail Mistake { line, message }
  }
}

// A remark or a stray colon would make another event of a name, and could hide a single failure.
fn refuse_leftovers(name: Str, line: Int) {
  seen = as_seen(name)
  if seen.words().any(word => begins_remark(word)) {
    message =
      "a # in a name needs a digit straight after it. Put a comment on its own line, after \"# \""
    fail Mistake { line, message }
  }

  if seen.ends_with(":") {
    message = "a name can't end with a colon. Remove it, or add a rule such as \"any of\""
    fail Mistake { line, message }
  }
}

fn begins_remark(word: Str) -> Bool {
  rest = word.strip_prefix("#") else return false
  not (rest.chars.first() is some(next) and unicode.is_digit(next))
}

// "#2 pump jams" is a name. To skip it would hide a failure.
fn is_comment(content: Str) -> Bool { as_seen(content).words().first() == "#" }

fn is_blank(c: Char) -> Bool { c.is_space() or is_invisible(c) }

fn read_mentions(text: Str) -> List<Mention> {
  var mentions = List<Mention>()
  var open = List<(Text, Size)>()  // The latest mention at each level, with its indentation.
  for index, row in text.lines() {
    line = index + 1
    refuse_stray_break(row, line)
    (margin, content) = unicode.split_prefix_where(row, is_blank)
    if content.is_empty() or is_comment(content) { continue }

    indent = without_invisible(margin)
    if open.find_where(level => level.0 == indent) is some(depth) {
      open.truncate(depth)
    } else if not indent.starts_with(open.last()?.0 else "") or (open.is_empty() and indent != "") {
      fail Mistake { line, message: "the indentation matches no line above" }
    }

    if open.last() is some((_, parent)) { mentions[parent].causes.push(mentions.size) }
    open.push((indent, mentions.size))
    mentions.push(parse_mention(content, line))
    if open.size == 1 and mentions[open[0].1].rule is none { fail lacks_rule(mentions[open[0].1]) }
  }

  mentions
}

// Some editors show these as a new line and others don't, so either reading could be wrong.
fn refuse_stray_break(row: Str, line: Int) {
  (written, _) = unicode.split_suffix_where(row, is_blank)
  for c in written.chars {
    if c is '\r' | '\u{b}' | '\u{c}' | '\u{85}' | '\u{2028}' | '\u{2029}' {
      code = Int(c).hex(4).upper_ascii()
      message = "this line has a break (U+{code}) inside it. Use a new line or a space"
      fail Mistake { line, message }
    }
  }
}

fn chance_on_gate(name: Str, line: Int) -> Mistake {
  message = "\"{name}\" has causes, so its chance is worked out. Give chances only to failures"
  Mistake { line, message }
}

fn lacks_rule(mention: Mention) -> Mistake {
  var message =
    "\"{mention.name}\" needs a rule after it, such as \": any of\", \": all of\" or \": 2 of\""
  if mention.chance is not none {
    message.add(", and not a chance. Give a chance only where a failure is listed as a cause")
  }

  Mistake { line: mention.line, message }
}

// Returns the gate that a mention writes out, if any. `event_of` has each mention's event.
fn written_gate(mention: Mention, mentions: [Mention], event_of: [Size]) -> Gate? {
  if mention.rule is none and mention.causes.is_empty() { return none }
  rule = mention.rule else fail lacks_rule(mention)
  if mention.causes.is_empty() {
    fail Mistake { line: mention.line, message: "\"{mention.name}\" has no causes below it" }
  }

  var seen = Set<Size>()
  for cause in mention.causes {
    if not seen.add(event_of[cause]) {
      message = "\"{mentions[cause].name}\" is already a cause of \"{mention.name}\""
      fail Mistake { line: mentions[cause].line, message }
    }
  }

  gate = Gate { rule, causes: mention.causes.map(cause => event_of[cause]) }
  if gate.needed() > gate.causes.size {
    message = "\"{mention.name}\" needs {gate.needed()} causes, but has only {gate.causes.size}"
    fail Mistake { line: mention.line, message }
  }

  gate
}

// Makes one event of all the mentions of a name, in the order of their first mentions.
fn merge_mentions(mentions: [Mention]) -> List<Definition> {
  var definitions = List<Definition>(), by_name = Map<Text, Size>(), event_of = List<Size>()
  for mention in mentions {
    event = by_name.get_or_insert(name_key(mention.name), definitions.size)
    if event == definitions.size {
      line = mention.line
      definitions.push(Definition { line, first_line: line, event: Event { name: mention.name } })
    }

    event_of.push(event)
  }

  for index, mention in mentions {
    gate = written_gate(mention, mentions, event_of) else continue
    edit known = definitions[event_of[index]]
    if known.event.gate is some(earlier) {
      if earlier.logic() == gate.logic() { continue }
      message = "\"{mention.name}\" has another rule or other causes on line {known.line}"
      fail Mistake { line: mention.line, message }
    }

    known.line = mention.line
    known.event.gate = gate
  }

  for index, mention in mentions { note_chance(edit definitions[event_of[index]], mention) }

  definitions
}

fn note_chance(edit known: Definition, mention: Mention) {
  given = mention.chance else return
  if known.event.gate is not none { fail chance_on_gate(mention.name, mention.line) }
  if known.chance is none {
    known.line = mention.line
    known.chance = given
  } else if known.chance != given {
    message =
      "\"{mention.name}\" has another chance on line {known.line}. Make them equal, or remove one"
    fail Mistake { line: mention.line, message }
  }
}

// Either every failure has a chance, or none does.
fn chances_of(definitions: [Definition]) -> List<Chance>? {
  chances = definitions.filter_map(definition => definition.chance)
  if chances.is_empty() { return none }
  for definition in definitions {
    if definition.event.gate is none and definition.chance is none {
      message = "\"{definition.event.name}\" has no chance, though other failures do. "
        + "Add one after it, such as \": chance 0.002\""
      fail Mistake { line: definition.first_line, message }
    }
  }

  chances
}

// A slip in a name makes two events of one, which can hide a single failure.
fn warn_of_close_names(definitions: [Definition]) -> List<Warning> {
  names = definitions.map(definition => Name.of(name_key(definition.event.name)))
  var warnings = List<Warning>()
  for index, earliest in close_names.find(names) {
    (later, earlier) = (definitions[index], definitions[earliest else continue])
    other = "\"{earlier.event.name}\" on line {earlier.first_line}"
    message = "\"{later.event.name}\" is close to {other}, but is another event"
    warnings.push(Warning { line: later.first_line, message })
  }

  warnings
}

// Orders the definitions so that the failures come first, as they were written, and each gate comes
// after its causes. The first definition is the top fault, and all the others have to lead to it.
fn causes_first(definitions: [Definition]) -> List<Size> {
  causes = graph.Graph.of(definitions, (edit links, definition) => {
    if definition.event.gate is some(gate) {
      for cause in gate.causes { links.add(cause) }
    }
  })

  order = causes.reverse_toposort() catch cycle {
    first = definitions[cycle.nodes[0]]
    names = cycle.nodes.map(node => definitions[node].event.name).join(" <- ")
    message = "an event can't be its own cause: {names} <- {first.event.name}"
    fail Mistake { line: first.line, message }
  }

  // allow(slow-guard): the guard loops over the starts, and there is only one.
  if causes.reached([0]).find(false) is some(unused) {
    message = "\"{definitions[unused].event.name}\" doesn't lead to the top fault"
    fail Mistake { line: definitions[unused].line, message }
  }

  var sorted = List<Size>()
  for index, definition in definitions {
    if definition.event.gate is none { sorted.push(index) }
  }

  for node in order {
    if definitions[node].event.gate is not none { sorted.push(node) }
  }

  sorted
}

fn in_order(definitions: [Definition], order: [Size]) -> Tree {
  var position = List<Size>.filled(order.size, 0)
  for at, index in order { position[index] = at }

  var events = order.map(index => definitions[index].event)
  for edit event in events {
    if edit event.gate is some(gate) { gate.causes = gate.causes.map(cause => position[cause]) }
  }

  Tree { events }
}
