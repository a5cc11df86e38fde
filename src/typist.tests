// Writes a model's outline in any of the ways that a person might: nested or flat, with a branch at
// one use or several, and with a name spelled anew at each mention.
import random
import unicode
import ./samples { Model }

// Neighbors differ only slightly, and still have to be different events.
const names = [
  "3/4\" O-ring...", "3/4' O-ring...", "Pump won't start", "Pump wont start", "Fusé blows",
  "Fuse blows", "Code: E4", "Code E4", "#2 fan jams", "2 fan jams", "Over flow 水位",
  "Overflow 水位", "Reads -5", "Reads 5", "Isıtıcı kilitli", "Isıtıcı kîlitli",
]

// What autocorrect, a typesetter or another language's keyboard may make of each mark.
const typeset_marks: List<(Text, Text)> = [
  ("'", "‘’‚‛′ʼ‹›＇"),
  ("\"", "“”„\u{201f}\u{2033}«»\u{ff02}"),
  ("-", "\u{2010}\u{2011}\u{2012}–—―−－"),
  ("...", "…"),
]

// A gate is only written again while the outline is shorter than this, as copies multiply.
const max_lines_for_copies = 150

// `first_spellings` has the events in the order of their first mentions, with single spaces.
pub data Typed { text: Text, first_spellings: Map<Int, Text> }

type Typist {
  model: Model,
  rng: random.Rng,
  lines: List<Text> = [],
  first_spellings: Map<Int, Text> = Map(),
  written_out: Set<Int> = Set(),
}

pub fn type_out(model: Model, seed: u64) -> Typed {
  var typist = Typist { model, rng: random.new(seed) }
  typist.write_branch(model.top(), "")

  var gates = List.filled_by(model.top() - model.failures(), at => model.failures() + at)
  typist.rng.shuffle(edit gates)
  for gate in gates {
    if not typist.written_out.has(gate) or typist.wants_copy() { typist.write_branch(gate, "") }
  }

  ending = typist.pick(["\n", "\r\n"])
  text = typist.pick(["", "\u{feff}"]) + typist.lines.join(ending) + typist.pick(["", ending])
  Typed { text, first_spellings: typist.first_spellings }
}

fn Typist.pick(edit self, choices: [Str]) -> Text { choices[@rng.below(choices.size)] }

fn Typist.wants_copy(edit self) -> Bool { @lines.size < max_lines_for_copies and @rng.chance(0.3) }

fn Typist.write_branch(edit self, gate: Int, indent: Str) {
  @written_out.add(gate)
  line = indent + @spell(gate) + @pick([":", ": ", " : "]) + @rule(gate)
  @add_line(line)

  deeper = indent + @pick([" ", "  ", "    ", "\t"])
  var causes = copy @model.causes[gate]
  @rng.shuffle(edit causes)
  for cause in causes {
    is_wanted = if @written_out.has(cause) { @wants_copy() } else { @rng.chance(0.7) }
    if cause >= @model.failures() and is_wanted {
      @write_branch(cause, deeper)
    } else {
      mention = deeper + @spell(cause)
      @add_line(mention)
    }
  }
}

fn Typist.add_line(edit self, line: Str) {
  if @rng.chance(0.2) {
    @lines.push(@pick(["", "   ", "#", "# a note", "\t\t# Code: any of"]))
  }

  @lines.push(line + @pick(["", " "]))
}

fn Typist.rule(edit self, gate: Int) -> Text {
  needed = @model.needed[gate]
  var ways: List<Text> = ["{needed} of", "at least {needed} of"]
  if needed == 1 { ways.push("any of") }
  if needed == @model.causes[gate].size { ways.push("all of") }
  way = ways[@rng.below(ways.size)]
  @pick([way, way.upper_ascii(), way.replace(" ", "  ")])
}

fn in_turkish_capitals(text: Str) -> Text { unicode.upper(text.replace("i", "İ")) }

fn Typist.spell(edit self, event: Int) -> Text {
  var name = "{names[event % names.size]} {event / names.size}"
  name = @pick([name, unicode.upper(name), unicode.lower(name), in_turkish_capitals(name)])
  name = @pick([name, unicode.nfd(name)])
  for (mark, forms) in typeset_marks {
    if @rng.chance(0.5) {
      name = name.replace(mark, @pick(unicode.graphemes(forms).list()))
    }
  }

  name = name.replace("s", @pick(["s", "s", "\u{ad}s"]))
  name = name.replace(" ", @pick([" ", " ", " \u{200b}", " \u{2060} "]))
  _ = @first_spellings.get_or_insert(event, name)
  name.replace(" ", @pick([" ", "  ", "\t", "\u{a0}"]))
}
