// Trees and helpers for the tests of several modules.
import markup
import ./chance { Chance }
import ./outline { Outline }
import ./parts { Folded }
import ./plan { Plan }
import ./risks { Risks }
import ./tree { Tree }

pub const washer: Str = embed "../examples/washer.txt"
pub const washer_with_chances: Str = embed "../examples/washer-chances.txt"

// Page 1 of 2, just as an earlier version saved it.
pub const old_page: Str = embed "../test/old_page.svg"

// A generated gate. Its numbers are reduced to fit the events that come before it.
pub data Recipe { needed: u8, first: u8, more: List<u8> }

// An outline's meaning, in a form that owes nothing to the code. Events are named e0, e1 and so on.
// The first are the failures, which have no causes, and the last is the top fault.
pub data Model { needed: List<Int>, causes: List<List<Int>> }

pub fn Model.of(extra_failures: u8, recipes: [Recipe]) -> Model {
  failures = 2 + Int(extra_failures) % 14
  var needed = List.filled(failures, 0), causes = List.filled(failures, List<Int>())
  for recipe in recipes.first_items(14) {
    var chosen: List<Int> = [causes.size - 1 - Int(recipe.first) % causes.size]
    for pick in recipe.more { chosen.push_unique(Int(pick) % causes.size) }
    needed.push(1 + Int(recipe.needed) % min(chosen.size, 3))
    causes.push(chosen)
  }

  // The top fault takes every event that nothing else uses.
  var unused = List<Int>()
  for event in 0..causes.size {
    if not causes.any(list => list.has(event)) { unused.push(event) }
  }

  needed.push(min(1 + Int(extra_failures) / 14 % 2, unused.size))
  causes.push(unused)
  Model { needed, causes }
}

pub fn Model.top(self) -> Int { @causes.size - 1 }

pub fn Model.failures(self) -> Int { @causes.count(list => list.is_empty()) }

pub fn Model.outline(self) -> Text {
  var text = ""
  for event in reverse @failures()..@causes.size {
    text.add("e{event}: {@needed[event]} of\n")
    for cause in @causes[event] { text.add("  e{cause}\n") }
  }

  text
}

// Lets the failures spread until nothing more happens, and returns all that did.
pub fn Model.spread(self, failed: [Int]) -> Set<Int> {
  var happened = Set.of(failed)
  loop {
    before = happened.size
    for event in reverse @failures()..@causes.size {
      if @causes[event].count(cause => happened.has(cause)) >= @needed[event] {
        happened.add(event)
      }
    }

    if happened.size == before { return happened }
  }
}

// The smallest sets of one or two failures that cause the top fault.
pub fn Model.cuts(self) -> List<List<Int>> {
  var cuts = List<List<Int>>()
  for a in 0..@failures() {
    if @spread([a]).has(@top()) { cuts.push([a]) }
  }

  singles = copy cuts
  for a in 0..@failures() {
    for b in a + 1..@failures() {
      if singles.any(single => single[0] == a or single[0] == b) { continue }
      if @spread([a, b]).has(@top()) { cuts.push([a, b]) }
    }
  }

  cuts
}

// Writes each event in order, and for a gate, how many causes it needs and their indexes.
pub fn summary_of(tree: Tree) -> Text {
  rows = tree.events.map(event => {
    gate = event.gate else return event.name
    "{event.name} {gate.needed()} {gate.causes}"
  })

  rows.join("; ")
}

pub fn event_named(name: Str, tree: Tree) -> Size {
  tree.events.find_where(event => event.name == name) else panic("there's no {name}")
}

// Folds a tree as if its events were first mentioned in their own order.
pub fn fold(tree: Tree, parts: Set<Size>) -> Folded {
  Folded.of(tree, parts, List.filled_by(tree.events.size, event => event))
}

// The risks of a tree with no parts.
pub fn risks_of(tree: Tree, given: [Chance]) -> Risks { Risks.of(tree, given, fold(tree, Set())) }

pub fn parse_with_chances(text: Str) -> (Tree, List<Chance>) {
  Outline { tree, chances, .. } = outline.parse(text)
  (tree, chances else panic("the outline has no chances"))
}

pub fn plan_with_chances(text: Str) -> Plan {
  (tree, given) = parse_with_chances(text)
  Plan.of(tree, risks: risks_of(tree, given))
}

// All the text that a drawing shows, in order. A link doesn't split its line.
pub fn words_in(drawing: Html) -> Text {
  var pieces = List<Text>()
  for piece in drawing.text().split('<') {
    (tag, some(text)) = piece.cut('>') else continue
    is_link = tag.starts_with("a ") or tag == "/a"
    if is_link and edit pieces.last() is some(last) { last.add(text) } else { pieces.push(text) }
  }

  pieces.filter(piece => not piece.is_blank()).join("|")
}

// The characters of Unicode's first plane that are wanted.
pub fn chars_where(is_wanted: fn(Char) -> Bool) -> List<Char> {
  List.filled_by(0x10000, code => u32(code)).filter_map(code => Char.of(code)).filter(is_wanted)
}

// Every text of up to `size` of these pieces.
pub fn texts_of(pieces: [Str], size: Int) -> List<Text> {
  if size == 0 { return [""] }
  var texts: List<Text> = [""]
  for rest in texts_of(pieces, size - 1) {
    for piece in pieces { texts.push(piece + rest) }
  }

  texts
}
