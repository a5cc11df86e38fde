import ./outline
import ./samples { Model, Recipe }
import ./typist { type_out }

// Each finding as its failures' names. Both the names and the findings are sorted.
fn found_in(text: Str) -> List<Text> {
  tree = outline.parse(text).tree
  found = find(tree)
  var rows = found.singles.map(failure => tree.events[failure].name)
  for (a, b) in found.pairs {
    rows.push([tree.events[a].name, tree.events[b].name].sorted().join("+"))
  }

  rows.sorted()
}

fn joined_findings(text: Str) -> Text { found_in(text).join(" ") }

test joined_findings {
  "T: any of\n a\n b"     => "a b"
  "T: all of\n a\n b"     => "a+b"
  "T: all of\n a\n b\n c" => ""
  "T: 2 of\n a\n b\n c"   => "a+b a+c b+c"
}

test "a cause that two safeguards share is enough alone, and so is in no pair" {
  expect found_in("T: all of\n G: any of\n  a\n  s\n H: any of\n  b\n  s") == ["a+b", "s"]
}

test "one failure can cast several votes, through several branches" {
  expect found_in("T: 3 of\n G: any of\n  s\n H: any of\n  s\n a\n b") == ["a+s", "b+s"]
}

test "a failure that only matters in threes is unlisted" {
  tree = outline.parse("T: any of\n a\n G: all of\n  b\n  c\n H: all of\n  b\n  d\n  e").tree
  expect find(tree).unlisted(tree).map(failure => tree.events[failure].name) == ["d", "e"]
}

test "a finding is found by just its own label" {
  found = Findings { singles: [1, 4], pairs: [(0, 2)] }
  expect found.labeled("S2") == Finding { index: 1, first: 4 }
  expect found.labeled("P1") == Finding { index: 0, first: 0, second: 2 }
  expect found.labeled(each("S0", "S3", "S01", "P2", "F1", "")) is none
}

test "the findings match a plain model" (failures: u8, recipes: List<Recipe>) {
  model = Model.of(failures, recipes)
  expected = model.cuts().map(cut => cut.map(event => "e{event}").sorted().join("+"))
  expect found_in(model.outline()) == expected.sorted()
}

test "the findings don't depend on how the outline is written" (
  failures: u8,
  recipes: List<Recipe>,
  seed: u64,
) {
  model = Model.of(failures, recipes)
  typed = type_out(model, seed)
  expected =
    model.cuts().map(cut => cut.map(event => typed.first_spellings[event]).sorted().join("+"))
  expect found_in(typed.text) == expected.sorted()
}
