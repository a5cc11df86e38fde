import ./findings { find }
import ./outline
import ./repeats { detect }
import ./samples { Model, Recipe, event_named }

fn named_lines(lines: Set<(Size, Size)>, tree: Tree) -> List<Text> {
  lines.map(((effect, cause)) => "{tree.events[cause].name}>{tree.events[effect].name}").sorted()
}

// The lines that singles travel along, and then those that pairs do.
fn traced(text: Str) -> (List<Text>, List<Text>) {
  tree = outline.parse(text).tree
  routes = Routes.of(find(tree), tree, detect(tree))
  (named_lines(routes.singles, tree), named_lines(routes.pairs, tree))
}

test "a single failure isn't traced where it's stopped" {
  expect traced("T: any of\n a\n G: all of\n  H: any of\n   a\n  b") == (["a>T"], [])
}

test "a line can carry both a single and a pair" {
  expect traced("T: any of\n G: any of\n  a\n  H: all of\n   b\n   c")
    == (["G>T", "a>G"], ["G>T", "H>G", "b>H", "c>H"])
}

test "a twin's route shows in the branch that's drawn for it" {
  text = "T: any of\n K: all of\n  G: any of\n   a\n  b\n  c\n H: any of\n  a"
  expect traced(text) == (["H>T", "a>G"], [])
}

// Walks down from `event` through the causes that have happened.
fn visit(model: Model, event: Int, happened: Set<Int>, edit visited: Set<Text>) {
  if not happened.has(event) or not visited.add("e{event}") { return }
  for cause in model.causes[event] { visit(model, cause, happened, edit visited) }
}

test "each route matches a plain model" (failures: u8, recipes: List<Recipe>) {
  model = Model.of(failures, recipes)
  tree = outline.parse(model.outline()).tree
  for cut in model.cuts() {
    var expected = Set<Text>()
    visit(model, model.top(), model.spread(cut), edit expected)

    failed = cut.map(failure => event_named("e{failure}", tree))
    route = route_of(tree, failed)
    for index, event in tree.events { expect route[index] == expected.has(event.name) }
  }
}
