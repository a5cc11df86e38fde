import ./outline
import ./repeats { detect }
import ./samples { Model, Recipe }

// Each group's inputs and members, with a star after each member that's shared.
fn groups_in(text: Str) -> Text {
  tree = outline.parse(text).tree
  rows = split(tree, detect(tree)).map(group => {
    inputs = group.inputs.map(event => tree.events[event].name).sorted()
    members =
      group.members.map(each => tree.events[each.event].name + "*".repeat(Int(each.is_shared)))
    "{inputs.join(" ")} > {members.join(" ")}"
  })

  rows.join("; ")
}

test "with nothing shared, each gate is a group" {
  expect groups_in("T: any of\n a\n G: all of\n  b\n  c") == "b c > G; G a > T"
}

test "a shared cause ties gates together, as far as its ways meet" {
  text = "T: any of\n a\n M: all of\n  s\n  G: any of\n   s\n   H: all of\n    b\n    c"
  expect groups_in(text) == "b c > H; H s > s* G M; M a > T"
}

test "twins are one shared branch, whose causes aren't shared" {
  expect groups_in("T: 2 of\n G: all of\n  a\n  b\n H: all of\n  b\n  a\n c")
    == "a b > G; G c > G* T"
}

test "a shared gate that isn't a head is a member" {
  expect groups_in("T: all of\n a\n G: any of\n  a\n  b\n H: any of\n  G\n  c")
    == "a b c > a* G* H T"
}

test "no two inputs of a group have a failure in common" (failures: u8, recipes: List<Recipe>) {
  tree = outline.parse(Model.of(failures, recipes).outline()).tree
  var below = List<Set<Size>>()
  for event, written in tree.events {
    found = written.gate?.causes.flat_map(cause => below[cause].keys()) else [event]
    below.push(Set.of(found))
  }

  for group in split(tree, detect(tree)) {
    expect group.inputs.flat_map(input => below[input].keys()).sorted()
      == below[group.head].keys().sorted()
  }
}
