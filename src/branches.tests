import ./outline
import ./repeats { detect }
import ./samples { Model, Recipe }

fn sketch_nodes(nodes: [Node], tree: Tree) -> Text {
  parts = nodes.map(node => match node {
    :failure(event) => tree.events[event].name
    :gate(event, causes) => "{tree.events[event].name}({sketch_nodes(causes, tree)})"
    :transfer(event, triangle) => "{tree.events[event].name}^{triangle}"
    :more(triangle) => "^{triangle}"
  })

  parts.join(" ")
}

// Writes each branch as its head and its nodes, with ^ for a triangle.
fn sketch(text: Str) -> Text {
  tree = outline.parse(text).tree
  rows = cut(tree, detect(tree)).map(branch => {
    "{tree.events[branch.head.event].name}: {sketch_nodes(branch.causes, tree)}"
  })

  rows.join("; ")
}

// The numbers of the triangles that lead out of this branch.
fn Branch.triangles(self) -> List<Size> {
  leaves(@causes).filter_map(node => match node {
    :transfer(_, triangle) | :more(triangle) => some(triangle)
    :failure(_) | :gate(_, _) => none
  })
}

fn gate_over(name: Str, causes: Str) -> Text {
  "{name}: any of\n" + causes.words().map(cause => " {cause}\n").join("")
}

test "a small tree is one branch" {
  expect sketch(gate_over("T", "a G") + gate_over("G", "b c")) == "T: a G(b c)"
}

test "a repeated branch is drawn once, and each use has its triangle" {
  text = gate_over("T", "G H") + gate_over("G", "a b") + gate_over("H", "G c")
  expect sketch(text) == "T: G^1 H(G^1 c); G: a b"
}

test "twins keep their names and share a branch" {
  text = gate_over("T", "G H") + gate_over("G", "a b") + gate_over("H", "b a")
  expect sketch(text) == "T: G^1 H^1; G: a b"
}

test "a branch that's too deep or too wide is cut" {
  deep = gate_over("T", "A") + gate_over("A", "B") + gate_over("B", "C") + gate_over("C", "x")
  expect sketch(deep) == "T: A(B(C^1)); C: x"
  wide = gate_over("T", "G H") + gate_over("G", "a b c d") + gate_over("H", "w x y z")
  expect sketch(wide) == "T: G(a b c d) H^1; H: w x y z"
}

test "a gate that's wider than a page continues in other branches" {
  expect sketch(gate_over("T", "a b c d e f g")) == "T: a b c d e f g"
  expect sketch(gate_over("T", "a b c d e f g h")) == "T: a b c d e f ^1; T: g h"
  expect sketch(gate_over("T", "a b c d e f g h i j k l m n"))
    == "T: a b c d e f ^1; T: g h i j k l ^2; T: m n"
}

test "every branch fits on a page, has its own head, and has a triangle that leads to it" (
  failures: u8,
  recipes: List<Recipe>,
) {
  tree = outline.parse(Model.of(failures, recipes).outline()).tree
  branches = cut(tree, detect(tree))
  expect branches.all(branch => branch.columns() <= 7 and branch.rows() <= 4)
  expect Set.of(branches.map(branch => branch.head)).size == branches.size

  triangles = Set.of(branches.flat_map(branch => branch.triangles()))
  expect triangles.size == branches.size - 1
  expect triangles.all(triangle => 1 <= triangle < branches.size)
}
