// Cuts a tree into branches that each fit on a page, and joins them with numbered triangles.
part proofs/branches

import ./repeats { Repeats, first_twin, has_a_use, is_use, is_used_once, unrepeated_is_used_once }
import ./tree { Tree }

// The most boxes that a page shows across and down.
pub const max_columns = 7
pub const max_rows = 4

// A box below the head of a branch. A triangle's number is the index of the branch it leads to.
pub type Node =
  | failure(event: Size)
  | gate(event: Size, causes: List<Node>)
  | transfer(event: Size, triangle: Size)  // An event whose causes are in another branch.
  | more(triangle: Size)  // The rest of the causes of a gate that's wider than a page.

// Where a branch starts. If `first_cause` isn't 0, it continues a gate that's wider than a page.
pub data Head { event: Size, first_cause: Size = 0 }

pub data Branch { head: Head, causes: List<Node> }

// The heads that need a branch, in the order of their numbers.
type Numbering { heads: List<Head> = [], numbers: Map<Head, Size> = Map() }
  claim every number, head in @heads { @numbers.get(head) == number }
  claim every head, number in @numbers { number < @heads.size and @heads[number] == head }

fn Numbering.number_of(edit self, head: Head) -> Size {
  claim result < @heads.size and @heads[result] == head
  claim @heads == old @heads or (@heads == old @heads + [head] and result == (old @heads).size)

  number = @numbers.get_or_insert(head, @heads.size)
  if number == @heads.size { @heads.push(head) }
  number
}

// Returns the branches, of which the first has the top fault and no triangle.
pub fn cut(tree: Tree, repeats: Repeats) -> List<Branch> {
  proved require repeats.belong_to(tree)

  claim are_cut_from(result, tree)

  // Each gate is drawn with its causes exactly once, unless an earlier twin stands for it.
  claim every event in 0..tree.events.size {
    times_drawn(result, event) == Int(tree.is_gate(event) and first_twin(tree, event) == event)
  } by {
    drawn_once(result, tree, event)
  }

  var numbering = Numbering {}, branches = List<Branch>()
  _ = numbering.number_of(Head { event: tree.top() })
  while branches.size < numbering.heads.size {
    invariant numbering.heads.size > 0 and numbering.heads[0] == Head { event: tree.top() }
    invariant every number, branch in branches {
      branch.head == numbering.heads[number] and is_true_branch(branch, tree, numbering.heads)
    }

    invariant every number in 1..numbering.heads.size {
      any earlier in 0..min(number, branches.size) {
        has_triangle(branches[earlier].causes, number)
      }
    }

    head = numbering.heads[branches.size]
    branches.push(branch_at(head, tree, repeats, edit numbering))
  }

  branches
}

fn branch_at(head: Head, tree: Tree, repeats: Repeats, edit numbering: Numbering) -> Branch {
  proved require repeats.belong_to(tree)

  claim result.head == head and is_true_branch(result, tree, numbering.heads)
  claim (old numbering.heads).is_prefix_of(numbering.heads)
  claim every number in (old numbering.heads).size..numbering.heads.size {
    has_triangle(result.causes, number)
  }

  remaining = tree.gate_of(head.event).causes[head.first_cause..]
  is_wide = remaining.size > max_columns
  shown = if is_wide { remaining[..max_columns - 1] } else { remaining }
  opened = gates_to_open(shown, min(remaining.size, max_columns), tree, repeats)

  var causes = nodes_for(shown, opened, tree, repeats, edit numbering)
  if is_wide {
    rest = Head { event: head.event, first_cause: head.first_cause + shown.size }
    more = Node.more(numbering.number_of(rest))
    prove nodes_in(causes + [more]) == nodes_in(causes) + [more]
    causes.push(more)
  }

  Branch { head, causes }
}

// Chooses the gates whose causes are drawn in this branch, a row at a time, while there's room. A
// repeated branch is never opened, so that all its uses look alike.
fn gates_to_open(first_row: [Size], first_columns: Int, tree: Tree, repeats: Repeats) -> Set<Size> {
  proved require repeats.belong_to(tree), every event in first_row { event < tree.top() }

  claim every event in result { is_used_once(tree, event) }

  var opened = Set<Size>(), columns = first_columns, row = copy first_row
  for _ in 2..max_rows {
    var next_row = List<Size>()
    for event in row {
      gate = tree.events[event].gate else continue
      if repeats.is_repeated(event) or columns + gate.causes.size - 1 > max_columns { continue }
      proof unrepeated_is_used_once(repeats, tree, event)
      opened.add(event)
      columns += gate.causes.size - 1
      next_row.extend(gate.causes)
    }

    row = next_row
  }

  opened
}

fn nodes_for(
  events: [Size],
  opened: Set<Size>,
  tree: Tree,
  repeats: Repeats,
  edit numbering: Numbering,
) -> List<Node> {
  proved require repeats.belong_to(tree), every event in opened { is_used_once(tree, event) }

  claim show(result, events)
  claim every node in nodes_in(result) { is_true_node(node, tree, numbering.heads) }
  claim (old numbering.heads).is_prefix_of(numbering.heads)
  claim every number in (old numbering.heads).size..numbering.heads.size {
    has_triangle(result, number)
  }

  var nodes = List<Node>()
  for at, event in events {
    invariant show(nodes, events[..at])
    invariant every node in nodes_in(nodes) { is_true_node(node, tree, numbering.heads) }
    invariant (old numbering.heads).is_prefix_of(numbering.heads)
    invariant every number in (old numbering.heads).size..numbering.heads.size {
      has_triangle(nodes, number)
    }

    node: Node = match tree.events[event].gate {
      none => :failure(event)
      some(gate) if opened.has(event) =>
        :gate(event, nodes_for(gate.causes, opened, tree, repeats, edit numbering))
      some(_) => :transfer(event, numbering.number_of(Head { event: repeats.drawn_event(event) }))
    }

    prove nodes_in(nodes + [node]) == nodes_in(nodes) + nodes_in([node])
    nodes.push(node)
  }

  nodes
}

// The nodes that have nothing below them, from left to right. Each takes one column.
pub fn leaves(nodes: [Node]) -> List<Node> {
  var found = List<Node>()
  for node in nodes {
    if node is :gate(_, causes) { found.append(leaves(causes)) } else { found.push(node) }
  }

  found
}

fn depth(nodes: [Node]) -> Int {
  var below = 0
  for node in nodes {
    if node is :gate(_, causes) { below = max(below, depth(causes)) }
  }

  below + 1
}

pub fn Branch.columns(self) -> Int { leaves(@causes).size }

pub fn Branch.rows(self) -> Int { 1 + depth(@causes) }

// The rest of this file defines the terms that the claims use.

// The nodes and all that are below them, with each gate before its causes.
pub spec fn nodes_in(nodes: [Node]) -> [Node] {
  nodes.flat_map(node => if node is :gate(_, causes) { [node] + nodes_in(causes) } else { [node] })
}

pub spec fn event_in(node: Node) -> Size? {
  match node {
    :failure(event) | :gate(event, _) | :transfer(event, _) => event
    :more(_) => none
  }
}

pub spec fn triangle_in(node: Node) -> Size? {
  match node {
    :transfer(_, triangle) | :more(triangle) => triangle
    :failure(_) | :gate(_, _) => none
  }
}

// Whether there's a node for each of these events, in order, and no other.
pub spec fn show(nodes: [Node], events: [Size]) -> Bool {
  nodes.size == events.size and every at, node in nodes { event_in(node) == events[at] }
}

// Whether a node tells the truth about its event. `heads` has the head of each branch.
pub spec fn is_true_node(node: Node, tree: Tree, heads: [Head]) -> Bool {
  match node {
    :failure(event) => tree.is_failure(event)
    :gate(event, causes) =>
      tree.is_gate(event) and is_used_once(tree, event) and show(causes, tree.causes_of(event))
    :transfer(event, triangle) => tree.is_gate(event)
      and triangle < heads.size
      and heads[triangle].event == first_twin(tree, event)
      and heads[triangle].first_cause == 0
    :more(triangle) => triangle < heads.size and heads[triangle].first_cause > 0
  }
}

// Whether a branch has its head's causes: all of them, or the first few and a triangle that leads
// to just the rest.
pub spec fn has_its_causes(branch: Branch, tree: Tree, heads: [Head]) -> Bool {
  (head, nodes) = (branch.head, branch.causes)
  causes = tree.causes_of(head.event)
  if not tree.is_gate(head.event) or head.first_cause > causes.size { return false }
  remaining = causes[head.first_cause..]
  if remaining.size <= max_columns { return show(nodes, remaining) }
  nodes.size == max_columns
    and show(nodes[..max_columns - 1], remaining[..max_columns - 1])
    and nodes[max_columns - 1] is :more(triangle)
    and triangle < heads.size
    and heads[triangle].event == head.event
    and heads[triangle].first_cause == head.first_cause + max_columns - 1
}

pub spec fn is_true_branch(branch: Branch, tree: Tree, heads: [Head]) -> Bool {
  has_its_causes(branch, tree, heads)
    and every node in nodes_in(branch.causes) { is_true_node(node, tree, heads) }
}

pub spec fn has_triangle(nodes: [Node], number: Int) -> Bool {
  any node in nodes_in(nodes) { triangle_in(node) == number }
}

pub spec fn heads_of(branches: [Branch]) -> [Head] { branches.map(branch => branch.head) }

// Following the triangles from the first branch gives back the tree. No two branches have the same
// head, and an earlier branch leads to each but the first.
pub spec fn are_cut_from(branches: [Branch], tree: Tree) -> Bool {
  branches.size > 0
    and branches[0].head == Head { event: tree.top() }
    and (every branch in branches { is_true_branch(branch, tree, heads_of(branches)) })
    and branches.all_distinct(branch => branch.head)
    and every number in 1..branches.size {
      any earlier in 0..number { has_triangle(branches[earlier].causes, number) }
    }
}

pub spec fn times_opened(nodes: [Node], event: Int) -> Int {
  nodes_in(nodes).count(node => node is :gate(shown, _) and shown == event)
}

// How often an event's gate is drawn, at the head of a branch or inside one.
pub spec fn times_drawn(branches: [Branch], event: Int) -> Int {
  branches.count(branch => branch.head.event == event and branch.head.first_cause == 0)
    + branches.sum(branch => times_opened(branch.causes, event))
}
