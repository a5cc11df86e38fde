// Cuts a tree into branches that each fit on a page, and joins them with numbered triangles.
import ./repeats { Repeats }
import ./tree { Tree }

// The most boxes that a page shows across and down.
pub const max_columns = 7
pub const max_rows = 4

// A box below the head of a branch. A triangle's number is the index of the branch it leads to.
pub type Node =
  | failure(event: Size)
  | gate(event: Size, causes: List<Node>)
  | transfer(event: Size, triangle: Size)  // An event whose causes are in another branch.
  | more(triangle: Size)  // The rest of the causes of a gate that's wider than a page.

// Where a branch starts. If `first_cause` isn't 0, it continues a gate that's wider than a page.
pub data Head { event: Size, first_cause: Size = 0 }

pub data Branch { head: Head, causes: List<Node> }

// The heads that need a branch, in the order of their numbers.
type Numbering { heads: List<Head> = [], numbers: Map<Head, Size> = Map() }

fn Numbering.number_of(edit self, head: Head) -> Size {
  number = @numbers.get_or_insert(head, @heads.size)
  if number == @heads.size { @heads.push(head) }
  number
}

// Returns the branches, of which the first has the top fault and no triangle.
pub fn cut(tree: Tree, repeats: Repeats) -> List<Branch> {
  var numbering = Numbering {}, branches = List<Branch>()
  _ = numbering.number_of(Head { event: tree.top() })
  while branches.size < numbering.heads.size {
    head = numbering.heads[branches.size]
    branches.push(branch_at(head, tree, repeats, edit numbering))
  }

  branches
}

fn branch_at(head: Head, tree: Tree, repeats: Repeats, edit numbering: Numbering) -> Branch {
  remaining = tree.gate_of(head.event).causes[head.first_cause..]
  is_wide = remaining.size > max_columns
  shown = if is_wide { remaining[..max_columns - 1] } else { remaining }
  opened = gates_to_open(shown, min(remaining.size, max_columns), tree, repeats)

  var causes = List<Node>()
  for cause in shown {
    causes.push(node_for(cause, opened, tree, repeats, edit numbering))
  }

  if is_wide {
    rest = Head { event: head.event, first_cause: head.first_cause + shown.size }
    causes.push(:more(numbering.number_of(rest)))
  }

  Branch { head, causes }
}

// Chooses the gates whose causes are drawn in this branch, a row at a time, while there's room. A
// repeated branch is never opened, so that all its uses look alike.
fn gates_to_open(first_row: [Size], first_columns: Int, tree: Tree, repeats: Repeats) -> Set<Size> {
  var opened = Set<Size>(), columns = first_columns, row = copy first_row
  for _ in 2..max_rows {
    var next_row = List<Size>()
    for event in row {
      gate = tree.events[event].gate else continue
      if repeats.is_repeated(event) or columns + gate.causes.size - 1 > max_columns { continue }
      opened.add(event)
      columns += gate.causes.size - 1
      next_row.extend(gate.causes)
    }

    row = next_row
  }

  opened
}

fn node_for(
  event: Size,
  opened: Set<Size>,
  tree: Tree,
  repeats: Repeats,
  edit numbering: Numbering,
) -> Node {
  gate = tree.events[event].gate else return :failure(event)
  if not opened.has(event) {
    return :transfer(event, numbering.number_of(Head { event: repeats.drawn_event(event) }))
  }

  var causes = List<Node>()
  for cause in gate.causes {
    causes.push(node_for(cause, opened, tree, repeats, edit numbering))
  }

  :gate(event, causes)
}

// The nodes that have nothing below them, from left to right. Each takes one column.
pub fn leaves(nodes: [Node]) -> List<Node> {
  var found = List<Node>()
  for node in nodes {
    if node is :gate(_, causes) { found.append(leaves(causes)) } else { found.push(node) }
  }

  found
}

fn depth(nodes: [Node]) -> Int {
  var below = 0
  for node in nodes {
    if node is :gate(_, causes) { below = max(below, depth(causes)) }
  }

  below + 1
}

pub fn Branch.columns(self) -> Int { leaves(@causes).size }

pub fn Branch.rows(self) -> Int { 1 + depth(@causes) }

// The numbers of the triangles that lead out of this branch.
pub fn Branch.triangles(self) -> List<Size> {
  leaves(@causes).filter_map(node => match node {
    :transfer(_, triangle) | :more(triangle) => some(triangle)
    :failure(_) | :gate(_, _) => none
  })
}
