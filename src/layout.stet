// Works out where each box of a branch goes, and how much room the branch takes.
import ./branches { Branch, Head, Node, event_in, heads_of, is_true_branch, is_true_node, nodes_in }
import ./lettering { Paragraph, Style, drawn_name }
import ./paper { column_width }
import ./repeats { Repeats }
import ./symbols
import ./tree { Tree }

pub const box_width = 134
pub const stem = 9  // From a box down to its symbol.

// From a symbol down to the line that joins its causes, and from there to each.
pub const drop = 12
pub const heading_padding = 10
const box_padding = 7
const min_box_height = 44
const foot = 22        // Below the lowest symbols, for their captions.
const min_columns = 2  // This leaves room for a heading, and for a triangle beside the head.

// What hangs below a box. The head of a continued gate has nothing, as its gate is drawn elsewhere.
pub type Symbol = gate(event: Size) | failure(event: Size) | triangle(number: Size) | nothing

// A box that's no event of the tree only stands for more causes, and is dashed.
pub data Card { label: Paragraph, event: Size?, symbol: Symbol }

// The causes whose routes go through a box, as positions among the causes of `effect`.
pub data Span { effect: Size, from: Int, to: Int }

// `x` is the middle of the box, and `parent` is the index of the box above.
pub data Spot { card: Card, span: Span, x: Int, row: Size, parent: Size? }

pub data Row { top: Int, bottom: Int }

// Positions are measured from the middle of the panel, and from the bottom of its heading. The
// heading has a line that lists pages, which aren't known yet, and then the `remark`.
pub data Layout { spots: List<Spot>, rows: List<Row>, columns: Int, remark: Paragraph? }

fn label(text: Str) -> Paragraph { Style.label.wrap(text, box_width - 2 * box_padding) }

fn event_card(tree: Tree, event: Size, symbol: Symbol) -> Card {
  Card { label: label(drawn_name(tree, event)), event, symbol }
}

fn remaining_causes(tree: Tree, head: Head) -> Text {
  "{tree.gate_of(head.event).causes.size - head.first_cause} more causes"
}

fn head_card(tree: Tree, head: Head) -> Card {
  if head.first_cause == 0 { return event_card(tree, head.event, :gate(head.event)) }
  text = "{remaining_causes(tree, head)} of “{drawn_name(tree, head.event)}”"
  Card { label: label(text), event: none, symbol: :nothing }
}

fn node_card(tree: Tree, branches: [Branch], node: Node) -> Card {
  match node {
    :failure(event) => event_card(tree, event, :failure(event))
    :gate(event, _) => event_card(tree, event, :gate(event))
    :transfer(event, triangle) => event_card(tree, event, :triangle(triangle))
    :more(triangle) => {
      text = remaining_causes(tree, branches[triangle].head)
      Card { label: label(text), event: none, symbol: :triangle(triangle) }
    }
  }
}

fn span_from(head: Head, tree: Tree) -> Span {
  Span { effect: head.event, from: head.first_cause, to: tree.gate_of(head.event).causes.size }
}

// Adds a spot for each of `causes` and all that's below them, and centers `parent` over them. Each
// leaf takes the next free column, whose middle is `next_x`, so no two boxes can meet.
fn place_causes(
  tree: Tree,
  branches: [Branch],
  causes: [Node],
  whole: Span,
  parent: Size,
  edit spots: List<Spot>,
  edit next_x: Int,
) {
  proved require parent < spots.size, fill(causes, whole, tree, heads_of(branches))
  proved require every node in nodes_in(causes) { is_true_node(node, tree, heads_of(branches)) }

  claim keeps(spots, old spots)
  claim are_spots_for(
    spots,
    (old spots).size,
    nodes_in(causes),
    parent,
    whole.effect,
    tree,
    heads_of(branches),
  )

  claim has_boxes(spots, parent, whole.from, whole.to)
  claim gates_have_boxes(spots, (old spots).size, tree)

  var middles = List<Int>()
  for at, node in causes {
    invariant has_boxes(
      spots,
      parent,
      whole.from,
      if at == causes.size { whole.to } else { whole.from + at },
    )
    invariant gates_have_boxes(spots, (old spots).size, tree)
    invariant are_spots_for(
      spots,
      (old spots).size,
      nodes_in(causes[..at]),
      parent,
      whole.effect,
      tree,
      heads_of(branches),
    )

    prove nodes_in(causes) == nodes_in(causes[..at]) + nodes_in([node]) + nodes_in(causes[at + 1..])
    prove nodes_in([node])
      == if node is :gate(_, below) { [node] + nodes_in(below) } else { [node] }
    index = spots.size
    from = whole.from + at
    span = Span { ..whole, from, to: if node is :more(_) { whole.to } else { from + 1 } }
    card = node_card(tree, branches, node)
    spots.push(Spot { card, span, x: next_x, row: spots[parent].row + 1, parent })
    if node is :gate(event, below) {
      place_causes(
        tree,
        branches,
        below,
        span_from(Head { event }, tree),
        index,
        edit spots,
        edit next_x,
      )
    } else {
      next_x += column_width
    }

    middles.push(spots[index].x)
  }

  spots[parent].x = (middles[0] + middles[middles.size - 1]) / 2
}

// The boxes in a row are all as tall as its longest label needs, with a line for any chance.
fn measure_rows(spots: [Spot], count: Int, has_chances: Bool) -> List<Row> {
  var heights = List.filled(count, min_box_height)
  for spot in spots {
    var needed = spot.card.label.height() + 2 * box_padding
    if has_chances and spot.card.event is not none { needed += Style.chance.line_height }
    heights[spot.row] = max(heights[spot.row], needed)
  }

  var rows = List<Row>(), top = 0
  for row, height in heights {
    rows.push(Row { top, bottom: top + height })
    top += height + 2 * drop
    if row > 0 or spots[0].card.symbol is not :nothing { top += stem + symbols.height }
  }

  rows
}

fn remark_on(head: Head, tree: Tree, repeats: Repeats) -> Text? {
  if head.first_cause > 0 {
    return "These count toward the same gate as the earlier causes."
  }

  twins = repeats.twins_of(head.event).map(twin => "“{drawn_name(tree, twin)}”")
  if twins.is_empty() { none } else { "Also stands for {twins.join(", ")}" }
}

pub fn Layout.of(
  branch: Branch,
  branches: [Branch],
  tree: Tree,
  repeats: Repeats,
  has_chances: Bool,
) -> Layout {
  proved require is_true_branch(branch, tree, heads_of(branches))

  claim result.shows(branch, tree, heads_of(branches))

  span = span_from(branch.head, tree)
  card = head_card(tree, branch.head)
  var spots: List<Spot> = [Spot { card, span, x: 0, row: 0, parent: none }]
  var next_x = (1 - branch.columns()) * column_width / 2
  place_causes(tree, branches, branch.causes, span, 0, edit spots, edit next_x)

  rows = measure_rows(spots, branch.rows(), has_chances)
  columns = max(branch.columns(), min_columns)
  remark = remark_on(branch.head, tree, repeats).map(text => {
    Style.note.wrap(text, columns * column_width - 2 * heading_padding)
  })

  Layout { spots, rows, columns, remark }
}

// The numbers of the triangles that lead out of this branch.
pub fn Layout.triangles(self) -> List<Size> {
  claim every number: Size { result.has(number) == @has_triangle(number) }

  @spots.filter_map(spot => if spot.card.symbol is :triangle(number) { some(number) } else { none })
}

// `list_height` is the height of the part of the heading that lists pages.
pub fn Layout.heading_height(self, list_height: Int) -> Int {
  list_height + (@remark?.height() else 0) + 2 * heading_padding
}

pub fn Layout.height(self, list_height: Int) -> Int {
  @heading_height(list_height) + @rows[@rows.size - 1].bottom + stem + symbols.height + foot
}

// The rest of this file defines the terms that the claims use.

pub spec fn Layout.has_triangle(self, number: Int) -> Bool {
  any spot in @spots { spot.card.symbol is :triangle(shown) and shown == number }
}

pub spec fn is_symbol_for(symbol: Symbol, node: Node) -> Bool {
  match node {
    :failure(event) => symbol is :failure(shown) and shown == event
    :gate(event, _) => symbol is :gate(shown) and shown == event
    :transfer(_, triangle) | :more(triangle) => symbol is :triangle(number) and number == triangle
  }
}

// Whether the span is just the causes that a node stands for: its own event, or all the rest.
pub spec fn is_span_for(span: Span, node: Node, tree: Tree, heads: [Head]) -> Bool {
  causes = tree.causes_of(span.effect)
  if not 0 <= span.from < causes.size { return false }
  if node is :more(triangle) {
    triangle < heads.size and is_span_from(span, heads[triangle], tree)
  } else {
    event_in(node) == causes[span.from] and span.to == span.from + 1
  }
}

pub spec fn is_span_from(span: Span, head: Head, tree: Tree) -> Bool {
  span.effect == head.event
    and span.from == head.first_cause
    and span.to == tree.causes_of(head.event).size
}

// Whether the spots from `first` on are those of `nodes`, in order. Each hangs from the gate that
// it's a cause of, which is either another of them or `effect`'s at `parent`.
pub spec fn are_spots_for(
  spots: [Spot],
  first: Size,
  nodes: [Node],
  parent: Size,
  effect: Size,
  tree: Tree,
  heads: [Head],
) -> Bool {
  spots.size == first + nodes.size and every index in first..spots.size {
    (spot, node) = (spots[index], nodes[index - first])
    is_symbol_for(spot.card.symbol, node)
      and spot.card.event == event_in(node)
      and is_span_for(spot.span, node, tree, heads)
      and spot.parent is some(above)
      and ((above == parent and spot.span.effect == effect)
        or (first <= above < index and spots[above].card.symbol == :gate(spot.span.effect)))
  }
}

// Whether cause number `at` has a box that hangs from `parent`, or is among a dashed one's.
pub spec fn has_box(spots: [Spot], parent: Int, at: Int) -> Bool {
  any spot in spots {
    spot.parent is some(above) and above == parent and spot.span.from <= at < spot.span.to
  }
}

pub spec fn has_boxes(spots: [Spot], parent: Int, from: Int, to: Int) -> Bool {
  every at in from..to { has_box(spots, parent, at) }
}

// Whether no gate among the spots from `first` on lacks a box for any of its causes.
pub spec fn gates_have_boxes(spots: [Spot], first: Size, tree: Tree) -> Bool {
  every index in first..spots.size {
    if spots[index].card.symbol is :gate(event) {
      has_boxes(spots, index, 0, tree.causes_of(event).size)
    }
  }
}

// Whether the layout has a box for the branch's head, one for each of its nodes, and no other.
pub spec fn Layout.shows(self, branch: Branch, tree: Tree, heads: [Head]) -> Bool {
  head = branch.head
  are_spots_for(@spots, 1, nodes_in(branch.causes), 0, head.event, tree, heads)
    and @spots[0].card.symbol
      == (if head.first_cause == 0 { Symbol.gate(head.event) } else { Symbol.nothing })
    and @spots[0].card.event == (if head.first_cause == 0 { some(head.event) } else { none })
    and is_span_from(@spots[0].span, head, tree)
    and @spots[0].parent is none
    and @has_every_cause(tree)
}

pub spec fn Layout.has_every_cause(self, tree: Tree) -> Bool {
  head = @spots.first() else return false
  has_boxes(@spots, 0, head.span.from, head.span.to) and gates_have_boxes(@spots, 1, tree)
}

// Whether `spots` begins with `earlier`, though these may have moved sideways.
spec fn keeps(spots: [Spot], earlier: [Spot]) -> Bool {
  earlier.size <= spots.size and every index, spot in earlier {
    spots[index].card.symbol == spot.card.symbol
      and spots[index].card.event == spot.card.event
      and spots[index].span == spot.span
      and spots[index].parent == spot.parent
  }
}

// Whether the nodes are for all the causes in `whole`, in order.
spec fn fill(nodes: [Node], whole: Span, tree: Tree, heads: [Head]) -> Bool {
  causes = tree.causes_of(whole.effect)
  whole.from >= 0
    and whole.from + nodes.size <= causes.size
    and whole.to == causes.size
    and (whole.from + nodes.size == causes.size or nodes.last() is some(:more(_)))
    and every at, node in nodes {
      if node is :more(triangle) {
        triangle < heads.size
          and heads[triangle].event == whole.effect
          and heads[triangle].first_cause == whole.from + at
      } else {
        event_in(node) == causes[whole.from + at]
      }
    }
}
