// Draws one branch, with its heading, as a figure whose top left corner is at 0, 0.
import markup
import ./branches { Head, Node }
import ./lettering { Paragraph, Style }
import ./plan { Plan, page_file, page_list }
import ./report { failure_label }
import ./symbols
import ./tree { Tree }

pub const column_width = 146
const box_width = 134
const box_padding = 7
const min_box_height = 44
const stem = 9   // From a box down to its symbol.
const drop = 14  // From a symbol down to the line that joins its causes, and from there to each.
const caption_height = 16

pub data Figure { width: Int, height: Int, markup: Html }

// What hangs below a box. The head of a continued gate has nothing, as its gate is drawn elsewhere.
type Symbol = gate(event: Size) | failure(event: Size) | triangle(number: Size) | nothing

// A box that's no event of the tree only stands for more causes, and is dashed.
data Card { label: Paragraph, is_event: Bool, symbol: Symbol }

// `x` is the middle of the box, and `parent` is the index of the box above.
data Spot { card: Card, x: Int, row: Size, parent: Size? }

data Row { top: Int, bottom: Int }

fn label(text: Str) -> Paragraph { Style.label.wrap(text, box_width - 2 * box_padding) }

fn event_card(tree: Tree, event: Size, symbol: Symbol) -> Card {
  Card { label: label(tree.events[event].name), is_event: true, symbol }
}

fn remaining_causes(tree: Tree, head: Head) -> Text {
  "{tree.gate_of(head.event).causes.size - head.first_cause} more causes"
}

fn head_card(tree: Tree, head: Head) -> Card {
  if head.first_cause == 0 { return event_card(tree, head.event, :gate(head.event)) }
  text = "{remaining_causes(tree, head)} of “{tree.events[head.event].name}”"
  Card { label: label(text), is_event: false, symbol: :nothing }
}

fn node_card(plan: Plan, node: Node) -> Card {
  match node {
    :failure(event) => event_card(plan.tree, event, :failure(event))
    :gate(event, _) => event_card(plan.tree, event, :gate(event))
    :transfer(event, triangle) => event_card(plan.tree, event, :triangle(triangle))
    :more(triangle) => {
      text = remaining_causes(plan.tree, plan.branches[triangle].head)
      Card { label: label(text), is_event: false, symbol: :triangle(triangle) }
    }
  }
}

// Adds a spot for each of `causes` and all that's below them, and centers `parent` over them. Each
// leaf takes the next free column, whose middle is `next_x`, so no two boxes can meet.
fn place_causes(
  plan: Plan,
  causes: [Node],
  parent: Size,
  edit spots: List<Spot>,
  edit next_x: Int,
) {
  var middles = List<Int>()
  for node in causes {
    index = spots.size
    spots.push(Spot { card: node_card(plan, node), x: next_x, row: spots[parent].row + 1, parent })
    if node is :gate(_, below) {
      place_causes(plan, below, index, edit spots, edit next_x)
    } else {
      next_x += column_width
    }

    middles.push(spots[index].x)
  }

  spots[parent].x = (middles[0] + middles[middles.size - 1]) / 2
}

// The boxes in a row are all as tall as its longest label needs.
fn measure_rows(spots: [Spot], count: Int, first_top: Int) -> List<Row> {
  var heights = List.filled(count, min_box_height)
  for spot in spots {
    heights[spot.row] = max(heights[spot.row], spot.card.label.height() + 2 * box_padding)
  }

  var rows = List<Row>(), top = first_top
  for height in heights {
    rows.push(Row { top, bottom: top + height })
    top += height + stem + symbols.height + 2 * drop
  }

  rows
}

fn heading(plan: Plan, number: Size) -> Text {
  if number == 0 { return "Top fault" }
  head = plan.branches[number].head
  text = "Branch {number} · referred to from {page_list(plan.pages.referring_pages[number])}"
  if head.first_cause > 0 {
    return "{text}\nThese count toward the same gate as the earlier causes."
  }

  twins = plan.repeats.twins_of(head.event).map(twin => "“{plan.tree.events[twin].name}”")
  if twins.is_empty() { text } else { "{text}\nAlso stands for {twins.join(", ")}" }
}

// Draws the branch in the middle of `width`, which has to leave room for its columns.
pub fn draw(plan: Plan, number: Size, width: Int) -> Figure {
  branch = plan.branches[number]
  var next_x = (width - (branch.columns() - 1) * column_width) / 2
  var spots: List<Spot> = [
    Spot { card: head_card(plan.tree, branch.head), x: 0, row: 0, parent: none },
  ]
  place_causes(plan, branch.causes, 0, edit spots, edit next_x)

  title = Style.note.wrap(heading(plan, number), width - 24)
  rows = measure_rows(spots, branch.rows(), title.height() + 20)
  links: List<Html> = spots.filter_map(spot => draw_link(spots[try spot.parent], spot, rows))
  boxes = spots.map(spot => draw_spot(plan, spot, rows[spot.row]))
  entry: Html = if number == 0 { "" } else { draw_entry(number, spots[0].x, rows[0]) }
  Figure {
    width,
    height: rows[rows.size - 1].bottom + stem + symbols.height + caption_height + 6,
    markup: "<g class='heading'>{title.draw(12, 9)}</g>\n{entry}{links}{boxes}",
  }
}

// The branch's own triangle, beside its head.
fn draw_entry(number: Size, head_x: Int, row: Row) -> Html {
  edge = head_x - box_width / 2
  x = edge - 40
  y = (row.top + row.bottom - symbols.height) / 2
  triangle = symbols.triangle("{number}", x, y)
  "<g class='entry'><path class='line' d='M{x} {y + 19}H{edge}'/>{triangle}</g>\n"
}

// The line runs behind the effect's gate.
fn draw_link(effect: Spot, cause: Spot, rows: [Row]) -> Html {
  top = rows[cause.row].top
  "<path class='line' d='M{effect.x} {rows[effect.row].bottom}V{top - drop}H{cause.x}V{top}'/>\n"
}

fn draw_spot(plan: Plan, spot: Spot, row: Row) -> Html {
  kind = if spot.card.is_event { "event" } else { "more" }
  left = spot.x - box_width / 2
  height = row.bottom - row.top
  box: Html = "<rect x='{left}' y='{row.top}' width='{box_width}' height='{height}' rx='5'/>"
  text = spot.card.label.draw(spot.x, row.top + (height - spot.card.label.height()) / 2)
  "<g class='{kind}'>{draw_symbol(plan, spot.card.symbol, spot.x, row.bottom)}{box}{text}</g>\n"
}

fn draw_symbol(plan: Plan, symbol: Symbol, x: Int, box_bottom: Int) -> Html {
  y = box_bottom + stem
  hook: Html = "<path class='hook' d='M{x} {box_bottom}V{y + 1}'/>"
  match symbol {
    :nothing => ""
    :gate(event) => symbols.gate(plan.tree.gate_of(event).rule, x, y)
    :failure(event) =>
      "{hook}{symbols.failure(failure_label(event), plan.repeats.is_repeated(event), x, y)}"
    :triangle(number) => {
      page = plan.pages.places[number].page
      caption: Html =
        "<text class='caption' x='{x}' y='{y + symbols.height + 12}'>page {page}</text>"
      triangle = symbols.triangle("{number}", x, y)
      "{hook}<a href='./{page_file(page)}#branch-{number}'>{triangle}{caption}</a>"
    }
  }
}
