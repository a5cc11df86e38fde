// Draws one branch, with its heading.
import markup
import ./layout { Layout, Row, Spot, Symbol, box_width, drop, heading_padding, stem }
import ./lettering { LinkedText, Paragraph, Style }
import ./pages { add_page_list, page_file }
import ./paper { Figure }
import ./plan { Plan }
import ./symbols
import ./tree { failure_label }

fn heading(plan: Plan, number: Size, width: Int) -> Paragraph {
  if number == 0 { return Style.note.wrap("Top fault", width) }
  var text = LinkedText("Branch {number} · referred to from ")
  add_page_list(edit text, plan.pages.referring_pages[number])
  Style.note.wrap_linked(text, width)
}

// Draws the branch in the middle of `width`, which has to leave room for its columns.
pub fn draw(plan: Plan, number: Size, width: Int) -> Figure {
  layout = plan.layouts[number]
  title = heading(plan, number, width - 2 * heading_padding)
  var notes = title.draw(heading_padding, heading_padding)
  if layout.remark is some(remark) {
    notes.add(remark.draw(heading_padding, heading_padding + title.height()))
  }

  spots = layout.spots
  links = draw_links(plan, layout)
  boxes = spots.map(spot => draw_spot(plan, spot, layout.rows[spot.row]))
  entry: Html = if number == 0 { "" } else { draw_entry(number, spots[0].x, layout.rows[0]) }
  markup: Html = """
    <g class='heading'>{notes}</g>
    <g transform='translate({width / 2} {layout.heading_height(title.height())})'>
    {entry}{links}{boxes}</g>
    """
  Figure { width, height: layout.height(title.height()), markup }
}

// The branch's own triangle, beside its head.
fn draw_entry(number: Size, head_x: Int, row: Row) -> Html {
  edge = head_x - box_width / 2
  x = edge - 40
  y = (row.top + row.bottom - symbols.height) / 2
  triangle = symbols.triangle("{number}", x, y)
  "<g class='entry'><path class='line' d='M{x} {y + 19}H{edge}'/>{triangle}</g>\n"
}

// The lines to a gate overlap, so they're drawn a layer at a time, and each color stays unbroken. A
// pair's dashes come last, so that a line with both kinds of route shows both.
type Layer = line | pair_bed | single_route | pair_route

table is_in(layer: Layer, has_single: Bool, has_pair: Bool) -> Bool {
  :line                    | false | false => true
  :single_route            | true  | _     => true
  :pair_bed or :pair_route | _     | true  => true
  _                        | _     | _     => false
}

fn draw_links(plan: Plan, layout: Layout) -> Html {
  var paths = List<Html>()
  for layer in Layer.all {
    for cause in layout.spots {
      parent = cause.parent else continue
      marks = plan.marks_of(cause)
      if not is_in(layer, marks.has_single, marks.has_pair) { continue }

      // The line starts at the effect's box, and runs behind its gate.
      effect = layout.spots[parent]
      top = layout.rows[cause.row].top
      course = "M{effect.x} {layout.rows[effect.row].bottom}V{top - drop}H{cause.x}V{top}"
      paths.push("<path class='{layer.name}' d='{course}'/>\n")
    }
  }

  "{paths}"
}

fn draw_spot(plan: Plan, spot: Spot, row: Row) -> Html {
  marks = plan.marks_of(spot)
  color = if marks.has_single { " single" } else if marks.has_pair { " pair" } else { "" }
  kind = if spot.card.event is not none { "event{color}" } else { "more{color}" }
  left = spot.x - box_width / 2
  height = row.bottom - row.top
  box: Html = "<rect x='{left}' y='{row.top}' width='{box_width}' height='{height}' rx='5'/>"

  label = spot.card.label
  chance = plan.chance_of(spot).map(shown => Style.chance.line("chance {shown.text()}"))
  top = row.top + (height - label.height() - (chance?.height() else 0)) / 2
  var text = label.draw(spot.x, top)
  if chance is some(line) { text.add(line.draw(spot.x, top + label.height())) }
  "<g class='{kind}'>{draw_symbol(plan, spot.card.symbol, spot.x, row.bottom)}{box}{text}</g>\n"
}

fn draw_symbol(plan: Plan, symbol: Symbol, x: Int, box_bottom: Int) -> Html {
  y = box_bottom + stem
  hook: Html = "<path class='hook' d='M{x} {box_bottom}V{y + 1}'/>"
  match symbol {
    :nothing => ""
    :gate(event) => symbols.gate(plan.tree.gate_of(event).rule, x, y)
    :failure(event) =>
      "{hook}{symbols.failure(failure_label(event), plan.repeats.is_repeated(event), x, y)}"
    :triangle(number) => {
      page = plan.pages.places[number].page
      caption: Html =
        "<text class='caption' x='{x}' y='{y + symbols.height + 12}'>page {page}</text>"
      triangle = symbols.triangle("{number}", x, y)
      "{hook}<a href='./{page_file(page)}#branch-{number}'>{triangle}{caption}</a>"
    }
  }
}
