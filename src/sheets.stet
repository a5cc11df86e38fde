// Makes whole pages: each has a title, a page number and a key.
import markup
import ./diagram
import ./lettering { Style, drawn_name }
import ./paper { Figure, column_width, content_width, gap, key_height, margin }
import ./plan { Plan }
import ./symbols

const style: Html = embed "style.html"

// Returns the SVG of a page, counting from 1. Its `class` and `data-page` are how a later run knows
// it, in saved_pages.stet.
pub fn draw(plan: Plan, page: Int) -> Text {
  name = drawn_name(plan.tree, plan.tree.top())
  title = paper.title(plan.tree)
  is_tree = page <= plan.pages.count
  body = if is_tree {
    tree_body(plan, page)
  } else {
    plan.listing.draw(page - plan.pages.count - 1)
  }

  footer: Html = if is_tree { key() } else { "" }
  tracing = if plan.traced is some(finding) and is_tree {
    "Only {finding.label()} is traced · "
  } else {
    ""
  }

  folio = "{tracing}Page {page} of {plan.page_count()}"
  body_top = paper.body_top(plan.tree)

  // Text is never cut short or shrunk, so very long names make the page taller.
  height = max(paper.height, body_top + body.height + key_height)
  svg: Html = """
    <svg class="fault-sheet" data-page="{page}" xmlns="http://www.w3.org/2000/svg" width="{paper.width}" height="{height}" viewBox="0 0 {paper.width} {height}">
    <title>{name}, page {page}</title>
    {style}<rect class="paper" width="{paper.width}" height="{height}"/>
    {title.draw(margin, 28)}
    <text class="folio" x="{margin + content_width}" y="49">{folio}</text>
    <g transform="translate({margin} {body_top})">
    {body.markup}</g>
    <g class="key" transform="translate({margin} {height - key_height + 8})">{footer}</g>
    </svg>

    """
  svg.xml()
}

// Each branch has a panel, and the panels on a shelf share its spare width.
fn tree_body(plan: Plan, page: Int) -> Figure {
  var panels = List<Html>(), y = 0
  for shelf in plan.pages.shelves_on(page) {
    widths = shelf.map(number => plan.layouts[number].columns * column_width)
    spare = (content_width - widths.sum() - (shelf.size - 1) * gap) / shelf.size
    figures = List.filled_by(shelf.size, at => diagram.draw(plan, shelf[at], widths[at] + spare))
    height = figures.map(figure => figure.height).max() else panic("a shelf is never empty")

    var x = 0
    for at, figure in figures {
      panels.push("""
        <g id="branch-{shelf[at]}" transform="translate({x} {y})">
        <rect class="panel" width="{figure.width}" height="{height}" rx="8"/>
        {figure.markup}</g>

        """)
      x += figure.width + gap
    }

    y += height + gap
  }

  Figure { width: content_width, height: y - gap, markup: "{panels}" }
}

fn key() -> Html {
  pair_route: Html =
    "<path class='pair_bed' d='M-21 19H21'/><path class='pair_route' d='M-21 19H21'/>"
  entries: List<(Html, Str)> = [
    ("<path class='single_route' d='M-21 19H21'/>", "Route of a\nsingle failure"),
    (pair_route, "Route of\na pair"),
    (symbols.gate(:all_of, 0, 0), "Needs all\nits causes"),
    (symbols.gate(:any_of, 0, 0), "Needs any\none cause"),
    (symbols.gate(:at_least(2), 0, 0), "Needs at least\nthat many"),
    (symbols.failure("F", false, 0, 0), "A failure"),
    (symbols.failure("F", true, 0, 0), "One failure in\nseveral places"),
    (symbols.triangle("n", 0, 0), "Drawn as\nbranch n"),
  ]

  var drawn = List<Html>()
  for index, (symbol, meaning) in entries {
    x = index * 134
    text = Style.note.wrap(meaning, 90)
    drawn.push("<g transform='translate({x + 17} 2) scale(0.75)'>{symbol}</g>")
    drawn.push(text.draw(x + 40, 16 - text.height() / 2))
  }

  "{drawn}"
}
