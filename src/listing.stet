// The table of findings, which takes the pages after the tree's.
import markup
import ./findings { Findings }
import ./layout { Layout }
import ./lettering { Paragraph, Style }
import ./pages { Pages, page_list, wrap_with_links }
import ./paper { Figure, content_width }
import ./report { failure_label, pair_label, single_label }
import ./tree { Tree }

const heading_height = 38
const padding = 4
const label_width = 84
const cell_width = (content_width - label_width) / 2

// A finding's row has its index among the singles or the pairs.
type Row = heading(Text) | single(Size) | pair(Size)

// `cells` describes each failure once, since it may be in a great many pairs.
pub type Listing { found: Findings, cells: Map<Size, Paragraph>, pages: List<List<Row>> }

fn describe_failures(tree: Tree, layouts: [Layout], pages: Pages) -> Map<Size, Paragraph> {
  var drawn_on = Map<Size, List<Int>>()
  for number, layout in layouts {
    for spot in layout.spots {
      :failure(event) = spot.card.symbol else continue
      drawn_on.get_or_insert(event, []).push_unique(pages.places[number].page)
    }
  }

  var cells = Map<Size, Paragraph>()
  for event, on in drawn_on {
    text = "{failure_label(event)} · {tree.events[event].name} ({page_list(on)})"
    cells[event] = wrap_with_links(text, on, Style.cell, cell_width - 30)
  }

  cells
}

fn rows_of(found: Findings) -> List<Row> {
  singles = if found.singles.is_empty() { "none" } else { "{found.singles.size}" }
  pairs = if found.pairs.is_empty() { "none" } else { "{found.pairs.size}" }
  var rows: List<Row> = [:heading("Single failures that are enough by themselves: {singles}")]
  for index, _ in found.singles { rows.push(:single(index)) }
  rows.push(:heading("Pairs in which neither failure is enough alone: {pairs}"))
  for index, _ in found.pairs { rows.push(:pair(index)) }
  rows
}

pub fn Listing.of(found: Findings, tree: Tree, layouts: [Layout], pages: Pages) -> Listing {
  var listing = Listing { found, cells: describe_failures(tree, layouts, pages), pages: [] }
  rows = rows_of(found)
  room = paper.body_height(tree)
  var page = List<Row>(), used = 0
  for index, row in rows {
    // A heading stays with the row below it.
    var needed = listing.height_of(row)
    if row is :heading(_) and rows.get(index + 1) is some(next) {
      needed += listing.height_of(next)
    }

    if used + needed > room and page.any(earlier => earlier is not :heading(_)) {
      listing.pages.push(replace(edit page, []))
      used = 0
    }

    page.push(row)
    used += listing.height_of(row)
  }

  listing.pages.push(page)
  listing
}

pub fn Listing.page_count(self) -> Int { @pages.size }

fn Listing.cell(self, failure: Size) -> read Paragraph {
  @cells.get(failure) else panic("every failure is drawn")
}

fn Listing.height_of(self, row: Row) -> Int {
  match row {
    :heading(_) => heading_height
    :single(index) => @cell(@found.singles[index]).height() + 2 * padding
    :pair(index) => {
      (first, second) = @found.pairs[index]
      max(@cell(first).height(), @cell(second).height()) + 2 * padding
    }
  }
}

// Draws one of the listing's own pages, counting from 0.
pub fn Listing.draw(self, page: Int) -> Figure {
  var drawn = List<Html>(), y = 0
  for row in @pages[page] {
    drawn.push("<g transform='translate(0 {y})'>{@draw_row(row)}</g>\n")
    y += @height_of(row)
  }

  Figure { width: content_width, height: y, markup: "{drawn}" }
}

fn Listing.draw_row(self, row: Row) -> Html {
  match row {
    :heading(text) => "<text class='section' y='27'>{text}</text>"
    :single(index) => {
      cells = @cell(@found.singles[index]).draw(label_width, padding)
      finding("single", single_label(index), cells, @height_of(row))
    }
    :pair(index) => {
      (first, second) = @found.pairs[index]
      middle = label_width + cell_width
      plus: Html = "<text class='tag' x='{middle - 20}' y='17'>+</text>"
      cells: Html =
        "{@cell(first).draw(label_width, padding)}{plus}{@cell(second).draw(middle, padding)}"
      finding("pair", pair_label(index), cells, @height_of(row))
    }
  }
}

fn finding(kind: Str, label: Str, cells: Html, height: Int) -> Html {
  band: Html = "<rect width='{content_width}' height='{height - 2}' y='1' rx='4'/>"
  "<g class='finding {kind}'>{band}<text class='tag' x='10' y='17'>{label}</text>{cells}</g>"
}
