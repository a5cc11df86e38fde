// The table of findings, which takes the pages after the tree's.
import markup
import ./findings { Finding, Findings }
import ./headings
import ./layout { Layout }
import ./lettering { LinkedText, Paragraph, Style, drawn_name }
import ./pages { Pages, add_page_list }
import ./paper { Figure, content_width }
import ./risks { Risks }
import ./rounding { Rounded, Share }
import ./tree { Tree, failure_label }

const heading_height = 38
const padding = 4
const label_width = 84
const number_width = 84  // For a chance or a share, if the tree has chances.

type Row = heading(Text) | finding(Finding, chance: Rounded?) | fix(failure: Size, Share)

fn cell_width(has_chances: Bool) -> Int {
  (content_width - label_width - if has_chances { number_width } else { 0 }) / 2
}

// `cells` describes each failure once, since it may be in a great many pairs.
pub type Listing { cells: Map<Size, Paragraph>, pages: List<List<Row>> }

fn describe_failures(
  tree: Tree,
  layouts: [Layout],
  pages: Pages,
  width: Int,
) -> Map<Size, Paragraph> {
  var drawn_on = Map<Size, List<Int>>()
  for number, layout in layouts {
    for spot in layout.spots {
      :failure(event) = spot.card.symbol else continue
      drawn_on.get_or_insert(event, []).push_unique(pages.places[number].page)
    }
  }

  var cells = Map<Size, Paragraph>()
  for event, on in drawn_on {
    var text = LinkedText("{failure_label(event)} · {drawn_name(tree, event)} (")
    add_page_list(edit text, on)
    text.add(")")
    cells[event] = Style.cell.wrap_linked(text, width - 30)
  }

  cells
}

fn rows_of(found: Findings) -> List<Row> {
  singles = if found.singles.is_empty() { "none" } else { "{found.singles.size}" }
  pairs = if found.pairs.is_empty() { "none" } else { "{found.pairs.size}" }
  var rows: List<Row> = [:heading("{headings.singles}: {singles}")]
  for index, _ in found.singles { rows.push(:finding(found.single(index), none)) }
  rows.push(:heading("{headings.pairs}: {pairs}"))
  for index, _ in found.pairs { rows.push(:finding(found.pair(index), none)) }
  rows
}

fn ranked_rows_of(found: Findings, risks: Risks, tree: Tree) -> List<Row> {
  ranked = risks.rank_findings(found)
  var rows: List<Row> = [
    :heading("{headings.top_chance}: {risks.chances[tree.top()].text()}"),
    :heading("{headings.likeliest}{if ranked.is_empty() { ": none" } else { "" }}"),
  ]

  for (finding, chance) in ranked { rows.push(:finding(finding, chance)) }
  rows.push(:heading(headings.fix_first))
  for (failure, share) in risks.rank_failures() { rows.push(:fix(failure, share)) }
  rows
}

pub fn Listing.of(
  found: Findings,
  risks: Risks?,
  tree: Tree,
  layouts: [Layout],
  pages: Pages,
) -> Listing {
  cells = describe_failures(tree, layouts, pages, cell_width(risks is not none))
  var listing = Listing { cells, pages: [] }
  rows = if risks is some(known) { ranked_rows_of(found, known, tree) } else { rows_of(found) }
  room = paper.body_height(tree)
  var page = List<Row>(), used = 0
  for index, row in rows {
    // A heading stays with the row below it.
    var needed = listing.height_of(row)
    if row is :heading(_) and rows.get(index + 1) is some(next) {
      needed += listing.height_of(next)
    }

    if used + needed > room and page.any(earlier => earlier is not :heading(_)) {
      listing.pages.push(replace(edit page, []))
      used = 0
    }

    page.push(row)
    used += listing.height_of(row)
  }

  listing.pages.push(page)
  listing
}

pub fn Listing.page_count(self) -> Int { @pages.size }

fn Listing.cell(self, failure: Size) -> read Paragraph {
  @cells.get(failure) else panic("every failure is drawn")
}

fn Listing.height_of(self, row: Row) -> Int {
  match row {
    :heading(_) => heading_height
    :fix(failure, _) => @cell(failure).height() + 2 * padding
    :finding(finding, _) => {
      var tallest = @cell(finding.first).height()
      if finding.second is some(second) { tallest = max(tallest, @cell(second).height()) }
      tallest + 2 * padding
    }
  }
}

// Draws one of the listing's own pages, counting from 0.
pub fn Listing.draw(self, page: Int) -> Figure {
  var drawn = List<Html>(), y = 0
  for row in @pages[page] {
    drawn.push("<g transform='translate(0 {y})'>{@draw_row(row)}</g>\n")
    y += @height_of(row)
  }

  Figure { width: content_width, height: y, markup: "{drawn}" }
}

fn Listing.draw_row(self, row: Row) -> Html {
  match row {
    :heading(text) => "<text class='section' y='27'>{text}</text>"
    :finding(finding, chance) => {
      kind = if finding.is_single() { "finding single" } else { "finding pair" }
      on_band(kind, @draw_finding(finding, chance), @height_of(row))
    }
    :fix(failure, share) => {
      cell = @cell(failure).draw(number_width + 10, padding)
      on_band("fix", "{draw_number(share.text())}{cell}", @height_of(row))
    }
  }
}

fn Listing.draw_finding(self, finding: Finding, chance: Rounded?) -> Html {
  number: Html = if chance is some(shown) { draw_number(shown.text()) } else { "" }
  start = if chance is none { 0 } else { number_width }
  left = start + label_width
  tag = draw_tag(finding.label(), start + 10)
  first_cell = @cell(finding.first).draw(left, padding)
  second = finding.second else return "{number}{tag}{first_cell}"

  middle = left + cell_width(chance is not none)
  "{number}{tag}{first_cell}{draw_tag("+", middle - 20)}{@cell(second).draw(middle, padding)}"
}

fn draw_number(text: Str) -> Html { Style.cell.line(text).draw(10, padding) }

fn draw_tag(text: Str, x: Int) -> Html { "<text class='tag' x='{x}' y='17'>{text}</text>" }

fn on_band(kind: Str, contents: Html, height: Int) -> Html {
  band: Html = "<rect width='{content_width}' height='{height - 2}' y='1' rx='4'/>"
  "<g class='{kind}'>{band}{contents}</g>"
}
