// All that has to be decided about a tree before any of it is drawn.
part proofs/plan

import ./branches {
  Branch, Head, Node, are_cut_from, cut, heads_of, is_true_branch, nodes_in, times_drawn,
}
import ./findings { Finding, Findings, find }
import ./layout { Layout, Spot, is_span_from, is_symbol_for }
import ./lettering { Style }
import ./listing { Listing }
import ./pages { Extent, Pages, arrange }
import ./paper
import ./repeats { Repeats, detect, first_twin }
import ./risks { Risks }
import ./rounding { Rounded }
import ./routes { Marks, Routes, travels }
import ./tree { Tree }

// The sheets draw each spot of each layout, and nothing else of the tree. So these claims are about
// the boxes and triangles that a reader sees.
pub type Plan {
  pub readonly tree: Tree,
  pub readonly found: Findings,
  pub readonly risks: Risks?,
  pub readonly repeats: Repeats,
  pub readonly traced: Finding?,  // The only finding that's colored, or none for them all.
  pub readonly layouts: List<Layout>,
  pub readonly pages: Pages,
  pub readonly listing: Listing,
  routes: Routes,
}
  // Each gate is drawn exactly once, unless an earlier twin stands for it.
  claim every event in 0..@tree.events.size {
    @layouts.sum(layout => gates_in(layout, event))
      == Int(@tree.is_gate(event) and first_twin(@tree, event) == event)
  }

  // No cause is missing below its gate, and no box is there for anything else.
  claim every layout in @layouts {
    layout.has_every_cause(@tree) and every index, spot in layout.spots {
      if index == 0 { is_whole_head(spot, @tree) } else { is_below_its_effect(spot, layout, @tree) }
    }
  }

  // Each triangle leads to the branch that has the causes it stands for.
  claim every layout in @layouts {
    every spot in layout.spots { leads_to_its_causes(spot, @layouts, @tree) }
  }

  // Each box is for its own event, whose chance it shows, unless it stands for more causes.
  claim every layout in @layouts {
    every spot in layout.spots { has_its_event(spot, @layouts, @tree) }
  }

  // Each branch is on one page, and lists just the pages on which a triangle for it is drawn.
  claim @pages.places.size == @layouts.size and @pages.referring_pages.size == @layouts.size
  claim every place in @pages.places { 1 <= place.page <= @pages.count }
  claim every number, listed in @pages.referring_pages {
    every page: Int {
      listed.has(page) == has_triangle_on(page, number, @layouts, @pages)
    }
  }

  // A reader who starts at the top fault can reach every branch.
  claim every number in 1..@layouts.size {
    any earlier in 0..number { @layouts[earlier].has_triangle(number) }
  }

  claim if @traced is some(finding) {
    @found.has(finding) and @routes.follow_only(finding, @tree)
  } else {
    @routes.follow(@found, @tree)
  }

spec fn gates_in(layout: Layout, event: Int) -> Int {
  layout.spots.count(spot => spot.card.symbol is :gate(shown) and shown == event)
}

// A head that has a gate stands for all that gate's causes.
spec fn is_whole_head(head: Spot, tree: Tree) -> Bool {
  if head.card.symbol is :gate(event) {
    is_span_from(head.span, Head { event }, tree)
  } else {
    true
  }
}

// A box hangs from its effect's, and shows the cause that it stands for, unless it has a triangle.
spec fn is_below_its_effect(spot: Spot, layout: Layout, tree: Tree) -> Bool {
  parent = spot.parent else return false
  above = layout.spots.get(parent) else return false
  cause = tree.causes_of(spot.span.effect).get(spot.span.from) else return false
  is_its_effect = if parent == 0 {
    above.span.effect == spot.span.effect
  } else {
    above.card.symbol == :gate(spot.span.effect)
  }

  is_its_effect and match spot.card.symbol {
    :failure(event) =>
      event == cause and tree.is_failure(event) and spot.span.to == spot.span.from + 1
    :gate(event) => event == cause and spot.span.to == spot.span.from + 1
    :triangle(_) => true
    :nothing => false
  }
}

// A triangle leads either to its event's gate, or to a branch that goes on with the same causes.
spec fn leads_to_its_causes(spot: Spot, layouts: [Layout], tree: Tree) -> Bool {
  :triangle(number) = spot.card.symbol else return true
  target = layouts.get(number) else return false
  head = target.spots.first() else return false
  cause = tree.causes_of(spot.span.effect).get(spot.span.from) else return false
  if head.card.symbol is :gate(event) {
    event == first_twin(tree, cause) and spot.span.to == spot.span.from + 1
  } else {
    head.span == spot.span
  }
}

// A box above a triangle is for the cause itself, even if the triangle leads to its twin.
spec fn has_its_event(spot: Spot, layouts: [Layout], tree: Tree) -> Bool {
  match spot.card.symbol {
    :failure(event) | :gate(event) => spot.card.event == event
    :nothing => spot.card.event is none
    :triangle(number) => {
      target = layouts.get(number) else return false
      head = target.spots.first() else return false
      cause = tree.causes_of(spot.span.effect).get(spot.span.from) else return false
      if head.card.symbol is :gate(_) { spot.card.event == cause } else { spot.card.event is none }
    }
  }
}

spec fn has_triangle_on(page: Int, number: Int, layouts: [Layout], pages: Pages) -> Bool {
  any source in 0..min(layouts.size, pages.places.size) {
    pages.places[source].page == page and layouts[source].has_triangle(number)
  }
}

pub data NoSuchFinding { label: Text }

pub fn Plan.of(take tree: Tree, traced_label: Text? = none, take risks: Risks? = none) -> Plan {
  claim if succeeds {
    result.tree == tree
      and result.found == find(tree)
      and result.traced?.label() == traced_label
      and result.risks == risks
  }

  // No tree is refused, and a label only if no finding has it.
  claim fails == (traced_label is some(label) and find(tree).labeled(label) is none)

  found = find(tree)
  repeats = detect(tree)
  traced = if traced_label is some(label) {
    some(found.labeled(label) else fail NoSuchFinding { label })
  } else {
    none
  }

  routes = if traced is some(finding) {
    Routes.of_only(finding, tree, repeats)
  } else {
    Routes.of(found, tree, repeats)
  }

  branches = cut(tree, repeats)
  layouts = branches.map(branch => Layout.of(branch, branches, tree, repeats, risks is not none))
  proof layouts_follow_branches(layouts, branches, tree)

  // A list of referring pages nearly always fits on one line. If not, its page may grow a little.
  extents = layouts.map(layout => {
    Extent { columns: layout.columns, height: layout.height(Style.note.line_height) }
  })

  pages = arrange(extents, layouts.map(layout => layout.triangles()), paper.body_height(tree))
  listing = Listing.of(found, risks, tree, layouts, pages)
  Plan { tree, found, risks, repeats, traced, layouts, pages, listing, routes }
}

pub fn Plan.page_count(self) -> Int { @pages.count + @listing.page_count() }

// The chance that a box shows, if any.
pub fn Plan.chance_of(self, spot: Spot) -> Rounded? {
  claim if @risks is some(risks) and spot.card.event is some(event) {
    result == risks.chances[event]
  } else {
    result is none
  }

  (try @risks).chances[try spot.card.event]
}

// Which kinds of route color a box, and the line above it.
pub fn Plan.marks_of(self, spot: Spot) -> Marks {
  claim if @traced is none {
    result.has_single == (any failure in @found.singles { runs_through(spot, [failure], @tree) })
      and result.has_pair
        == any pair in @found.pairs { runs_through(spot, [pair.0, pair.1], @tree) }
  }

  claim if @traced is some(finding) {
    result.has_single == (finding.second is none and runs_through(spot, [finding.first], @tree))
      and result.has_pair
        == (finding.second is some(second) and runs_through(spot, [finding.first, second], @tree))
  }

  causes = @tree.gate_of(spot.span.effect).causes
  @routes.marks(spot.span.effect, causes[spot.span.from..spot.span.to])
}

spec fn runs_through(spot: Spot, failed: [Size], tree: Tree) -> Bool {
  any at, cause in tree.causes_of(spot.span.effect) {
    spot.span.from <= at < spot.span.to and travels(tree, failed, cause, spot.span.effect)
  }
}
