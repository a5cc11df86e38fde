// Carries what's known of the branches over to their layouts, which are what's drawn.
part of plan

proof fn layouts_follow_branches(layouts: [Layout], branches: [Branch], tree: Tree) {
  require are_cut_from(branches, tree), are_layouts_of(layouts, branches, heads_of(branches), tree)

  claim every event in 0..tree.events.size {
    layouts.sum(layout => gates_in(layout, event)) == times_drawn(branches, event)
  } by {
    same_gates(layouts, branches, heads_of(branches), tree, event)
  }

  claim every number, layout in layouts {
    every index, spot in layout.spots {
      leads_to_its_causes(spot, layouts, tree) and has_its_event(spot, layouts, tree)
    }
  } by {
    triangle_leads_on(layouts, branches, tree, number, index)
  }

  claim every number, layout in layouts {
    every index in 1..layout.spots.size { is_below_its_effect(layout.spots[index], layout, tree) }
  } by {
    box_is_below_its_effect(layout, branches[number], heads_of(branches), tree, index)
  }

  claim every number in 1..layouts.size {
    any earlier in 0..number { layouts[earlier].has_triangle(number) }
  }
}

spec fn are_layouts_of(layouts: [Layout], branches: [Branch], heads: [Head], tree: Tree) -> Bool {
  layouts.size == branches.size
    and every number, layout in layouts { layout.shows(branches[number], tree, heads) }
}

proof fn same_gates(layouts: [Layout], branches: [Branch], heads: [Head], tree: Tree, event: Int) {
  require are_layouts_of(layouts, branches, heads, tree)
  decreases layouts.size

  claim layouts.sum(layout => gates_in(layout, event)) == times_drawn(branches, event)

  if layouts.size == 0 { return }
  last = layouts.size - 1
  same_gates(layouts[..last], branches[..last], heads, tree, event)
  same_gates_below(layouts[last].spots, nodes_in(branches[last].causes), event)
}

proof fn same_gates_below(spots: [Spot], nodes: [Node], event: Int) {
  require spots.size == nodes.size + 1,
    every at, node in nodes { is_symbol_for(spots[at + 1].card.symbol, node) }
  decreases nodes.size

  claim spots.count(spot => spot.card.symbol is :gate(shown) and shown == event)
    == Int(spots[0].card.symbol is :gate(shown) and shown == event)
      + nodes.count(node => node is :gate(shown, _) and shown == event)

  if nodes.size > 0 {
    same_gates_below(spots[..nodes.size], nodes[..nodes.size - 1], event)
  }
}

proof fn triangle_leads_on(
  layouts: [Layout],
  branches: [Branch],
  tree: Tree,
  number: Int,
  index: Int,
) {
  require are_cut_from(branches, tree), are_layouts_of(layouts, branches, heads_of(branches), tree)
  require 0 <= number < layouts.size, 0 <= index < layouts[number].spots.size

  claim leads_to_its_causes(layouts[number].spots[index], layouts, tree)
  claim has_its_event(layouts[number].spots[index], layouts, tree)
}

proof fn box_is_below_its_effect(
  layout: Layout,
  branch: Branch,
  heads: [Head],
  tree: Tree,
  index: Int,
) {
  require is_true_branch(branch, tree, heads), layout.shows(branch, tree, heads)
  require 1 <= index < layout.spots.size

  claim is_below_its_effect(layout.spots[index], layout, tree)
}
