// Lemmas about twins, and about where an event is used.
part of repeats

proof fn twins_share_a_first(tree: Tree, a: Int, b: Int) {
  require tree.are_twins(a, b)

  claim first_twin(tree, a) == first_twin(tree, b)

  prove tree.are_twins(first_twin(tree, a), b) and tree.are_twins(first_twin(tree, b), a)
}

// Every event but the top fault is a cause of a gate that's drawn.
pub proof fn has_a_use(tree: Tree, event: Int) {
  require 0 <= event < tree.top()

  claim any effect in event + 1..tree.events.size {
    first_twin(tree, effect) == effect and tree.causes_of(effect).has(event)
  }

  has_an_effect(tree, event)
  if range_list(event + 1, tree.events.size)
        .first_where(effect => tree.causes_of(effect).has(event))
      is some(effect) {
    first = first_twin(tree, effect)
    twins_share_a_first(tree, first, effect)
  }
}

pub proof fn unrepeated_is_used_once(repeats: Repeats, tree: Tree, event: Size) {
  require repeats.belong_to(tree), event < tree.top(), not repeats.is_repeated(event)

  claim is_used_once(tree, event)

  first = first_twin(tree, event)
  has_a_use(tree, event)
  has_a_use(tree, first)
  if first != event { twins_share_a_first(tree, first, event) }
}
