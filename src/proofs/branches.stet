// Why each gate is drawn exactly once. The top fault's is, and so in turn is each gate below one
// that is: a gate with one use gets one box, and all the boxes of a repeated gate lead to one
// branch.
part of branches

proof fn drawn_once(branches: [Branch], tree: Tree, event: Int) {
  require are_cut_from(branches, tree), 0 <= event < tree.events.size
  decreases tree.events.size - event

  claim times_drawn(branches, event)
    == Int(tree.is_gate(event) and first_twin(tree, event) == event)

  prove every number in 0..branches.size { is_start(branches, tree, number) } by {
    starts_well(branches, tree, number)
  }

  if not tree.is_gate(event) or first_twin(tree, event) != event { return }
  if event == tree.top() {
    // The top fault heads the first branch, and is nobody's cause, so it isn't inside one too.
    never_opened(branches, tree, event)
    return
  }

  has_a_use(tree, event)
  prove every effect in event + 1..tree.events.size {
    if first_twin(tree, effect) == effect and tree.causes_of(effect).has(event) {
      times_drawn(branches, event) == 1
    }
  } by {
    drawn_once(branches, tree, effect)
    drawn_once_below(branches, tree, event, effect)
  }
}

proof fn drawn_once_below(branches: [Branch], tree: Tree, event: Int, effect: Int) {
  require are_cut_from(branches, tree),
    every number in 0..branches.size { is_start(branches, tree, number) }
  require tree.is_gate(event), first_twin(tree, event) == event, tree.causes_of(effect).has(event)
  require first_twin(tree, effect) == effect, times_drawn(branches, effect) == 1

  claim times_drawn(branches, event) == 1

  at = tree.causes_of(effect).find(event) else return
  prove every number, branch in branches {
    first_twin(tree, branch.head.event) == branch.head.event
  } by {
    prove is_start(branches, tree, number)
  }

  heads_count(branches, event)
  boxes_in_branches(branches, heads_of(branches), tree, event, effect, at)
  one_branch_covers(branches, tree, effect, at)
  heads_count(branches, effect)
  boxes_are_gates_or_transfers(branches, heads_of(branches), tree, event)
  transfers_have_a_head(branches, tree, event)
  if not is_used_once(tree, event) { never_opened(branches, tree, event) }
}

spec fn has_head(branches: [Branch], event: Int) -> Bool {
  any branch in branches { branch.head.event == event and branch.head.first_cause == 0 }
}

proof fn heads_count(branches: [Branch], event: Int) {
  require branches.all_distinct(branch => branch.head)

  claim branches.count(branch => branch.head.event == event and branch.head.first_cause == 0)
    == Int(has_head(branches, event))
}

proof fn never_opened(branches: [Branch], tree: Tree, event: Int) {
  require are_cut_from(branches, tree), not (tree.is_gate(event) and is_used_once(tree, event))

  claim branches.sum(branch => times_opened(branch.causes, event)) == 0

  prove every branch in branches { times_opened(branch.causes, event) == 0 }
}

// The boxes for an event or its twins.
spec fn times_boxed(nodes: [Node], tree: Tree, event: Int) -> Int {
  nodes_in(nodes).count(node => event_in(node) is some(shown) and first_twin(tree, shown) == event)
}

spec fn times_transferred(nodes: [Node], tree: Tree, event: Int) -> Int {
  nodes_in(nodes).count(node => node is :transfer(shown, _) and first_twin(tree, shown) == event)
}

proof fn boxes_are_gates_or_transfers(branches: [Branch], heads: [Head], tree: Tree, event: Int) {
  require tree.is_gate(event), every branch in branches { is_true_branch(branch, tree, heads) }

  claim branches.sum(branch => times_boxed(branch.causes, tree, event))
    == branches.sum(branch => times_opened(branch.causes, event))
      + branches.sum(branch => times_transferred(branch.causes, tree, event))

  prove every branch in branches {
    times_boxed(branch.causes, tree, event)
      == times_opened(branch.causes, event) + times_transferred(branch.causes, tree, event)
  }
}

proof fn transfers_have_a_head(branches: [Branch], tree: Tree, event: Int) {
  require are_cut_from(branches, tree), event != tree.top()

  claim has_head(branches, event)
    == (branches.sum(branch => times_transferred(branch.causes, tree, event)) > 0)

  prove has_head(branches, event)
    == any branch in branches { times_transferred(branch.causes, tree, event) > 0 }
}

// Whether a branch has the box for cause number `at` of `effect` directly below its head.
spec fn covers(head: Head, tree: Tree, effect: Int, at: Int) -> Bool {
  head.event == effect
    and head.first_cause <= at
    and (at < head.first_cause + max_columns - 1
      or tree.causes_of(effect).size - head.first_cause <= max_columns)
}

// `boxes` is no less than `least`, and no more if `event` has just one use.
spec fn is_explained(boxes: Int, least: Int, tree: Tree, event: Int) -> Bool {
  boxes >= least and if is_used_once(tree, event) { boxes == least }
}

// An event gets a box wherever the gate that it's a cause of is drawn.
proof fn boxes_in_branches(
  branches: [Branch],
  heads: [Head],
  tree: Tree,
  event: Int,
  effect: Int,
  at: Int,
) {
  require is_use(tree, event, effect, at)
  require every branch in branches {
    is_true_branch(branch, tree, heads) and first_twin(tree, branch.head.event) == branch.head.event
  }

  claim is_explained(
    branches.sum(branch => times_boxed(branch.causes, tree, event)),
    branches.count(branch => covers(branch.head, tree, effect, at))
      + branches.sum(branch => times_opened(branch.causes, effect)),
    tree,
    event,
  )

  last = branches.last() else return
  boxes_in_branches(branches[..branches.size - 1], heads, tree, event, effect, at)
  row = first_row(last, tree, heads)
  boxes_in_row(row, last.head, heads, tree, event, effect, at)
}

spec fn first_row(branch: Branch, tree: Tree, heads: [Head]) -> [Node] {
  claim if has_its_causes(branch, tree, heads) {
    is_row(result, branch.head, tree)
      and (nodes_in(branch.causes) == nodes_in(result)
        or nodes_in(branch.causes) == nodes_in(result) + [branch.causes[max_columns - 1]])
  }

  if branch.causes.last() is some(:more(_)) {
    branch.causes[..branch.causes.size - 1]
  } else {
    branch.causes
  }
}

// Whether the nodes are for a run of a gate's causes, which begins at `start`.
spec fn is_row(nodes: [Node], start: Head, tree: Tree) -> Bool {
  causes = tree.causes_of(start.event)
  start.first_cause + nodes.size <= causes.size
    and every at, node in nodes { event_in(node) == causes[start.first_cause + at] }
}

proof fn boxes_in_row(
  nodes: [Node],
  start: Head,
  heads: [Head],
  tree: Tree,
  event: Int,
  effect: Int,
  at: Int,
) {
  require is_use(tree, event, effect, at),
    is_row(nodes, start, tree),
    first_twin(tree, start.event) == start.event
  require every node in nodes_in(nodes) { is_true_node(node, tree, heads) }
  decreases (start.event, nodes.size)

  claim is_explained(
    times_boxed(nodes, tree, event),
    Int(start.event == effect and 0 <= at - start.first_cause < nodes.size)
      + times_opened(nodes, effect),
    tree,
    event,
  )

  last = nodes.last() else return
  rest = nodes[..nodes.size - 1]
  prove nodes_in(nodes) == nodes_in(rest) + nodes_in([last])
  boxes_in_row(rest, start, heads, tree, event, effect, at)
  prove is_use(tree, event, start.event, start.first_cause + rest.size)
    == (event_in(last) is some(shown) and first_twin(tree, shown) == event)
  if last is :gate(shown, causes) {
    prove nodes_in([last]) == [last] + nodes_in(causes)
    prove is_true_node(last, tree, heads)
    boxes_in_row(causes, Head { event: shown }, heads, tree, event, effect, at)
  }
}

proof fn rows_have_no_more(nodes: [Node], start: Head, heads: [Head], tree: Tree) {
  require is_row(nodes, start, tree),
    every node in nodes_in(nodes) { is_true_node(node, tree, heads) }
  decreases (start.event, nodes.size)

  claim every node in nodes_in(nodes) { node is not :more(_) }

  last = nodes.last() else return
  rest = nodes[..nodes.size - 1]
  rows_have_no_more(rest, start, heads, tree)
  if last is :gate(shown, causes) {
    prove nodes_in([last]) == [last] + nodes_in(causes)
    rows_have_no_more(causes, Head { event: shown }, heads, tree)
  }
}

// A branch starts a gate that no twin stands for, or continues one just where it was left off.
spec fn is_start(branches: [Branch], tree: Tree, number: Int) -> Bool {
  branch = branches.get(number) else return false
  head = branch.head
  first_twin(tree, head.event) == head.event
    and has_head(branches, head.event)
    and head.first_cause % (max_columns - 1) == 0
    and (head.first_cause == 0 or head.first_cause + 1 < tree.causes_of(head.event).size)
}

proof fn starts_well(branches: [Branch], tree: Tree, number: Int) {
  require are_cut_from(branches, tree), 0 <= number < branches.size
  decreases number

  claim is_start(branches, tree, number)

  if number == 0 { return }
  earlier = range_list(0, number)
      .first_where(earlier => has_triangle(branches[earlier].causes, number))
    else return
  (branch, heads) = (branches[earlier], heads_of(branches))
  node = nodes_in(branch.causes).first_where(node => triangle_in(node) == number) else return
  prove is_true_node(node, tree, heads)
  if node is :more(_) {
    starts_well(branches, tree, earlier)
    rows_have_no_more(first_row(branch, tree, heads), branch.head, heads, tree)
  }
}

proof fn one_branch_covers(branches: [Branch], tree: Tree, effect: Int, at: Int) {
  require are_cut_from(branches, tree), 0 <= at < tree.causes_of(effect).size
  require every number in 0..branches.size { is_start(branches, tree, number) }

  claim branches.count(branch => covers(branch.head, tree, effect, at))
    == Int(has_head(branches, effect))

  if branches.find_where(branch => branch.head.event == effect and branch.head.first_cause == 0)
      is some(first) {
    some_branch_covers(branches, tree, first, at)
    if branches.find_where(branch => covers(branch.head, tree, effect, at)) is some(found) {
      prove every number, branch in branches {
        covers(branch.head, tree, effect, at) == (number == found)
      }
    }
  }
}

proof fn some_branch_covers(branches: [Branch], tree: Tree, number: Int, at: Int) {
  require are_cut_from(branches, tree), 0 <= number < branches.size
  require branches[number].head.first_cause <= at < tree.causes_of(branches[number].head.event).size
  decreases at - branches[number].head.first_cause

  claim any branch in branches { covers(branch.head, tree, branches[number].head.event, at) }

  branch = branches[number]
  if covers(branch.head, tree, branch.head.event, at) { return }
  if branch.causes[max_columns - 1] is :more(next) { some_branch_covers(branches, tree, next, at) }
}
