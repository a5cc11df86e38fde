// Lemmas about what a part holds, and about what a folded tree means.
part of parts

// Whatever fails in the whole tree, if each part is taken to fail just when its branch occurs, then
// every event that's shown occurs just when it does in the whole tree.
pub proof fn folding_keeps_the_meaning(
  folded: Folded,
  whole: Tree,
  parts: Set<Size>,
  failed: [Size],
  failed_as_shown: [Size],
  event: Size,
) {
  require folded.is_fold_of(whole, parts), event < folded.sources.size
  require every at, source in folded.sources {
    if folded.tree.is_failure(at) { failed_as_shown.has(at) == whole.occurs(source, failed) }
  }

  decreases event

  claim folded.tree.occurs(event, failed_as_shown) == whole.occurs(folded.sources[event], failed)

  if folded.tree.is_gate(event) {
    source = folded.sources[event]
    (kept, written) = (folded.tree.causes_of(event), whole.causes_of(source))
    prove every at, cause in kept {
      folded.tree.occurs(cause, failed_as_shown) == whole.occurs(written[at], failed)
    } by {
      folding_keeps_the_meaning(folded, whole, parts, failed, failed_as_shown, cause)
    }

    counts_agree(folded.tree, kept, event, failed_as_shown, whole, written, source, failed)
  }
}

proof fn counts_agree(
  a: Tree,
  a_causes: [Size],
  a_effect: Int,
  a_failed: [Size],
  b: Tree,
  b_causes: [Size],
  b_effect: Int,
  b_failed: [Size],
) {
  require a_causes.size == b_causes.size
  require every at, cause in a_causes {
    cause < a_effect
      and b_causes[at] < b_effect
      and a.occurs(cause, a_failed) == b.occurs(b_causes[at], b_failed)
  }

  decreases a_causes.size

  claim a.count_occurring(a_causes, a_effect, a_failed)
    == b.count_occurring(b_causes, b_effect, b_failed)

  if a_causes.size > 0 {
    last = a_causes.size - 1
    counts_agree(a, a_causes[..last], a_effect, a_failed, b, b_causes[..last], b_effect, b_failed)
  }
}

// The part that an event's causes are inside.
spec fn holder_below(effect: Size, holders: [Size?], parts: Set<Size>) -> Size? {
  holder = holders.get(effect) else return none
  if holder is none and parts.has(effect) { some(effect) } else { holder }
}

// Whether each gate, from `first` on, has passed its holder to all its causes.
spec fn are_holders(holders: [Size?], tree: Tree, parts: Set<Size>, first: Size) -> Bool {
  holders.size == tree.events.size
    and holders[tree.top()] is none
    and every effect in first..holders.size {
      every cause in tree.causes_of(effect) {
        holders[cause] == holder_below(effect, holders, parts)
      }
    }
}

// Whether each holder is an outermost part, from `first` on, that has its event inside it.
spec fn are_inside(holders: [Size?], tree: Tree, parts: Set<Size>, first: Size) -> Bool {
  every event, holder in holders {
    if holder is some(branch) {
      first <= branch < holders.size
        and parts.has(branch)
        and holders[branch] is none
        and is_within(event, branch, tree)
    }
  }
}

// Whether each event's noted use is a gate, from `first` on, that gave it its holder.
spec fn are_uses(
  used_by: [Size?],
  holders: [Size?],
  tree: Tree,
  parts: Set<Size>,
  first: Size,
) -> Bool {
  used_by.size == holders.size and every cause, use in used_by {
    if use is some(effect) {
      first <= effect
        and tree.causes_of(effect).has(cause)
        and holders[cause] == holder_below(effect, holders, parts)
    }
  }
}

// A holder is passed all the way down.
proof fn holds_all_within(
  holders: [Size?],
  tree: Tree,
  parts: Set<Size>,
  first: Size,
  branch: Size,
  event: Size,
) {
  require are_holders(holders, tree, parts, first), first <= event + 1

  decreases tree.events.size - event

  claim if event != branch
      and is_within(event, branch, tree)
      and holder_below(branch, holders, parts) is not none {
    event < holders.size and holders[event] == holder_below(branch, holders, parts)
  }

  prove every effect in event + 1..tree.events.size {
    if effect != branch
        and is_within(effect, branch, tree)
        and holder_below(branch, holders, parts) is not none {
      holders[effect] == holder_below(branch, holders, parts)
    }
  } by {
    holds_all_within(holders, tree, parts, first, branch, effect)
  }
}

// Two gates that would give one cause different holders show that a part shares it.
proof fn clash_is_unfit(
  holders: [Size?],
  tree: Tree,
  parts: Set<Size>,
  first: Size,
  insider: Size,
  outsider: Size,
  cause: Size,
) {
  require are_holders(holders, tree, parts, first + 1), are_inside(holders, tree, parts, first)
  require first <= insider, tree.causes_of(insider).has(cause)
  require first <= outsider, tree.causes_of(outsider).has(cause)
  require holder_below(insider, holders, parts) != holder_below(outsider, holders, parts)

  claim if holder_below(insider, holders, parts) is some(branch) {
    parts.has(branch) and is_unfit(branch, tree, parts)
  }

  if holder_below(insider, holders, parts) is some(branch) {
    holds_all_within(holders, tree, parts, first + 1, branch, outsider)
    prove every outer in parts { outer == branch or not is_within(branch, outer, tree) } by {
      holds_all_within(holders, tree, parts, first + 1, outer, branch)
      has_causes(tree, outer, branch)
    }
  }
}

proof fn holders_keep_apart(folded: Folded, holders: [Size?], whole: Tree, parts: Set<Size>) {
  require are_holders(holders, whole, parts, 0), folded.is_fold_of(whole, parts)
  require every source in folded.sources { source < holders.size and holders[source] is none }

  claim folded.splits_no_cause(whole)

  prove every at, source in folded.sources {
    every event: Size {
      if folded.tree.is_failure(at) and event != source and is_within(event, source, whole) {
        event < holders.size and holders[event] == source
      }
    }
  } by {
    holds_all_within(holders, whole, parts, 0, source, event)
    has_causes(whole, source, event)
  }
}

proof fn has_causes(tree: Tree, branch: Size, event: Size) {
  decreases tree.events.size - event

  claim if event != branch and is_within(event, branch, tree) { tree.is_gate(branch) }

  prove every effect in event + 1..tree.events.size {
    if effect != branch and is_within(effect, branch, tree) { tree.is_gate(branch) }
  } by {
    has_causes(tree, branch, effect)
  }
}
