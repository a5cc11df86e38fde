fn three_failures_under(rule: Rule) -> Tree {
  top = Event { name: "top", gate: Gate { rule, causes: [0, 1, 2] } }
  Tree { events: [Event { name: "a" }, Event { name: "b" }, Event { name: "c" }, top] }
}

fn top_occurs(rule: Rule, failed: [Size]) -> Bool { three_failures_under(rule).outcome(failed)[3] }

test top_occurs {
  :any_of, []             => false
  :any_of, [1]            => true
  :all_of, [0, 2]         => false
  :all_of, [0, 1, 2]      => true
  :at_least(2), [2]       => false
  :at_least(2), [2, 2]    => false
  :at_least(2), [0, 2]    => true
  :at_least(2), [0, 1, 2] => true
}

test "a gate's logic ignores how it was written" {
  any_gate = Gate { rule: :any_of, causes: [0, 1] }
  expect any_gate.logic() == Gate { rule: :at_least(1), causes: [1, 0] }.logic()
  expect any_gate.logic() != Gate { rule: :all_of, causes: [0, 1] }.logic()
}

test "a failure can't come after a gate" {
  (a, b) = (Event { name: "a" }, Event { name: "b" })
  gate = Event { name: "G", gate: Gate { rule: :any_of, causes: [0] } }
  expect are_failures_first([a, b, gate]) and not are_failures_first([a, gate, b])
  expect three_failures_under(:any_of).failure_count() == 3
}
