fn edges_of(pairs: [(StepId, StepId)]) -> List<Edge> {
  pairs.map(((first, then)) => Edge { first, then })
}

test "a chain orders its ends, in one direction" {
  order = Order.new(4, edges_of([(2, 0), (3, 2), (3, 1)]))
  expect order.puts_before(3, 0) and not order.puts_before(0, 3)
  expect not order.puts_before(1, 0) and not order.puts_before(0, 0)
}

test "a cycle is reported in the order that its steps would run" {
  expect Order.new(1, edges_of([(0, 0)])) fails Cycle { steps: [0] }
  expect Order.new(4, edges_of([(0, 1), (1, 2), (2, 0), (2, 3)])) fails Cycle { steps: [1, 2, 0] }
}

type FewSteps = Int where 0 <= it < 6

test "only a real cycle is refused" (pairs: List<(FewSteps, FewSteps)>) {
  edges = pairs.map(((first, then)) => Edge { first, then })
  _ = Order.new(6, edges) catch cycle {
    for i, first in cycle.steps {
      expect edges.has(Edge { first, then: cycle.steps[(i + 1) % cycle.steps.size] })
    }

    return
  }
}
