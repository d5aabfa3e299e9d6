import ./order

type FewSteps = Int where 0 <= it < 6

fn edges_of(pairs: [(FewSteps, FewSteps)]) -> List<Edge> {
  pairs.map(((first, then)) => Edge { first, then })
}

fn is_acyclic(edges: [Edge]) -> Bool {
  _ = order.schedule(6, edges) catch _ { return false }
  true
}

test "the earlier wish wins" {
  expect Set.of(grant(edges_of([(0, 1)]), edges_of([(1, 2), (2, 0), (2, 3)])))
    == Set.of(edges_of([(1, 2), (2, 3)]))
}

test "grants the same wishes as trying them one at a time" (
  declared: List<(FewSteps, FewSteps)>,
  wanted: List<(FewSteps, FewSteps)>,
) {
  fixed = edges_of(declared).filter(edge => edge.first < edge.then)
  var expected = List<Edge>()
  for wish in edges_of(wanted) {
    if is_acyclic(fixed + expected + [wish]) { expected.push(wish) }
  }

  expect Set.of(grant(fixed, edges_of(wanted))) == Set.of(expected)
}
