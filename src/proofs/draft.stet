part of draft

proof fn keeps_edge(fewer: Declarations, more: Declarations, edge: Edge) {
  require is_part_of(fewer, more), fewer.orders(edge)
  claim more.orders(edge)
  claim if fewer.feeds(edge) { more.feeds(edge) }

  prove if fewer.has(:after(edge.then, edge.first)) { more.has(:after(edge.then, edge.first)) }
  prove every file: Text {
    if fewer.has_output(edge.first, file) and fewer.has_input(edge.then, file) {
      more.has_output(edge.first, file) and more.has_input(edge.then, file)
    }
  } by {
    prove fewer.has(:output(edge.first, file)) and fewer.has(:input(edge.then, file))
  }
}

proof fn has_implied(declared: Declarations, added: Declaration, other: Declaration) {
  claim if declared.has(added) and declared.implies(added, other) { declared.has(other) }

  if added is :input_tree(step, folder)
      and other is :input(_, file)
      and declared.has(added)
      and declared.implies(added, other) {
    trees.covers_what_it_would(declared.in_trees.value, step, folder, file)
  }
}

// More declarations keep every chain, and so meet every need that was met.
pub proof fn keeps_chains(fewer: Declarations, more: Declarations) {
  require is_part_of(fewer, more)
  claim every first: Int {
    every then: Int {
      (if is_chained(fewer, first, then) { is_chained(more, first, then) })
        and (if order.is_fed(fewer, first, then) { order.is_fed(more, first, then) })
    }
  }

  claim every step: StepId {
    every file: Text {
      if fewer.has_input(step, file) { more.has_input(step, file) }
    }
  } by {
    prove if fewer.has(:input(step, file)) { more.has(:input(step, file)) }
  }

  prove every edge: Edge {
    if fewer.orders(edge) {
      more.orders(edge) and (if fewer.feeds(edge) { more.feeds(edge) })
    }
  } by {
    keeps_edge(fewer, more, edge)
  }
}
