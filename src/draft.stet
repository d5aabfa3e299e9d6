// The declarations with some proposed additions. Nothing else can change them, and this module only
// accepts an addition that fits one fixed serial run. That's why additions never make a cycle.
import ./declarations { Declaration, Declarations, Edge, StepId }
import ./order { has_chain }

part proofs/draft

// `lines` are the trace lines that call for it.
pub data Addition { declaration: Declaration, lines: List<Int> }

pub type Draft {
  pub readonly original: Declarations,
  pub readonly amended: Declarations,
  pub readonly additions: List<Addition>,
  pub readonly positions: List<Int>,  // each step's place in the serial run
}
  // No declaration is ever removed.
  claim every declaration: Declaration {
    if @original.has(declaration) { @amended.has(declaration) }
  }
  claim every addition in @additions { @amended.has(addition.declaration) }
  claim every edge: Edge {
    if @amended.orders(edge) { is_forward(edge, @positions) }
  }

// The serial run respects `wishes` as well as the declarations. It fails if they have a cycle.
pub fn Draft.new(step_count: Size, original: Declarations, wishes: [Edge]) -> Draft {
  claim if succeeds {
    identical(result.original, original) and result.additions.is_empty()
  }

  positions = order.schedule(step_count, original.order_edges() + wishes)
  Draft { original, amended: original, additions: [], positions }
}

// Returns false, and adds nothing, if the declaration doesn't fit the serial run.
pub fn Draft.add(edit self, addition: Addition) -> Bool {
  claim identical(@original, old @original)

  if not fits(addition.declaration, @amended, @positions) { return false }
  @amended.add(addition.declaration) catch _ { return false }
  @additions.push(addition)
  true
}

fn fits(declaration: Declaration, declarations: Declarations, positions: [Int]) -> Bool {
  match declaration {
    :after(step, earlier) => is_forward(Edge { first: earlier, then: step }, positions)
    :input(step, file) => {
      producer = declarations.producers.get(file) else return true
      can_feed(producer, step, positions)
    }
    :output(step, file) => {
      consumers = declarations.consumers.get(file) else return true
      consumers.all(consumer => can_feed(step, consumer, positions))
    }
  }
}

fn can_feed(producer: StepId, consumer: StepId, positions: [Int]) -> Bool {
  producer == consumer or is_forward(Edge { first: producer, then: consumer }, positions)
}

fn is_forward(edge: Edge, positions: [Int]) -> Bool {
  edge.first < positions.size
    and edge.then < positions.size
    and positions[edge.first] < positions[edge.then]
}

// Take the original declarations and any of the additions. Then no chain leads from a step back to
// itself.
pub proof fn additions_make_no_cycle(draft: Draft, taken: Declarations, edges: [Edge], step: Int) {
  require every declaration: Declaration {
    if taken.has(declaration) {
      draft.original.has(declaration)
        or any addition in draft.additions { addition.declaration == declaration }
    }
  }

  require every edge in edges { taken.orders(edge) }
  claim not has_chain(edges, step, step)

  prove every edge in edges { draft.amended.orders(edge) } by {
    keeps_edge(taken, draft.amended, edge)
  }

  order.forward_edges_make_no_cycle(edges, draft.positions, step)
}
