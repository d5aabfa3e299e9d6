// Answers whether a chain of edges puts one step before another.
import bitset { BitSet }
import graph { Graph }
import ./declarations { Declarations, Edge, StepId }

part proofs/order

// Each step comes before the next, and the last comes before the first.
pub data Cycle { steps: List<StepId> }

pub spec data Chain { links: List<Edge> }

pub spec fn Chain.leads(self, edges: [Edge], first: Int, then: Int) -> Bool {
  @links.size > 0
    and @links[0].first == first
    and @links[@links.size - 1].then == then
    and (every link in @links { edges.has(link) })
    and (every i in 1..@links.size { @links[i - 1].then == @links[i].first })
}

pub spec fn has_chain(edges: [Edge], first: Int, then: Int) -> Bool {
  any chain: Chain { chain.leads(edges, first, then) }
}

// Whether a chain of declarations puts one step before the other.
pub spec fn is_chained(declared: Declarations, first: Int, then: Int) -> Bool {
  any chain: Chain {
    chain.leads(chain.links, first, then) and every link in chain.links { declared.orders(link) }
  }
}

// Whether a rerun spreads from one step to the other, which it does through files and not `after`.
pub spec fn is_fed(declared: Declarations, first: Int, then: Int) -> Bool {
  any chain: Chain {
    chain.leads(chain.links, first, then) and every link in chain.links { declared.feeds(link) }
  }
}

pub spec fn all_point_forward(edges: [Edge], positions: [Int]) -> Bool {
  every edge in edges {
    edge.first < positions.size
      and edge.then < positions.size
      and positions[edge.first] < positions[edge.then]
  }
}

// Gives each step its position in one serial run that respects every edge.
pub fn schedule(step_count: Size, edges: [Edge]) -> List<Int> {
  claim if succeeds {
    result.size == step_count and all_point_forward(edges, result)
  }

  waits_for = Graph.from_edges(step_count, edges.map(edge => (edge.then, edge.first)))
    else panic("edges join declared steps")
  steps = waits_for.reverse_toposort() catch cycle {
    fail Cycle { steps: cycle.nodes.reversed().map(node => Size(node)) }
  }

  var positions = List.filled(step_count, 0)
  for position, step in steps { positions[step] = position }
  if not edges.all(edge => positions[edge.first] < positions[edge.then]) {
    panic("a topological order respects every edge")
  }

  positions
}

// `ancestors` has all the steps that come before each step, so a question costs one bit test.
pub type Order { pub readonly edges: List<Edge>, ancestors: List<BitSet> }
  claim is_closed(@edges, @ancestors) and has_only_chains(@edges, @ancestors)

pub fn Order.new(step_count: Size, edges: [Edge]) -> Order {
  claim if succeeds { result.edges == edges }

  // In this order, a step has all its ancestors before any other step inherits them.
  positions = schedule(step_count, edges)
  sorted = edges.sorted_by(edge => positions[edge.then])
  var ancestors = List.filled(step_count, BitSet.new())
  for done, edge in sorted {
    invariant is_closed(sorted[..done], ancestors)
    invariant has_only_chains(edges, ancestors)

    proof extends_chains(edges, edge)
    inherit(edit ancestors, edge)
  }

  Order { edges, ancestors }
}

pub fn Order.puts_before(self, first: StepId, then: StepId) -> Bool {
  claim result == has_chain(@edges, first, then)

  proof finds_chains(@edges, @ancestors, first, then)
  @ancestors[then].has(first)
}

pub fn Order.steps_before(self, then: StepId) -> read BitSet {
  claim every first: StepId { result.has(first) == has_chain(@edges, first, then) }

  prove every first: StepId {
    if has_chain(@edges, first, then) { then < @ancestors.size and @ancestors[then].has(first) }
  } by {
    finds_chains(@edges, @ancestors, first, then)
  }

  @ancestors[then]
}

pub fn Order.leaves_unordered(self, a: StepId, b: StepId) -> Bool {
  claim result == (a != b and not has_chain(@edges, a, b) and not has_chain(@edges, b, a))

  a != b and not @puts_before(a, b) and not @puts_before(b, a)
}

// Makes the edge's first step, and that step's ancestors, into ancestors of its other step.
pub fn inherit(edit ancestors: List<BitSet>, edge: Edge) {
  require edge.first != edge.then, edge.first < ancestors.size, edge.then < ancestors.size
  claim ancestors.size == old ancestors.size
  claim every step in 0..ancestors.size {
    every other: Int {
      ancestors[step].has(other)
        == ((old ancestors)[step].has(other)
          or (step == edge.then
            and (other == edge.first or (old ancestors)[edge.first].has(other))))
    }
  }

  ancestors.edit_two(edge.first, edge.then, (first, then) => then.add_all(first))
  ancestors[edge.then].add(edge.first)
}
