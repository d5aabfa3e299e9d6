part of order

spec fn is_closed(edges: [Edge], ancestors: [BitSet]) -> Bool {
  every edge in edges {
    edge.first < ancestors.size
      and edge.then < ancestors.size
      and ancestors[edge.then].has(edge.first)
      and every step: Int {
        if ancestors[edge.first].has(step) { ancestors[edge.then].has(step) }
      }
  }
}

spec fn has_only_chains(edges: [Edge], ancestors: [BitSet]) -> Bool {
  every then in 0..ancestors.size {
    every first: Int {
      if ancestors[then].has(first) { has_chain(edges, first, then) }
    }
  }
}

proof fn extends_chains(edges: [Edge], edge: Edge) {
  require edges.has(edge)
  claim has_chain(edges, edge.first, edge.then)
  claim every step: Int {
    if has_chain(edges, step, edge.first) { has_chain(edges, step, edge.then) }
  }

  prove Chain { links: [edge] }.leads(edges, edge.first, edge.then)
  prove every step: Int {
    every chain: Chain {
      if chain.leads(edges, step, edge.first) { has_chain(edges, step, edge.then) }
    }
  } by {
    prove Chain { links: chain.links + [edge] }.leads(edges, step, edge.then)
  }
}

proof fn finds_chains(edges: [Edge], ancestors: [BitSet], first: StepId, then: StepId) {
  require is_closed(edges, ancestors)
  claim if has_chain(edges, first, then) { then < ancestors.size and ancestors[then].has(first) }

  prove every chain: Chain {
    if chain.leads(edges, first, then) { then < ancestors.size and ancestors[then].has(first) }
  } by {
    follows_chain(edges, ancestors, chain, first, then, chain.links.size - 1)
  }
}

proof fn follows_chain(
  edges: [Edge],
  ancestors: [BitSet],
  chain: Chain,
  first: StepId,
  then: StepId,
  at: Int,
) {
  require is_closed(edges, ancestors), chain.leads(edges, first, then), 0 <= at < chain.links.size
  claim chain.links[at].then < ancestors.size and ancestors[chain.links[at].then].has(first)

  if at > 0 { follows_chain(edges, ancestors, chain, first, then, at - 1) }
}

pub proof fn forward_edges_make_no_cycle(edges: [Edge], positions: [Int], step: Int) {
  require all_point_forward(edges, positions)
  claim not has_chain(edges, step, step)

  prove every chain: Chain {
    if chain.leads(edges, step, step) { false }
  } by {
    chain_moves_forward(edges, positions, chain, step, chain.links.size - 1)
  }
}

proof fn chain_moves_forward(edges: [Edge], positions: [Int], chain: Chain, step: Int, at: Int) {
  require all_point_forward(edges, positions), chain.leads(edges, step, step)
  require 0 <= at < chain.links.size
  claim 0 <= step < positions.size
    and chain.links[at].then < positions.size
    and positions[step] < positions[chain.links[at].then]

  if at > 0 { chain_moves_forward(edges, positions, chain, step, at - 1) }
}
