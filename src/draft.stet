// The declarations with some proposed additions. Nothing else can change them, and this module only
// accepts additions that fit one serial run. That's why additions never make a cycle.
import ./declarations { Declaration, Declarations, Edge, StepId }
import ./order { Chain, is_chained }
import ./trees { Trees }

part proofs/draft

// `lines` are the trace lines that call for it.
pub data Addition { declaration: Declaration, lines: List<Int> }

pub spec fn is_declared_or_added(
  declaration: Declaration,
  original: Declarations,
  additions: [Addition],
) -> Bool {
  original.has(declaration)
    or any addition in additions { original.implies(addition.declaration, declaration) }
}

pub spec fn is_part_of(fewer: Declarations, more: Declarations) -> Bool {
  every declaration: Declaration {
    if fewer.has(declaration) { more.has(declaration) }
  }
}

pub type Draft {
  pub readonly original: Declarations,
  pub readonly amended: Declarations,
  pub readonly additions: List<Addition>,
  pub readonly positions: List<Int>,  // each step's place in the serial run
}
  // No declaration is ever removed, and none is added that the user isn't told of.
  claim every declaration: Declaration {
    @amended.has(declaration) == is_declared_or_added(declaration, @original, @additions)
  }
  claim identical(@amended.in_trees.excepts, @original.in_trees.excepts)
  claim every addition in @additions { not @original.has(addition.declaration) }
  claim every edge: Edge {
    if @amended.orders(edge) { is_forward(edge, @positions) }
  }

// The serial run respects `wishes` as well as the declarations. It fails if they have a cycle.
pub fn Draft.new(step_count: Size, original: Declarations, wishes: [Edge]) -> Draft {
  claim if succeeds {
    identical(result.original, original) and result.additions.is_empty()
  }

  positions = order.schedule(step_count, original.order_edges() + wishes)
  Draft { original, amended: original, additions: [], positions }
}

// Returns false, and adds nothing, if the declaration doesn't fit the serial run, or is already
// there.
pub fn Draft.add(edit self, addition: Addition) -> Bool {
  claim identical(@original, old @original)
  claim @additions == if result { old @additions + [addition] } else { old @additions }

  if @amended.has(addition.declaration) { return false }
  if not fits(addition.declaration, @amended, @positions) { return false }
  @amended.add(addition.declaration) catch _ { return false }
  @additions.push(addition)
  true
}

// Puts each of the trees in the place of the first added input that it covers, and drops the
// others. The trees may call for another serial run, and the result is none unless they fit
// `positions`.
pub fn Draft.fold(self, folds: Trees, positions: [Int]) -> Draft? {
  claim if result is some(folded) {
    identical(folded.original, @original) and is_part_of(@amended, folded.amended)
  }

  var amended = copy @original, additions = List<Addition>()
  for done, Addition { declaration, lines } in @additions {
    invariant every other: Declaration {
      amended.has(other) == is_declared_or_added(other, @original, additions)
    }

    invariant every addition in @additions[..done] { amended.has(addition.declaration) }

    if amended.has(declaration) { continue }
    folded = fold_one(declaration, @original, folds)
    proof has_implied(@original, folded, declaration)
    amended.add(folded) catch _ { panic("each added output was accepted once already") }
    additions.push(Addition { declaration: folded, lines })
  }

  if not amended.all_edges(edge => is_forward(edge, positions)) { return none }
  Draft { original: copy @original, amended, additions, positions }
}

fn fold_one(declaration: Declaration, original: Declarations, folds: Trees) -> Declaration {
  claim original.implies(result, declaration)

  :input(step, file) = declaration else return declaration
  folder = original.in_trees.find_covering(folds, step, file) else return declaration
  :input_tree(step, folder)
}

fn fits(declaration: Declaration, declarations: Declarations, positions: [Int]) -> Bool {
  match declaration {
    :after(step, earlier) => is_forward(Edge { first: earlier, then: step }, positions)
    :input(step, file) => {
      producer = declarations.producer(file) else return true
      can_feed(producer, step, positions)
    }
    :output(step, file) => {
      declarations.all_consumers(file).all(consumer => can_feed(step, consumer, positions))
    }
    :input_tree(_, _) => false  // Only `fold` adds trees, and it checks them all at once.
  }
}

fn can_feed(producer: StepId, consumer: StepId, positions: [Int]) -> Bool {
  producer == consumer or is_forward(Edge { first: producer, then: consumer }, positions)
}

fn is_forward(edge: Edge, positions: [Int]) -> Bool {
  edge.first < positions.size
    and edge.then < positions.size
    and positions[edge.first] < positions[edge.then]
}

// Take the original declarations and any of the additions. Then no chain leads from a step back to
// itself.
pub proof fn additions_make_no_cycle(draft: Draft, taken: Declarations, step: Int) {
  require is_part_of(taken, draft.amended)
  claim not is_chained(taken, step, step)

  prove every chain: Chain {
    if every link in chain.links { taken.orders(link) } { not chain.leads(chain.links, step, step) }
  } by {
    prove every link in chain.links { draft.amended.orders(link) } by {
      keeps_edge(taken, draft.amended, link)
    }

    order.forward_edges_make_no_cycle(chain.links, draft.positions, step)
  }
}
