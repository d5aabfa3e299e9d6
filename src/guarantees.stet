// What a set of declarations guarantees, and so whether it meets a need.
import ./declarations { Declarations, Edge, StepId }
import ./needs { Input, Ordering }
import ./order { Order, has_chain }

pub type Guarantees {
  pub readonly declarations: Declarations,
  pub readonly order: Order,
  rebuilds: Order,  // like `order` without the `after` lines, which never trigger a rebuild
}
  // The chains are made of exactly the edges that were declared.
  claim every edge: Edge { @order.edges.has(edge) == @declarations.orders(edge) }

pub fn Guarantees.new(step_count: Size, declarations: Declarations) -> Guarantees {
  claim if succeeds { identical(result.declarations, declarations) }

  Guarantees {
    declarations,
    order: Order.new(step_count, declarations.order_edges()),
    rebuilds: Order.new(step_count, declarations.rebuild_edges()),
  }
}

pub type Verdict = ordered | unordered | reversed

pub fn Guarantees.judge(self, ordering: Ordering) -> Verdict {
  spec first = ordering.first.step
  spec then = ordering.then.step

  // An ordering is called missing exactly when no chain orders its two steps.
  claim (result is :unordered)
    == not (has_chain(@order.edges, first, then) or has_chain(@order.edges, then, first))

  // It's accepted if there's a chain in the right direction. Only scratch files and listings can do
  // with one in the other.
  claim if has_chain(@order.edges, first, then) { result is :ordered }
  claim if has_chain(@order.edges, then, first) and not has_chain(@order.edges, first, then) {
    (result is :ordered)
      == (ordering.reason is :shared_scratch | :new_name | :late_new_name | :removed_name
        | :late_removed_name)
  }

  if @order.puts_before(ordering.first.step, ordering.then.step) { return :ordered }
  if not @order.puts_before(ordering.then.step, ordering.first.step) { return :unordered }
  if ordering.reason is :shared_scratch or ordering.reason.is_listing() {
    :ordered
  } else {
    :reversed
  }
}

pub fn Guarantees.find_trigger(self, input: Input) -> StepId? {
  input.find_trigger(
    @declarations,
    (first, then) => @order.puts_before(first, then),
    (first, then) => @rebuilds.puts_before(first, then),
  )
}
