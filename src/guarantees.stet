// What a set of declarations guarantees, and so whether it meets a need.
import ./declarations { Declarations, Edge, StepId }
import ./needs { Input, Needs, Ordering }
import ./order { Order, is_chained }
import ./trace { Trace }

pub type Guarantees {
  pub readonly declarations: Declarations,
  pub readonly order: Order,
  rebuilds: Order,  // like `order` without the `after` lines, which never trigger a rebuild
}
  // The chains are made of exactly the edges that were declared.
  claim every edge: Edge { @order.edges.has(edge) == @declarations.orders(edge) }

pub fn Guarantees.new(step_count: Size, declarations: Declarations) -> Guarantees {
  claim if succeeds { identical(result.declarations, declarations) }

  Guarantees {
    declarations,
    order: Order.new(step_count, declarations.order_edges()),
    rebuilds: Order.new(step_count, declarations.rebuild_edges()),
  }
}

// What the trace requires of a build that runs in the declared order.
pub fn Guarantees.find_needs(self, trace: Trace) -> Needs {
  needs.find(trace, @declarations, @order, (a, b) => @order.puts_before(a, b))
}

// A chain in the right direction meets an ordering. Only scratch files and listings can do with one
// in the other.
pub spec fn meets(declarations: Declarations, ordering: Ordering) -> Bool {
  is_chained(declarations, ordering.first.step, ordering.then.step)
    or is_chained(declarations, ordering.then.step, ordering.first.step)
      and ordering.reason is :shared_scratch | :new_name | :late_new_name | :removed_name
        | :late_removed_name
}

pub type Verdict = ordered | unordered | reversed

pub fn Guarantees.judge(self, ordering: Ordering) -> Verdict {
  spec first = ordering.first.step
  spec then = ordering.then.step
  spec is_forward = is_chained(@declarations, first, then)
  spec is_backward = is_chained(@declarations, then, first)

  // An ordering is called missing exactly when no chain orders its two steps.
  claim (result is :unordered) == not (is_forward or is_backward)
  claim (result is :ordered) == meets(@declarations, ordering)

  proof order.finds_declared_chains(@declarations, @order.edges, first, then)
  proof order.finds_declared_chains(@declarations, @order.edges, then, first)
  if @order.puts_before(ordering.first.step, ordering.then.step) { return :ordered }
  if not @order.puts_before(ordering.then.step, ordering.first.step) { return :unordered }
  if ordering.reason is :shared_scratch or ordering.reason.is_listing() {
    :ordered
  } else {
    :reversed
  }
}

pub fn Guarantees.find_trigger(self, input: Input) -> StepId? {
  input.find_trigger(
    @declarations,
    (first, then) => @order.puts_before(first, then),
    (first, then) => @rebuilds.puts_before(first, then),
  )
}
