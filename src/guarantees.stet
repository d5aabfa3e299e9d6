// What a set of declarations guarantees, and so whether it meets a need.
import ./declarations { Declarations, Edge, StepId }
import ./need_finder
import ./needs { Input, Needs, Ordering }
import ./order { Cycle, Order, is_chained, is_fed }
import ./trace { Trace }
import ./triggers

pub type Guarantees {
  pub readonly declarations: Declarations,
  pub readonly order: Order,
  rebuilds: Order,  // like `order` without the `after` lines, which never trigger a rebuild
}
  // The chains are made of exactly the edges that were declared.
  claim every edge: Edge { @order.edges.has(edge) == @declarations.orders(edge) }
  claim every edge: Edge { @rebuilds.edges.has(edge) == @declarations.feeds(edge) }

pub fn Guarantees.new(step_count: Size, declarations: Declarations) -> Guarantees {
  claim if succeeds { identical(result.declarations, declarations) }

  // One forgotten `except` can tie every step to every other, which is too many edges to list.
  if declarations.find_tree_cycle() is some(edge) { fail Cycle { steps: [edge.first, edge.then] } }

  Guarantees {
    declarations,
    order: Order.new(step_count, declarations.order_edges()),
    rebuilds: Order.new(step_count, declarations.rebuild_edges()),
  }
}

// What the trace requires of a build that runs in the declared order.
pub fn Guarantees.find_needs(self, trace: Trace) -> Needs {
  need_finder.find(trace, @declarations, @order, (a, b) => @order.puts_before(a, b))
}

// A chain in the right direction meets an ordering. Only scratch files and listings can do with one
// in the other.
pub spec fn meets(declarations: Declarations, ordering: Ordering) -> Bool {
  is_chained(declarations, ordering.first.step, ordering.then.step)
    or is_chained(declarations, ordering.then.step, ordering.first.step)
      and ordering.reason is :shared_scratch | :new_name | :late_new_name | :removed_name
        | :late_removed_name
}

pub type OrderStatus = ordered | unordered | reversed

pub fn Guarantees.judge(self, ordering: Ordering) -> OrderStatus {
  spec first = ordering.first.step
  spec then = ordering.then.step
  spec is_forward = is_chained(@declarations, first, then)
  spec is_backward = is_chained(@declarations, then, first)

  // An ordering is called missing exactly when no chain orders its two steps.
  claim (result is :unordered) == not (is_forward or is_backward)
  claim (result is :ordered) == meets(@declarations, ordering)

  if @order.puts_before(ordering.first.step, ordering.then.step) { return :ordered }
  if not @order.puts_before(ordering.then.step, ordering.first.step) { return :unordered }
  if ordering.reason is :shared_scratch or ordering.reason.is_listing() {
    :ordered
  } else {
    :reversed
  }
}

// Whether a change to the file rebuilds its reader. The reader can declare the file. Or else a
// rerun has to spread to it from the writer, or from a step that declares the file and follows the
// writer.
pub spec fn rebuilds_reader(
  declarations: Declarations,
  file: Text,
  reader: StepId,
  writer: StepId?,
) -> Bool {
  declarations.has_input(reader, file)
    or writer is some(first) and is_fed(declarations, first, reader)
    or any step: StepId {
      declarations.has_input(step, file)
        and is_fed(declarations, step, reader)
        and (if writer is some(first) { is_chained(declarations, first, step) })
    }
}

pub fn Guarantees.find_trigger(self, input: Input) -> StepId? {
  claim (result is not none)
    == rebuilds_reader(@declarations, input.file, input.reader, input.writer?.step)

  prove every first: Int {
    every then: Int {
      order.has_chain(@order.edges, first, then) == is_chained(@declarations, first, then)
        and order.has_chain(@rebuilds.edges, first, then) == is_fed(@declarations, first, then)
    }
  }

  rebuilt_by = @rebuilds.steps_before(input.reader)
  prove every step: StepId {
    rebuilt_by.has(step) == is_fed(@declarations, step, input.reader)
  }

  found = triggers.find(
    input,
    @declarations,
    (first, then) => @order.puts_before(first, then),
    rebuilt_by,
  )
  prove if found is some(step) and step != input.reader {
    is_fed(@declarations, step, input.reader)
  }

  prove if found is some(step) {
    @declarations.has_input(step, input.file) or input.writer?.step == step
  }

  prove if found is some(step)
      and step != input.reader
      and input.writer is some(writer)
      and writer.step != step {
    is_chained(@declarations, writer.step, step)
  }

  found
}
