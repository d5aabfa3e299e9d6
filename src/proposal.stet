// Proposes a compact set of additions.
//
// First it picks one serial run of the steps that meets as many orderings as it can. Then it visits
// the steps in that order, and gives each only what the earlier declarations and additions don't
// already provide. It starts with a step's latest dependency, since that one may bring the others.
import bitset { BitSet }
import ./declarations { Edge, StepId }
import ./draft { Addition, Draft }
import ./guarantees { Guarantees }
import ./need_finder
import ./needs { Input, Needs, Ordering }
import ./order { Order }
import ./trace { Trace }
import ./triggers
import ./wishes

// What's known about a step before it's visited.
data Agenda {
  feeders: List<StepId> = [],  // the producers of its inputs
  awaited: List<StepId> = [],
  inputs: List<Input> = [],
  orderings: List<Ordering> = [],
}

// The two lists of ancestors are only filled in for the steps that have been visited.
type Planner {
  trace: read Trace,
  draft: Draft,
  agendas: List<Agenda>,
  ordered_after: List<BitSet>,
  rebuilt_by: List<BitSet>,
  tried_outputs: Set<Text> = Set(),  // so that each reader doesn't try one that was refused
}

pub fn propose(trace: Trace, needed: Needs, races: [Ordering], declared: Guarantees) -> Draft {
  claim identical(result.original, declared.declarations)

  step_count = trace.spans.size
  (empty, planned) = plan_run(trace, wishes_of(trace, needed, races, declared), declared)
  var planner = Planner {
    trace,
    agendas: agendas_of(planned, races, empty),
    draft: empty,
    ordered_after: List.filled(step_count, BitSet.new()),
    rebuilt_by: List.filled(step_count, BitSet.new()),
  }

  for step in List
      .filled_by(step_count, step => Size(step))
      .sorted_by(step => empty.positions[step]) {
    planner.visit(step)
  }

  take planner.draft
}

// Picks the serial run, and works the needs out again for it. If it had to swap two steps that
// change a file, that changes which steps are next to each other there. If it would put an old
// removal between a replacement and its reader, the removal is held in its place, ahead of any
// wish.
fn plan_run(trace: Trace, wanted: [Edge], declared: Guarantees) -> (Draft, Needs) {
  claim identical(result.0.original, declared.declarations)

  var held = Set<Edge>()
  loop {
    granted = wishes.grant(declared.order.edges, held.keys() + wanted)
    empty = Draft.new(trace.spans.size, declared.declarations, granted) catch _ {
      panic("granted wishes make no cycle")
    }

    planned = need_finder.find(
      trace,
      empty.original,
      declared.order,
      (a, b) => empty.positions[a] < empty.positions[b],
    )
    more = planned.safeguards.filter(edge => {
      declared.order.leaves_unordered(edge.first, edge.then) and not held.has(edge)
    })

    if more.is_empty() { return (empty, planned) }
    held.extend(more)
  }
}

// The edges that we'd like the serial run to respect, with the most important first.
fn wishes_of(trace: Trace, needed: Needs, races: [Ordering], declared: Guarantees) -> List<Edge> {
  var unmet = needed.orderings.filter(ordering => declared.judge(ordering) is :unordered)
  unmet.extend(races)
  unmet.sort_by(ordering => Int(ordering.reason))
  var edges = Set.of(unmet.map(ordering => ordering.edge()))

  // A file can only be declared as an output if every step that lists it as an input comes later.
  // One that can't be an output anyway needs no such wishes, which would pair each of its writers
  // with each of those steps.
  var seen = Set<(StepId, Text)>(), undeclared = List<(StepId, Str)>()
  for input in needed.inputs {
    first = input.writer?.step else continue
    if not seen.add((first, input.file)) { continue }
    if declared.declarations.producer(input.file) is not none { continue }
    if not trace.histories[input.file].is_sole_maker(first) { continue }
    undeclared.push((first, input.file))
    consumers = declared.declarations.consumers.get(input.file) else continue
    for then in consumers { edges.add(Edge { first, then }) }
  }

  edges.extend(tree_wishes(undeclared, edges.keys(), declared))
  edges.keys()
}

// So must each step with an `in-tree` that covers it, which may be every step. To keep the wishes
// few, a file gets none if one of those steps already goes before its writer.
fn tree_wishes(outputs: [(StepId, Str)], earlier: [Edge], declared: Guarantees) -> List<Edge> {
  trees = declared.declarations.in_trees
  if trees.folders.is_empty() { return [] }

  var edges = Set.of(wishes.grant(declared.order.edges, earlier)), seen = Set<(StepId, List<u64>)>()
  for (first, file) in outputs {
    steps = trees.steps_covering(file)
    if steps.has_any(declared.order.steps_before(first)) or not seen.add((first, steps.key())) {
      continue
    }

    wanted = steps.list().filter(then => then != first).map(then => Edge { first, then })
    if not wanted.any(edge => edges.has(edge.reversed())) { edges.extend(wanted) }
  }

  edges.keys()
}

fn agendas_of(take planned: Needs, races: [Ordering], empty: Draft) -> List<Agenda> {
  var agendas = List.filled(empty.positions.size, Agenda {})
  for edge in empty.original.rebuild_edges() { agendas[edge.then].feeders.push(edge.first) }
  for edge in empty.original.waits { agendas[edge.then].awaited.push(edge.first) }

  Needs { orderings, inputs, .. } = take planned
  for ordering in take orderings { agendas[ordering.then.step].orderings.push(ordering) }
  for input in take inputs {
    if not input.is_failed_lookup() { agendas[input.reader].inputs.push(input) }
  }

  // Either order settles a race in a folder, so one that wasn't granted is turned round.
  for race in races {
    is_granted = empty.positions[race.first.step] < empty.positions[race.then.step]
    ordering = if is_granted {
      race
    } else {
      Ordering { ..race, first: race.then, then: race.first }
    }

    agendas[ordering.then.step].orderings.push(ordering)
  }

  agendas
}

fn Planner.visit(edit self, step: StepId) {
  claim identical(@draft.original, old @draft.original)

  var agenda = replace(edit @agendas[step], Agenda {})
  for first in agenda.feeders { @note_feed(Edge { first, then: step }) }
  for first in agenda.awaited {
    order.inherit(edit @ordered_after, Edge { first, then: step })
  }

  // Inputs go first, because one that's added may give an ordering too.
  agenda.inputs.sort_by(input => @preference(input))
  for input in agenda.inputs { @cover(input) }

  agenda.orderings.sort_by(ordering => -@draft.positions[ordering.first.step])
  for ordering in agenda.orderings { @enforce(ordering) }
}

// Sorts the latest writer first and sources last. Among one writer's files, it prefers those that
// need the fewest additions.
fn Planner.preference(self, input: Input) -> (Int, Bool, Bool) {
  writer = input.writer?.step else return (1, false, false)
  (
    -@draft.positions[writer],
    not @draft.amended.has_output(writer, input.file),
    not @draft.amended.has_input(input.reader, input.file),
  )
}

fn Planner.cover(edit self, input: Input) {
  writer = input.writer?.step
  reader = input.reader

  // Nothing can be added for a reader that has to run before its writer.
  if writer is some(step) and @draft.positions[step] > @draft.positions[reader] { return }

  trigger = triggers.find(
    input,
    @draft.amended,
    (first, then) => @ordered_after[then].has(first),
    @rebuilt_by[reader],
  )

  if writer is some(step) and (trigger is none or not @ordered_after[reader].has(step)) {
    @declare_output(step, input)
  }

  if trigger is none {
    _ = @draft.add(Addition { declaration: :input(reader, input.file), lines: input.lines() })
  }

  if @draft.amended.producer(input.file) is some(first)
      and first != reader
      and @draft.amended.has_input(reader, input.file) {
    @note_feed(Edge { first, then: reader })
  }
}

// A file that several steps write has no one producer. And a source that a step updates mustn't
// become an output, or cleaning the build would delete it. Those are ordered by `after` instead.
fn Planner.declare_output(edit self, writer: StepId, input: Input) {
  if @draft.amended.producer(input.file) is not none { return }
  if not @trace.histories[input.file].is_sole_maker(writer) { return }
  if not @tried_outputs.add(input.file) { return }
  if not @draft.add(Addition { declaration: :output(writer, input.file), lines: input.lines() }) {
    return
  }

  for consumer in @draft.amended.all_consumers(input.file) {
    if consumer != writer { @agendas[consumer].feeders.push(writer) }
  }
}

fn Planner.enforce(edit self, ordering: Ordering) {
  edge = ordering.edge()
  if @ordered_after[edge.then].has(edge.first) { return }
  if @draft.add(Addition { declaration: :after(edge.then, edge.first), lines: ordering.lines() }) {
    order.inherit(edit @ordered_after, edge)
  }
}

fn Planner.note_feed(edit self, edge: Edge) {
  if @rebuilt_by[edge.then].has(edge.first) { return }
  order.inherit(edit @ordered_after, edge)
  order.inherit(edit @rebuilt_by, edge)
}
