// What the steps of a build say about themselves, and which steps that puts before which.
import bitset { BitSet }
import ./trees { Trees }

pub type StepId = Size  // A step's position in the declarations file.

pub type Declaration =
  | input(step: StepId, file: Text)
  | output(step: StepId, file: Text)
  | after(step: StepId, earlier: StepId)
  | input_tree(step: StepId, folder: Text)

pub fn Declaration.step(self) -> StepId {
  match self {
    :input(step, _) | :output(step, _) | :after(step, _) | :input_tree(step, _) => step
  }
}

// `first` has to finish before `then` starts.
pub data Edge { first: StepId, then: StepId }

pub fn Edge.reversed(self) -> Edge { Edge { first: @then, then: @first } }

// Two steps in either order, with the lower id first.
pub type Pair = (StepId, StepId)

pub fn Edge.pair(self) -> Pair { (min(@first, @then), max(@first, @then)) }

pub data AlreadyProduced { file: Text, producer: StepId }
pub data SharedFolder { folder: Text, steps: List<StepId> }

// `consumers` and `producers` only have the files that are declared singly.
pub type Declarations {
  pub readonly consumers: Map<Text, Set<StepId>> = Map(),  // the steps with this file as an input
  pub readonly producers: Map<Text, StepId> = Map(),       // the step with this file as an output
  pub readonly waits: Set<Edge> = Set(),
  pub readonly in_trees: Frozen<Trees>,
  pub readonly out_trees: Frozen<Trees>,
}
  // No path is an output of two steps.
  claim every file: Text {
    every a: StepId {
      every b: StepId {
        if @has_output(a, file) and @has_output(b, file) { a == b }
      }
    }
  }

// The `out-tree`s and `except`s are fixed from here on. If two steps' trees share a path, they
// share one's folder.
pub fn Declarations.new(
  take in_trees: Trees = Trees.new(),
  take out_trees: Trees = Trees.new(),
) -> Declarations {
  for folder, _ in out_trees.folders {
    steps = out_trees.steps_covering(folder).list()
    if steps.size > 1 { fail SharedFolder { folder, steps } }
  }

  prove every file: Text { out_trees.is_unshared(file) } by { trees.share_nothing(out_trees, file) }

  Declarations { in_trees: Frozen.of(in_trees), out_trees: Frozen.of(out_trees) }
}

pub fn Declarations.has_input(self, step: StepId, file: Str) -> Bool {
  @names_input(step, file) or @in_trees.covers(step, file)
}

fn Declarations.names_input(self, step: StepId, file: Str) -> Bool {
  @consumers.get(file) is some(steps) and steps.has(step)
}

// A step is listed twice if it has the file both singly and in a tree.
pub fn Declarations.all_consumers(self, file: Str) -> List<StepId> {
  claim every step: StepId { result.has(step) == @has_input(step, file) }

  (@consumers.get(file)?.keys() else []) + @in_trees.steps_covering(file).list()
}

// Finds one of `among` that has the file as an input, and that's wanted. One that declares it
// singly comes first.
pub fn Declarations.find_consumer(
  self,
  file: Str,
  among: BitSet,
  is_wanted: fn(StepId) -> Bool,
) -> StepId? {
  claim if result is some(step) {
    among.has(step) and @has_input(step, file) and is_wanted(step)
  }

  claim if result is none {
    every step: StepId {
      if among.has(step) and @has_input(step, file) { not is_wanted(step) }
    }
  }

  if @consumers.get(file) is some(steps) {
    for step in steps {
      if among.has(step) and is_wanted(step) { return step }
    }
  }

  var by_tree = @in_trees.steps_covering(file)
  by_tree.retain_all(among)
  by_tree.list().first_where(is_wanted)
}

pub fn Declarations.has_output(self, step: StepId, file: Str) -> Bool {
  @producers.get(file) == step or @out_trees.covers(step, file)
}

pub fn Declarations.producer(self, file: Str) -> StepId? {
  claim every step: StepId { (result == step) == @has_output(step, file) }

  @producers.get(file) else @out_trees.steps_covering(file).first_from(0)
}

pub fn Declarations.has(self, declaration: Declaration) -> Bool {
  match declaration {
    :input(step, file) => @has_input(step, file)
    :output(step, file) => @has_output(step, file)
    :after(step, earlier) => @waits.has(Edge { first: earlier, then: step })
    :input_tree(step, folder) => @in_trees.has(step, folder)
  }
}

// A tree also declares each input that it would cover, given the `except`s here.
pub spec fn Declarations.implies(self, added: Declaration, other: Declaration) -> Bool {
  added == other
    or added is :input_tree(step, folder)
      and other is :input(reader, file)
      and reader == step
      and trees.would_cover(@in_trees.excepts, step, folder, file)
}

// A tree doesn't mention the files that it covers.
pub fn Declarations.mentions(self, file: Str) -> Bool {
  @consumers.has(file) or @producers.has(file)
}

// There's no way to take a declaration back.
pub fn Declarations.add(edit self, declaration: Declaration) {
  claim if fails { identical(self, old self) }
  claim identical(@in_trees.excepts, old @in_trees.excepts)
  claim if succeeds {
    every other: Declaration {
      @has(other) == ((old self).has(other) or (old self).implies(declaration, other))
    }
  }

  claim if succeeds {
    every step: StepId {
      every file: Text {
        @has_input(step, file)
            == ((old self).has_input(step, file)
              or (old self).implies(declaration, :input(step, file)))
          and @has_output(step, file)
            == ((old self).has_output(step, file) or declaration == :output(step, file))
      }
    }
  }

  match declaration {
    :input(step, file) => @consumers.get_or_insert(file, Set()).add(step)
    :output(step, file) => {
      if @producer(file) is some(producer) and producer != step {
        fail AlreadyProduced { file, producer }
      }

      @producers[file] = step
    }
    :after(step, earlier) => @waits.add(Edge { first: earlier, then: step })
    :input_tree(step, folder) => @in_trees.edit_value(inputs => inputs.add(step, folder))
  }
}

// One step's output is the other's input. A step that updates its own output doesn't wait for
// itself.
pub spec fn Declarations.feeds(self, edge: Edge) -> Bool {
  any file: Text { @feeds_through(edge, file) }
}

pub spec fn Declarations.feeds_through(self, edge: Edge, file: Text) -> Bool {
  edge.first != edge.then and @has_output(edge.first, file) and @has_input(edge.then, file)
}

pub spec fn Declarations.orders(self, edge: Edge) -> Bool { @feeds(edge) or @waits.has(edge) }

// The edges along which a rebuild spreads.
pub fn Declarations.rebuild_edges(self) -> List<Edge> {
  claim every edge: Edge { result.has(edge) == @feeds(edge) }

  @single_edges() + @tree_edges()
}

spec fn Declarations.feeds_singly(self, edge: Edge) -> Bool {
  any file: Text { @feeds_through(edge, file) and @names_input(edge.then, file) }
}

spec fn Declarations.feeds_tree(self, first: StepId, then: StepId) -> Bool {
  any file: Text {
    @has_output(first, file) and @in_trees.is_covered(then, file)
  }
}

fn Declarations.single_edges(self) -> List<Edge> {
  claim every edge: Edge { result.has(edge) == @feeds_singly(edge) }

  var edges = List<Edge>()
  for file, steps in @consumers {
    invariant every edge in edges { @feeds_singly(edge) }
    invariant every done: Text {
      every edge: Edge {
        if not _rest.has(done) and @names_input(edge.then, done) and @feeds_through(edge, done) {
          edges.has(edge)
        }
      }
    }

    first = @producer(file) else continue
    edges.append(edges_from(first, steps.keys()))
  }

  edges
}

fn Declarations.tree_edges(self) -> List<Edge> {
  claim every edge: Edge {
    result.has(edge) == (edge.first != edge.then and @feeds_tree(edge.first, edge.then))
  }

  fed = @tree_consumers()
  var edges = List<Edge>()
  for first, steps in fed {
    invariant every edge: Edge {
      edges.has(edge)
        == (edge.first != edge.then
          and not _rest.has(edge.first)
          and lists(fed, edge.first, edge.then))
    }

    edges.append(edges_from(first, steps.list()))
  }

  edges
}

// Finds two steps that each have an output in an `in-tree` of the other, with the later one first.
pub fn Declarations.find_tree_cycle(self) -> Edge? {
  fed = @tree_consumers()
  for then, steps in fed {
    for first in steps.iter_from(then + 1) {
      if fed.get(first) is some(others) and others.has(then) { return Edge { first, then } }
    }
  }

  none
}

spec fn lists(fed: Map<StepId, BitSet>, first: StepId, then: StepId) -> Bool {
  fed.get(first) is some(steps) and steps.has(then)
}

spec fn Declarations.meets_at(self, points: [(StepId, Text)], first: StepId, then: StepId) -> Bool {
  any point in points { point.0 == first and @in_trees.is_covered(then, point.1) }
}

// For each step, those with an `in-tree` that covers one of its outputs.
fn Declarations.tree_consumers(self) -> Map<StepId, BitSet> {
  claim every first: StepId {
    every then: StepId { lists(result, first, then) == @feeds_tree(first, then) }
  }

  points = @meeting_points()
  var fed = Map<StepId, BitSet>()
  for done, (first, file) in points {
    invariant every producer: StepId {
      every then: StepId {
        lists(fed, producer, then) == @meets_at(points[..done], producer, then)
      }
    }

    steps = @in_trees.steps_covering(file)
    if not steps.is_empty() { fed.get_or_insert(first, BitSet.new()).add_all(steps) }
  }

  fed
}

// Some outputs, in the order of their producers. An `in-tree` that covers any output of a step
// covers one of these, since two trees that meet do so at the inner one's folder.
pub fn Declarations.meeting_points(self) -> List<(StepId, Text)> {
  claim every first: StepId {
    every then: StepId { @meets_at(result, first, then) == @feeds_tree(first, then) }
  }

  if @in_trees.folders.is_empty() { return [] }
  candidates = @producers.keys() + @out_trees.folders.keys() + @in_trees.folders.keys()
  points = candidates.filter_map(file => (try @producer(file), file)).sorted_by(point => point.0)
  prove every point in points { @has_output(point.0, point.1) }
  prove every file in candidates {
    every first: StepId {
      if @has_output(first, file) { points.has((first, file)) }
    }
  }

  prove every first: StepId {
    every then: StepId {
      every file: Text {
        if @out_trees.is_covered(first, file) and @in_trees.is_covered(then, file) {
          @meets_at(points, first, then)
        }
      }
    }
  } by {
    trees.meet_at_a_folder(@out_trees.value, first, @in_trees.value, then, file)
  }

  points
}

fn edges_from(first: StepId, steps: [StepId]) -> List<Edge> {
  claim every edge: Edge {
    result.has(edge) == (edge.first == first and edge.then != first and steps.has(edge.then))
  }

  steps.filter(then => then != first).map(then => Edge { first, then })
}

pub fn Declarations.order_edges(self) -> List<Edge> {
  claim every edge: Edge { result.has(edge) == @orders(edge) }

  @rebuild_edges() + @waits.keys()
}

// Tests each edge without listing those of the trees, which can be far more than fit in memory.
pub fn Declarations.all_edges(self, is_right: fn(Edge) -> Bool) -> Bool {
  claim if result {
    every edge: Edge {
      if @orders(edge) { is_right(edge) }
    }
  }

  @waits.all(is_right)
    and @single_edges().all(is_right)
    and @tree_consumers().all((first, steps) => edges_from(first, steps.list()).all(is_right))
}
