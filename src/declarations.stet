// What the steps of a build say about themselves, and which steps that puts before which.

pub type StepId = Size  // A step's position in the declarations file.

pub type Declaration =
  | input(step: StepId, file: Text)
  | output(step: StepId, file: Text)
  | after(step: StepId, earlier: StepId)

pub fn Declaration.step(self) -> StepId {
  match self {
    :input(step, _) | :output(step, _) | :after(step, _) => step
  }
}

// `first` has to finish before `then` starts.
pub data Edge { first: StepId, then: StepId }

pub fn Edge.reversed(self) -> Edge { Edge { first: @then, then: @first } }

// Two steps in either order, with the lower id first.
pub type Pair = (StepId, StepId)

pub fn Edge.pair(self) -> Pair { (min(@first, @then), max(@first, @then)) }

pub data AlreadyProduced { file: Text, producer: StepId }

pub type Declarations {
  pub readonly consumers: Map<Text, Set<StepId>> = Map(),  // the steps with this file as an input
  pub readonly producers: Map<Text, StepId> = Map(),       // the step with this file as an output
  pub readonly waits: Set<Edge> = Set(),
}

pub fn Declarations.new() -> Declarations { Declarations {} }

pub fn Declarations.has_input(self, step: StepId, file: Str) -> Bool {
  @consumers.get(file) is some(steps) and steps.has(step)
}

pub fn Declarations.has_output(self, step: StepId, file: Str) -> Bool {
  @producers.get(file) == step
}

pub fn Declarations.has(self, declaration: Declaration) -> Bool {
  match declaration {
    :input(step, file) => @has_input(step, file)
    :output(step, file) => @has_output(step, file)
    :after(step, earlier) => @waits.has(Edge { first: earlier, then: step })
  }
}

pub fn Declarations.mentions(self, file: Str) -> Bool {
  @consumers.has(file) or @producers.has(file)
}

// There's no way to take a declaration back.
pub fn Declarations.add(edit self, declaration: Declaration) {
  claim if fails { identical(self, old self) }
  claim if succeeds {
    every other: Declaration {
      @has(other) == ((old self).has(other) or other == declaration)
    }
  }

  claim if succeeds {
    every step: StepId {
      every file: Text {
        @has_input(step, file)
            == ((old self).has_input(step, file) or declaration == :input(step, file))
          and @has_output(step, file)
            == ((old self).has_output(step, file) or declaration == :output(step, file))
      }
    }
  }

  match declaration {
    :input(step, file) => @consumers.get_or_insert(file, Set()).add(step)
    :output(step, file) => {
      if @producers.get(file) is some(producer) and producer != step {
        fail AlreadyProduced { file, producer }
      }

      @producers[file] = step
    }
    :after(step, earlier) => @waits.add(Edge { first: earlier, then: step })
  }
}

// One step's output is the other's input. A step that updates its own output doesn't wait for
// itself.
pub spec fn Declarations.feeds(self, edge: Edge) -> Bool {
  any file: Text { @feeds_through(edge, file) }
}

pub spec fn Declarations.feeds_through(self, edge: Edge, file: Text) -> Bool {
  edge.first != edge.then and @has_output(edge.first, file) and @has_input(edge.then, file)
}

pub spec fn Declarations.orders(self, edge: Edge) -> Bool { @feeds(edge) or @waits.has(edge) }

// The edges along which a rebuild spreads.
pub fn Declarations.rebuild_edges(self) -> List<Edge> {
  claim every edge: Edge { result.has(edge) == @feeds(edge) }

  var edges = List<Edge>()
  for file, steps in @consumers {
    invariant every edge in edges { @feeds(edge) }
    invariant every done: Text {
      every edge: Edge {
        if not _rest.has(done) and @feeds_through(edge, done) { edges.has(edge) }
      }
    }

    first = @producers.get(file) else continue
    edges.append(edges_from(first, steps))
  }

  edges
}

fn edges_from(first: StepId, steps: Set<StepId>) -> List<Edge> {
  claim every edge: Edge {
    result.has(edge) == (edge.first == first and edge.then != first and steps.has(edge.then))
  }

  var edges = List<Edge>()
  for then in steps {
    invariant every edge: Edge {
      edges.has(edge)
        == (edge.first == first
          and edge.then != first
          and steps.has(edge.then)
          and not _rest.has(edge.then))
    }

    if then != first { edges.push(Edge { first, then }) }
  }

  edges
}

pub fn Declarations.order_edges(self) -> List<Edge> {
  claim every edge: Edge { result.has(edge) == @orders(edge) }

  @rebuild_edges() + @waits.keys()
}
