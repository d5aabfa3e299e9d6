// What the steps of a build say about themselves, and which steps that puts before which.

pub type StepId = Size  // A step's position in the declarations file.

pub type Declaration =
  | input(step: StepId, file: Text)
  | output(step: StepId, file: Text)
  | after(step: StepId, earlier: StepId)

// `first` has to finish before `then` starts.
pub data Edge { first: StepId, then: StepId }

pub fn Edge.reversed(self) -> Edge { Edge { first: @then, then: @first } }

pub data AlreadyProduced { file: Text, producer: StepId }

pub type Declarations {
  pub readonly consumers: Map<Text, Set<StepId>> = Map(),  // the steps with this file as an input
  pub readonly producers: Map<Text, StepId> = Map(),       // the step with this file as an output
  pub readonly waits: Set<Edge> = Set(),
}

pub fn Declarations.new() -> Declarations { Declarations {} }

pub fn Declarations.has_input(self, step: StepId, file: Str) -> Bool {
  @consumers.get(file) is some(steps) and steps.has(step)
}

pub fn Declarations.has_output(self, step: StepId, file: Str) -> Bool {
  @producers.get(file) == step
}

pub fn Declarations.has(self, declaration: Declaration) -> Bool {
  match declaration {
    :input(step, file) => @has_input(step, file)
    :output(step, file) => @has_output(step, file)
    :after(step, earlier) => @waits.has(Edge { first: earlier, then: step })
  }
}

pub fn Declarations.mentions(self, file: Str) -> Bool {
  @consumers.has(file) or @producers.has(file)
}

// There's no way to take a declaration back.
pub fn Declarations.add(edit self, declaration: Declaration) {
  match declaration {
    :input(step, file) => @consumers.get_or_insert(file, Set()).add(step)
    :output(step, file) => {
      if @producers.get(file) is some(producer) and producer != step {
        fail AlreadyProduced { file, producer }
      }

      @producers[file] = step
    }
    :after(step, earlier) => @waits.add(Edge { first: earlier, then: step })
  }
}

// The edges from a file's producer to its consumers, along which a rebuild spreads. A step that
// updates its own output doesn't wait for itself.
pub fn Declarations.rebuild_edges(self) -> List<Edge> {
  var edges = List<Edge>()
  for file, steps in @consumers {
    first = @producers.get(file) else continue
    for then in steps {
      if then != first { edges.push(Edge { first, then }) }
    }
  }

  edges
}

pub fn Declarations.order_edges(self) -> List<Edge> { @rebuild_edges() + @waits.keys() }
