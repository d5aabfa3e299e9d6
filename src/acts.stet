// The two ways to point at what a step did in the trace.
import ./declarations { StepId }

// One line of the trace, with its step.
pub data Act { step: StepId, line: Int }

// A step's part in a need. It has no lines if it declares the file as an output, but didn't write
// it in this trace.
pub data Party { step: StepId, lines: List<Int> }

pub fn Act.party(self) -> Party { Party { step: @step, lines: [@line] } }

pub fn Act.precedes(self, other: Act, runs_before: fn(StepId, StepId) -> Bool) -> Bool {
  if @step == other.step { @line < other.line } else { runs_before(@step, other.step) }
}
