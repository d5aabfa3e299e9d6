// Works out whether a change to a file rebuilds a step that reads it.
import bitset { BitSet }
import ./declarations { Declarations, StepId }
import ./needs { Input }

// Finds the step through which a change to the file rebuilds the reader. That's the reader itself
// if it declares the file. Otherwise it's one whose rerun spreads to the reader: either the writer,
// or a step that declares the file and waits for the writer. `rebuilt_by` has the steps whose rerun
// spreads to the reader.
pub fn find(
  input: Input,
  declarations: Declarations,
  runs_before: fn(StepId, StepId) -> Bool,
  rebuilt_by: BitSet,
) -> StepId? {
  if declarations.has_input(input.reader, input.file) { return input.reader }
  if input.writer is some(writer) and rebuilt_by.has(writer.step) { return writer.step }
  declarations.find_consumer(input.file, rebuilt_by, step => {
    writer = input.writer else return true
    runs_before(writer.step, step)
  })
}
