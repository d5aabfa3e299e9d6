// What the traced uses require of a build: which steps have to run before which, and which files
// have to trigger which steps. need_finder.stet finds the needs, and guarantees.stet says whether
// the declarations meet them.
import ./acts { Party }
import ./declarations { Edge, StepId }
import ./usage { Look }

// If the orderings can't all be met, those with an earlier reason are met first.
pub type Reason =
  | handoff  // `then` uses what `first` wrote
  | early_handoff  // the same, but in the trace `then` came too soon, and got a leftover or nothing
  | overwrite  // `then` replaces or removes what `first` uses
  | removal  // `then` finds nothing because `first` removed it
  | shared_write  // both change the file
  | new_name  // `then` lists the folder, in which `first` makes a name
  | late_new_name  // the same, but in the trace the listing came first
  | removed_name  // `then` lists the folder, from which `first` removes a name
  | late_removed_name  // `first` lists the folder, from which `then` removes a name
  | shared_scratch  // both change the file, but nobody depends on which goes first

pub fn Reason.is_handoff(self) -> Bool { self is :handoff | :early_handoff }

pub fn Reason.is_listing(self) -> Bool {
  self is :new_name | :late_new_name | :removed_name | :late_removed_name
}

// For a listing, `file` is the folder, and `name` is what comes or goes. That's none if it all
// goes.
pub data Ordering { reason: Reason, file: Text, name: Text? = none, first: Party, then: Party }

// A change to the file has to rebuild the reader. It has no writer if the build doesn't make it.
pub data Input { file: Text, reader: StepId, look: Look, writer: Party? }

// The reader saw a file that the other step doesn't leave in place, so no ordering can help.
pub data LostRead { file: Text, reader: Party, remover: Party }

// `safeguards` has the orders which, as in the trace, would keep a late removal from losing a read.
pub data Needs {
  orderings: List<Ordering> = [],
  inputs: List<Input> = [],
  lost: List<LostRead> = [],
  safeguards: List<Edge> = [],
}

pub fn Ordering.edge(self) -> Edge { Edge { first: @first.step, then: @then.step } }

pub fn LostRead.edge(self) -> Edge { Edge { first: @remover.step, then: @reader.step } }

pub fn Ordering.lines(self) -> List<Int> { (@first.lines + @then.lines).sorted() }

// A lookup for a file that isn't there, and that no step makes.
pub fn Input.is_failed_lookup(self) -> Bool { @look.kind is :missing and @writer is none }

pub fn Input.lines(self) -> List<Int> {
  writer = @writer else return [@look.line]
  (writer.lines + [@look.line]).sorted()
}

pub fn Needs.append(edit self, take more: Needs) {
  @inputs.append(more.inputs)
  @orderings.append(more.orderings)
  @lost.append(more.lost)
  @safeguards.append(more.safeguards)
}
