// The needs of the files that one path holds in turn. Each is audited as a file of its own. It's
// visits.stet that orders one with the next, through the step that puts the folder or link in
// place.
import ./declarations { Declarations, StepId }
import ./file_needs
import ./histories { History, Life }
import ./late_removals { Threat }
import ./needs { Input, Needs }
import ./removals { OrderedRemovals }
import ./trace { Trace }

// Also returns the threats of late removals, which the needs don't yet answer.
pub fn find(
  path: Str,
  history: History,
  trace: Trace,
  declarations: Declarations,
  ordered: OrderedRemovals,
  runs_before: fn(StepId, StepId) -> Bool,
) -> (Needs, List<Threat>) {
  producer = producer_of(path, trace, declarations)
  is_written = producer is some(step) and history.uses().get(step)?.has_written() == true
  var found = Needs {}, all_threats = List<Threat>()
  for life in history.lives {
    threats = late_removals.find_threats(path, life, trace, ordered, runs_before)
    deletions = late_removals.find_deletions(path, history, life, threats, trace, ordered)
    implied = removals.imply_deletions(life.uses, deletions)
    maker = if may_make(producer, life, is_written) { producer } else { none }
    late_lines = Set.of(threats.map(threat => threat.removal.line))
    file_needs.add(edit found, path, implied else life.uses, maker, late_lines, runs_before)
    all_threats.append(threats)
  }

  // One declaration covers a step's reads of all the sources.
  if history.lives.size > 1 {
    var kept = Set<(StepId, StepId?, Bool)>()
    found.inputs.retain(
      input => kept.add((input.reader, input.writer?.step, input.is_failed_lookup()))
    )
  }

  // This comes second, so an old output also stands for its step's later reads of sources there.
  if producer is some(step) {
    found.inputs.retain(input => not is_old_output(input, step, runs_before))
  }

  (found, all_threats)
}

// Compilers probe folders for many files that aren't there, so an `out-tree` doesn't promise those.
fn producer_of(path: Str, trace: Trace, declarations: Declarations) -> StepId? {
  if trace.only_missing.has(path) {
    declarations.producers.get(path)
  } else {
    declarations.producer(path)
  }
}

// The producer isn't taken to have made a file that it didn't change, if it's known to write or
// bring another. `is_written` says whether it writes any.
fn may_make(producer: StepId?, life: Life, is_written: Bool) -> Bool {
  step = producer else return false
  life.uses.get(step)?.change is not none or not (is_written or life.next_arrival?.step == step)
}

// A file that's moved aside to make way for its producer is left from an earlier build. An `in` of
// it would put the producer first.
fn is_old_output(input: Input, producer: StepId, runs_before: fn(StepId, StepId) -> Bool) -> Bool {
  input.look.is_moved_aside and input.writer is none and not runs_before(producer, input.reader)
}
