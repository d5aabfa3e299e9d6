// Removing a folder takes whatever is in it at the time, which in another order could be any file
// that the build changes there. This works out which of those deletions have to be reckoned with.
import ./declarations { StepId }
import ./order { Order }
import ./paths
import ./usage { Span, Use, Uses }

// A line that deletes a path or renames it away.
pub data Removal { step: StepId, line: Int }

pub type Removals { by_path: Map<Text, List<Removal>> = Map() }

pub fn Removals.new() -> Removals { Removals {} }

pub fn Removals.add(edit self, path: Str, removal: Removal) {
  @by_path.get_or_insert(path, []).push(removal)
}

// The removals of a folder, and of those above it.
pub fn Removals.of(self, folder: Str) -> List<Removal> {
  var found = List<Removal>()
  for path in paths.with_folders_above(folder) { found.extend(@by_path.get(path) else continue) }

  found
}

// The file's uses as if each removal above it had deleted it, apart from those that `chains` keep
// in their place. It's none if they all are.
pub fn Removals.imply_deletions(self, file: Str, uses: Uses, chains: Order) -> Uses? {
  changes = uses.filter_map((step, use) => (step, try use.change?.span))
  if changes.is_empty() { return none }

  var loose = @of(paths.parent(file))
  if not loose.is_empty() and not is_reordered(changes, chains) {
    loose.retain(removal => not removal.is_held(changes, chains))
  }

  if loose.is_empty() { return none }

  var implied = copy uses
  for removal in loose {
    implied.get_or_insert(removal.step, Use.new()).insert_deletion(removal.line)
  }

  implied
}

// Whether chains put a file's changes out of the trace's order. If so, the trace doesn't show what
// a removal would find.
fn is_reordered(changes: [(StepId, Span)], chains: Order) -> Bool {
  steps = changes.sorted_by(((_, span)) => span.last_line).map(((step, _)) => step)
  for i in 1..steps.size {
    if chains.puts_before(steps[i], steps[i - 1]) { return true }
  }

  false
}

// Whether chains order the removal with each other step's changes to a file, as the trace has them.
fn Removal.is_held(self, changes: [(StepId, Span)], chains: Order) -> Bool {
  changes.all(((step, span)) => {
    step == @step
      or (span.last_line < @line and chains.puts_before(step, @step))
      or (@line < span.first_line and chains.puts_before(@step, step))
  })
}
