// Removing a folder takes whatever is in it at the time, which in another order could be any file
// that the build changes or looks for there. This works out which of those deletions have to be
// reckoned with.
import ./acts { Act }
import ./declarations { StepId }
import ./moves { ActsByPath }
import ./order { Order }
import ./paths
import ./usage { Span, Use, Uses }

// The removals as some declarations order them. `chained` has each path whose removals are bound to
// come in the trace's order.
pub type OrderedRemovals {
  removals: read ActsByPath,
  pub readonly chains: read Order,
  chained: Set<Text>,
}

pub fn OrderedRemovals.new(all: ActsByPath, chains: Order) -> OrderedRemovals {
  var chained = Set<Text>()
  for path, removals in all.by_path {
    steps = removals.map(removal => removal.step)
    if all_in_turn(steps, (a, b) => a == b or chains.puts_before(a, b)) { chained.add(path) }
  }

  OrderedRemovals { removals: all, chains, chained }
}

// The removals above a file that chains don't hold in their place among its changes.
pub fn OrderedRemovals.find_loose(self, file: Str, uses: Uses) -> List<Act> {
  var changes = uses.filter_map((step, use) => (step, try use.change?.span))
  if changes.is_empty() { return [] }

  // If chains reorder the changes themselves, the trace doesn't show what a removal would find.
  changes.sort_by(((_, span)) => span.last_line)
  steps = changes.map(((step, _)) => step)
  is_as_traced = all_in_turn(steps, (a, b) => not @chains.puts_before(b, a))

  var loose = List<Act>()
  for folder in paths.with_folders_above(paths.parent(file)) {
    removals = @removals.by_path.get(folder) else continue
    if not is_as_traced {
      loose.extend(removals)
    } else if not @chained.has(folder)
        or not nearest(removals, changes).all(removal => is_held(removal, changes, @chains)) {
      loose.append(removals.filter(removal => not is_held(removal, changes, @chains)))
    }
  }

  loose
}

// The removals of a file, alone or with a folder, that the trace has before a line, but whose steps
// may not be done by then. `is_done` has to agree with the chains.
pub fn OrderedRemovals.find_unsettled(
  self,
  file: Str,
  line: Int,
  is_done: fn(StepId) -> Bool,
) -> List<Act> {
  var found = List<Act>()
  for path in paths.with_folders_above(file) {
    removals = @removals.by_path.get(path) else continue
    earlier = removals[..removals.partition_point(removal => removal.line < line)]
    if @chained.has(path) {
      found.extend(earlier[earlier.partition_point(removal => is_done(removal.step))..])
    } else {
      found.append(earlier.filter(removal => not is_done(removal.step)))
    }
  }

  found.sorted_by(removal => removal.line)
}

// A file's uses as if each of these removals had deleted it. It's none if there are none.
pub fn imply_deletions(uses: Uses, loose: [Act]) -> Uses? {
  if loose.is_empty() { return none }

  var implied = copy uses
  for removal in loose {
    implied.get_or_insert(removal.step, Use.new()).insert_deletion(removal.line)
  }

  implied
}

// The removals of the folders above a file, in the trace's order. In a chain, a step is ordered
// with every removal that matters if it is with the first, so the others are left out.
pub fn OrderedRemovals.leading_above(self, file: Str) -> List<Act> {
  var found = List<Act>()
  for folder in paths.with_folders_above(paths.parent(file)) {
    removals = @removals.by_path.get(folder) else continue
    found.extend(if @chained.has(folder) { removals[..1] } else { removals })
  }

  found.sorted_by(removal => removal.line)
}

fn all_in_turn(steps: [StepId], follows: fn(StepId, StepId) -> Bool) -> Bool {
  for i in 1..steps.size {
    if not follows(steps[i - 1], steps[i]) { return false }
  }

  true
}

// The removals among a file's changes, and one on each side. In a chain, those hold all the others
// in place, which saves checking each removal against each file.
fn nearest(removals: [Act], changes: [(StepId, Span)]) -> [Act] {
  start =
    removals.partition_point(removal => changes.all(((_, span)) => removal.line < span.first_line))
  end = removals.partition_point(
    removal => changes.any(((_, span)) => removal.line <= span.last_line)
  )
  removals[max(start - 1, 0)..min(end + 1, removals.size)]
}

// Whether chains order the removal with each other step's changes to a file, as the trace has them.
fn is_held(removal: Act, changes: [(StepId, Span)], chains: Order) -> Bool {
  changes.all(((step, span)) => {
    step == removal.step
      or (span.last_line < removal.line and chains.puts_before(step, removal.step))
      or (removal.line < span.first_line and chains.puts_before(removal.step, step))
  })
}
