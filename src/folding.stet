// Chooses the folders for which an `in-tree` replaces a step's proposed inputs.
//
// A tree also puts its step after every step with an output in the folder. So a folder isn't
// folded if that would make a cycle, or bring back a problem that's called fixed.
import bitset { BitSet }
import ./build { Build }
import ./declarations { Edge, StepId }
import ./draft { Addition, Draft, is_part_of }
import ./guarantees { Guarantees }
import ./order { Order }
import ./paths
import ./trees { Trees }

// How many of a step's proposed inputs have to be directly in a folder.
pub data Threshold { count: Int } where count >= 2

pub Threshold is Shown {
  fn text(self) -> Text { "{@count}" }
}

pub Threshold is FromText {
  misfit = "must be a whole number, 2 or more"

  fn read(text: Str) -> Threshold? {
    if text.is_empty() or not text.bytes.all(byte => byte.is_digit()) { return none }

    // No folder reaches a number that's too large for an Int, nor the largest that isn't.
    count = text.to_int() else Int.max_value()
    if count >= 2 { Threshold { count } } else { none }
  }
}

// `amended` is what the draft guarantees before it's folded. `keeps_fixes` says whether the
// problems that are called fixed would stay fixed in a stricter order.
pub fn fold(
  build: Build,
  proposed: Draft,
  amended: Guarantees,
  threshold: Threshold,
  keeps_fixes: fn(Order) -> Bool,
) -> Draft {
  claim identical(result.original, proposed.original)
  claim is_part_of(proposed.amended, result.amended)

  crowded = crowded_folders(build, proposed.additions, threshold)
  var search = search_all(crowded, amended, may_add_order: true)
  if not search.ties.is_empty() and not keeps_fixes(search.stricter_order()) {
    search = search_all(crowded, amended, may_add_order: false)
  }

  proposed.fold(search.folds, search.positions) else panic("the trees fit the serial run")
}

// For each step, the folders with enough of its proposed inputs, each ahead of those inside it. An
// input that's one of the step's `except`s doesn't count, since the tree couldn't replace it.
fn crowded_folders(build: Build, additions: [Addition], threshold: Threshold) -> List<List<Text>> {
  var counts = Map<(StepId, Text), Int>()
  for addition in additions {
    :input(step, file) = addition.declaration else continue
    if build.declarations.in_trees.has_except(step, file) { continue }
    counts.increment((step, "{paths.parent(file)}"))
  }

  var crowded = List.filled(build.steps.size, List<Text>())
  for (step, folder), count in counts {
    if count >= threshold.count and not paths.is_within(build.resolver.root, folder) {
      crowded[step].push(folder)
    }
  }

  for edit folders in crowded { folders.sort() }
  crowded
}

// A depth-first search from each step to those that it has to follow. So each open step has to
// follow the one that was opened last, and a tree makes a cycle just if it would wait for one.
type Search {
  order: read Order,
  may_add_order: Bool,
  supplies: Supplies,
  folds: Trees,
  positions: List<Int>,  // each finished step's place in a serial run that respects the trees
  open: BitSet = BitSet.new(),
  ties: Map<SupplyId, List<StepId>> = Map(),  // the steps that a tree gives new producers to follow
}

fn search_all(crowded: [List<Text>], amended: Guarantees, may_add_order: Bool) -> Search {
  var search = Search {
    order: amended.order,
    may_add_order,
    supplies: Supplies.new(amended),
    folds: amended.declarations.in_trees.value,
    positions: List.filled(crowded.size, 0),
  }

  // A chain of steps can be too long for recursion.
  var stack = List<(StepId, BitSet)>(), finished = BitSet.new(), position = 0
  for start in 0..crowded.size {
    if not finished.has(start) { stack.push((start, search.open_step(start, crowded[start]))) }
    while edit stack.last() is some((step, awaited)) {
      awaited.remove_all(finished)
      if awaited.first_from(0) is some(next) {
        stack.push((next, search.open_step(next, crowded[next])))
      } else {
        search.open.remove(step)
        finished.add(step)
        search.positions[step] = position
        position += 1
        _ = stack.pop()
      }
    }
  }

  search
}

// Folds each of the step's folders that it can, and returns the steps that it then has to follow.
fn Search.open_step(edit self, step: StepId, folders: [Text]) -> BitSet {
  @open.add(step)
  earlier = @order.steps_before(step)
  var awaited = copy earlier
  for folder in folders {
    if @folds.covers(step, folder) { continue }
    id = @supplies.find(step, folder)
    supply = @supplies.found[id]
    var unordered = copy supply.producers
    unordered.remove(step)
    unordered.remove_all(earlier)
    if not unordered.is_empty() {
      makes_cycle = unordered.has_any(@open) or supply.ancestors.has_any(@open)
      if makes_cycle or not @may_add_order { continue }
      awaited.add_all(unordered)
      @ties.get_or_insert(id, []).push(step)
    }

    @folds.add(step, folder)
  }

  awaited
}

// The order with the trees. An edge from each producer to each step could be too many, so those of
// one supply go through a made-up step. A step that's one of the producers can't wait for that.
fn Search.stricter_order(self) -> Order {
  var edges = copy @order.edges, step_count = @positions.size
  for id, steps in @ties {
    producers = @supplies.found[id].producers
    gate = step_count
    step_count += 1
    for first in producers.iter() { edges.push(Edge { first, then: gate }) }
    for then in steps {
      awaited: List<StepId> = if producers.has(then) { producers.list() } else { [gate] }
      for first in awaited {
        if first != then { edges.push(Edge { first, then }) }
      }
    }
  }

  Order.new(step_count, edges) catch _ { panic("the trees make no cycle") }
}

// The steps whose outputs a tree would cover, and those that a chain puts before one of them.
data Supply { producers: BitSet, ancestors: BitSet }
type SupplyId = Size

// Thousands of steps may ask about one folder, so each supply is only worked out once.
type Supplies {
  amended: read Guarantees,
  outputs: Map<Text, List<(StepId, Text)>>,  // each `out` and `out-tree` at or below a path
  excepts: Map<StepId, List<Text>>,          // those that hold an output
  found: List<Supply> = [],
  ids: Map<(Text, List<Text>), SupplyId> = Map(),  // by the folder and the `except`s that cut it
}

fn Supplies.new(amended: Guarantees) -> Supplies {
  declared = amended.declarations
  singles = declared.producers.map((file, step) => (step, file))
  var outputs = Map<Text, List<(StepId, Text)>>(), excepts = Map<StepId, List<Text>>()
  for (step, path) in singles + declared.out_trees.list() {
    for holder in paths.with_folders_above(path) {
      outputs.get_or_insert(holder, []).push((step, path))
    }
  }

  for path, steps in declared.in_trees.excepts {
    if not outputs.has(path) { continue }
    for step in steps.iter() { excepts.get_or_insert(step, []).push(path) }
  }

  Supplies { amended, outputs, excepts }
}

fn Supplies.find(edit self, step: StepId, folder: Str) -> SupplyId {
  holes =
    @excepts.get(step)?.filter(path => path != folder and paths.is_within(path, folder)) else []
  id = @ids.get_or_insert(("{folder}", copy holes), @found.size)
  if id == @found.size { @found.push(@work_out(folder, holes)) }
  id
}

fn Supplies.work_out(self, folder: Str, holes: [Text]) -> Supply {
  var producers = BitSet.new(), ancestors = BitSet.new()

  // An `out-tree` may cover the folder from above.
  if @amended.declarations.producer(folder) is some(producer) { producers.add(producer) }
  for (producer, path) in @outputs.get(folder) else [] {
    if not holes.any(hole => paths.is_within(path, hole)) { producers.add(producer) }
  }

  for producer in producers.iter() { ancestors.add_all(@amended.order.steps_before(producer)) }
  Supply { producers, ancestors }
}
