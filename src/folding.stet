// Chooses the folders for which an `in-tree` replaces a step's proposed inputs.
//
// A tree also puts its step after every step with an output in the folder. So a folder is only
// folded if those all go before the step already.
import bitset { BitSet }
import ./build { Build }
import ./declarations { Declarations, StepId }
import ./draft { Addition, Draft, is_part_of }
import ./guarantees { Guarantees }
import ./paths
import ./trees { Trees }

// How many of a step's proposed inputs have to be directly in a folder.
pub data Threshold { count: Int } where count >= 2

pub Threshold is Shown {
  fn text(self) -> Text { "{@count}" }
}

pub Threshold is FromText {
  misfit = "must be a whole number, 2 or more"

  fn read(text: Str) -> Threshold? {
    if text.is_empty() or not text.bytes.all(byte => byte.is_digit()) { return none }

    // No folder reaches a number that's too large for an Int, nor the largest that isn't.
    count = text.to_int() else Int.max_value()
    if count >= 2 { Threshold { count } } else { none }
  }
}

// `amended` is what the draft guarantees before it's folded.
pub fn fold(build: Build, proposed: Draft, amended: Guarantees, threshold: Threshold) -> Draft {
  claim identical(result.original, proposed.original)
  claim is_part_of(proposed.amended, result.amended)

  var folds = copy build.declarations.in_trees.value, supplies = Supplies.new(amended)
  for step, folders in crowded_folders(build, proposed.additions, threshold) {
    for folder in folders {
      if folds.covers(step, folder) { continue }
      var unordered = supplies.of(step, folder)
      unordered.remove(step)
      unordered.remove_all(amended.order.steps_before(step))
      if unordered.is_empty() { folds.add(step, folder) }
    }
  }

  proposed.fold(folds, proposed.positions) else panic("the trees fit the serial run")
}

// For each step, the folders with enough of its proposed inputs, each ahead of those inside it. An
// input that's one of the step's `except`s doesn't count, since the tree couldn't replace it.
fn crowded_folders(build: Build, additions: [Addition], threshold: Threshold) -> List<List<Text>> {
  var counts = Map<(StepId, Text), Int>()
  for addition in additions {
    :input(step, file) = addition.declaration else continue
    if build.declarations.in_trees.has_except(step, file) { continue }
    counts.increment((step, "{paths.parent(file)}"))
  }

  var crowded = List.filled(build.steps.size, List<Text>())
  for (step, folder), count in counts {
    if count >= threshold.count and not paths.is_within(build.resolver.root, folder) {
      crowded[step].push(folder)
    }
  }

  for edit folders in crowded { folders.sort() }
  crowded
}

// Finds the steps whose outputs a tree would cover. Thousands of steps may ask about one folder, so
// the answers are kept.
type Supplies {
  declarations: read Declarations,
  outputs: Map<Text, List<(StepId, Text)>>,        // each `out` and `out-tree` at or below a path
  excepts: Map<StepId, List<Text>>,                // those that hold an output
  known: Map<(Text, List<Text>), BitSet> = Map(),  // by the folder and the `except`s that cut it
}

fn Supplies.new(amended: Guarantees) -> Supplies {
  declarations = amended.declarations
  singles = declarations.producers.map((file, step) => (step, file))
  var outputs = Map<Text, List<(StepId, Text)>>(), excepts = Map<StepId, List<Text>>()
  for (step, path) in singles + declarations.out_trees.list() {
    for holder in paths.with_folders_above(path) {
      outputs.get_or_insert(holder, []).push((step, path))
    }
  }

  for path, steps in declarations.in_trees.excepts {
    if not outputs.has(path) { continue }
    for step in steps.iter() { excepts.get_or_insert(step, []).push(path) }
  }

  Supplies { declarations, outputs, excepts }
}

fn Supplies.of(edit self, step: StepId, folder: Str) -> BitSet {
  holes =
    @excepts.get(step)?.filter(path => path != folder and paths.is_within(path, folder)) else []
  @known.get_or_insert_by(("{folder}", copy holes), () => {
    var producers = BitSet.new()

    // An `out-tree` may cover the folder from above.
    if @declarations.producer(folder) is some(producer) { producers.add(producer) }
    for (producer, path) in @outputs.get(folder) else [] {
      if not holes.any(hole => paths.is_within(path, hole)) { producers.add(producer) }
    }

    producers
  })
}
