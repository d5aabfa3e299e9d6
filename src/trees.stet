// Works out which paths the steps' trees cover. One `Trees` is for their inputs, and one for their
// outputs. Thousands of steps may share a folder, so they're handled as sets of bits.
import bitset { BitSet }
import ./declarations { StepId }
import ./paths

part proofs/trees

pub type Trees {
  pub readonly folders: Map<Text, BitSet> = Map(),  // the steps with a tree at this folder
  pub readonly excepts: Map<Text, BitSet> = Map(),  // the steps with an `except` of this path
}

pub fn Trees.new() -> Trees { Trees {} }

pub fn Trees.add(edit self, step: StepId, folder: Str) {
  claim identical(@excepts, old @excepts)
  claim gains_tree(old self, self, step, folder)
  claim every other: StepId {
    every path: Text {
      @is_covered(other, path)
        == ((old self).is_covered(other, path)
          or other == step and would_cover(@excepts, step, folder, path))
    }
  } by {
    gains_cover(old self, self, step, folder, other, path)
  }

  @folders.get_or_insert(folder, BitSet.new()).add(step)
}

pub fn Trees.add_except(edit self, step: StepId, path: Str) {
  @excepts.get_or_insert(path, BitSet.new()).add(step)
}

pub fn Trees.has(self, step: StepId, folder: Str) -> Bool {
  @folders.get(folder) is some(steps) and steps.has(step)
}

pub fn Trees.has_except(self, step: StepId, path: Str) -> Bool {
  @excepts.get(path) is some(steps) and steps.has(step)
}

// On the way up from the path, a tree of the step comes no later than any `except` of the step.
pub spec fn Trees.is_covered(self, step: StepId, path: Str) -> Bool {
  claim if result { not @folders.is_empty() }
  decreases path.size

  if @has(step, path) { return true }
  if @has_except(step, path) { return false }
  folder = paths.above(path) else return false
  @is_covered(step, folder)
}

pub fn Trees.covers(self, step: StepId, path: Str) -> Bool {
  claim result == @is_covered(step, path)

  if @folders.is_empty() { return false }
  var at = path
  while not @has(step, at) {
    invariant @is_covered(step, at) == @is_covered(step, path)

    if @has_except(step, at) { return false }
    at = paths.above(at) else return false
  }

  true
}

pub fn Trees.steps_covering(self, path: Str) -> BitSet {
  claim every step: StepId { result.has(step) == @is_covered(step, path) }

  var found = BitSet.new(), excepted = BitSet.new(), at = path
  if @folders.is_empty() { return found }
  loop {
    invariant every step: StepId {
      @is_covered(step, path)
        == (found.has(step) or not excepted.has(step) and @is_covered(step, at))
    }

    if @folders.get(at) is some(steps) {
      var reaching = copy steps
      reaching.remove_all(excepted)
      found.add_all(reaching)
    }

    if @excepts.get(at) is some(steps) { excepted.add_all(steps) }
    at = paths.above(at) else return found
  }
}

// Whether a tree of the step at this folder would cover the path.
pub spec fn would_cover(excepts: Map<Text, BitSet>, step: StepId, folder: Str, path: Str) -> Bool {
  decreases path.size

  if path == folder { return true }
  if excepts.get(path) is some(steps) and steps.has(step) { return false }
  parent = paths.above(path) else return false
  would_cover(excepts, step, folder, parent)
}

// Finds the folder of one of the step's trees in `others` that would cover the path if it were
// here.
pub fn Trees.find_covering(self, others: Trees, step: StepId, path: Str) -> Text? {
  claim if result is some(folder) { would_cover(@excepts, step, folder, path) }

  var at = path
  while not others.has(step, at) {
    invariant every folder: Text {
      if would_cover(@excepts, step, folder, at) { would_cover(@excepts, step, folder, path) }
    }

    if @has_except(step, at) { return none }
    at = try paths.above(at)
  }

  at
}

// Removes each of the step's trees that covers the path, and returns their folders.
pub fn Trees.remove_covering(edit self, step: StepId, path: Str) -> List<Text> {
  var removed = List<Text>(), at = path
  loop {
    if edit @folders.get(at) is some(steps) and steps.remove(step) { removed.push(at) }
    if @has_except(step, at) { return removed }
    at = paths.above(at) else return removed
  }
}

pub fn Trees.list(self) -> List<(StepId, Text)> {
  @folders.keys().flat_map(folder => @folders[folder].list().map(step => (step, folder)))
}
