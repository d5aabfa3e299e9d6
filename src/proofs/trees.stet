part of trees

spec fn is_at_or_below(path: Str, folder: Str) -> Bool {
  claim if result { path == folder or path.size > folder.size }
  decreases path.size

  path == folder or (paths.above(path) is some(parent) and is_at_or_below(parent, folder))
}

spec fn Trees.cuts(self, step: StepId, except_path: Str, folder: Str, path: Str) -> Bool {
  @has_except(step, except_path)
    and except_path != folder
    and is_at_or_below(except_path, folder)
    and is_at_or_below(path, except_path)
}

spec fn Trees.reaches(self, step: StepId, folder: Str, path: Str) -> Bool {
  @has(step, folder)
    and is_at_or_below(path, folder)
    and not any except_path: Text { @cuts(step, except_path, folder, path) }
}

// A tree covers its folder and all below it. An `except` takes its path, and all below it, out of
// each tree of its step whose folder is strictly above that path.
pub proof fn covers_as_documented(trees: Trees, step: StepId, path: Str) {
  claim trees.is_covered(step, path) == any folder: Text { trees.reaches(step, folder, path) }
  decreases path.size

  if paths.above(path) is some(parent) { covers_as_documented(trees, step, parent) }
}

// If two steps' trees share a path, they share the folder of one of them.
pub proof fn meet_at_a_folder(a: Trees, a_step: StepId, b: Trees, b_step: StepId, path: Str) {
  require a.is_covered(a_step, path), b.is_covered(b_step, path)
  claim any folder: Text {
    (a.folders.has(folder) or b.folders.has(folder))
      and a.is_covered(a_step, folder)
      and b.is_covered(b_step, folder)
  }

  decreases path.size

  if not a.has(a_step, path) and not b.has(b_step, path) and paths.above(path) is some(folder) {
    meet_at_a_folder(a, a_step, b, b_step, folder)
  }
}

pub spec fn Trees.is_unshared(self, path: Str) -> Bool {
  every a: StepId {
    every b: StepId {
      if @is_covered(a, path) and @is_covered(b, path) { a == b }
    }
  }
}

pub proof fn share_nothing(trees: Trees, path: Str) {
  require every folder: Text {
    if trees.folders.has(folder) { trees.is_unshared(folder) }
  }

  claim trees.is_unshared(path)

  // Two steps that shared the path would share a folder too.
  prove every a: StepId {
    every b: StepId {
      if trees.is_covered(a, path) and trees.is_covered(b, path) { a == b }
    }
  } by {
    meet_at_a_folder(trees, a, trees, b, path)
  }
}

pub spec fn gains_tree(before: Trees, after: Trees, step: StepId, folder: Str) -> Bool {
  every other: StepId {
    every path: Text {
      after.has(other, path) == (before.has(other, path) or other == step and path == folder)
    }
  }
}

proof fn gains_cover(
  before: Trees,
  after: Trees,
  step: StepId,
  folder: Str,
  other: StepId,
  path: Str,
) {
  require identical(after.excepts, before.excepts), gains_tree(before, after, step, folder)
  claim after.is_covered(other, path)
    == (before.is_covered(other, path)
      or other == step and would_cover(after.excepts, step, folder, path))
  decreases path.size

  if paths.above(path) is some(parent) { gains_cover(before, after, step, folder, other, parent) }
}

pub proof fn covers_what_it_would(trees: Trees, step: StepId, folder: Str, path: Str) {
  require trees.has(step, folder), would_cover(trees.excepts, step, folder, path)
  claim trees.is_covered(step, path)
  decreases path.size

  if path != folder and paths.above(path) is some(parent) {
    covers_what_it_would(trees, step, folder, parent)
  }
}
