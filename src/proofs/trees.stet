part of trees

// If two steps' trees share a path, they share the folder of one of them.
pub proof fn meet_at_a_folder(a: Trees, a_step: StepId, b: Trees, b_step: StepId, path: Str) {
  require a.is_covered(a_step, path), b.is_covered(b_step, path)
  claim any folder: Text {
    (a.folders.has(folder) or b.folders.has(folder))
      and a.is_covered(a_step, folder)
      and b.is_covered(b_step, folder)
  }

  decreases path.size

  if not a.has(a_step, path) and not b.has(b_step, path) and paths.above(path) is some(folder) {
    meet_at_a_folder(a, a_step, b, b_step, folder)
  }
}

pub spec fn Trees.is_unshared(self, path: Str) -> Bool {
  every a: StepId {
    every b: StepId {
      if @is_covered(a, path) and @is_covered(b, path) { a == b }
    }
  }
}

pub proof fn share_nothing(trees: Trees, path: Str) {
  require every folder: Text {
    if trees.folders.has(folder) { trees.is_unshared(folder) }
  }

  claim trees.is_unshared(path)

  prove every a: StepId {
    every b: StepId {
      if trees.is_covered(a, path) and trees.is_covered(b, path) { a == b }
    }
  } by {
    meet_at_a_folder(trees, a, trees, b, path)
  }
}
