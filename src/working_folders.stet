// Tracks the folder that each step's relative paths start from.
import ./declarations { StepId }
import ./paths

// `visitors` has the steps that have been in or below each folder, so that a rename needn't ask
// every step where it is.
pub type WorkingFolders {
  by_step: Map<StepId, Text> = Map(),
  visitors: Map<Text, Set<StepId>> = Map(),
}

pub fn WorkingFolders.new() -> WorkingFolders { WorkingFolders {} }

pub fn WorkingFolders.of(self, step: StepId) -> Str { @by_step[step] }

pub fn WorkingFolders.enter(edit self, step: StepId, folder: Str) {
  @by_step[step] = folder
  for path in paths.with_folders_above(folder) { @visitors.get_or_insert(path, Set()).add(step) }
}

// As in the kernel, a step stays in its folder when that gets another name.
pub fn WorkingFolders.follow_rename(edit self, from: Str, to: Str) {
  for step in @visitors.swap_remove(from) else return {
    folder = @by_step[step]
    if paths.is_within(folder, from) { @enter(step, paths.renamed(folder, from, to)) }
  }
}
