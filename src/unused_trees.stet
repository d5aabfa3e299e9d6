// Finds the trees that the trace doesn't bear out.
import ./build { Build }
import ./declarations { Declarations, StepId }
import ./empty_folders { Touch }
import ./recorder { Recording }
import ./trees { Trees }

pub data UnusedTrees { inputs: Trees, outputs: Trees }

// The recording has every path that isn't ignored, so private files and folders count too.
pub fn find(build: Build, recording: Recording) -> UnusedTrees {
  var unused = UnusedTrees {
    inputs: build.declarations.in_trees.value,
    outputs: build.declarations.out_trees.value,
  }

  if unused.inputs.folders.is_empty() and unused.outputs.folders.is_empty() { return unused }
  for file, history in recording.histories {
    for step, use in history.uses() { unused.note_use(step, file, use.has_written()) }
  }

  // A rename is only recorded as a write of the files that it brings, and not of the folders.
  for _, placements in recording.folder_renames {
    for placement in placements {
      for path in placement.brought {
        if not build.ignores(path) { unused.note_use(placement.act.step, path, is_write: true) }
      }
    }
  }

  for Touch { step, path, is_write } in recording.empty_folders.touches {
    if not build.ignores(path) { unused.note_use(step, path, is_write) }
  }

  unused
}

fn UnusedTrees.note_use(edit self, step: StepId, path: Str, is_write: Bool) {
  _ = @inputs.remove_covering(step, path)
  if is_write { _ = @outputs.remove_covering(step, path) }
}

// For each unused `in-tree`, the first declared of the other steps that produce a path in it.
pub fn UnusedTrees.ties(self, declarations: Declarations) -> Map<(StepId, Text), StepId> {
  var untied = copy @inputs, ties = Map<(StepId, Text), StepId>()
  for (producer, file) in declarations.meeting_points() {
    for step in untied.steps_covering(file).list() {
      if step == producer { continue }
      for folder in untied.remove_covering(step, file) { ties[(step, folder)] = producer }
    }
  }

  ties
}
