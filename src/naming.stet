// Works out which names each step makes and removes in each folder. That has to wait until the
// whole trace has been read, since only then is it known which files are private.
import ./acts { Act }
import ./declarations { StepId }
import ./known_paths { KnownPaths }
import ./paths

// `shows` is for a line that shows a path to be there, without writing it.
pub type Effect = shows | writes | removes

pub data Event { act: Act, effect: Effect, path: Text }

// `name` is the full path of the file or folder that came or went.
pub data NameChange { act: Act, name: Text, is_made: Bool }

// Each path that the trace ever shows, even if it's gone by the end.
pub fn shown_paths(events: [Event]) -> KnownPaths {
  var shown = KnownPaths.new()
  for event in events { shown.add(event.path) }
  shown
}

// Returns the changes in the order of the trace. Writing a discounted file neither makes nor shows
// the folders on its way, which leaves them to be made by the first write that counts. Removing
// a folder above the root always counts, since the root goes with it.
pub fn find_changes(
  events: [Event],
  root: Str,
  is_discounted: fn(Str) -> Bool,
) -> List<NameChange> {
  var shown = KnownPaths.new(), changes = List<NameChange>()

  // The paths that a step began for discounted files alone. It can remove those unnoticed.
  var scratch = Map<Text, StepId>()
  for event in events {
    Event { act, effect, path } = event
    if effect is :removes {
      _ = shown.remove(path)
      is_unnoticed = scratch.swap_remove(path) == act.step or is_discounted(path)
      if is_unnoticed and not paths.is_within(paths.parent(root), path) { continue }
      changes.push(NameChange { act, name: path, is_made: false })
      continue
    }

    names = paths.with_folders_above(path)
    if effect is :writes and is_discounted(path) {
      for name in names {
        if not shown.has(name) and not scratch.has(name) { scratch[name] = act.step }
      }

      continue
    }

    // Just looking at a scratch folder, as `rm -r` does, leaves it one.
    ends_scratch = effect is :writes or not scratch.has(path)
    for name in names {
      if ends_scratch { _ = scratch.swap_remove(name) }
      if effect is :writes and not shown.has(name) {
        changes.push(NameChange { act, name, is_made: true })
      }
    }

    shown.add(path)
  }

  changes
}
