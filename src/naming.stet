// Works out which names each step makes and removes in each folder. That has to wait until the
// whole trace has been read, since only then is it known which files are private.
import ./declarations { StepId }
import ./paths

// `shows` is for a line that's the first to show that a path is there, without writing it.
pub type Action = shows | writes | removes

pub data Event { step: StepId, line: Int, action: Action, path: Text }

// `name` is the full path of the file or folder that came or went.
pub data NameChange { step: StepId, line: Int, name: Text, is_made: Bool }

// A scratch path has only been used for discounted files, and first by this step. If it's a folder,
// the first write below it that counts is the one that makes it.
type Presence = there | scratch(StepId)

// Returns the changes in the order of the trace.
pub fn find_changes(events: [Event], is_discounted: fn(Str) -> Bool) -> List<NameChange> {
  var known = Map<Text, Presence>(), changes = List<NameChange>()
  for event in events {
    Event { step, line, action, path } = event
    match action {
      :shows => for name in not_yet_there(path, known) { known[name] = :there }
      :writes if is_discounted(path) => for name in not_yet_there(path, known) {
        if not known.has(name) { known[name] = :scratch(step) }
      }
      :writes => for name in not_yet_there(path, known) {
        known[name] = :there
        changes.push(NameChange { step, line, name, is_made: true })
      }
      :removes => if known.swap_remove(path) != :scratch(step) and not is_discounted(path) {
        changes.push(NameChange { step, line, name: path, is_made: false })
      }
    }
  }

  changes
}

// The path and the folders on the way to it, as far up as the first that's known to be there.
fn not_yet_there(path: Str, known: Map<Text, Presence>) -> List<Text> {
  var names = List<Text>(), name = path
  while name != "/" and known.get(name) != :there {
    names.push(name)
    name = paths.parent(name)
  }

  names
}
