// Follows each file and folder through its renames, to tell when one is only put back where it was.
// Ignored paths count too, since a file may be parked in one.
import ./acts { Act }
import ./declarations { StepId }
import ./paths

// A line that renamed a file away. `was_shown` is false if the file went along with its folder
// before the trace had shown it.
pub data Departure { line: Int, was_shown: Bool }

// `departures` has the paths that a file has left, and not come back to. A write by one of its
// `readers` is an update, so it's still the same file.
type Journey { departures: Map<Text, Departure> = Map(), readers: Set<StepId> = Set() }

pub type Journeys { by_path: Map<Text, Journey> = Map() }

pub fn Journeys.new() -> Journeys { Journeys {} }

// A file that first turns up in a renamed folder has come all the way with that folder.
pub fn Journeys.discover(edit self, path: Str) {
  if @by_path.has(path) { return }
  folder = paths.with_folders_above(path).first_where(folder => @by_path.has(folder)) else return
  var journey = Journey {}
  for from, Departure { line, .. } in @by_path[folder].departures {
    journey.departures[paths.renamed(path, folder, from)] = Departure { line, was_shown: false }
  }

  @by_path[path] = journey
}

pub fn Journeys.note_read(edit self, step: StepId, file: Str) {
  edit journey = @by_path.get(file) else return
  if not journey.departures.is_empty() { journey.readers.add(step) }
}

pub fn Journeys.note_write(edit self, step: StepId, file: Str) {
  if @by_path.get(file)?.readers.has(step) != true { @by_path[file] = Journey {} }
}

pub fn Journeys.note_deletion(edit self, path: Str) { _ = @by_path.swap_remove(path) }

// Call this for a folder's entries before the folder itself. If the rename puts the entry back, the
// result is how it had left.
pub fn Journeys.note_rename(edit self, act: Act, from: Str, to: Str) -> Departure? {
  @discover(from)
  var journey = @by_path.swap_remove(from) else Journey {}
  journey.departures[from] = Departure { line: act.line, was_shown: true }
  undone = journey.departures.get(to)
  if undone is some(first) {
    journey.departures.retain((_, later) => later.line < first.line)
  }

  // Renaming onto a file that the step has read is an update too, as by `sed -i`.
  if edit @by_path.get(to) is some(updated) and updated.readers.has(act.step) {
    for path, departure in journey.departures { updated.departures[path] = departure }
  } else {
    @by_path[to] = journey
  }

  undone
}
