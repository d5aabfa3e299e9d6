// A path can hold one file after another. If a step finds a removed file again, once a folder or a
// link has been put in place above it, that's another file, which came with the folder or link.
// This keeps the uses of each apart, as one life of the path.
import ./acts { Act }
import ./declarations { StepId }
import ./paths
import ./removals { Removals }
import ./usage { Use, Uses }

// `arrival` brought the file, and `next_arrival` brought the one after it.
pub data Life { uses: Uses, arrival: Act? = none, next_arrival: Act? = none }

pub fn Life.has_line(self, line: Int) -> Bool {
  not (@arrival is some(start) and line < start.line)
    and not (@next_arrival is some(end) and end.line < line)
}

// By path, in the order of the trace.
pub type Arrivals { by_path: Map<Text, List<Act>> = Map() }

pub fn Arrivals.has(self, path: Str) -> Bool { @by_path.has(path) }

// The last arrival at any of these paths, before a line.
pub fn Arrivals.last(self, folders: [Str], before: Int = Int.max_value()) -> Act? {
  folders
    .filter_map(folder => {
      arrivals = try @by_path.get(folder)
      arrivals[..arrivals.partition_point(arrival => arrival.line < before)].last()
    })
    .max_by(arrival => arrival.line)
}

// Whether the step has an arrival at any of these paths, between two lines.
pub fn Arrivals.has_between(self, folders: [Str], step: StepId, after: Int, before: Int) -> Bool {
  folders.any(folder => {
    arrivals = @by_path.get(folder) else return false
    start = arrivals.partition_point(arrival => arrival.line <= after)
    end = arrivals.partition_point(arrival => arrival.line < before)
    arrivals[start..end].any(arrival => arrival.step == step)
  })
}

pub type Lives {
  by_file: Map<Text, List<Life>> = Map(),  // only the paths that a file has come to in that way
  pub readonly replacements: Arrivals = Arrivals {},
  pub readonly returns: Arrivals = Arrivals {},  // those that only put back what was renamed away
}

pub fn Lives.new() -> Lives { Lives {} }

pub fn Lives.of(self, file: Str) -> [Life] { @by_file.get(file) else [] }

pub fn Lives.forget(edit self, path: Str) { _ = @by_file.swap_remove(path) }

pub fn Lives.note_arrival(edit self, path: Str, arrival: Act) {
  edit arrivals = @replacements.by_path.get_or_insert(path, [])
  if arrivals.last() != arrival { arrivals.push(arrival) }
}

// Call this if the arrival turns out to be a return.
pub fn Lives.note_return(edit self, path: Str, arrival: Act) {
  edit arrivals = @replacements.by_path.get(path) else return
  if arrivals.last() != arrival { return }
  _ = arrivals.pop()
  @returns.by_path.get_or_insert(path, []).push(arrival)
}

// Call this when a step finds a file that wasn't known to be there. `files` has the uses so far.
pub fn Lives.discover(edit self, file: Str, files: Map<Text, Uses>, removals: Removals) {
  above = paths.with_folders_above(paths.parent(file))
  latest = [@replacements.last(above), @returns.last(above)].filter_map(one => one)
  arrival = latest.max_by(one => one.line) else return
  removed_at = removals.last_line(file) else return
  if arrival.line <= removed_at { return }

  edit lives = @by_file.get_or_insert_by(file, () => [Life { uses: files.get(file) else Map() }])
  edit last = lives[lives.size - 1]

  // If the trace never showed an old file, its failed lookups are of this one.
  if last.uses.all((_, use) => use.change is none) {
    last.arrival = arrival
  } else {
    last.next_arrival = arrival
    lives.push(Life { uses: Map(), arrival })
  }
}

pub fn Lives.update(edit self, step: StepId, file: Str, change: fn(edit Use)) {
  edit lives = @by_file.get(file) else return
  change(edit lives[lives.size - 1].uses.get_or_insert(step, Use.new()))
}

// Like `update`, for a use that was recorded on an earlier line.
pub fn Lives.update_on(edit self, line: Int, step: StepId, file: Str, change: fn(edit Use)) {
  edit lives = @by_file.get(file) else return
  position = lives.partition_point(life => life.next_arrival is some(end) and end.line < line)
  if edit lives[position].uses.get(step) is some(use) { change(edit use) }
}
