// A path can hold one file after another. If a step finds a removed file again, once a folder or a
// link has been put in place above it, that's another file, which came with the folder or link.
// This keeps the uses of each apart, as one life of the path.
import ./acts { Act }
import ./declarations { StepId }
import ./usage { Use, Uses }

// `arrival` brought the file, and `next_arrival` brought the one after it.
pub data Life { uses: Uses, arrival: Act? = none, next_arrival: Act? = none }

pub fn Life.has_line(self, line: Int) -> Bool {
  not (@arrival is some(start) and line < start.line)
    and not (@next_arrival is some(end) and end.line < line)
}

pub type Lives {
  by_file: Map<Text, List<Life>> = Map(),  // only the paths that a file has come to in that way
}

pub fn Lives.new() -> Lives { Lives {} }

pub fn Lives.of(self, file: Str) -> [Life] { @by_file.get(file) else [] }

pub fn Lives.forget(edit self, path: Str) { _ = @by_file.swap_remove(path) }

// Call this when a step finds a file that came with `arrival`. `files` has the uses so far.
pub fn Lives.discover(edit self, file: Str, arrival: Act, files: Map<Text, Uses>) {
  edit lives = @by_file.get_or_insert_by(file, () => [Life { uses: files.get(file) else Map() }])
  edit last = lives[lives.size - 1]

  // If the trace never showed an old file, its failed lookups are of this one.
  if last.uses.all((_, use) => use.change is none) {
    last.arrival = arrival
  } else {
    last.next_arrival = arrival
    lives.push(Life { uses: Map(), arrival })
  }
}

pub fn Lives.update(edit self, step: StepId, file: Str, change: fn(edit Use)) {
  edit lives = @by_file.get(file) else return
  change(edit lives[lives.size - 1].uses.get_or_insert(step, Use.new()))
}

// Like `update`, for a use that was recorded on an earlier line.
pub fn Lives.update_on(edit self, line: Int, step: StepId, file: Str, change: fn(edit Use)) {
  edit lives = @by_file.get(file) else return
  position = lives.partition_point(life => life.next_arrival is some(end) and end.line < line)
  if edit lives[position].uses.get(step) is some(use) { change(edit use) }
}
