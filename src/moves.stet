// Where things came and went: the lines that put something at a path, take it away or bring it
// back. Ignored paths count too, since one may be a folder above a path that isn't.
import ./acts { Act }
import ./declarations { StepId }
import ./paths

// Each path's acts, in the order of the trace.
pub type ActsByPath { pub readonly by_path: Map<Text, List<Act>> = Map() }

fn ActsByPath.add(edit self, path: Str, act: Act) { @by_path.get_or_insert(path, []).push(act) }

pub fn ActsByPath.has(self, path: Str) -> Bool { @by_path.has(path) }

// The acts on a path, and then those on each folder above it.
pub fn ActsByPath.at_or_above(self, path: Str) -> List<Act> {
  var found = List<Act>()
  for above in paths.with_folders_above(path) { found.extend(@by_path.get(above) else continue) }
  found
}

// The last act on any of these paths, before a line.
pub fn ActsByPath.last(self, among: [Str], before: Int = Int.max_value()) -> Act? {
  among
    .filter_map(path => {
      found = try @by_path.get(path)
      found[..found.partition_point(act => act.line < before)].last()
    })
    .max_by(act => act.line)
}

// Whether the step acts on any of these paths, between two lines.
pub fn ActsByPath.has_between(self, among: [Str], step: StepId, after: Int, before: Int) -> Bool {
  among.any(path => {
    found = @by_path.get(path) else return false
    start = found.partition_point(act => act.line <= after)
    end = found.partition_point(act => act.line < before)
    found[start..end].any(act => act.step == step)
  })
}

// A rename that puts back what had left on an earlier line. `from` is the name that it had until
// then.
pub data Return { act: Act, from: Text, left_at: Int }

pub type Moves {
  // Each write or rename to a path that isn't a return. One at a path with others below it puts a
  // link or a folder in place.
  pub readonly arrivals: ActsByPath = ActsByPath {},
  pub readonly returns: ActsByPath = ActsByPath {},
  pub readonly removals: ActsByPath = ActsByPath {},       // only by the path that the line names
  returns_by_departure: Map<(Text, Int), Return> = Map(),  // by the path and `left_at`
}

pub fn Moves.new() -> Moves { Moves {} }

pub fn Moves.add_removal(edit self, path: Str, act: Act) { @removals.add(path, act) }

pub fn Moves.add_arrival(edit self, path: Str, act: Act) {
  edit earlier = @arrivals.by_path.get_or_insert(path, [])
  if earlier.last() != act { earlier.push(act) }
}

// If the line was added as an arrival at the path, it no longer counts as one.
pub fn Moves.add_return(edit self, path: Str, take back: Return) {
  if edit @arrivals.by_path.get(path) is some(earlier) and earlier.last() == back.act {
    _ = earlier.pop()
  }

  @returns.add(path, back.act)
  @returns_by_departure[(path, back.left_at)] = back
}

// The line that brings a file back from a removal, alone or with a folder that it has stayed in.
pub fn Moves.find_return(self, file: Str, removal: Act) -> Act? {
  for path in paths.with_folders_above(file) {
    back = @returns_by_departure.get((path, removal.line)) else continue
    while_away = @removals.at_or_above(paths.renamed(file, path, back.from))
    if not while_away.any(other => removal.line < other.line < back.act.line) { return back.act }
  }

  none
}

// The last line to put a folder or link above a file, if the file was removed before that and not
// since. If a file is there now, it came with that line.
pub fn Moves.find_replacement(self, file: Str) -> Act? {
  at_or_above = paths.with_folders_above(file)
  above = at_or_above[1..]
  latest = [@arrivals.last(above), @returns.last(above)].filter_map(one => one)
  placed = try latest.max_by(act => act.line)
  if (try @removals.last(at_or_above)).line < placed.line { placed } else { none }
}
