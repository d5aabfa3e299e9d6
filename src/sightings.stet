// Works out which renamed folder or new link a file was in, each time that a step saw it.
import ./acts { Act }
import ./histories { Life }
import ./moves { Moves }
import ./paths
import ./trace { Trace }
import ./usage { Span }

// A line that reads or finds a file below the folder or link of `arrival`, or that folder itself.
pub data Sighting {
  look: Act,
  changes: Span?,  // the reader's own, to that file
  arrival: Act,
  is_return: Bool,   // whether the arrival only put a folder back
  came_along: Bool,  // false if the file was written later
}

pub fn find(file: Str, life: Life, trace: Trace) -> List<Sighting> {
  Moves { arrivals, returns, .. } = trace.moves
  lowest = if trace.known.is_folder(file) { file } else { paths.parent(file) }
  folders = paths.with_folders_above(lowest)
  if not folders.any(folder => arrivals.has(folder) or returns.has(folder)) { return [] }

  uses = life.uses
  first_change = uses.filter_map((_, use) => use.change?.span.first_line).min()
  var found = List<Sighting>()
  for reader, use in uses {
    for line in use.sighting_lines() {
      // A folder that has come back since the last replacement may be that one, or an older one.
      replacement = arrivals.last(folders, line)
      back = returns.last(folders, line)
      is_back_since = (back?.line else 0) > (replacement?.line else 0)
      for candidate in [replacement, if is_back_since { back } else { none }] {
        arrival = candidate else continue
        found.push(Sighting {
          look: Act { step: reader, line },
          changes: use.change?.span,
          arrival,
          is_return: replacement != arrival,
          came_along: life.arrival is not none
            or uses.get(arrival.step)?.may_write_on(arrival.line) == true
            or line <= (first_change else line),
        })
      }
    }
  }

  found
}

// The lines that are known to put a file at the path, whether or not one was there before.
pub fn find_puts(file: Str, trace: Trace) -> List<Act> {
  trace.histories[file].lives.flat_map(life => puts_during(life, file, trace))
}

fn puts_during(life: Life, file: Str, trace: Trace) -> List<Act> {
  var puts = Set<Act>()
  for Sighting { arrival, is_return, came_along, .. } in find(file, life, trace) {
    if came_along and not is_return { puts.add(arrival) }
  }

  for step, use in life.uses {
    change = use.change else continue
    line = change.span.last_line
    is_return = trace.moves.returns.last([file], line + 1)?.line == line
    if change.leaves_file and not use.has_read() and not is_return { puts.add(Act { step, line }) }
  }

  puts.keys()
}
