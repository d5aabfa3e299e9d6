// To clear a folder away, a step lists it or renames it, and both count as reads. But it takes
// whatever is there, so it isn't waiting for what a later step puts in its place. This finds those
// reads. That has to wait until the whole trace has been read, since only then is it known which
// paths are folders.
import ./acts { Act }
import ./declarations { StepId }
import ./known_paths { KnownPaths }
import ./histories { Histories }
import ./moves { Moves }
import ./naming { Event }
import ./paths
import ./usage { Use }

// The step that last put something at a path, and the line that removed that, if one has.
data Placed { step: StepId, removed_at: Int? = none }

// `shown` has each path that the trace ever shows.
pub fn discount_reads(events: [Event], shown: KnownPaths, moves: Moves, edit histories: Histories) {
  drop_reads(events, shown, edit histories)
  mark_files_moved_aside(events, moves, edit histories)
}

// Drops each such read of the folder itself, unless another step had put it there.
fn drop_reads(events: [Event], shown: KnownPaths, edit histories: Histories) {
  var last_placed = Map<Text, Placed>()
  for event in events {
    Event { act: Act { step, line }, effect, path } = event
    if not shown.is_folder(path) { continue }
    if effect is :writes { last_placed[path] = Placed { step } }
    if effect is not :removes { continue }

    var since = 0
    if edit last_placed.get(path) is some(placed) {
      removed_at = placed.removed_at else line
      placed.removed_at = removed_at
      if placed.step != step { since = removed_at }
    }

    update(event, edit histories, use => use.drop_read(since, line))
  }
}

// Marks the read of each file that a rename takes along, if its folder is replaced later.
fn mark_files_moved_aside(events: [Event], moves: Moves, edit histories: Histories) {
  for of_line in events.chunks_by(event => event.act.line) {
    // A line removes the path that it names ahead of those below it.
    named = of_line.find_where(event => event.effect is :removes) else continue
    for event in of_line[named + 1..] {
      if event.effect is not :removes { continue }
      above = paths.with_folders_above(paths.parent(event.path))
      if moves.arrivals.last(above) is some(replacement) and event.act.line < replacement.line {
        update(event, edit histories, use => use.mark_moved_aside(event.act.line))
      }
    }
  }
}

fn update(event: Event, edit histories: Histories, change: fn(edit Use)) {
  edit history = histories.get(event.path) else return  // It's ignored.
  history.update(event.act, change)
}
