// Renaming a folder or making a link changes where every path below it leads, including those that
// the trace hasn't shown yet. This finds which steps use such paths.
import ./acts { Act }
import ./declarations { StepId }
import ./histories { Histories }
import ./known_paths { KnownPaths }
import ./paths
import ./usage { LookKind, Uses }

// A line that puts a folder or a link in place. `brought` has the paths that it's known to bring
// along, which are audited as its writes. `is_write` is true if the path itself is audited as a
// file.
pub data Placement { act: Act, is_write: Bool = false, brought: Set<Text> = Set() }

// A line that uses a path below such a folder or link. `look` is none for a change, a listing or a
// repeated look.
pub data Visit { path: Text, act: Act, look: LookKind? = none }

pub data PlacedFolder { placements: List<Placement>, visits: Map<StepId, List<Visit>> = Map() }

// The paths that every placement is known to bring.
pub fn PlacedFolder.brought_by_all(self) -> Set<Text> {
  @placements[0].brought.filter(path => @placements[1..].all(other => other.brought.has(path)))
}

// Returns the placed folders that have a visit. `renames` has the renames of known folders, by
// their new path. A link, or a folder with nothing shown in it, is traced like a file that's
// written.
pub fn find(
  histories: Histories,
  private_files: Set<Text>,
  known: KnownPaths,
  renames: Map<Text, List<Placement>>,
) -> Map<Text, PlacedFolder> {
  var folders = Map<Text, PlacedFolder>()
  for path, history in histories {
    if private_files.has(path) { continue }
    for folder in paths.with_folders_above(paths.parent(path)) {
      edit placed = folders.get_or_insert_by(folder, () => {
        PlacedFolder { placements: placements_of(folder, histories, renames) }
      })

      if placed.placements.is_empty() { continue }
      for visit in visits_to(path, history.uses(), known) {
        placed.visits.get_or_insert(visit.act.step, []).push(visit)
      }
    }
  }

  folders.retain((_, placed) => not placed.visits.is_empty())
  folders
}

fn placements_of(
  folder: Str,
  histories: Histories,
  renames: Map<Text, List<Placement>>,
) -> List<Placement> {
  var placements = List<Placement>()
  if renames.get(folder) is some(found) { placements.extend(found) }
  history = histories.get(folder) else return placements
  for step, use in history.uses() {
    if use.change is some(change) and change.has_written {
      placements.push(Placement { act: Act { step, line: change.span.first_line }, is_write: true })
    }
  }

  placements
}

// Looking up a folder doesn't count. Nor does a failed lookup, unless the file is known to exist.
fn visits_to(path: Str, uses: Uses, known: KnownPaths) -> List<Visit> {
  is_folder = usage.is_plain_folder(uses, known.is_folder(path))
  was_there = uses.any((_, use) => use.was_there)
  weakest: LookKind = if is_folder { :read } else if was_there { :missing } else { :found }
  var visits = List<Visit>()
  for step, use in uses {
    if is_folder {
      if use.first_read is some(line) { visits.push(Visit { path, act: Act { step, line } }) }
    } else if use.look is some(look) and (was_there or look.kind is not :missing) {
      visits.push(Visit { path, act: Act { step, line: look.line }, look: look.kind })
    }

    // By the time that a step looks again, the path may lead to another file.
    if use.repeated_look(weakest) is some(line) {
      visits.push(Visit { path, act: Act { step, line } })
    }

    change = use.change else continue
    for line in change.span.lines() { visits.push(Visit { path, act: Act { step, line } }) }
  }

  visits
}
