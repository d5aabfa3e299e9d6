// Finds the folders that a step lists, and the changes to the names in them.
import ./acts { Act }
import ./naming { NameChange }
import ./paths
import ./recorder { Recording }

// Each step's first listing of a folder, and the changes to the names in it, in the trace's order.
// A removal of the whole folder is a change that has the folder's own name.
pub data ListedFolder { listings: List<Act>, changes: List<NameChange> }

// Returns only the listed folders in which a name changes.
pub fn find(recording: Recording, changes: [NameChange]) -> Map<Text, ListedFolder> {
  by_folder = changes.group_by(change => "{paths.parent(change.name)}")
  var folders = Map<Text, ListedFolder>()
  for folder, history in recording.histories {
    if not by_folder.has(folder) and not recording.known.is_folder(folder) { continue }
    found = history.uses().filter_map((step, use) => Act { step, line: try use.first_read })
    if found.is_empty() { continue }

    var listed = ListedFolder { listings: found.sorted_by(listing => listing.line), changes: [] }
    if by_folder.get(folder) is some(inside) { listed.changes.extend(inside) }
    for act in recording.moves.removals.at_or_above(folder) {
      listed.changes.push(NameChange { act, name: folder, is_made: false })
    }

    listed.changes.sort_by(change => change.act.line)
    if not listed.changes.is_empty() { folders[folder] = listed }
  }

  folders
}
