// Tracks the paths that the trace has shown to exist, so that renaming a folder can move them.
import ./paths

// A path is taken to be a folder once something has been seen inside it.
// each folder's entries, as full paths
pub type KnownPaths { entries: Map<Text, Set<Text>> = Map() }

pub fn KnownPaths.new() -> KnownPaths { KnownPaths {} }

pub fn KnownPaths.is_folder(self, path: Str) -> Bool { @entries.has(path) }

pub fn KnownPaths.has(self, path: Str) -> Bool {
  path == "/" or (@entries.get(paths.parent(path)) is some(siblings) and siblings.has(path))
}

pub fn KnownPaths.add(edit self, path: Str) {
  var entry = path
  while entry != "/" {
    folder = paths.parent(entry)
    if not @entries.get_or_insert(folder, Set()).add(entry) { return }
    entry = folder
  }
}

// Like `add`, for a path that's a file now, even if it was once a folder. If there are still paths
// below it, it's a link, and those stay.
pub fn KnownPaths.add_file(edit self, path: Str) {
  if @entries.get(path)?.is_empty() == true { _ = @entries.swap_remove(path) }
  @add(path)
}

// Removes a path and all that's below it, and returns those. A folder is still known as a folder.
pub fn KnownPaths.remove(edit self, path: Str) -> List<Text> {
  if edit @entries.get(paths.parent(path)) is some(siblings) { _ = siblings.swap_remove(path) }

  var removed = List<Text>(), pending: List<Text> = [path]
  while pending.pop() is some(entry) {
    if edit @entries.get(entry) is some(inside) {
      pending.append(replace(edit inside, Set()).keys())
    }

    removed.push(entry)
  }

  removed
}
