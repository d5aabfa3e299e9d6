// Tracks the renamed folders that have no file in them. Nothing else knows of those, but they still
// go along with a folder above them, which continues their journeys and can use a tree.
import ./declarations { StepId }
import ./known_paths { KnownPaths }
import ./paths

// A step took such a folder from this path or, if `is_write`, brought one to it.
pub data Touch { step: StepId, path: Text, is_write: Bool }

pub type EmptyFolders {
  known: KnownPaths = KnownPaths.new(),
  pub readonly touches: List<Touch> = [],
}

pub fn EmptyFolders.new() -> EmptyFolders { EmptyFolders {} }

pub fn EmptyFolders.add(edit self, folder: Str) { @known.add(folder) }

// `to` is none for a deletion. Returns the old paths, with each folder ahead of those in it.
pub fn EmptyFolders.carry(edit self, step: StepId, from: Str, to: Str?) -> List<Text> {
  if not @known.has(from) { return [] }
  carried = @known.remove(from)
  for folder in carried {
    @touches.push(Touch { step, path: folder, is_write: false })
    target = paths.renamed(folder, from, to else continue)
    @touches.push(Touch { step, path: target, is_write: true })
    @known.add(target)
  }

  carried
}

// Each path that such a folder has gone along to, or left.
pub fn EmptyFolders.paths(self) -> Set<Text> { Set.of(@touches.map(touch => touch.path)) }
