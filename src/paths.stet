// Gives each file one name: an absolute path with no ".", "..", repeated slash or symbolic link.
// This never looks at the disk, since the trace may come from another machine.
import ./words { BadLine, quote }

const max_links_followed = 40  // Linux gives up here too, so no traced path needs more.

pub type Resolver {
  pub readonly root: Text,
  targets: Map<Text, Text> = Map(),  // by the link's resolved location
  link_holders: Set<Text> = Set(),   // every link, and every folder above one
}

pub fn Resolver.new(root: Str, line: Int) -> Resolver {
  if not root.starts_with("/") { fail BadLine { line, message: "the root must start with /" } }
  Resolver { root: Resolver { root: "/" }.resolve("/", root, line) }
}

// Resolves a path that's relative to `folder`, which must be resolved already. As in the kernel, a
// ".." after a link leads to the parent of the link's target.
pub fn Resolver.resolve(self, folder: Str, path: Str, line: Int) -> Text {
  var resolved: Text = if path.starts_with("/") { "/" } else { folder }
  var pending = names_last_first(path), links_followed = 0
  while pending.pop() is some(name) {
    if name == ".." {
      resolved.truncate(parent(resolved).size)
      continue
    }

    folder_size = resolved.size
    if resolved != "/" { resolved.push('/') }
    resolved.add(name)
    target = @targets.get(resolved) else continue
    links_followed += 1
    if links_followed > max_links_followed {
      fail BadLine { line, message: "too many levels of links in {quote(path)}" }
    }

    resolved.truncate(if target.starts_with("/") { 1 } else { folder_size })
    pending.append(names_last_first(target))
  }

  resolved
}

// Like `resolve`, but a link at the very end isn't followed, as in a rename or a delete.
pub fn Resolver.resolve_entry(self, folder: Str, path: Str, line: Int) -> Text {
  name = path.cut_last('/').1 else path
  if name is "" | "." | ".." { return @resolve(folder, path, line) }
  join(@resolve(folder, path[..path.size - name.size], line), name)
}

// A relative target starts from the link's own folder.
pub fn Resolver.add_link(edit self, path: Str, target: Str, line: Int) {
  link = @resolve_entry(@root, path, line)
  if link == "/" or @holds_link(link) {
    fail BadLine { line, message: "{quote(path)} is already a link, or a folder above one" }
  }

  @targets[link] = target
  for holder in with_folders_above(link) { @link_holders.add(holder) }
  @root = @resolve("/", @root, line)
}

pub fn Resolver.holds_link(self, path: Str) -> Bool { @link_holders.has(path) }

// The way that reports and declarations write a resolved path: from the root, if it's below that.
pub fn Resolver.shorten(self, path: Str) -> Text {
  if path == @root { return "." }
  path.strip_prefix(join(@root, "")) else path
}

pub fn is_within(path: Str, folder: Str) -> Bool {
  rest = path.strip_prefix(folder) else return false
  folder == "/" or rest.is_empty() or rest.starts_with("/")
}

// Where a path ends up when it, or a folder above it, is renamed.
pub fn renamed(path: Str, from: Str, to: Str) -> Text { "{to}{path[from.size..]}" }

pub fn parent(path: Str) -> Str {
  folder = path.cut_last('/').0
  if folder.is_empty() { "/" } else { folder }
}

// Like `parent`, but there's nothing above /, so a walk upward always ends.
pub fn above(path: Str) -> Str? {
  claim if result is some(folder) { folder.size < path.size }

  folder = parent(path)
  if folder.size < path.size { folder } else { none }
}

pub fn with_folders_above(path: Str) -> List<Str> {
  var folders: List<Str> = [path], folder = path
  while folder != "/" {
    folder = parent(folder)
    folders.push(folder)
  }

  folders
}

fn join(folder: Str, name: Str) -> Text {
  if folder == "/" { "/{name}" } else { "{folder}/{name}" }
}

fn names_last_first(path: Str) -> List<Str> {
  path.split('/').filter(name => name != "" and name != ".").reversed()
}
