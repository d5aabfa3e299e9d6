// Follows the trace one line at a time, and records what each does to the files.
import ./acts { Act }
import ./build { Build }
import ./empty_folders { EmptyFolders }
import ./histories { Histories, History, Life }
import ./journeys { Journeys }
import ./known_paths { KnownPaths }
import ./moves { Moves, Return }
import ./naming { Effect, Event }
import ./paths
import ./placements { Placement }
import ./usage { LookKind, Span, Use }
import ./words { BadLine, quote }
import ./working_folders { WorkingFolders }

// All that the lines did, before anything but the ignored files is discounted.
pub data Recording {
  spans: List<Span?>,  // by step, and none for a step that didn't run
  histories: Histories = Map(),
  moves: Moves = Moves.new(),
  known: KnownPaths = KnownPaths.new(),
  empty_folders: EmptyFolders = EmptyFolders.new(),
  name_events: List<Event> = [],
  folder_renames: Map<Text, List<Placement>> = Map(),  // by the folder's new path
}

// By line, the files that a rename takes along before the trace has shown them, and that come back.
pub type Stowaways = Map<Int, List<Text>>

pub type Recorder {
  build: read Build,
  pub readonly so_far: Recording,
  known_stowaways: Stowaways,
  pub readonly found_stowaways: Stowaways = Map(),
  journeys: Journeys = Journeys.new(),
  working_folders: WorkingFolders = WorkingFolders.new(),
  // What brought the file at each path that has no history yet. Only a use may begin one, or the
  // histories would be out of order.
  first_arrivals: Map<Text, Act> = Map(),
}

pub fn Recorder.new(build: Build, take known_stowaways: Stowaways) -> Recorder {
  Recorder {
    build,
    so_far: Recording { spans: List.filled(build.steps.size, none) },
    known_stowaways,
  }
}

pub fn Recorder.finish(take self) -> Recording { take @so_far }

pub fn Recorder.record(edit self, act: Act, event: [Text]) {
  Act { step, line } = act
  if @so_far.spans[step] is none { @working_folders.enter(step, @build.steps[step].folder) }
  @so_far.spans[step] = usage.extend_span(@so_far.spans[step], line)
  match event {
    ["read", path] => @look(act, @resolve(act, path), :read)
    ["found", path] => @look(act, @resolve(act, path), :found)
    ["missing", path] => @look(act, @resolve(act, path), :missing)
    ["write", path] => {
      file = @resolve(act, path)
      @journeys.note_write(step, file)
      @write(act, file)
    }
    ["delete", path] => @delete(act, @resolve_entry(act, path))
    ["rename", from, to] => {
      @rename(act, @resolve_entry(act, from), @resolve_entry(act, to))
    }
    ["cd", path] => @working_folders.enter(step, @resolve(act, path))
    else => fail BadLine {
      line,
      message: "expected STEP read|write|delete|found|missing|cd PATH, or STEP rename FROM TO",
    }
  }
}

fn Recorder.resolve(self, act: Act, path: Str) -> Text {
  @build.resolver.resolve(@working_folders.of(act.step), path, act.line)
}

// If a link could move, every later path through it would silently resolve to the wrong file.
fn Recorder.resolve_entry(self, act: Act, path: Str) -> Text {
  entry = @build.resolver.resolve_entry(@working_folders.of(act.step), path, act.line)
  if @build.resolver.holds_link(entry) {
    fail BadLine { line: act.line, message: "changing {quote(path)} would change a declared link" }
  }

  if entry == "/" {
    fail BadLine { line: act.line, message: "/ can't be renamed, replaced or deleted" }
  }

  entry
}

fn Recorder.update(edit self, act: Act, file: Str, change: fn(edit Use)) {
  if @build.ignores(file) { return }
  edit history = @so_far.histories.get_or_insert_by(file, () => {
    History.new(Life { arrival: @first_arrivals.get(file) })
  })

  history.update(act, change)
}

fn Recorder.note(edit self, act: Act, effect: Effect, path: Str) {
  @so_far.name_events.push(Event { act, effect, path })
}

fn Recorder.show(edit self, act: Act, path: Str) {
  @journeys.discover(path)
  @discover_life(path)
  @so_far.known.add(path)
  @note(act, :shows, path)
}

fn Recorder.discover_life(edit self, path: Str) {
  if @so_far.known.has(path) { return }
  arrival = @so_far.moves.find_replacement(path) else return
  if edit @so_far.histories.get(path) is some(history) {
    history.begin_life(arrival)
  } else {
    @first_arrivals[path] = arrival
  }
}

fn Recorder.look(edit self, act: Act, file: Str, kind: LookKind) {
  // A second look at a file shows nothing new, but a folder may only be known by discounted files.
  if kind is not :missing and (not @so_far.known.has(file) or @so_far.known.is_folder(file)) {
    @show(act, file)
  }

  if kind is :read { @journeys.note_read(act.step, file) }
  @update(act, file, use => use.record_look(kind, act.line))
}

fn Recorder.write(edit self, act: Act, file: Str) {
  @so_far.known.add_file(file)
  @so_far.moves.add_arrival(file, act)
  @note(act, :writes, file)
  @update(act, file, use => use.record_change(leaves_file: true, line: act.line))
}

// Returns the path and all that's known to be below it.
fn Recorder.remove(edit self, act: Act, path: Str) -> List<Text> {
  if not @so_far.known.has(path) { @note(act, :shows, path) }
  @so_far.moves.add_removal(path, act)
  removed = @so_far.known.remove(path)
  for entry in removed { @note(act, :removes, entry) }
  removed
}

fn Recorder.delete(edit self, act: Act, path: Str) {
  for folder in @so_far.empty_folders.carry(act.step, path, none) {
    @journeys.note_deletion(folder)
  }

  for entry in @remove(act, path) {
    @journeys.note_deletion(entry)
    @update(act, entry, use => use.record_change(leaves_file: false, line: act.line))
  }
}

fn Recorder.rename(edit self, act: Act, from: Str, to: Str) {
  if from == to { return @look(act, from, :found) }

  for file in @known_stowaways.swap_remove(act.line) else [] { @show(act, file) }
  @working_folders.follow_rename(from, to)
  @carry_empty_folders(act, from, to)
  @discover_life(from)
  moved = @remove(act, from)
  @put_in_place(act, moved, from, to)
  for entry in reverse moved { @follow_journey(act, entry, paths.renamed(entry, from, to)) }
}

// Continues the journeys of the folders that `remove` doesn't know of.
fn Recorder.carry_empty_folders(edit self, act: Act, from: Str, to: Str) {
  for folder in reverse @so_far.empty_folders.carry(act.step, from, to) {
    if folder != from and not @so_far.known.has(folder) {
      _ = @journeys.note_rename(act, folder, paths.renamed(folder, from, to))
    }
  }
}

// A rename carries contents along, so it reads and deletes each old name, and writes the new one.
fn Recorder.put_in_place(edit self, act: Act, moved: [Text], from: Str, to: Str) {
  @so_far.moves.add_arrival(to, act)
  if @so_far.known.is_folder(from) {
    brought = Set.of(moved.map(entry => paths.renamed(entry, from, to)))
    @so_far.folder_renames.get_or_insert(to, []).push(Placement { act, brought })
  }

  holders = Set.of(moved.map(entry => paths.parent(entry)))
  for entry in moved {
    @update(act, entry, use => use.record_departure(act.line))
    target = paths.renamed(entry, from, to)
    if not @so_far.known.is_folder(entry) {
      @write(act, target)
    } else if not holders.has(entry) {
      @note(act, :writes, target)  // An empty folder has no file to carry its name along.
      @so_far.empty_folders.add(target)
    }
  }
}

// Records a return, if that's what the rename is for this file or folder.
fn Recorder.follow_journey(edit self, act: Act, from: Str, to: Str) {
  departure = @journeys.note_rename(act, from, to) else return
  @so_far.moves.add_return(to, Return { act, from, left_at: departure.line })
  if @so_far.known.is_folder(from) { return }

  @update(act, to, use => use.record_return(departure.line))
  if not departure.was_shown { @found_stowaways.get_or_insert(departure.line, []).push(to) }
}
