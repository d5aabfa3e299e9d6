// Reads the trace, and keeps the uses that are worth auditing. README.md describes its format.
import ./acts { Act }
import ./build { Build }
import ./declarations { StepId }
import ./empty_folders { EmptyFolders }
import ./known_paths { KnownPaths }
import ./journeys { Journeys }
import ./histories { Histories, History, Life }
import ./moves { Moves, Return }
import ./naming { Effect, Event, NameChange }
import ./old_folders
import ./paths
import ./placements { PlacedFolder, Placement }
import ./unused_trees { UnusedTrees }
import ./usage { LookKind, Span, Use, Uses }
import ./words { BadLine, quote }
import ./working_folders { WorkingFolders }

// Each step's first listing of a folder, and the changes to the names in it, in the trace's order.
// A removal of the whole folder is a change that has the folder's own name.
pub data ListedFolder { listings: List<Act>, changes: List<NameChange> }

pub data Trace {
  histories: Histories,
  listed_folders: Map<Text, ListedFolder>,  // only those in which a name changes
  placed_folders: Map<Text, PlacedFolder>,
  name_changes: List<NameChange>,
  removed_names: Map<Text, List<NameChange>>,  // with those of ignored folders above the root
  moves: Moves,
  known: KnownPaths,
  // the paths that no line shows to be there, if the build has an `out-tree`
  only_missing: Set<Text>,
  unused_trees: UnusedTrees,
  spans: List<Span?>,  // by step, and none for a step that didn't run
  private_file_count: Int,
}

pub fn Trace.use_of(self, file: Str, step: StepId) -> Use? {
  (try @histories.get(file)).uses().get(step)
}

// By line, the files that a rename takes along before the trace has shown them, and that come back.
type Stowaways = Map<Int, List<Text>>

type Recorder {
  build: read Build,
  spans: List<Span?>,
  known_stowaways: Stowaways,
  found_stowaways: Stowaways = Map(),
  journeys: Journeys = Journeys.new(),
  working_folders: WorkingFolders = WorkingFolders.new(),
  histories: Histories = Map(),
  first_arrivals: Map<Text, Act> = Map(),  // of the files that came before their path was used
  known: KnownPaths = KnownPaths.new(),
  empty_folders: EmptyFolders = EmptyFolders.new(),
  name_events: List<Event> = [],
  moves: Moves = Moves.new(),
  folder_renames: Map<Text, List<Placement>> = Map(),  // by the folder's new path
}

pub spec fn has_event(lines: [Text]) -> Bool {
  any text in lines { words.first_word(text) is not none }
}

pub spec fn has_line_for(lines: [Text], name: Text) -> Bool {
  any text in lines { words.first_word(text) == name }
}

pub spec fn marks_traced_steps(spans: [Span?], build: Build, lines: [Text]) -> Bool {
  spans.size == build.steps.size and every step in 0..spans.size {
    (spans[step] is not none) == has_line_for(lines, build.steps[step].name)
  }
}

pub fn parse(build: Build, lines: [Text]) -> Trace {
  claim if succeeds {
    result.spans.any(span => span is not none) == has_event(lines)
  }

  claim if succeeds { marks_traced_steps(result.spans, build, lines) }

  // A stowaway is only found when it comes back, which is too late to record how it left.
  var recorder = record_all(build, lines, Map())
  if not recorder.found_stowaways.is_empty() {
    recorder = record_all(build, lines, recorder.found_stowaways)
  }

  recorder.finish()
}

fn record_all(build: Build, lines: [Text], take known_stowaways: Stowaways) -> Recorder {
  claim if succeeds {
    result.spans.any(span => span is not none) == has_event(lines)
  }

  claim if succeeds { marks_traced_steps(result.spans, build, lines) }

  spans = List<Span?>.filled(build.steps.size, none)
  var recorder = Recorder { build, spans, known_stowaways }
  for index, text in lines {
    invariant recorder.spans.any(span => span is not none) == has_event(lines[..index])
    invariant marks_traced_steps(recorder.spans, build, lines[..index])

    line = index + 1
    parts = words.split(text, line)
    name = parts.first() else continue
    recorder.record(Act { step: build.find_step(name, line), line }, parts[1..])
  }

  recorder
}

fn Recorder.record(edit self, act: Act, event: [Text]) {
  Act { step, line } = act
  if @spans[step] is none { @working_folders.enter(step, @build.steps[step].folder) }
  @spans[step] = usage.extend_span(@spans[step], line)
  match event {
    ["read", path] => @look(act, @resolve(act, path), :read)
    ["found", path] => @look(act, @resolve(act, path), :found)
    ["missing", path] => @look(act, @resolve(act, path), :missing)
    ["write", path] => {
      file = @resolve(act, path)
      @journeys.note_write(step, file)
      @write(act, file)
    }
    ["delete", path] => @delete(act, @resolve_entry(act, path))
    ["rename", from, to] => {
      @rename(act, @resolve_entry(act, from), @resolve_entry(act, to))
    }
    ["cd", path] => @working_folders.enter(step, @resolve(act, path))
    else => fail BadLine {
      line,
      message: "expected STEP read|write|delete|found|missing|cd PATH, or STEP rename FROM TO",
    }
  }
}

fn Recorder.resolve(self, act: Act, path: Str) -> Text {
  @build.resolver.resolve(@working_folders.of(act.step), path, act.line)
}

// If a link could move, every later path through it would silently resolve to the wrong file.
fn Recorder.resolve_entry(self, act: Act, path: Str) -> Text {
  entry = @build.resolver.resolve_entry(@working_folders.of(act.step), path, act.line)
  if @build.resolver.holds_link(entry) {
    fail BadLine { line: act.line, message: "changing {quote(path)} would change a declared link" }
  }

  if entry == "/" {
    fail BadLine { line: act.line, message: "/ can't be renamed, replaced or deleted" }
  }

  entry
}

fn Recorder.update(edit self, act: Act, file: Str, change: fn(edit Use)) {
  if @build.ignores(file) { return }
  edit history = @histories.get_or_insert_by(file, () => {
    History.new(Life { arrival: @first_arrivals.get(file) })
  })

  history.update(act, change)
}

fn Recorder.note(edit self, act: Act, effect: Effect, path: Str) {
  @name_events.push(Event { act, effect, path })
}

fn Recorder.show(edit self, act: Act, path: Str) {
  @journeys.discover(path)
  @discover_life(path)
  @known.add(path)
  @note(act, :shows, path)
}

fn Recorder.discover_life(edit self, path: Str) {
  if @known.has(path) { return }
  arrival = @moves.find_replacement(path) else return
  if edit @histories.get(path) is some(history) {
    history.begin_life(arrival)
  } else {
    @first_arrivals[path] = arrival
  }
}

fn Recorder.look(edit self, act: Act, file: Str, kind: LookKind) {
  // A second look at a file shows nothing new, but a folder may only be known by discounted files.
  if kind is not :missing and (not @known.has(file) or @known.is_folder(file)) { @show(act, file) }

  if kind is :read { @journeys.note_read(act.step, file) }
  @update(act, file, use => use.record_look(kind, act.line))
}

fn Recorder.write(edit self, act: Act, file: Str) {
  @known.add_file(file)
  @moves.add_arrival(file, act)
  @note(act, :writes, file)
  @update(act, file, use => use.record_change(leaves_file: true, line: act.line))
}

// Returns the path and all that's known to be below it.
fn Recorder.remove(edit self, act: Act, path: Str) -> List<Text> {
  if not @known.has(path) { @note(act, :shows, path) }
  @moves.add_removal(path, act)
  removed = @known.remove(path)
  for entry in removed { @note(act, :removes, entry) }
  removed
}

fn Recorder.delete(edit self, act: Act, path: Str) {
  for folder in @empty_folders.carry(act.step, path, none) { @journeys.note_deletion(folder) }
  for entry in @remove(act, path) {
    @journeys.note_deletion(entry)
    @update(act, entry, use => use.record_change(leaves_file: false, line: act.line))
  }
}

// A rename carries contents along, so it reads and deletes each old name, and writes the new one.
fn Recorder.rename(edit self, act: Act, from: Str, to: Str) {
  if from == to { return @look(act, from, :found) }

  for file in @known_stowaways.swap_remove(act.line) else [] { @show(act, file) }
  @working_folders.follow_rename(from, to)
  for folder in reverse @empty_folders.carry(act.step, from, to) {
    if folder != from and not @known.has(folder) {
      _ = @journeys.note_rename(act, folder, paths.renamed(folder, from, to))
    }
  }

  @discover_life(from)
  moved = @remove(act, from)
  @moves.add_arrival(to, act)
  holders = Set.of(moved.map(entry => paths.parent(entry)))
  if @known.is_folder(from) {
    brought = Set.of(moved.map(entry => paths.renamed(entry, from, to)))
    @folder_renames.get_or_insert(to, []).push(Placement { act, brought })
  }

  for entry in moved {
    @update(act, entry, use => use.record_departure(act.line))
    target = paths.renamed(entry, from, to)
    if not @known.is_folder(entry) {
      @write(act, target)
    } else if not holders.has(entry) {
      @note(act, :writes, target)  // An empty folder has no file to carry its name along.
      @empty_folders.add(target)
    }
  }

  for entry in reverse moved {
    target = paths.renamed(entry, from, to)
    departure = @journeys.note_rename(act, entry, target) else continue
    @moves.add_return(target, Return { act, from: entry, left_at: departure.line })
    if @known.is_folder(entry) { continue }
    @update(act, target, use => use.record_return(departure.line))
    if not departure.was_shown {
      @found_stowaways.get_or_insert(departure.line, []).push(target)
    }
  }
}

fn Recorder.finish(take self) -> Trace {
  var shown = KnownPaths.new()
  for event in @name_events { shown.add(event.path) }
  old_folders.drop_reads(@name_events, shown, edit @histories)
  old_folders.mark_files_moved_aside(@name_events, @moves, edit @histories)

  var audited = Histories(), private_files = Set<Text>()
  for file, history in @histories {
    if usage.is_plain_folder(history.uses(), @known.is_folder(file)) {
      audited[file] = History.new(Life { uses: listings(history.uses()) })
    } else if history.is_private_temporary(@build.is_in_temp_folder(file))
        and not @build.declarations.mentions(file) {
      private_files.add(file)
    } else {
      audited[file] = history
    }
  }

  // A link isn't private if another step goes through it.
  placed_folders = placements.find(@histories, private_files, @known, @folder_renames)
  for link, placed in placed_folders {
    if private_files.has(link)
        and placed.visits.any((step, _) => not @histories[link].uses().has(step)) {
      _ = private_files.swap_remove(link)
      audited[link] = @histories[link]
    }
  }

  var changes = naming.find_changes(@name_events, @build.resolver.root, path => {
    private_files.has(path) or @build.ignores(path)
  })

  removed_names = changes.filter(change => not change.is_made).group_by(change => change.name)
  changes.retain(change => not @build.ignores(change.name))
  listed_folders = @group_by_listed_folder(changes)
  only_missing = @find_only_missing(shown)
  unused = unused_trees.find(@build, @histories, @folder_renames, @empty_folders)
  Trace {
    histories: audited,
    listed_folders,
    placed_folders,
    name_changes: changes,
    removed_names,
    moves: @moves,
    known: @known,
    only_missing,
    unused_trees: unused,
    spans: @spans,
    private_file_count: private_files.size,
  }
}

fn Recorder.find_only_missing(self, shown: KnownPaths) -> Set<Text> {
  if @build.declarations.out_trees.folders.is_empty() { return Set() }
  carried = @empty_folders.paths()
  Set.of(@histories.keys().filter(path => not shown.has(path) and not carried.has(path)))
}

fn Recorder.group_by_listed_folder(self, changes: [NameChange]) -> Map<Text, ListedFolder> {
  by_folder = changes.group_by(change => "{paths.parent(change.name)}")
  var folders = Map<Text, ListedFolder>()
  for folder, history in @histories {
    if not by_folder.has(folder) and not @known.is_folder(folder) { continue }
    found = history.uses().filter_map((step, use) => Act { step, line: try use.first_read })
    if found.is_empty() { continue }

    var listed = ListedFolder { listings: found.sorted_by(listing => listing.line), changes: [] }
    if by_folder.get(folder) is some(inside) { listed.changes.extend(inside) }
    for act in @moves.removals.at_or_above(folder) {
      listed.changes.push(NameChange { act, name: folder, is_made: false })
    }

    listed.changes.sort_by(change => change.act.line)
    if not listed.changes.is_empty() { folders[folder] = listed }
  }

  folders
}

// Tools look up folders all the time, so only listing one counts as an input. Even that doesn't if
// the build removes the folder, since it's listed just to be emptied.
fn listings(uses: Uses) -> Uses {
  if uses.any((_, use) => use.change is not none) { return Map() }
  var kept = copy uses
  kept.retain((_, use) => use.has_read())
  kept
}
