// Reads the trace, and keeps the uses that are worth auditing. README.md describes its format.
import ./acts { Act }
import ./build { Build }
import ./declarations { StepId }
import ./histories { Histories, History, Life }
import ./known_paths { KnownPaths }
import ./listings { ListedFolder }
import ./moves { Moves }
import ./naming { NameChange }
import ./old_folders
import ./placements { PlacedFolder }
import ./recorder { Recorder, Recording, Stowaways }
import ./unused_trees { UnusedTrees }
import ./usage { Span, Use, Uses }
import ./words

pub data Trace {
  histories: Histories,
  listed_folders: Map<Text, ListedFolder>,  // only those in which a name changes
  placed_folders: Map<Text, PlacedFolder>,
  name_changes: List<NameChange>,
  removed_names: Map<Text, List<NameChange>>,  // with those of ignored folders above the root
  moves: Moves,
  known: KnownPaths,
  // the paths that no line shows to be there, if the build has an `out-tree`
  only_missing: Set<Text>,
  unused_trees: UnusedTrees,
  spans: List<Span?>,  // by step, and none for a step that didn't run
  private_file_count: Int,
}

pub fn Trace.use_of(self, file: Str, step: StepId) -> Use? {
  (try @histories.get(file)).uses().get(step)
}

pub spec fn has_event(lines: [Text]) -> Bool {
  any text in lines { words.first_word(text) is not none }
}

pub spec fn has_line_for(lines: [Text], name: Text) -> Bool {
  any text in lines { words.first_word(text) == name }
}

pub spec fn marks_traced_steps(spans: [Span?], build: Build, lines: [Text]) -> Bool {
  spans.size == build.steps.size and every step in 0..spans.size {
    (spans[step] is not none) == has_line_for(lines, build.steps[step].name)
  }
}

pub fn parse(build: Build, lines: [Text]) -> Trace {
  claim if succeeds {
    result.spans.any(span => span is not none) == has_event(lines)
  }

  claim if succeeds { marks_traced_steps(result.spans, build, lines) }

  // A stowaway is only found when it comes back, which is too late to record how it left.
  var recorder = record_all(build, lines, Map())
  if not recorder.found_stowaways.is_empty() {
    recorder = record_all(build, lines, recorder.found_stowaways)
  }

  sum_up(build, recorder.finish())
}

fn record_all(build: Build, lines: [Text], take known_stowaways: Stowaways) -> Recorder {
  claim if succeeds {
    result.so_far.spans.any(span => span is not none) == has_event(lines)
  }

  claim if succeeds { marks_traced_steps(result.so_far.spans, build, lines) }

  var recorder = Recorder.new(build, known_stowaways)
  for index, text in lines {
    invariant recorder.so_far.spans.any(span => span is not none) == has_event(lines[..index])
    invariant marks_traced_steps(recorder.so_far.spans, build, lines[..index])

    line = index + 1
    parts = words.split(text, line)
    name = parts.first() else continue
    recorder.record(Act { step: build.find_step(name, line), line }, parts[1..])
  }

  recorder
}

// Works out what can only be known once the whole trace has been read.
fn sum_up(build: Build, take recording: Recording) -> Trace {
  shown = naming.shown_paths(recording.name_events)
  old_folders.discount_reads(
    recording.name_events,
    shown,
    recording.moves,
    edit recording.histories,
  )

  var private_files = find_private_files(build, recording.histories)
  placed_folders =
    placements.find(recording.histories, private_files, recording.known, recording.folder_renames)
  shared_links = find_shared_links(private_files, placed_folders, recording.histories)
  for link in shared_links { _ = private_files.swap_remove(link) }

  var changes = naming.find_changes(recording.name_events, build.resolver.root, path => {
    private_files.has(path) or build.ignores(path)
  })

  removed_names = changes.filter(change => not change.is_made).group_by(change => change.name)
  changes.retain(change => not build.ignores(change.name))
  listed_folders = listings.find(recording, changes)
  only_missing = find_only_missing(build, recording, shown)
  unused = unused_trees.find(build, recording)
  Recording { spans, histories, moves, known, .. } = take recording
  Trace {
    histories: worth_auditing(histories, known, private_files, shared_links),
    listed_folders,
    placed_folders,
    name_changes: changes,
    removed_names,
    moves,
    known,
    only_missing,
    unused_trees: unused,
    spans,
    private_file_count: private_files.size,
  }
}

fn find_private_files(build: Build, histories: Histories) -> Set<Text> {
  var found = Set<Text>()
  for file, history in histories {
    if history.is_private_temporary(build.is_in_temp_folder(file))
        and not build.declarations.mentions(file) {
      found.add(file)
    }
  }

  found
}

// A link isn't private after all if another step goes through it.
fn find_shared_links(
  private_files: Set<Text>,
  placed_folders: Map<Text, PlacedFolder>,
  histories: Histories,
) -> List<Text> {
  placed_folders.keys().filter(link => {
    private_files.has(link)
      and placed_folders[link].visits.any((step, _) => not histories[link].uses().has(step))
  })
}

fn find_only_missing(build: Build, recording: Recording, shown: KnownPaths) -> Set<Text> {
  if build.declarations.out_trees.folders.is_empty() { return Set() }
  carried = recording.empty_folders.paths()
  Set.of(recording.histories.keys().filter(path => not shown.has(path) and not carried.has(path)))
}

// Leaves out the private files, and all that's done to a folder but listing it. The shared links go
// last, so their findings lose any tie.
fn worth_auditing(
  take histories: Histories,
  known: KnownPaths,
  private_files: Set<Text>,
  shared_links: [Text],
) -> Histories {
  links = Map.of(shared_links, link => (link, histories[link]))
  histories.retain((path, _) => not private_files.has(path) and not links.has(path))
  for path, edit history in histories {
    if usage.is_plain_folder(history.uses(), known.is_folder(path)) {
      history = History.new(Life { uses: folder_inputs(history.uses()) })
    }
  }

  for link, history in links { histories[link] = history }
  histories
}

// Tools look up folders all the time, so only listing one counts as an input. Even that doesn't if
// the build removes the folder, since it's listed just to be emptied.
fn folder_inputs(uses: Uses) -> Uses {
  if uses.any((_, use) => use.change is not none) { return Map() }
  var kept = copy uses
  kept.retain((_, use) => use.has_read())
  kept
}
