// Reads the trace, and keeps the uses that are worth auditing. README.md describes its format.
import ./build { Build }
import ./declarations { StepId }
import ./file_tree { FileTree }
import ./usage { LookKind, Span, Use, Uses }
import ./words { BadLine, quote }

pub data Trace {
  files: Map<Text, Uses>,
  tree: FileTree,
  spans: List<Span?>,  // by step, and none for a step that didn't run
  private_file_count: Int,
}

pub fn Trace.use_of(self, file: Str, step: StepId) -> Use? { (try @files.get(file)).get(step) }

type Recorder {
  build: read Build,
  working_folders: List<Text>,
  spans: List<Span?>,
  files: Map<Text, Uses> = Map(),
  tree: FileTree = FileTree.new(),
}

pub fn parse(build: Build, lines: [Text]) -> Trace {
  var recorder = Recorder {
    build,
    working_folders: build.steps.map(step => step.folder),
    spans: List<Span?>.filled(build.steps.size, none),
  }

  for index, text in lines {
    parts = words.split(text, index + 1)
    name = parts.first() else continue
    recorder.record(build.find_step(name, index + 1), parts[1..], index + 1)
  }

  recorder.finish()
}

fn Recorder.record(edit self, step: StepId, event: [Text], line: Int) {
  @spans[step] = usage.extend_span(@spans[step], line)
  match event {
    ["read", path] => @look(step, @resolve(step, path, line), :read, line)
    ["found", path] => @look(step, @resolve(step, path, line), :found, line)
    ["missing", path] => @look(step, @resolve(step, path, line), :missing, line)
    ["write", path] => @write(step, @resolve(step, path, line), line)
    ["delete", path] => @delete(step, @resolve_entry(step, path, line), line)
    ["rename", from, to] => {
      @rename(step, @resolve_entry(step, from, line), @resolve_entry(step, to, line), line)
    }
    ["cd", path] => @working_folders[step] = @resolve(step, path, line)
    else => fail BadLine {
      line,
      message: "expected STEP read|write|delete|found|missing|cd PATH, or STEP rename FROM TO",
    }
  }
}

fn Recorder.resolve(self, step: StepId, path: Str, line: Int) -> Text {
  @build.resolver.resolve(@working_folders[step], path, line)
}

// If a link could move, every later path through it would silently resolve to the wrong file.
fn Recorder.resolve_entry(self, step: StepId, path: Str, line: Int) -> Text {
  entry = @build.resolver.resolve_entry(@working_folders[step], path, line)
  if @build.resolver.holds_link(entry) {
    fail BadLine { line, message: "changing {quote(path)} would change a declared link" }
  }

  if entry == "/" {
    fail BadLine { line, message: "/ can't be renamed, replaced or deleted" }
  }

  entry
}

fn Recorder.update(edit self, step: StepId, file: Str, change: fn(edit Use)) {
  if @build.ignores(file) { return }
  change(edit @files.get_or_insert(file, Map()).get_or_insert(step, Use.new()))
}

fn Recorder.look(edit self, step: StepId, file: Str, kind: LookKind, line: Int) {
  if kind is not :missing { @tree.add(file) }
  @update(step, file, use => use.record_look(kind, line))
}

fn Recorder.write(edit self, step: StepId, file: Str, line: Int) {
  @tree.add_file(file)
  @update(step, file, use => use.record_change(leaves_file: true, line: line))
}

fn Recorder.delete(edit self, step: StepId, path: Str, line: Int) {
  for entry in @tree.remove(path) {
    @update(step, entry, use => use.record_change(leaves_file: false, line: line))
  }
}

// A rename carries contents along, so it reads and deletes each old name, and writes the new one.
fn Recorder.rename(edit self, step: StepId, from: Str, to: Str, line: Int) {
  if from == to { return @look(step, from, :found, line) }

  for entry in @tree.remove(from) {
    @update(step, entry, use => {
      use.record_look(:read, line)
      use.record_change(leaves_file: false, line: line)
    })

    if not @tree.is_folder(entry) { @write(step, "{to}{entry[from.size..]}", line) }
  }
}

fn Recorder.finish(take self) -> Trace {
  var files = Map<Text, Uses>(), private_file_count = 0
  for file, uses in @files {
    if @tree.is_folder(file) and not uses.any((_, use) => use.has_written()) {
      files[file] = listings(uses)
    } else if usage.is_private_temporary(uses, @build.is_in_temp_folder(file))
        and not @build.declarations.mentions(file) {
      private_file_count += 1
    } else {
      files[file] = uses
    }
  }

  Trace { files, tree: @tree, spans: @spans, private_file_count }
}

// Tools look up folders all the time, so only listing one counts as an input. Even that doesn't if
// the build removes the folder, since it's listed just to be emptied.
fn listings(uses: Uses) -> Uses {
  if uses.any((_, use) => use.change is not none) { return Map() }
  var kept = copy uses
  kept.retain((_, use) => use.has_read())
  kept
}
