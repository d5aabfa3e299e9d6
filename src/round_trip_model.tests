// Audits small random builds that move files and folders about, and checks the proposed outputs
// against a plain model of a disk. The model shares no code with the program.
import random
import ./audit { Audit }
import ./helpers { check_fixes, lines_of }
import ./report
import ./scaffold { is_within }

const step_count = 4

// A rename keeps to one of these lists, so that no folder is moved into itself.
const top_folders: List<Text> = ["d", "e", "away/d"]
const subfolders: List<Text> = ["t"] + top_folders.map(folder => "{folder}/s")
const files: List<Text> = ["f", "away/f"] + (top_folders + subfolders).map(folder => "{folder}/x")

// `inodes` says which file or folder is at each path. One that's updated stays the same.
data Disk { inodes: Map<Text, Int>, next_inode: Int }

const start = Disk {
  inodes: Map.of_pairs([("f", 0), ("d", 1), ("d/x", 2), ("d/s", 3), ("d/s/x", 4), ("away", 5)]),
  next_inode: 6,
}

fn Disk.has_folder_of(self, path: Str) -> Bool {
  (folder, some(_)) = path.cut_last('/') else return true
  @inodes.has(folder)
}

fn Disk.rename(edit self, from: Str, to: Str) {
  for path in @inodes.keys().filter(path => is_within(path, from)) {
    @inodes[to + path[from.size..]] = @inodes.swap_remove(path) else panic("it was listed")
  }
}

// Does something that's possible, and returns its lines, without their step.
fn Disk.act(edit self, edit rng: random.Rng) -> List<Text> {
  file = rng.choice(files) else panic("there are files")
  is_there = @inodes.has(file)
  match rng.below(12) {
    0..=2 if is_there => ["read {file}"]
    3 if is_there => ["found {file}"]
    4 if is_there => ["read {file}", "write {file}"]
    5 if is_there => ["read {file}", "write tmp", "rename tmp {file}"]
    6 if @has_folder_of(file) => {
      @inodes[file] = @next_inode
      @next_inode += 1
      ["write {file}"]
    }
    7..=11 => {
      names = [files, subfolders, top_folders, top_folders][rng.below(4)]
      sources = names.filter(name => @inodes.has(name))
      targets = names.filter(name => not @inodes.has(name) and @has_folder_of(name))
      from = rng.choice(sources) else return []
      to = rng.choice(targets) else return []
      @rename(from, to)
      ["rename {from} {to}"]
    }
    else => []
  }
}

// `sources` has the paths that never hold anything but what was there from the start.
data World { trace: List<Text>, sources: Set<Text> }

// The last step reads whatever the others leave.
fn random_world(seed: u64) -> World {
  var rng = random.new(seed), disk = copy start, step = 0
  var world = World { trace: [], sources: Set.of(start.inodes.keys()) }
  for _ in 0..rng.below(30) {
    if rng.below(5) == 0 { step = rng.below(step_count - 1) }
    world.trace.append(disk.act(edit rng).map(line => "{step} {line}"))
    world.sources.retain(
      path => not disk.inodes.has(path) or disk.inodes[path] == start.inodes[path]
    )
  }

  for file in files.filter(file => disk.inodes.has(file)) {
    world.trace.push("{step_count - 1} read {file}")
  }

  world
}

fn audit_of(trace: [Text], more: Str = "") -> Audit {
  declarations = ["root /w"] + scaffold.step_lines(step_count)
  audit.run(declarations + more.lines().map(line => "{line}"), trace)
}

fn proposed_outputs(audited: Audit) -> List<Text> {
  audited.additions.filter_map(addition => {
    :output(_, file) = addition.declaration else return none
    "{file.trim_prefix("/w/")}"
  })
}

test "cleaning the proposed outputs deletes no source" (seed: u64) {
  world = random_world(seed)
  for output in proposed_outputs(audit_of(world.trace, each("", "ignore away"))) {
    expect not world.sources.has(output)
  }
}

test "additions for moved files fix all that they say they fix" (seed: u64) {
  trace = random_world(seed).trace
  audited = audit_of(trace)
  check_fixes(audited, audit_of(trace, report.as_additions(audited)))
}

// Without this, the tests above could pass by having nothing to check.
test "many of the random builds put a source back, and many get an output" {
  worlds = List.filled_by(300, seed => random_world(u64(seed)))
  expect worlds.count(world => {
    world.sources.has("d/x")
      and world.trace.any(line => line.ends_with(" d") and line.contains("rename"))
  }) > 50

  expect worlds.count(world => not proposed_outputs(audit_of(world.trace)).is_empty()) > 100
}

// Each takes d/s/x to e/s/x, and the second half brings it back.
table Route  | out: Str                 | back: Str {
  alone      | "rename d/s/x e/s/x"     | "rename e/s/x d/s/x"
  folder     | "rename d/s e/s"         | "rename e/s d/s"
  top_folder | "rename d e"             | "rename e d"
  two_hops   | "rename d t; rename t e" | "rename e u; rename u d"
  mixed      | "rename d e"             | "rename e/s/x d/s/x"
}

table Handling | text: Str {
  read         | "read e/s/x"
  find         | "found e/s/x"
  update       | "read e/s/x; write e/s/x"
  rewrite      | "read e/s/x; write tmp; rename tmp e/s/x"
}

// The steps that move the file away, use it and put it back.
fn round_trip(route: Route, handling: Handling, steps: (Int, Int, Int)) -> List<Text> {
  parts = [(steps.0, route.out), (steps.1, handling.text), (steps.2, route.back), (3, "read d/s/x")]
  parts.flat_map(((step, text)) => lines_of(text).map(line => "{step} {line}"))
}

test "a round trip is audited the same whether or not the trace first shows the file" {
  steps = each((0, 0, 0), (0, 1, 1), (0, 0, 2), (0, 1, 2))
  trace = round_trip(each(Route.all), each(Handling.all), steps)
  (unshown, shown) = (audit_of(["0 cd ."] + trace), audit_of(["0 found d/s/x"] + trace))
  expect unshown.findings == shown.findings and unshown.additions == shown.additions
  expect not proposed_outputs(unshown).has("d/s/x")
  expect not unshown.findings.any(finding => finding.needs_manual_fix())
  expect not audit_of(trace, report.as_additions(unshown)).has_problems()
}
