// Audits small random builds that have trees, and compares each with the same build declared one
// path at a time. The model shares no code with the program.
import random
import ./audit { Audit }
import ./findings { Finding }
import ./folding { Threshold }
import ./helpers { check_fixes }
import ./scaffold { Event, Proposed, Said, is_within, pick }

const step_count = 4

// By depth. A rename keeps its depth, so no other path ever turns up.
const levels: List<List<Text>> = [
  ["/w"],
  ["/w/d", "/w/dd"],
  ["/w/d/s", "/w/d/t", "/w/dd/s", "/w/dd/t"],
  [
    "/w/d/s/x", "/w/d/s/y", "/w/d/t/x", "/w/d/t/y", "/w/dd/s/x", "/w/dd/s/y", "/w/dd/t/x",
    "/w/dd/t/y",
  ],
]

const all_paths: List<Text> = levels.flat_map(level => level)
const ignored = "/w/dd/t"

fn is_below(path: Str, folder: Str) -> Bool { path.starts_with("{folder}/") }

data World { said: List<Said> = [], events: List<Event> = [] }

fn random_said(edit rng: random.Rng) -> Said {
  step = rng.below(step_count)
  keyword = pick(edit rng, [
    "in", "out", "after", "in-tree", "in-tree", "out-tree", "out-tree", "except", "except",
    "except",
  ])
  value = if keyword == "after" {
    "{rng.below(step_count)}"
  } else {
    pick(edit rng, levels[[0, 1, 1, 2, 2, 3][rng.below(6)]])
  }

  Said { step, keyword, value }
}

fn random_events(edit rng: random.Rng) -> List<Event> {
  step = rng.below(step_count)
  level = levels[[1, 2, 3, 3, 3][rng.below(5)]]
  path = pick(edit rng, level)
  verb = pick(edit rng, [
    "read", "read", "read", "write", "write", "write", "found", "missing", "missing", "delete",
    "rename", "cd", "private",
  ])
  match verb {
    "rename" => [
      Event { step, verb, path, to: pick(edit rng, level.filter(other => other != path)) },
    ]
    "private" => {
      file = "{path.cut_last('/').0}/tmp{step}"
      [Event { step, verb: "write", path: file }, Event { step, verb: "delete", path: file }]
    }
    else => [Event { step, verb, path }]
  }
}

// Its declarations are valid.
fn random_world(seed: u64, said_limit: Int = 24) -> World {
  var rng = random.new(seed), world = World {}
  for _ in 0..rng.below(said_limit) {
    world.said.push(random_said(edit rng))
    if world.refusal() is not none { _ = world.said.pop() }
  }

  rng.shuffle(edit world.said)
  for _ in 0..=rng.below(14) { world.events.append(random_events(edit rng)) }
  world
}

fn World.covers(self, tree: Said, path: Str) -> Bool {
  is_within(path, tree.value) and not @said.any(cut => {
    cut.step == tree.step
      and cut.keyword == "except"
      and is_below(cut.value, tree.value)
      and is_within(path, cut.value)
  })
}

// `keyword` is "in" or "out".
fn World.declares(self, step: Int, keyword: Str, path: Str) -> Bool {
  @said.any(said => {
    said.step == step
      and (said.keyword == keyword and said.value == path
        or said.keyword == "{keyword}-tree" and @covers(said, path))
  })
}

fn World.steps_with(self, keyword: Str, path: Str) -> List<Int> {
  List.filled_by(step_count, step => step).filter(step => @declares(step, keyword, path))
}

// What the message has to say if the declarations are bad.
fn World.refusal(self) -> Text? {
  for cut in @said.filter(said => said.keyword == "except") {
    if not @said.any(
      tree => tree.step == cut.step
        and tree.keyword.ends_with("-tree")
        and is_below(cut.value, tree.value)
    ) {
      return "not below"
    }
  }

  var waits = scaffold.waits_in(@said.filter(said => said.keyword == "after"))
  for path in all_paths {
    producers = @steps_with("out", path)
    if producers.size > 1 { return "already an output" }
    first = producers.first() else continue
    for then in @steps_with("in", path) {
      if then != first { waits.push((then, first)) }
    }
  }

  if scaffold.serial_runs(step_count, waits).is_empty() { "cycle" } else { none }
}

// `is_there` is false for a failed lookup.
data Touch { step: Int, path: Text, is_there: Bool = true, is_write: Bool = false }

// The position of a rename, and a path that it took away.
data Departure { at: Int, path: Text, was_known: Bool }

// The paths that a thing has left, and not come back to. A write by one of its `readers` only
// updates it.
data Trail { departures: List<Departure> = [], readers: Set<Int> = Set() }

// `known` has the paths that the trace has shown, and that are still there. `folders` has those
// that it has shown something in. `returned` says how each file that came back had left.
data Disk {
  touches: List<Touch> = [],
  known: Set<Text> = Set(),
  folders: Set<Text> = Set(),
  moved_folders: Set<Text> = Set(),  // those that no line has named since a folder came there
  trails: Map<Text, Trail> = Map(),
  returned: List<Departure> = [],
}

fn Disk.add(edit self, path: Str) {
  @known.extend(all_paths.filter(above => is_within(path, above)))
  @folders.extend(all_paths.filter(above => is_below(path, above)))
}

fn Disk.write(edit self, path: Str) {
  if not @known.any(other => is_below(other, path)) { _ = @folders.swap_remove(path) }
  @add(path)
}

// A thing with no trail of its own has been wherever its folder has.
fn Disk.trail(self, path: Str) -> Trail? {
  if @trails.get(path) is some(own) { return own }
  (folder, some(name)) = path.cut_last('/') else return none
  departures = (try @trail(folder)).departures
  Trail {
    departures: departures.map(one => Departure {
      ..one,
      path: "{one.path}/{name}",
      was_known: false,
    }),
  }
}

fn Disk.show(edit self, path: Str) {
  is_news = not @known.has(path) or @folders.has(path)
  if is_news and @trail(path) is some(trail) { @trails[path] = trail }
  @add(path)
}

fn Disk.has_reader(self, path: Str, step: Int) -> Bool {
  @trails.get(path)?.readers.has(step) == true
}

// Deleting or renaming a folder also touches what the trace has shown in it.
fn Disk.apply(edit self, event: Event, at: Int) {
  Event { step, verb, path, to } = event
  if verb == "cd" { return }
  @touches.push(Touch { step, path, is_there: verb != "missing", is_write: verb == "write" })
  if verb != "missing" { _ = @moved_folders.swap_remove(path) }
  if verb is "read" | "found" { @show(path) }
  if verb == "read" and @trails.get(path)?.departures.is_empty() == false {
    @trails[path].readers.add(step)
  }

  if verb == "write" {
    @write(path)
    if not @has_reader(path, step) { @trails[path] = Trail {} }
  }

  if verb is not "delete" | "rename" { return }
  entries = all_paths.filter(entry => is_below(entry, path) and @known.has(entry)).reversed()
  for entry in entries + [path] {
    @touches.push(Touch { step, path: entry })
    if verb == "rename" { @move(step, entry, to + entry[path.size..], at) }
    _ = @known.swap_remove(entry)
    _ = @moved_folders.swap_remove(entry)
    _ = @trails.swap_remove(entry)
  }
}

fn Trail.note(edit self, departure: Departure) {
  @departures.retain(other => other.path != departure.path)
  @departures.push(departure)
}

fn Disk.move(edit self, step: Int, from: Str, to: Str, at: Int) {
  @touches.push(Touch { step, path: to, is_write: true })
  var trail = @trail(from) else Trail {}
  trail.note(Departure { at, path: from, was_known: true })
  is_folder = @folders.has(from) or @moved_folders.has(from)
  _ = @moved_folders.swap_remove(to)
  if is_folder and not @known.has(to) { @moved_folders.add(to) }
  if is_folder { @add(to) } else { @write(to) }
  if trail.departures.first_where(departure => departure.path == to) is some(start) {
    if not is_folder { @returned.push(start) }
    trail.departures = trail.departures.filter(departure => departure.at < start.at)
  }

  if @has_reader(to, step) {
    for departure in trail.departures { @trails[to].note(departure) }
  } else {
    @trails[to] = trail
  }
}

// Each of the `stowaways` is taken to have been shown just before it left.
fn World.replay(self, stowaways: [Departure]) -> Disk {
  var disk = Disk {}
  for at, event in @events {
    for stowaway in stowaways.filter(one => one.at == at and not one.was_known) {
      disk.show(stowaway.path)
    }

    disk.apply(event, at)
  }

  disk
}

// A file that's put back goes along with its folder all the way, even before the trace shows it.
fn World.touches(self) -> List<Touch> { @replay(@replay([]).returned).touches }

// Whether each path is there, where the events so far have settled that.
data Facts { is_there: Map<Text, Bool> = Map() }

// Returns false if the event couldn't happen. A write makes the folders on its way, and may make a
// link to anything.
fn Facts.admit(edit self, event: Event) -> Bool {
  Event { verb, path, to, .. } = event
  if verb == "cd" or path.contains("tmp") and verb == "delete" { return true }
  if verb == "missing" and @is_there.get(path) == true { return false }
  if verb is not "missing" | "write" and @is_there.get(path) == false { return false }

  if verb != "missing" { @note_there(path) }
  if verb == "write" { @is_there.retain((other, _) => not is_below(other, path)) }
  if verb == "rename" {
    @note_there(to)
    for entry in all_paths.filter(entry => is_within(entry, path)) {
      target = to + entry[path.size..]
      _ = @is_there.swap_remove(target)
      @is_there[target] = @is_there.get(entry) else continue
    }
  }

  if verb is "missing" | "delete" | "rename" {
    for entry in all_paths.filter(entry => is_within(entry, path)) { @is_there[entry] = false }
  }

  true
}

fn Facts.note_there(edit self, path: Str) {
  for above in all_paths.filter(above => is_within(path, above)) { @is_there[above] = true }
}

// Its trace could really happen, and has many renames, so that files often come back.
fn travelled_world(seed: u64) -> World {
  var world = World { ..random_world(seed), events: [] }, rng = random.new(~seed), facts = Facts {}
  while world.events.size < 12 {
    level = levels[[1, 1, 1, 2][rng.below(4)]]
    from = pick(edit rng, level)
    to = pick(edit rng, level.filter(other => other != from))
    rename = Event { step: rng.below(step_count), verb: "rename", path: from, to }
    for event in if rng.below(4) == 0 { [rename] } else { random_events(edit rng) } {
      if facts.admit(event) { world.events.push(event) }
    }
  }

  world
}

fn is_only_missing(path: Str, touches: [Touch]) -> Bool {
  touches.any(touch => touch.path == path)
    and not touches.any(touch => touch.is_there and is_within(touch.path, path))
}

// No private file is declared here, nor any output that's only ever missing. Such a path still ties
// its steps together, so each path has a twin that the trace never touches.
fn World.declared_singly(self) -> World {
  touches = @touches()
  var said = @said.filter(one => one.keyword is "in" | "out" | "after")
  for path in all_paths {
    for keyword in ["in", "out"] {
      for step in @steps_with(keyword, path) {
        said.push(Said { step, keyword, value: "/twin{path}" })
        if keyword == "in" or not is_only_missing(path, touches) {
          said.push(Said { step, keyword, value: path })
        }
      }
    }
  }

  World { said, events: @events }
}

// A step that never runs declares the paths, so only those with "tmp" in them are private.
fn World.declaration_lines(self) -> List<Text> {
  idle: List<Text> = ["step idle", "in {all_paths.join(" ")}"]
  ["root /w", "ignore {ignored}"]
    + scaffold.step_lines(step_count)
    + idle
    + scaffold.said_lines(@said)
}

fn World.run_audit(self, fold_at: Threshold? = none) -> Audit {
  audit.run(@declaration_lines(), scaffold.event_lines(@events), fold_at)
}

// The additions, with their paths made absolute, as this model has them.
fn proposed_in(audited: Audit) -> List<Proposed> {
  var proposed = scaffold.proposed_in(audited)
  for edit line in proposed {
    if line.said.keyword != "after" { line.said.value = "/w/{line.said.value}".trim_suffix("/.") }
  }

  proposed
}

// Several steps may cover an input, and any of them may be named. Which problems the additions fix
// can depend on the order of the `in` lines, even with no tree.
fn comparable(audited: Audit) -> List<Finding> {
  audited.findings.filter(finding => finding.kind.group is not :unused).map(finding => Finding {
    ..finding,
    message: if finding.kind is :covered_input { "" } else { finding.message },
    is_fixed_by_additions: false,
  })
}

test "a tree neither hides a problem nor invents one" (seed: u64) {
  world = if each(false, true) { travelled_world(seed) } else { random_world(seed) }
  (whole, singly) = (world.run_audit(), world.declared_singly().run_audit())
  expect comparable(whole) == comparable(singly)
  expect whole.private_file_count == singly.private_file_count
}

test "the order of the trees' lines doesn't matter" (seed: u64) {
  world = random_world(seed)
  singles = world.said.filter(said => said.keyword is "in" | "out" | "after")
  others = world.said.filter(said => not singles.has(said))
  (first, second) =
    (world.run_audit(), World { ..world, said: others.reversed() + singles }.run_audit())
  expect first.findings.sorted_by(one => one.message)
    == second.findings.sorted_by(one => one.message)
  expect first.additions == second.additions
}

test "declarations are refused exactly when they're bad" (seed: u64) {
  var world = random_world(seed), rng = random.new(~seed)
  world.said.insert(rng.below(world.said.size + 1), random_said(edit rng))
  if world.refusal() is some(words) {
    expect world.run_audit() fails :in_declarations(bad) and bad.message.contains(words)
  } else {
    _ = world.run_audit()
  }
}

test "the additions are accepted, repeat no tree, and fix all that they say they fix" (seed: u64) {
  world = random_world(seed)
  audited = world.run_audit()
  var amended = copy world
  for Proposed { said, .. } in proposed_in(audited) {
    expect said.keyword is "in" | "out" | "after"
    expect not amended.declares(said.step, said.keyword, said.value)
    amended.said.push(said)
  }

  expect amended.refusal() is none
  check_fixes(audited, amended.run_audit())
}

fn World.unused_message(self, tree: Said, touches: [Touch]) -> Text? {
  if is_within(tree.value, ignored) or not @events.any(event => event.step == tree.step) {
    return none
  }

  uses = touches.filter(touch => {
    touch.step == tree.step and @covers(tree, touch.path) and not is_within(touch.path, ignored)
  })

  folder = if tree.value == "/w" { "." } else { tree.value[3..] }
  if tree.keyword == "out-tree" {
    if uses.any(touch => touch.is_write) { return none }
    return "from start to end, {tree.step} never writes its output {folder}"
  }

  if not uses.is_empty() { return none }
  message = "from start to end, {tree.step} never touches its input {folder}"
  producers =
    all_paths.filter(path => @covers(tree, path)).flat_map(path => @steps_with("out", path))
  tie = producers.filter(step => step != tree.step).min() else return message
  "{message}, though that does tie it to {tie}"
}

test "each unused tree gets one finding, and nothing else does" (seed: u64) {
  drawn = if each(false, true) { travelled_world(seed) } else { random_world(seed) }
  world = World { ..drawn, said: drawn.said.filter(said => said.keyword is not "in" | "out") }
  trees = Set.of(world.said.filter(said => said.keyword.ends_with("-tree"))).keys()
  unused = world.run_audit().findings.filter(finding => finding.kind.group is :unused)
  touches = world.touches()
  expect unused.map(finding => finding.message).sorted()
    == trees.filter_map(tree => world.unused_message(tree, touches)).sorted()
}

// Without this, the tests above could pass by having nothing to check.
test "the random builds have every kind of finding, and trees with excepts" {
  worlds = List.filled_by(200, seed => random_world(u64(seed)))
  kinds = Set.of(worlds.flat_map(world => world.run_audit().findings.map(finding => finding.kind)))
  expect kinds.size == 11
  expect worlds.count(world => world.said.any(said => said.keyword == "except")) > 50
}

test "in many of the travelled builds, a file comes back that the trace hadn't shown" {
  worlds = List.filled_by(200, seed => travelled_world(u64(seed)))
  expect worlds.count(world => world.replay([]).returned.any(one => not one.was_known)) > 20
}

// Has many reads to fold, outputs among them, and few enough other events that most of its
// problems can be fixed.
fn crowded_world(seed: u64) -> World {
  var world = random_world(seed, said_limit: 12), rng = random.new(~seed)
  for _ in 0..rng.below(12) {
    world.said.push(Said {
      step: rng.below(step_count),
      keyword: "out",
      value: pick(edit rng, levels[3]),
    })

    if world.refusal() is not none { _ = world.said.pop() }
  }

  world.events.truncate(rng.below(8))
  for _ in 0..4 + rng.below(8) {
    step = rng.below(step_count)
    folder = pick(edit rng, levels[0] + levels[1] + levels[2])
    for path in all_paths.filter(path => is_within(path, folder) and rng.below(3) > 0) {
      world.events.insert(rng.below(world.events.size + 1), Event { step, verb: "read", path })
    }
  }

  world
}

fn World.with_more(self, more: [Said]) -> World { World { said: @said + more, events: @events } }

fn World.replaces(self, tree: Said, line: Said) -> Bool {
  line.step == tree.step and line.keyword == "in" and @covers(tree, line.value)
}

// The trees that README.md calls for, before any is left out for a cycle or for an outer one.
fn World.wanted_trees(self, plain: [Proposed], threshold: Int) -> List<Said> {
  var wanted = List<Said>()
  for step in 0..step_count {
    for folder in levels[1] + levels[2] {
      tree = Said { step, keyword: "in-tree", value: folder }
      count = plain.count(line => {
        line.said.value.cut_last('/').0 == folder and @replaces(tree, line.said)
      })

      if count >= threshold { wanted.push(tree) }
    }
  }

  wanted
}

// `cyclic` and `missed` are the wanted trees that weren't proposed, by whether they'd make a cycle.
data Folding { trees: List<Said>, cyclic: List<Said>, missed: List<Said> }

fn check_folding(world: World, threshold: Int) -> Folding {
  (plain, folded) = (world.run_audit(), world.run_audit(Threshold { count: threshold }))
  expect folded.findings == plain.findings and folded.untraced_steps == plain.untraced_steps
  expect folded.private_file_count == plain.private_file_count

  (before, after) = (proposed_in(plain), proposed_in(folded))
  trees = after.map(line => line.said).filter(said => said.keyword == "in-tree")
  wanted = world.wanted_trees(before, threshold)
  for tree in trees {
    expect wanted.has(tree)
    expect not trees.any(outer => {
      outer != tree and outer.step == tree.step and world.covers(outer, tree.value)
    })
  }

  var expected = List<Proposed>()
  for line in before {
    said = trees.first_where(tree => world.replaces(tree, line.said)) else line.said
    if not expected.any(other => other.said == said) { expected.push(Proposed { ..line, said }) }
  }

  expect after == expected

  amended = world.with_more(after.map(line => line.said))
  expect amended.refusal() is none
  check_fixes(folded, amended.run_audit())

  left = wanted.filter(tree => {
    not trees.any(outer => outer.step == tree.step and world.covers(outer, tree.value))
  })

  cyclic = left.filter(tree => amended.with_more([tree]).refusal() == "cycle")
  Folding { trees, cyclic, missed: left.filter(tree => not cyclic.has(tree)) }
}

// A tree can only bring a fixed problem back beside one that's left to fix by hand.
test "folding changes only the additions, and they still fix what they say" (seed: u64) {
  world = crowded_world(seed)
  expect check_folding(world, each(2, 3)).missed.is_empty()
    or world.run_audit().findings.any(finding => finding.needs_manual_fix())
}

test "in these builds, every crowded folder is folded unless that makes a cycle" {
  foldings = List.filled_by(300, seed => check_folding(crowded_world(u64(seed)), 2))
  expect foldings.all(folding => folding.missed.is_empty())
  expect foldings.count(folding => not folding.trees.is_empty()) > 100
  expect foldings.count(folding => not folding.cyclic.is_empty()) > 30
}
