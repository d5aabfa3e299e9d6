// Audits small random builds that list, fill and remove folders, and checks the answers against a
// plain model of a disk. The model shares no code with the program.
import random
import ./audit { Audit }
import ./disguise { check_disguise }
import ./helpers { check_fixes }
import ./scaffold { Event, Said, is_within }

const step_count = 4
const folders = ["/w", "/w/d", "/w/d/s"]
const files = ["/w/d/x", "/w/d/y", "/w/d/s/x", "/w/d/s/y", "/w/d/t/x", "/w/d/t/y"]

// A step that never runs declares the files, so only the paths with "tmp" in them are private.
fn is_discounted(path: Str) -> Bool { path.contains("tmp") or path == "/w/d/ignored" }

fn folder_of(path: Str) -> Str { path.cut_last('/').0 }

data Change { step: Int, line: Int, name: Text, is_made: Bool }

// A file that a line read or removed. `written_at` is none if it was there from the start.
data Contents { line: Int, file: Text, written_at: Int? }

data Disk {
  paths: Set<Text> = Set(),
  changes: List<Change> = [],
  written_at: Map<Text, Int> = Map(),
  met: Set<Contents> = Set(),
  lookups: Map<Int, Bool> = Map(),  // by line, whether a file that was looked for was there
}

// Adds a path and the folders on the way to it, and returns those that are new and that count.
fn Disk.add(edit self, path: Str) -> List<Text> {
  var added = List<Text>(), name = path
  while name != "" {
    is_new = @paths.add(name)
    if is_discounted(name) { break }
    if is_new { added.push(name) }
    name = folder_of(name)
  }

  added
}

fn Disk.meet(edit self, file: Str, line: Int) {
  if files.has(file) and @paths.has(file) {
    @met.add(Contents { line, file, written_at: @written_at.get(file) })
  }
}

fn Disk.apply(edit self, event: Event, line: Int) {
  step = event.step
  if event.verb == "read" { @meet(event.path, line) }
  if event.verb is "found" | "missing" and files.has(event.path) {
    @lookups[line] = @paths.has(event.path)
  }

  var written: List<Text> = if event.verb == "write" { [event.path] } else { [] }
  if event.verb is "delete" | "rename" {
    for name in @paths.keys().filter(path => is_within(path, event.path)) {
      @meet(name, line)
      _ = @paths.swap_remove(name)
      if not is_discounted(name) { @changes.push(Change { step, line, name, is_made: false }) }
      if event.verb == "rename" { written.push(event.to + name[event.path.size..]) }
    }
  }

  for path in written {
    @written_at[path] = line
    for name in @add(path) { @changes.push(Change { step, line, name, is_made: true }) }
  }
}

// `events` is in the order of the trace, and `start` is the disk before it.
data World { said: List<Said> = [], events: List<Event> = [], start: Disk = Disk {} }

fn random_events(edit rng: random.Rng, step: Int, disk: Disk) -> List<Event> {
  file = files[rng.below(4)]
  folder = folders[rng.below(folders.size)]
  temporary = "{folder_of(file)}/tmp{step}"
  staging = "/w/d/tmpdir{step}"
  stage = Event { step, verb: "write", path: "{staging}/x" }
  var events: List<Event> = match rng.below(27) {
    0..=5 => [Event { step, verb: "read", path: folder }]
    6 => [Event { step, verb: "found", path: folder }]
    7 => [Event { step, verb: "read", path: file }]
    8..=10 => [Event { step, verb: "write", path: file }]
    11 | 12 => [Event { step, verb: "delete", path: file }]
    13 => [Event { step, verb: "delete", path: "/w/d/s" }]
    14 => [Event { step, verb: "rename", path: file, to: files[rng.below(4)] }]
    15 => [Event { step, verb: "rename", path: "/w/d/s", to: "/w/d/t" }]
    16 => [Event { step, verb: "write", path: "/w/d/ignored" }]
    17 => [stage, Event { step, verb: "delete", path: staging }]
    18 => [stage, Event { step, verb: "rename", path: staging, to: "/w/d/s" }]
    19 => [Event { step, verb: "delete", path: "/w/d" }]
    20 => [Event { step, verb: "read", path: folder }, Event { step, verb: "delete", path: folder }]
    21..=25 => {
      path = files[rng.below(files.size)]
      [Event { step, verb: if disk.paths.has(path) { "found" } else { "missing" }, path }]
    }
    else => [
      Event { step, verb: "write", path: temporary },
      Event { step, verb: "rename", path: temporary, to: file },
    ]
  }

  // Leave out what would have failed.
  is_possible = (events[0].verb is "write" | "missing" or disk.paths.has(events[0].path))
    and events.all(event => {
      not (event.verb == "delete" and event.path == "/w")
        and event.to != event.path
        and (files.has(event.to) or not disk.paths.has(event.to))
    })

  if not is_possible { events.clear() }
  events
}

fn random_world(seed: u64) -> World {
  var rng = random.new(seed), world = World {}
  _ = world.start.add("/w")
  for file in files[..4] {
    if rng.below(3) == 0 { _ = world.start.add(file) }
  }

  world.said = scaffold.as_afters(scaffold.random_waits(edit rng, step_count, limit: 6))
  var turns = List.filled_by(rng.below(16), _ => rng.below(step_count))
  scaffold.maybe_serialize(edit rng, edit turns, world.allowed_runs(), step => step)

  var disk = copy world.start
  for step in turns {
    for event in random_events(edit rng, step, disk) {
      disk.apply(event, 0)
      world.events.push(event)
    }
  }

  // A trace with no event is refused.
  if world.events.is_empty() { random_world(seed +% 1) } else { world }
}

fn World.declaration_lines(self) -> List<Text> {
  var lines = ["root /w", "ignore d/ignored"] + scaffold.step_lines(step_count)
  lines.push("step idle")

  // It looks like a file if a folder with nothing shown in it is renamed to it.
  lines.push("in /w/d/t")
  for file in files { lines.push("in {file}") }
  lines + scaffold.said_lines(@said)
}

fn World.trace_lines(self) -> List<Text> { scaffold.event_lines(@events) }

fn World.run_audit(self) -> Audit { audit.run(@declaration_lines(), @trace_lines()) }

fn World.allowed_runs(self) -> List<List<Int>> {
  scaffold.serial_runs(step_count, scaffold.waits_in(@said))
}

fn World.with_additions(self) -> World {
  World { ..self, said: @said + scaffold.additions_in(@run_audit()) }
}

// The changes as README.md defines them: nothing is there until the trace has shown it.
fn World.apparent_changes(self) -> List<Change> {
  var disk = Disk {}
  for index, event in @events {
    if event.verb is not "write" | "missing" { _ = disk.add(event.path) }
    disk.apply(event, index + 1)
  }

  disk.changes
}

// README.md's limit: a step that began a folder for discounted files alone can remove it unnoticed.
fn World.is_scratch_removal(self, change: Change) -> Bool {
  var beginner: Int? = none, is_shown = false
  for event in @events[..change.line - 1].filter(event => event.verb != "missing") {
    if event.verb is "delete" | "rename" and is_within(change.name, event.path) {
      beginner = none
      is_shown = false
      continue
    }

    for path in [event.path, event.to].filter(path => is_within(path, change.name)) {
      if is_discounted(path) {
        beginner = beginner else event.step
      } else if path != change.name or beginner is none {
        is_shown = true
      }
    }
  }

  not change.is_made and beginner == change.step and not is_shown
}

// A listing counts unless its step goes on to remove that folder, as `rm -r` does.
fn World.listings(self, folder: Str) -> List<Listing> {
  changes = @apparent_changes()
  var listings = List<Listing>()
  for index, event in @events {
    if event.verb != "read" or event.path != folder { continue }
    listing = Listing { step: event.step, line: index + 1 }
    is_emptying = changes.any(change => {
      change.step == listing.step
        and change.line > listing.line
        and change.name == folder
        and not change.is_made
    })

    if not is_emptying { listings.push(listing) }
  }

  listings
}

data Listing { step: Int, line: Int }
data Sighting { line: Int, name: Text }

// With no problem reported, each listing sees the same names in every run. The exceptions are
// README.md's limits: a name that some run leaves to a step that didn't make it in the trace, and
// what looks like a scratch folder.
fn check_no_harm(world: World) {
  if world.run_audit().has_problems() { return }

  apparent = world.apparent_changes()
  listings = folders.flat_map(folder => world.listings(folder))
  var outcomes = List<List<Sighting>>()
  var beyond_limit =
    Set.of(apparent.filter(one => world.is_scratch_removal(one)).map(one => one.name))
  for run in world.allowed_runs() {
    var disk = copy world.start, seen = List<Sighting>()
    for step in run {
      for index, event in world.events {
        if event.step != step { continue }
        disk.apply(event, index + 1)
        if not listings.has(Listing { step, line: index + 1 }) { continue }
        for name in disk.paths {
          if folder_of(name) != event.path or is_discounted(name) { continue }
          seen.push(Sighting { line: index + 1, name })
        }
      }
    }

    outcomes.push(seen)
    for change in disk.changes {
      if change.is_made and not apparent.has(change) { beyond_limit.add(change.name) }
    }
  }

  counted = outcomes.map(seen => Set.of(seen.filter(one => not beyond_limit.has(one.name))))
  for seen in counted { expect seen == counted[0] }
}

// With no problem reported, each removal takes the same files in every run, and each read gets the
// same contents.
fn check_same_files(world: World) {
  if world.run_audit().has_problems() { return }

  outcomes = world.allowed_runs().map(run => world.replay(run).met)
  for met in outcomes { expect met == outcomes[0] }
}

fn World.replay(self, run: [Int]) -> Disk {
  var disk = copy @start
  for step in run {
    for index, event in @events {
      if event.step == step { disk.apply(event, index + 1) }
    }
  }

  disk
}

// With no problem reported, each lookup of a file has the same answer in every run. The exception
// is README.md's limit: a file that came along with its folder, and that no step finds.
fn check_same_lookups(world: World) {
  if world.run_audit().has_problems() { return }

  apparent = world.apparent_changes()
  disks = world.allowed_runs().map(run => world.replay(run))
  unlisted = disks.flat_map(disk => disk.changes).filter(change => {
    event = world.events[change.line - 1]
    change.is_made
      and event.verb == "rename"
      and event.to != change.name
      and not apparent.has(change)
      and not world.events.any(other => other.verb == "found" and other.path == change.name)
  })

  for line, is_there in disks[0].lookups {
    if unlisted.any(change => change.name == world.events[line - 1].path) { continue }
    for disk in disks { expect disk.lookups[line] == is_there }
  }
}

fn are_ordered(runs: [List<Int>], a: Int, b: Int) -> Bool {
  Set.of(runs.map(run => run.first_where(step => step == a or step == b))).size == 1
}

// A file has a problem if one step changes it and an unordered one removes a folder above it. And
// no two steps that a chain orders are said to share a write.
fn check_removals(world: World) {
  found = world.run_audit().findings.filter(finding => finding.kind.group is :ordering)
  runs = world.allowed_runs()
  for finding in found.filter(finding => finding.kind is :shared_write) {
    expect not are_ordered(runs, finding.step, finding.other_step else panic("it takes two"))
  }

  var changed = world.apparent_changes().map(change => (change.step, change.name))
  for event in world.events {
    if event.verb == "write" { changed.push((event.step, event.path)) }
    if event.verb == "rename" { changed.push((event.step, event.to)) }
  }

  for removal in world.events.filter(event => event.verb is "delete" | "rename") {
    for (step, file) in changed {
      if files.has(file)
          and is_within(file, removal.path)
          and not are_ordered(runs, step, removal.step) {
        expect found.any(finding => finding.file == file)
      }
    }
  }
}

// The finding that the two steps call for if they're unordered, such as "missing-order 1 0 [2, 5]".
fn World.race(self, folder: Str, lister: Int, changer: Int) -> Text? {
  // With nothing shown in it, a folder can't be told from a file.
  is_known = @events
    .filter(event => event.verb != "missing")
    .any(
      event => event.path.starts_with("{folder}/")
        or event.to.starts_with("{folder}/")
        or event.to == folder
    )
  if not is_known { return none }

  listing = (try @listings(folder).first_where(one => one.step == lister)).line
  var changes = @apparent_changes()
    .filter(change => { change.step == changer and folder_of(change.name) == folder })
    .filter(change => not @is_scratch_removal(change))
  for index, event in @events {
    if event.step == changer
        and event.verb is "delete" | "rename"
        and is_within(folder, event.path) {
      changes.push(Change { step: changer, line: index + 1, name: folder, is_made: false })
    }
  }

  change = changes.first_where(one => one.is_made) else try changes.min_by(one => one.line)
  lines = [listing, change.line].sorted()
  if change.is_made or change.line < listing { return "missing-order {changer} {lister} {lines}" }
  "clobbered-read {lister} {changer} {lines}"
}

fn check_findings(world: World) {
  found = world.run_audit().findings
  runs = world.allowed_runs()
  for folder in folders {
    for a in 0..step_count {
      for b in 0..a {
        of_pair = found.filter(finding => {
          (finding.step == a and finding.other_step == b)
            or (finding.step == b and finding.other_step == a)
        })

        reported = of_pair
          .filter(finding => finding.file == folder and finding.message.contains(" lists "))
          .map(one => "{one.kind.label} {one.other_step else 0} {one.step} {one.lines}")
        is_covered = of_pair.any(finding => {
          is_within(finding.file, folder) and not finding.message.contains(" lists ")
        })

        races =
          [(a, b), (b, a)].filter_map(((lister, changer)) => world.race(folder, lister, changer))
        if are_ordered(runs, a, b) or is_covered or races.is_empty() {
          expect reported.is_empty()
        } else {
          expect reported.size == 1 and races.has(reported[0])
        }
      }
    }
  }
}

// A finding cites both its steps, and only lines about its file, or about something above or in it.
fn check_citations(world: World) {
  for finding in world.run_audit().findings {
    cited = finding.lines.map(line => world.events[line - 1])
    expect Set.of(cited.map(event => Size(event.step)))
      == Set.of([finding.step, finding.other_step else finding.step])
    for event in cited {
      expect [event.path, event.to].any(path => {
        path != "" and (is_within(path, finding.file) or is_within(finding.file, path))
      })
    }
  }
}

fn check_additions(world: World) {
  amended = world.with_additions()
  expect not amended.allowed_runs().is_empty()
  check_fixes(world.run_audit(), amended.run_audit())
}

test "with no problem left, a listing sees the same names in every allowed run" (seed: u64) {
  check_no_harm(random_world(seed).with_additions())
}

test "with no problem left, a removal takes the same files in every allowed run" (seed: u64) {
  check_same_files(random_world(seed).with_additions())
}

test "with no problem left, a lookup has the same answer in every allowed run" (seed: u64) {
  check_same_lookups(random_world(seed).with_additions())
}

test "each file that races with the removal of its folder is reported" (seed: u64) {
  check_removals(random_world(seed))
}

test "each race with a listing is reported once, and no other listing is" (seed: u64) {
  check_findings(random_world(seed))
}

test "findings about folders cite their own lines" (seed: u64) {
  check_citations(random_world(seed))
}

test "additions for listings make no cycle, and fix all that they say they fix" (seed: u64) {
  check_additions(random_world(seed))
}

test "links, working folders and private temporary files change nothing" (seed: u64) {
  world = random_world(seed)
  check_disguise(seed, world.declaration_lines(), world.trace_lines())
}

// Without this, the tests above could pass by having nothing to check.
test "many of the random builds race with a listing, and can be fixed" {
  var fixable = 0
  for seed in 0..300 {
    found = random_world(u64(seed)).run_audit().findings
    if found.any(finding => finding.message.contains(" lists "))
        and not found.any(finding => finding.needs_manual_fix()) {
      fixable += 1
    }
  }

  expect fixable > 60
}
