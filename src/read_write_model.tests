// Audits small random builds that read and write single files, and checks the answers against a
// plain model of a build tool. The model shares no code with the program.
import random
import ./audit { Audit }
import ./disguise { check_disguise }
import ./helpers { check_fixes }
import ./scaffold { Said, additions_in }

const step_count = 4
const file_count = 4

type Action = read | look_for | write | delete | rename_into(Int)
data Turn { step: Int, action: Action, file: Int }

fn input(step: Int, file: Int) -> Said { Said { step, keyword: "in", value: "f{file}" } }
fn output(step: Int, file: Int) -> Said { Said { step, keyword: "out", value: "f{file}" } }

// `turns` is in the order of the trace. `existing` has the files that are there at the start.
data World {
  said: List<Said>,
  turns: List<Turn>,
  existing: List<Bool>,
  is_in_temp_folder: Bool = false,
}

fn random_world(seed: u64) -> World {
  var rng = random.new(seed)
  var world = World {
    said: [],
    turns: [],
    existing: List.filled_by(file_count, _ => rng.below(2) == 0),
  }

  for _ in 0..rng.below(10) {
    step = rng.below(step_count)
    said = match rng.below(5) {
      0 | 1 => input(step, rng.below(file_count))
      2 | 3 => output(step, rng.below(file_count))
      else => Said { step, keyword: "after", value: "{rng.below(step_count)}" }
    }

    world.said.push(said)
    if not world.is_valid() { _ = world.said.pop() }
  }

  for _ in 0..rng.below(14) {
    action: Action = match rng.below(12) {
      0..=4 => :read
      5 => :look_for
      6..=9 => :write
      10 => :delete
      else => :rename_into(rng.below(file_count))
    }

    world.turns.push(Turn { step: rng.below(step_count), action, file: rng.below(file_count) })
  }

  scaffold.maybe_serialize(edit rng, edit world.turns, world.allowed_runs(), turn => turn.step)
  world.is_in_temp_folder = rng.below(4) == 0

  // A trace with no event is refused.
  if world.turns.is_empty() { random_world(seed +% 1) } else { world }
}

fn World.declaration_lines(self) -> List<Text> {
  var lines: List<Text> = ["root /w"]
  if @is_in_temp_folder { lines.push("temp .") }
  lines + scaffold.step_lines(step_count) + scaffold.said_lines(@said)
}

// Each turn has one line. An attempt on a file that isn't there is traced as `missing`.
fn World.trace_lines(self) -> List<Text> {
  var lines = List<Text>(), exists = copy @existing
  for turn in @turns {
    if not exists[turn.file] and turn.action is not :write {
      lines.push("{turn.step} missing f{turn.file}")
      continue
    }

    lines.push(match turn.action {
      :read => "{turn.step} read /w/f{turn.file}"
      :look_for => "{turn.step} found f{turn.file}"
      :write => "{turn.step} write f{turn.file}"
      :delete => "{turn.step} delete f{turn.file}"
      :rename_into(to) => "{turn.step} rename f{turn.file} f{to}"
    })

    exists[turn.file] = turn.action is not :delete | :rename_into(_)
    if turn.action is :rename_into(to) { exists[to] = true }
  }

  lines
}

fn World.run_audit(self) -> Audit { audit.run(@declaration_lines(), @trace_lines()) }

fn World.allowed_runs(self) -> List<List<Int>> {
  scaffold.serial_runs(step_count, scaffold.waits_in(@said))
}

fn World.is_valid(self) -> Bool {
  outputs = @said.filter(said => said.keyword == "out").map(said => said.value)
  Set.of(outputs).size == outputs.size and not @allowed_runs().is_empty()
}

fn World.always_runs_before(self, first: Int, then: Int) -> Bool {
  @allowed_runs().all(run => run.first_where(step => step == first or step == then) == first)
}

fn World.with_more(self, more: [Said]) -> World { World { ..self, said: @said + more } }

// A read of contents that the step didn't write itself. `writer` is none for what was there before.
data Sighting { step: Int, file: Int, writer: Int?, exists: Bool }

// `lookups` has whether each `found` or `missing` line would find its file.
data Replay { sightings: Set<Sighting>, lookups: Map<Int, Bool> }

// Replays what each step did in the trace, in another order, and notes what's seen of one file.
fn World.replay(self, run: [Int], watched: Int) -> Replay {
  traced = @trace_lines().map(line => line.words().map(word => "{word}"))
  var seen = Set<Sighting>(), lookups = Map<Int, Bool>(), exists = copy @existing
  var writers = List<Int?>.filled(file_count, none)
  for step in run {
    for index, parts in traced {
      if parts[0] != "{step}" { continue }
      files = parts[2..].map(path => Int(path[path.size - 1] - '0'))
      file = files[0]
      if files.size == 2 and files[1] == file { continue }
      if file == watched and parts[1] is "read" | "rename" and writers[file] != step {
        seen.add(Sighting { step, file, writer: writers[file], exists: exists[file] })
      }

      if file == watched and parts[1] is "found" | "missing" { lookups[index + 1] = exists[file] }
      if parts[1] is "read" | "found" | "missing" { continue }
      for changed in files { writers[changed] = step }
      exists[file] = parts[1] == "write"
      if files.size == 2 { exists[files[1]] = true }
    }
  }

  Replay { sightings: seen, lookups }
}

// Follows a run as make would, after a source is edited or the file's writer reruns.
fn World.is_rebuilt(self, run: [Int], sighting: Sighting) -> Bool {
  var changed = Set<Int>()
  if sighting.writer is none { changed.add(sighting.file) }
  for step in run {
    is_writer = sighting.writer == step
    if not is_writer and not changed.any(file => @said.has(input(step, file))) { continue }
    if step == sighting.step { return true }
    if is_writer { changed.add(sighting.file) }
    for file in 0..file_count {
      if @said.has(output(step, file)) { changed.add(file) }
    }
  }

  false
}

// As README.md defines it.
fn World.is_private(self, file: Int) -> Bool {
  if @said.any(said => said.value == "f{file}") { return false }

  var steps = Set<Text>(), has_changed = false, has_written = false, is_left = false
  var is_old = false
  for line in @trace_lines() {
    parts = line.words().list()
    is_source = parts[2].ends_with("f{file}")
    is_target = parts[parts.size - 1].ends_with("f{file}")
    if not is_source and not is_target { continue }

    steps.add(parts[0])
    verb = if parts[1] == "rename" and is_source and is_target { "found" } else { parts[1] }
    if verb is "read" | "rename" and is_source and not has_changed { return false }
    if verb is "found" | "delete" and not has_changed { is_old = true }
    if verb is "read" | "found" | "missing" { continue }

    has_changed = true
    is_left = verb != "delete" and is_target
    has_written = has_written or is_left
  }

  steps.size == 1 and has_written and (if is_left { @is_in_temp_folder } else { not is_old })
}

fn check_private_files(world: World) {
  audited = world.run_audit()
  private = List.filled_by(file_count, file => file).filter(file => world.is_private(file))
  expect audited.private_file_count == private.size
  for file in private {
    expect audited.findings.all(finding => finding.file != "/w/f{file}")
  }
}

fn check_findings(world: World) {
  lines = world.trace_lines()
  for finding in world.run_audit().findings {
    file = finding.file[4..].to_int() else panic("files are numbered")

    // A step has no line to cite if it only declares the file as an output.
    for step in [finding.step, finding.other_step else finding.step] {
      expect finding.lines.any(line => world.turns[line - 1].step == step)
        or world.said.has(output(step, file))
    }

    for line in finding.lines {
      step = world.turns[line - 1].step
      expect step == finding.step or step == finding.other_step
      if finding.kind.group is not :unused { expect lines[line - 1].contains(finding.file[3..]) }
    }

    if finding.kind is :missed_rebuild and finding.other_step is none {
      edited = Sighting { step: finding.step, file, writer: none, exists: true }
      expect not world.allowed_runs().any(run => world.is_rebuilt(run, edited))
    }

    first = finding.other_step else continue
    if finding.kind is :missing_order | :clobbered_read | :shared_write {
      expect not world.always_runs_before(first, finding.step)
      expect not world.always_runs_before(finding.step, first)
    }

    if finding.kind is :reversed_order { expect world.always_runs_before(finding.step, first) }
  }
}

fn check_additions(world: World) {
  audited = world.run_audit()
  added = additions_in(audited)
  expect world.with_more(added).is_valid()
  expect added.all(said => said.keyword is "in" | "out" | "after" and not world.said.has(said))
  if not audited.has_problems() { expect added.is_empty() }
  check_fixes(audited, world.with_more(added).run_audit())
}

// With the additions, harm can only come to a file that the user was told to fix by hand, and that
// still has a problem in the next audit.
fn check_no_harm(original: World) {
  audited = original.run_audit()
  world = original.with_more(additions_in(audited))
  manual = audited.findings.filter(finding => finding.needs_manual_fix())
  left = world.run_audit().findings.filter(finding => finding.is_problem())
  for file in 0..file_count {
    is_known = manual.any(finding => finding.file == "/w/f{file}")
      and left.any(finding => finding.file == "/w/f{file}")
    if not is_known { check_file(world, file) }
  }
}

fn check_file(world: World, file: Int) {
  runs = world.allowed_runs()
  expected = world.replay(runs[0], file)
  for run in runs {
    expect world.replay(run, file) == expected
    for sighting in expected.sightings {
      // A declared output that wasn't written in this trace stands for its producer's work.
      producer = run.first_where(step => world.said.has(output(step, file)))
      writer = sighting.writer else producer
      expect writer == sighting.step or world.is_rebuilt(run, Sighting { ..sighting, writer })
    }
  }
}

test "findings cite their own lines, and no missing ordering has a chain" (seed: u64) {
  check_findings(random_world(seed))
}

type LoneAction = Action where it is not :rename_into(_)
type LoneActions = List<LoneAction> where it.size > 0
type Other = Int where 1 <= it < step_count

// With nothing declared, a step that only reads the file once gets a finding that names its writer.
// A read of contents that their writer goes on to change is left out, since no order can repeat it.
test "a read is put down to the step whose contents it got" (drawn: List<(Other, LoneAction)>) {
  turns = drawn.map(((step, action)) => Turn { step, action, file: 0 })
  for at in 0..=turns.size {
    latest = turns[..at].last_where(turn => turn.action is :write | :delete) else continue
    is_final =
      not turns[at..].any(turn => { turn.step == latest.step and turn.action is :write | :delete })

    if latest.action is not :write or not is_final { continue }
    world = World {
      said: [],
      turns: turns[..at] + [Turn { step: 0, action: :read, file: 0 }] + turns[at..],
      existing: List.filled(file_count, false),
    }

    stale = world.run_audit().findings.filter(one => one.step == 0 and one.kind is :missed_rebuild)
    expect stale.map(finding => finding.other_step) == [Size(latest.step)]
  }
}

// The writer may update an old file or make a new one, and may write it again after the read.
test "a step that read what an unordered step wrote is put after that step" (
  before: List<LoneAction>,
  after: List<LoneAction>,
  is_there: Bool,
) {
  actions = before + [:write] + after
  var turns = actions.map(action => Turn { step: 1, action, file: 0 })
  turns.insert(before.size + 1, Turn { step: 0, action: :read, file: 0 })
  world = World { said: [], turns, existing: List.filled(file_count, is_there) }
  audited = world.run_audit()
  if actions.last_where(action => action is :write | :delete) == :write {
    expect world.with_more(additions_in(audited)).always_runs_before(1, 0)
  } else {
    expect audited.findings.any(finding => finding.kind is :lost_read and finding.step == 0)
  }
}

test "the private temporary files are discounted, and no others" (seed: u64) {
  check_private_files(random_world(seed))
}

// Only a write that comes first hides whether a file was there already.
test "discounting a file never hides that a name went away" (
  actions: LoneActions,
  is_there: Bool,
  is_in_temp_folder: Bool,
) {
  turns = actions.map(action => Turn { step: 0, action, file: 0 })
  world = World { said: [], turns, existing: List.filled(file_count, is_there), is_in_temp_folder }
  check_private_files(world)

  last_change = actions.last_where(action => action is :write | :delete)
  if is_there and last_change == :delete and actions[0] is not :write {
    expect world.run_audit().private_file_count == 0
  }
}

test "additions make no cycle, and fix all that they say they fix" (seed: u64) {
  check_additions(random_world(seed))
}

test "with the additions, every allowed run sees the same, and changes rebuild" (seed: u64) {
  check_no_harm(random_world(seed))
}

// The additions aren't always the fewest possible, so this measures how often one could be dropped.
test "hardly any addition is spare" {
  var total = 0, spare = 0
  for seed in 0..500 {
    world = random_world(u64(seed))
    audited = world.run_audit()
    if audited.findings.any(finding => finding.needs_manual_fix()) { continue }

    // An `out` is added beside each `in` on purpose, since a clean build has to know the producer.
    added = additions_in(audited)
    for dropped in added.filter(said => said.keyword != "out") {
      total += 1
      fewer = world.with_more(added.filter(said => said != dropped))
      if not fewer.run_audit().has_problems() { spare += 1 }
    }
  }

  expect total > 500 and spare * 100 < total
}

test "links, working folders and private temporary files change nothing" (seed: u64) {
  world = random_world(seed)
  check_disguise(seed, world.declaration_lines(), world.trace_lines())
}

// Without this, the tests above could pass by having nothing to check.
test "the random builds have every kind of finding, and many can be fixed" {
  var kinds = Set<Text>(), fixable = 0
  for seed in 0..300 {
    found = random_world(u64(seed)).run_audit().findings
    kinds.extend(found.map(finding => "{finding.kind.label}"))
    if found.any(finding => finding.is_problem())
        and not found.any(finding => finding.needs_manual_fix()) {
      fixable += 1
    }
  }

  expect kinds.size == 11 and fixable > 100
}

test "the random builds have private temporary files, in temp folders and elsewhere" {
  is_in_temp_folder = each(false, true)
  worlds = List.filled_by(1000, seed => random_world(u64(seed)))
  expect worlds.any(world => world.is_in_temp_folder == is_in_temp_folder and world.is_private(0))
}
