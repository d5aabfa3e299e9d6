// Audits small random builds that clear away the old folder /w/v, replace it and read what's in it.
// The answers are checked against a plain model of that path, which shares no code with the
// program.
import random
import ./audit { Audit }
import ./helpers { check_fixes, lines_of }
import ./scaffold { Said, Wait, additions_in }

const step_count = 5
const files: List<Text> = ["v/x", "v/s/y"]

// The trace shows a file in a `staged_folder` before it's in place, and a private one in a
// `locked_folder`.
type Thing = link | old_folder | staged_folder | locked_folder

// `check_and_rename` looks a file up first, so that the rename is known to take it along.
type Clearing = delete | list_and_delete | rename | check_and_rename | empty

type Job = clear(Clearing) | place(Thing) | away_and_back | read(Text)
data Turn { step: Int, job: Job }

// Each folder and link comes with all the files.
type Disk = missing | empty | full

// It's none if the job would fail.
fn Disk.after(self, job: Job) -> Disk? {
  match (job, self) {
    (:clear(:empty), :full) => :empty
    (:clear(:delete | :rename), :empty) | (:clear(_), :full) => :missing
    (:place(:link), :missing)
      | (:place(:old_folder | :staged_folder | :locked_folder), :missing | :empty) => :full
    (:away_and_back, :empty | :full) | (:read(_), :full) => self
    else => none
  }
}

// `own` is a name that no other turn uses.
fn Job.spell(self, own: Str) -> List<Text> {
  match self {
    :clear(:delete) => ["delete v"]
    :clear(:list_and_delete) => {
      ["read v", "delete v/x", "read v/s", "delete v/s/y", "delete v/s", "delete v"]
    }
    :clear(:rename) => ["rename v {own}"]
    :clear(:check_and_rename) => ["found v/x", "rename v {own}"]
    :clear(:empty) => ["delete v/x", "delete v/s"]
    :place(:link) => ["write v"]
    :place(:old_folder) => ["rename {own} v"]
    :place(:staged_folder) => ["write {own}/x", "rename {own} v"]
    :place(:locked_folder) => ["write {own}/{own}", "rename {own} v", "delete v/{own}"]
    :away_and_back => ["rename v {own}", "rename {own} v"]
    :read(file) => ["read {file}"]
  }
}

data World { turns: List<Turn> = [], waits: List<Wait> = [] }

fn random_job(edit rng: random.Rng) -> Job {
  match rng.below(8) {
    0..=2 => :clear(Clearing.all[rng.below(Clearing.all.size)])
    3..=5 => :place(Thing.all[rng.below(Thing.all.size)])
    6 => :away_and_back
    else => :read(files[rng.below(files.size)])
  }
}

// The steps take their turns one by one. The last reads a file, once the folder has been replaced.
fn random_world(seed: u64) -> World {
  var rng = random.new(seed), world = World {}, disk = Disk.full
  for step in 0..step_count - 1 {
    for _ in 0..=rng.below(4) {
      job = random_job(edit rng)
      disk = disk.after(job) else continue
      world.turns.push(Turn { step, job })
    }
  }

  world.turns.push(Turn { step: step_count - 1, job: :read(files[rng.below(files.size)]) })
  is_replaced = disk is :full and world.turns.any(turn => turn.job is :place(_))
  if is_replaced { world } else { random_world(seed +% 1) }
}

// A step that reads an old file, which another goes on to make, is rightly told to wait for that.
fn World.without_early_reads(self) -> World {
  last = @turns.find_last_where(turn => turn.job is :place(_)) else panic("v is replaced")
  turns = @turns[..last].filter(turn => turn.job is not :read(_)) + @turns[last..]
  World { ..self, turns }
}

fn World.chained(self) -> World {
  World { ..self, waits: scaffold.chain(List.filled_by(step_count, step => step)) }
}

fn World.trace(self) -> List<Text> {
  var lines = List<Text>()
  for index, turn in @turns {
    lines.append(turn.job.spell("t{index}").map(line => "{turn.step} {line}"))
  }

  lines
}

fn World.declarations(self, more: [Said] = []) -> List<Text> {
  ["root /w"]
    + scaffold.step_lines(step_count)
    + scaffold.said_lines(scaffold.as_afters(@waits) + more)
}

fn World.run_audit(self, more: [Said] = []) -> Audit { audit.run(@declarations(more), @trace()) }

fn World.allowed_runs(self, more: [Said] = []) -> List<List<Int>> {
  scaffold.serial_runs(step_count, @waits + scaffold.waits_in(more))
}

fn World.works_in(self, run: [Int]) -> Bool {
  var disk = Disk.full
  for step in run {
    for turn in @turns.filter(turn => turn.step == step) {
      disk = disk.after(turn.job) else return false
    }
  }

  true
}

test "a build that's declared to run as it did only lacks some inputs" (seed: u64) {
  world = random_world(seed).without_early_reads().chained()
  audited = world.run_audit()
  for finding in audited.findings.filter(finding => finding.is_problem()) {
    expect finding.kind is :missed_rebuild and not finding.needs_manual_fix()

    // A folder is only an input if another step has put it there.
    if finding.file is "/w/v" | "/w/v/s" { expect finding.other_step is not none }
  }

  expect not world.run_audit(additions_in(audited)).has_problems()
}

test "the additions make a build work in every run, if it had no order declared" (seed: u64) {
  drawn = random_world(seed).without_early_reads()
  audited = drawn.run_audit()
  additions = additions_in(audited)
  for run in drawn.allowed_runs(additions) { expect drawn.works_in(run) }
  expect not audited.findings.any(finding => finding.needs_manual_fix())
  expect not drawn.run_audit(additions).has_problems()
}

fn World.with_random_waits(self, seed: u64) -> World {
  var rng = random.new(~seed)
  World { ..self, waits: scaffold.random_waits(edit rng, step_count, limit: 10) }
}

// A lookup stands in for the listing, since ties are settled by which path the trace names first.
test "listing the old folder to remove it changes nothing, whatever is declared" (seed: u64) {
  world = random_world(seed).with_random_waits(seed)
  first = world.turns.first_where(turn => turn.job is not :read(_)) else panic("v is replaced")
  if first.job != :clear(:list_and_delete) { return }

  var unlisted = world.trace()
  for folder in ["v", "v/s"] {
    at = unlisted.find("{first.step} read {folder}") else panic("the job lists it")
    unlisted[at] = "{first.step} found {folder}"
  }

  (listed, plain) = (world.run_audit(), audit.run(world.declarations(), unlisted))
  expect listed.findings == plain.findings and listed.additions == plain.additions
}

// In some of these the steps overlap, and in some a chain runs them all in a drawn order.
fn contrary_world(seed: u64) -> World {
  var rng = random.new(seed +% 1), world = random_world(seed)
  if rng.below(4) == 0 {
    for edit turn in world.turns { turn.step = rng.below(step_count) }
  }

  if rng.below(2) == 0 { return world.with_random_waits(seed) }
  var run = List.filled_by(step_count, step => step)
  rng.shuffle(edit run)
  World { ..world, waits: scaffold.chain(run) }
}

// The positions of the turns that bring or take files, in the order of a run, up to this turn.
fn World.changes_before(self, position: Int, run: [Int]) -> List<Int> {
  positions = List.filled_by(@turns.size, at => at)
  in_run = run.flat_map(step => positions.filter(at => @turns[at].step == step))
  end = in_run.find(position) else panic("each turn is in the run")
  in_run[..end].filter(at => @turns[at].job is :clear(_) | :place(_))
}

// The position of the turn that brought what this turn read in the trace.
fn World.replacement_for(self, position: Int) -> Size? {
  if @turns[position].job is not :read(_) { return none }
  @turns[..position].find_last_where(turn => turn.job is :place(_))
}

// Whether an old removal runs between a replacement and its reader, with nothing put there since.
fn World.loses_read(self, run: [Int]) -> Bool {
  List.filled_by(@turns.size, at => at).any(read => {
    placed = @replacement_for(read) else return false
    changes = @changes_before(read, run)
    since = changes[changes.find(placed) else return false..]
    since.any(at => at < placed and @turns[at].job is :clear(_))
      and @turns[since[since.size - 1]].job is :clear(_)
  })
}

test "no build passes with an old removal between a replacement and its reader" (seed: u64) {
  var world = contrary_world(seed), added = List<Said>()
  for _ in 0..3 {
    audited = world.run_audit(added)
    if not audited.has_problems() {
      for run in world.allowed_runs(added) { expect not world.loses_read(run) }
      return
    }

    added.append(additions_in(audited))
  }
}

test "additions for old removals fix all that they say they fix" (seed: u64) {
  world = contrary_world(seed)
  audited = world.run_audit()
  check_fixes(audited, world.run_audit(additions_in(audited)))
}

// Without this, the tests above could pass by having nothing to check.
test "many of the random builds lose a read, and many pass with their additions" {
  worlds = List.filled_by(300, seed => contrary_world(u64(seed)))
  expect worlds.count(world => world.allowed_runs().any(run => world.loses_read(run))) > 50
  expect worlds.count(world => {
    not world.run_audit(additions_in(world.run_audit())).has_problems()
  }) > 30
}

table Removing | text: Str {
  file         | "1 delete v/s/y"
  subfolder    | "1 delete v/s"
  folder       | "1 delete v"
  tree         | "1 delete v/s/y; 1 delete v/s; 1 delete v"
}

table Placing   | text: Str {
  link          | "0 write v"
  old_folder    | "0 rename t v"
  staged_folder | "0 write t/s/y; 0 rename t v"
}

table Reading | text: Str {
  read        | "read v/s/y"
  find        | "found v/s/y"
  update      | "read v/s/y; 2 write v/s/y"
}

// The findings about the file that name its readers, which are steps 2 and 3.
fn readers_findings(world: World, trace: Str) -> Set<Text> {
  found = audit.run(world.declarations(), lines_of(trace)).findings.filter(finding => {
    finding.file == "/w/v/s/y" and (finding.step >= 2 or (finding.other_step else 0) >= 2)
  })

  Set.of(found.map(finding => finding.message))
}

test "an old removal that's declared to follow the replacement is like any later one" {
  (removing, placing) = (each(Removing.all).text, each(Placing.all).text)
  reads = "2 {each(Reading.all).text}; 3 read v/s/y"
  var world = World { waits: [(1, 0), (2, 0), (3, 0)] }
  for reader in [2, 3] {
    if each(none, (reader, 1), (1, reader)) is some(wait) { world.waits.push(wait) }
  }

  expect readers_findings(world, "{removing}; {placing}; {reads}")
    == readers_findings(world, "{placing}; {reads}; {removing}")
}
