// Audits small random builds that put a folder or a link in place at /w/p, and use what's below it.
// The answers are checked against a plain model of that path, which shares no code with the
// program.
import random
import ./audit { Audit }
import ./helpers { check_fixes, lines_of }
import ./report
import ./scaffold { Wait }

const step_count = 4
const few_turns = 12
const many_turns = 30  // enough for p to be cleared and replaced a few times
const files = ["p/x", "p/y", "p/s/x"]

// An `old_folder` and a link lead to files that the trace hasn't shown.
type Thing = link | old_folder | staged_folder

type Action = place(Thing) | clear | list | look_for(Text) | read(Text) | write(Text) | delete(Text)
data Turn { step: Int, action: Action }

// `placed_by` is the turn that put p there. It's none if p is missing, or a write began it.
data Disk { placed_by: Int? = none, is_link: Bool = false, files: Set<Text> = Set() }

fn Disk.allows(self, action: Action) -> Bool {
  match action {
    :place(:link) => @is_link or @placed_by is none and @files.is_empty()
    :place(_) => not @is_link and @files.is_empty()
    :clear => @placed_by is not none or not @files.is_empty()
    :list => @files.has("p/s/x")
    :read(file) | :delete(file) => @files.has(file)
    :look_for(_) | :write(_) => true
  }
}

fn Disk.apply(edit self, action: Action, index: Int) {
  match action {
    :place(thing) => {
      @placed_by = index
      @is_link = thing is :link
      @files = Set.of(["p/x", "p/s/x"].map(file => "{file}"))
    }
    :clear => self = Disk {}
    :write(file) => @files.add(file)
    :delete(file) => _ = @files.swap_remove(file)
    :list | :look_for(_) | :read(_) => {}
  }
}

data World { waits: List<Wait> = [], turns: List<Turn> = [], trace: List<Text> = [] }

fn World.allowed_runs(self) -> List<List<Int>> { scaffold.serial_runs(step_count, @waits) }

fn random_action(edit rng: random.Rng) -> Action {
  file: Text = files[rng.below(files.size)]
  match rng.below(13) {
    0..=3 => :place(Thing.all[rng.below(Thing.all.size)])
    4 => :clear
    5 => :list
    6 | 7 => :look_for(file)
    8 | 9 => :read(file)
    10 | 11 => :write(file)
    else => :delete(file)
  }
}

fn spell(action: Action, disk: Disk, source: Str, is_direct: Bool) -> List<Text> {
  match action {
    :place(:link) => if is_direct { ["write p"] } else { ["write {source}", "rename {source} p"] }
    :place(:old_folder) => ["rename {source} p"]
    :place(:staged_folder) => ["write {source}/x", "rename {source} p"]
    :clear => ["delete p"]
    :list => ["read p/s"]
    :look_for(file) => ["{if disk.files.has(file) { "found" } else { "missing" }} {file}"]
    :read(file) => ["read {file}"]
    :write(file) => ["write {file}"]
    :delete(file) => ["delete {file}"]
  }
}

fn random_world(seed: u64, turn_limit: Int = few_turns) -> World {
  var rng = random.new(seed), world = World {}, disk = Disk {}
  world.waits = scaffold.random_waits(edit rng, step_count, limit: 6)
  var takers = List.filled_by(rng.below(turn_limit), _ => rng.below(step_count))
  scaffold.maybe_serialize(edit rng, edit takers, world.allowed_runs(), step => step)
  for step in takers {
    action = random_action(edit rng)
    if not disk.allows(action) { continue }
    index = world.turns.size
    lines = spell(action, disk, "t{index}", rng.below(2) == 0)
    world.trace.append(lines.map(line => "{step} {line}"))
    world.turns.push(Turn { step, action })
    disk.apply(action, index)
  }

  // A trace with no event is refused.
  if world.turns.is_empty() { random_world(seed +% 1, turn_limit) } else { world }
}

fn World.run_audit(self, additions: Str = "") -> Audit {
  var lines = ["root /w"] + scaffold.step_lines(step_count)

  // A step that never runs declares the files, so that none is a private temporary one.
  lines.append(["step idle", "in {files.join(" ")}"])
  lines.append(scaffold.said_lines(scaffold.as_afters(@waits)))
  audit.run(lines + additions.lines().map(line => "{line}"), @trace)
}

type Outcome = fails_to_run | runs | goes_into(Int?) | finds(Bool)

// What each turn meets in one run. README.md's limit leaves out a lookup of a file that the trace
// never shows to be there. Which names a listing sees is left to the folder model.
fn World.replay(self, run: [Int]) -> Map<Int, Outcome> {
  var disk = Disk {}, outcomes = Map<Int, Outcome>()
  for step in run {
    for index, turn in @turns {
      if turn.step != step { continue }
      outcomes[index] = match turn.action {
        :list => :goes_into(disk.placed_by)
        _ if not disk.allows(turn.action) => :fails_to_run
        :place(_) | :clear => :runs
        :look_for(file) => if @shows(file) { :finds(disk.files.has(file)) } else { :runs }
        else => :goes_into(disk.placed_by)
      }

      disk.apply(turn.action, index)
    }
  }

  outcomes
}

// Whether a step reads, finds or deletes the file before it has written it, or staged it.
fn World.shows(self, file: Str) -> Bool {
  var writers = Set<Text>()
  for line in @trace {
    [step, verb, path] = line.words().list() else continue
    if file == "p/x" and path.starts_with("t") and path.ends_with("/x") { writers.add(step) }
    if path != file or verb == "missing" { continue }
    if verb == "write" { writers.add(step) } else if not writers.has(step) { return true }
  }

  false
}

test "with no problem left, each step meets the same folder or link in every run" (seed: u64) {
  original = random_world(seed, each(few_turns, many_turns))
  audited = original.run_audit()
  if original.run_audit(report.as_additions(audited)).has_problems() { return }

  waits = original.waits + scaffold.waits_in(scaffold.additions_in(audited))
  outcomes = scaffold.serial_runs(step_count, waits).map(run => original.replay(run))
  for outcome in outcomes { expect outcome == outcomes[0] }
}

test "additions for folders and links fix all that they say they fix" (seed: u64) {
  world = random_world(seed, each(few_turns, many_turns))
  audited = world.run_audit()
  check_fixes(audited, world.run_audit(report.as_additions(audited)))
}

// Declares the steps to run one by one, as traced. It's none if they overlap.
fn World.chained(self) -> World? {
  steps = @turns.chunks_by(turn => turn.step).map(turn => turn[0].step)
  if Set.of(steps).size < steps.size { return none }
  World { ..self, waits: scaffold.chain(steps) }
}

test "steps that are declared to run one by one, as traced, don't race for the path" (seed: u64) {
  world = random_world(seed).chained() else return
  for finding in world.run_audit().findings {
    expect finding.file != "/w/p" or finding.kind.group is not :ordering
  }
}

test "no read is lost in a build that's declared to run as it did" (seed: u64) {
  world = random_world(seed, many_turns).chained() else return
  expect not world.run_audit().findings.any(finding => finding.kind is :lost_read)
}

// The positions of the reads of a file that no step has written, or none since it was removed.
fn World.source_reads(self) -> List<Int> {
  var written = Set<Text>(), reads = List<Int>()
  for index, turn in @turns {
    match turn.action {
      :place(:staged_folder) => written.add("p/x")
      :write(file) => written.add(file)
      :delete(file) => _ = written.swap_remove(file)
      :clear => written.clear()
      :read(file) => if not written.has(file) { reads.push(index) }
      :place(_) | :list | :look_for(_) => {}
    }
  }

  reads
}

// No step declares an input. One that's only written later is taken for an old output.
test "an undeclared source is reported, whatever was at its path before" (seed: u64) {
  drawn = random_world(seed, many_turns)
  chained = drawn.chained() else return
  for world in [chained, World { ..drawn, waits: [] }] {
    stale = world.run_audit().findings.filter(finding => finding.kind is :missed_rebuild)
    for index in world.source_reads() {
      Turn { step, action: :read(file) } = world.turns[index] else panic("it's a read")
      is_written_later = world.turns[index..].any(later => {
        later.action == :write(file) or later.action is :place(:staged_folder)
      })

      expect stale.any(finding => {
        finding.step == step
          and finding.file == "/w/{file}"
          and (finding.other_step is none or is_written_later)
      })
    }
  }
}

// Without this, the tests above could pass by having nothing to check.
test "many of the random builds race for the path, and can be fixed" {
  var fixable = 0
  for seed in 0..300 {
    found = random_world(u64(seed)).run_audit().findings
    if found.any(finding => finding.message.contains(" uses p, "))
        and not found.any(finding => finding.needs_manual_fix()) {
      fixable += 1
    }
  }

  expect fixable > 40
}

// README.md's limits leave out a failed lookup, and a lookup of a folder.
table Touch   | text: Str     | is_visit: Bool {
  read        | "read p/x"    | true
  find        | "found p/x"   | true
  write       | "write p/x"   | true
  delete      | "delete p/x"  | true
  read_other  | "read p/y"    | true
  list        | "read p/s"    | true
  miss        | "missing p/z" | false
  find_folder | "found p/s"   | false
  read_link   | "read p"      | false
  write_link  | "write p"     | false
  delete_link | "delete p"    | false
}

// A file that a rename is known to bring is audited like any other, so no touch uses that one.
table Placing   | text: Str {
  link          | "0 write p"
  renamed_link  | "0 write t; 0 rename t p"
  old_folder    | "0 rename t p"
  staged_folder | "0 write t/w; 0 rename t p"
}

type Visit = Touch where it.is_visit

fn World.asks_for_order(self, first: Int, then: Int) -> Bool {
  @run_audit().findings.any(finding => {
    finding.kind.group is :ordering and finding.other_step == first and finding.step == then
  })
}

// The tests above would pass if every run went into the old folder. This one holds the audit to the
// trace, whatever else the step did. Step 2 only shows that p/s is a folder.
test "a step that went below the path once it was in place has to follow the placer" (
  before: List<Touch>,
  placing: Placing,
  reads_old_one: Bool,
  visit: Visit,
  after: List<Touch>,
) {
  // README.md's limits leave this out, since a later use of the path can stand for such a look.
  if visit is :find | :list and after.any(touch => touch is :write_link | :delete_link) { return }

  var world = World { waits: [(0, 2), (1, 2)], trace: ["2 read p/s/x"] }
  world.trace.extend(before.map(touch => "1 {touch.text}"))
  if reads_old_one { world.trace.push("0 read p") }
  world.trace.extend(lines_of(placing.text))
  world.trace.extend(([visit] + after).map(touch => "1 {touch.text}"))
  expect world.asks_for_order(0, 1)

  // If the step goes on to read the link itself, the declared order decides which one it gets.
  if after.has(:read_link) { return }
  world.waits.push((0, 1))
  expect world.asks_for_order(0, 1)
}
