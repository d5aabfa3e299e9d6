// What the models have in common: writing a build's lines, drawing its order and reading its
// additions back. Like them, this shares no logic with the program. Steps are named by number.
import random
import ./audit { Audit }
import ./report

// One declaration of a step, such as `in f`.
pub data Said { step: Int, keyword: Text, value: Text }

// One line of a trace. Only a rename has a `to`.
pub data Event { step: Int, verb: Text, path: Text, to: Text = "" }

// A step, and one that it has to run after.
pub type Wait = (Int, Int)

pub fn is_within(path: Str, folder: Str) -> Bool {
  folder == "/" or "{path}/".starts_with("{folder}/")
}

pub fn pick(edit rng: random.Rng, choices: [Text]) -> Text { choices[rng.below(choices.size)] }

pub fn step_lines(step_count: Size) -> List<Text> {
  List.filled_by(step_count, step => "step {step}")
}

pub fn said_lines(said: [Said]) -> List<Text> {
  said.flat_map(one => ["extend {one.step}", "{one.keyword} {one.value}"])
}

pub fn event_lines(events: [Event]) -> List<Text> {
  events.map(event => "{event.step} {event.verb} {event.path} {event.to}")
}

pub fn as_afters(waits: [Wait]) -> List<Said> {
  waits.map(((step, earlier)) => Said { step, keyword: "after", value: "{earlier}" })
}

// The waits that these declarations give, by `after` or through a file. Trees don't count.
pub fn waits_in(said: [Said]) -> List<Wait> {
  var waits = List<Wait>()
  for Said { step, keyword, value } in said {
    if keyword == "after" {
      waits.push((step, value.to_int() else panic("steps are numbered")))
    }

    if keyword != "in" { continue }
    for other in said {
      if other.keyword == "out" and other.value == value and other.step != step {
        waits.push((step, other.step))
      }
    }
  }

  waits
}

// Every serial run in which each step follows those that it waits for. A cycle leaves none.
pub fn serial_runs(step_count: Size, waits: [Wait]) -> List<List<Int>> {
  var runs: List<List<Int>> = [[]]
  steps = List.filled_by(step_count, step => step)
  for _ in steps {
    runs = runs.flat_map(run => {
      steps
        .filter(step => not run.has(step) and waits.all(wait => wait.0 != step or run.has(wait.1)))
        .map(step => run + [step])
    })
  }

  runs
}

// The waits that make the steps run one by one, in this order.
pub fn chain(run: [Int]) -> List<Wait> { List.filled_by(run.size - 1, i => (run[i + 1], run[i])) }

// Draws fewer than `limit` waits, and leaves out each that would make a cycle.
pub fn random_waits(edit rng: random.Rng, step_count: Size, limit: Int) -> List<Wait> {
  var waits = List<Wait>()
  for _ in 0..rng.below(limit) {
    waits.push((rng.below(step_count), rng.below(step_count)))
    if serial_runs(step_count, waits).is_empty() { _ = waits.pop() }
  }

  waits
}

// Half the time, sorts the turns into one of the runs. Otherwise steps overlap, and may even defy
// the declarations.
pub fn maybe_serialize<T>(
  edit rng: random.Rng,
  edit turns: List<T>,
  runs: [List<Int>],
  step_of: fn(T) -> Int,
) {
  if rng.below(2) != 0 { return }
  run = runs[rng.below(runs.size)]
  turns.sort_by(turn => run.find(step_of(turn)) else panic("a run has every step"))
}

pub data Proposed { said: Said, comment: Text }

// Reads the additions back from the text that a user would append.
pub fn proposed_in(audited: Audit) -> List<Proposed> {
  var proposed = List<Proposed>(), step = -1
  for line in report.as_additions(audited).lines() {
    [keyword, value, ..] = line.words().list() else continue
    if keyword == "extend" {
      step = value.to_int() else panic("only the numbered steps need anything")
    } else {
      comment = line.cut('#').1 else panic("an addition cites the trace")
      proposed.push(Proposed { said: Said { step, keyword, value }, comment })
    }
  }

  proposed
}

pub fn additions_in(audited: Audit) -> List<Said> { proposed_in(audited).map(line => line.said) }
