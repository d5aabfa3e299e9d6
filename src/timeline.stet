// Puts the steps that change one file in order, and works out where a reader comes among them.
import ./acts { Party }
import ./declarations { StepId }
import ./usage { Look, Span, Uses }

// `makes_file` is false for a step that only updates, or puts back, a file that was already there.
// `is_late` is true for an old removal that's settled to follow the replacement of its folder.
pub data Changer {
  party: Party,
  span: Span,
  leaves_file: Bool,
  makes_file: Bool,
  is_late: Bool = false,
}

// `late_lines` has the lines of the late removals.
pub fn changers_of(
  uses: Uses,
  producer: StepId?,
  late_lines: Set<Int>,
  runs_before: fn(StepId, StepId) -> Bool,
) -> List<Changer> {
  var changers = List<Changer>()
  for step, use in uses {
    change = use.change else continue
    changers.push(Changer {
      party: change.span.party(step),
      span: change.span,
      leaves_file: change.leaves_file,
      makes_file: change.leaves_file and (producer == step or not use.keeps_old_file()),
      is_late: not change.leaves_file and late_lines.has(change.span.last_line),
    })
  }

  // If the declared producer didn't write the file this time, it's taken to have done so in an
  // earlier build. That can't explain what's there if it runs after a step that changed the file.
  if producer is some(step)
      and uses.get(step)?.change is none
      and not changers.any(changer => runs_before(changer.party.step, step)) {
    party = Party { step, lines: [] }
    span = Span { first_line: 0, last_line: 0 }
    changers.push(Changer { party, span, leaves_file: true, makes_file: true })
  }

  changers
}

// The first and last line of each of a file's changers, in the trace's order, with its position.
pub type Timeline { changers: [Changer], changes: List<(Int, Int)> }

pub fn Timeline.new(changers: [Changer]) -> Timeline {
  var changes = List<(Int, Int)>()
  for position, changer in changers {
    changes.extend([(changer.span.first_line, position), (changer.span.last_line, position)])
  }

  changes.sort()
  Timeline { changers, changes }
}

// The changer that had last been at the file when the look came.
pub fn Timeline.met_by(self, look: Look) -> read Changer? {
  (_, position) = try @changes[..@changes.partition_point(((line, _)) => line < look.line)].last()
  @changers[position]
}

// Keeps the order of the trace, except where that goes against the settled order.
pub fn Timeline.in_running_order(
  self,
  uses: Uses,
  runs_before: fn(StepId, StepId) -> Bool,
) -> List<Changer> {
  var changers = List<Changer>()
  for changer in take @in_traced_order(uses) {
    later = changers.find_where(other => runs_before(changer.party.step, other.party.step))
    changers.insert(later else changers.size, changer)
  }

  changers
}

// Where changers overlap, the one that began first goes first. But one whose finished work was seen
// takes its place from its last line, so that it's still the last before that look. A late removal
// is like one at the end of the trace.
fn Timeline.in_traced_order(self, uses: Uses) -> List<Changer> {
  if @changers.size < 2 { return copy @changers }

  var seen = Set<StepId>()
  for _, use in uses {
    look = use.look else continue
    met = @met_by(look) else continue
    if met.span.last_line < look.line { seen.add(met.party.step) }
  }

  @changers.sorted_by(changer => {
    Changer { party, span, is_late, .. } = changer
    (is_late, if seen.has(party.step) { span.last_line } else { span.first_line })
  })
}

// How many of the changers go before the reader. `met` is the one that it met in the trace.
pub fn count_before(
  reader: StepId,
  look: Look,
  met: StepId?,
  changers: [Changer],
  runs_before: fn(StepId, StepId) -> Bool,
) -> Size {
  if changers.find_where(changer => changer.party.step == reader) is some(own) { return own }

  var count: Size = 0
  for index, changer in changers {
    if runs_before(reader, changer.party.step) { break }
    if changer.span.last_line < look.line and not changer.is_late
        or changer.party.step == met
        or runs_before(changer.party.step, reader) {
      count = index + 1
    }
  }

  count
}

// The position of the changer whose contents the reader relies on. If the file isn't in place by
// the reader's turn, that's whoever makes it next: the reader just ran too soon. But a step that
// moves an old folder aside isn't waiting for the new one.
pub fn find_writer(look: Look, changers: [Changer], count_before: Size) -> Size? {
  if count_before > 0 and changers[count_before - 1].leaves_file { return count_before - 1 }
  count_before + (try changers[count_before..].find_where(changer => {
    changer.makes_file and not (look.is_moved_aside and look.line < changer.span.first_line)
  }))
}
