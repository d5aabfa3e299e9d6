// The needs of one file: each reader follows the step whose contents it relies on, and goes before
// the next change, and the steps that change the file take turns.
import ./declarations { Edge, StepId }
import ./needs { Input, LostRead, Needs, Ordering, Reason }
import ./timeline { Changer, Timeline }
import ./usage { Look, Uses }

// `late_lines` has the lines of the removals that are late, as late_removals.stet describes.
pub fn add(
  edit found: Needs,
  file: Str,
  uses: Uses,
  producer: StepId?,
  late_lines: Set<Int>,
  runs_before: fn(StepId, StepId) -> Bool,
) {
  unsorted = timeline.changers_of(uses, producer, late_lines, runs_before)
  traced = Timeline.new(unsorted)
  changers = traced.in_running_order(uses, runs_before)
  first_ordering = found.orderings.size
  for reader, use in uses {
    look = use.look else continue
    met = traced.met_by(look)

    // The reader saw a short-lived copy of the file.
    if met is some(remover) and not remover.leaves_file and look.kind is not :missing {
      found.lost.push(lost_to(remover, file, reader, look))
    } else {
      count_before = timeline.count_before(reader, look, met?.party.step, changers, runs_before)
      add_reader(edit found, file, reader, look, changers, count_before)
    }
  }

  if changers.size > 1 {
    add_changers(edit found, file, uses, changers, first_ordering)
  }
}

fn add_reader(
  edit found: Needs,
  file: Str,
  reader: StepId,
  look: Look,
  changers: [Changer],
  count_before: Size,
) {
  party = look.party(reader)
  var next = count_before
  if timeline.find_writer(look, changers, count_before) is some(position) {
    writer = changers[position]
    if writer.party.step == reader {
      // It read its own output from an earlier build, which is fine unless that's removed first.
      if count_before > 0 {
        found.lost.push(lost_to(changers[count_before - 1], file, reader, look))
      }

      return
    }

    reason: Reason = if writer.span.first_line < look.line { :handoff } else { :early_handoff }
    found.orderings.push(Ordering { reason, file, first: writer.party, then: party })
    found.inputs.push(Input { file, reader, look, writer: writer.party })
    next = position + 1
  } else if count_before == 0 {
    found.inputs.push(Input { file, reader, look, writer: none })
  } else if look.kind is :missing {
    remover = changers[count_before - 1].party
    found.orderings.push(Ordering { reason: :removal, file, first: remover, then: party })
  } else {
    return found.lost.push(lost_to(changers[count_before - 1], file, reader, look))
  }

  // If the reader changes the file too, `add_changers` orders it.
  if changers.get(next) is some(changer) and not changers.any(other => other.party.step == reader) {
    found.orderings.push(Ordering { reason: :overwrite, file, first: party, then: changer.party })
  }
}

fn lost_to(remover: Changer, file: Str, reader: StepId, look: Look) -> LostRead {
  LostRead { file, reader: look.party(reader), remover: remover.party }
}

// Ordering each changer after the one before it orders them all. The file's other orderings begin
// at `first_ordering`, and a pair that one of those covers isn't listed twice.
fn add_changers(
  edit found: Needs,
  file: Str,
  uses: Uses,
  changers: [Changer],
  first_ordering: Size,
) {
  covered = Set.of(found.orderings[first_ordering..].map(ordering => ordering.edge()))
  is_scratch = uses.all((_, use) => use.look is none)
    and changers.all(changer => changer.leaves_file == changers[0].leaves_file)
  reason: Reason = if is_scratch { :shared_scratch } else { :shared_write }
  for i in 1..changers.size {
    first = changers[i - 1].party
    then = changers[i].party
    edge = Edge { first: first.step, then: then.step }
    if covered.has(edge) or covered.has(edge.reversed()) { continue }
    found.orderings.push(Ordering { reason, file, first, then })
  }
}
