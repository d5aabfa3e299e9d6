// A removal that the trace has before a folder or link is replaced may be settled to run after
// that. It's then late, and takes the new files too. This works out which reads it could spoil.
//
// It has the last word on a late removal and a step that saw the file, since only it knows whether
// the read is lost or the file is put back. strays.stet orders the removal with every other step.
import ./acts { Act }
import ./declarations { Edge, StepId }
import ./histories { History, Life }
import ./needs { LostRead, Needs, Ordering, Reason }
import ./paths
import ./removals { OrderedRemovals }
import ./sightings { Sighting }
import ./trace { Trace }

pub data Threat { sighting: Sighting, removal: Act }

// The order that keeps the read safe.
pub fn Threat.edge(self) -> Edge { Edge { first: @sighting.look.step, then: @removal.step } }

pub fn find_threats(
  file: Str,
  life: Life,
  trace: Trace,
  ordered: OrderedRemovals,
  runs_before: fn(StepId, StepId) -> Bool,
) -> List<Threat> {
  // The step that replaces the folder is done before any late removal.
  exposed = sightings.find(file, life, trace)
    .filter(sighting => sighting.look.step != sighting.arrival.step)
  var threats = List<Threat>()
  for arrival, group in exposed.group_by(sighting => sighting.arrival) {
    by_reader = group.group_by(sighting => sighting.look.step)
    for removal in ordered.find_unsettled(
      file,
      arrival.line,
      step => step == arrival.step or runs_before(step, arrival.step),
    ) {
      // A step's own removal spoils its read in any run that has the replacement before that.
      for sighting in by_reader.get(removal.step) else [] {
        threats.push(Threat { sighting, removal })
      }

      if not runs_before(arrival.step, removal.step) { continue }

      // A file that's written later is ordered with other steps' removals, as in any folder.
      for sighting in group {
        if sighting.came_along and sighting.look.step != removal.step {
          threats.push(Threat { sighting, removal })
        }
      }
    }
  }

  threats
}

// Adds what the threats call for to one file's needs, and returns those that stand. A reader that
// has to follow the removal loses the file, and any other goes first.
pub fn add_needs(
  edit found: Needs,
  file: Str,
  threats: [Threat],
  trace: Trace,
  runs_before: fn(StepId, StepId) -> Bool,
) -> List<Threat> {
  if threats.is_empty() { return [] }
  handoffs = found.orderings.filter(ordering => ordering.reason.is_handoff())
  standing = unless_put_back(file, threats, handoffs, trace, runs_before)
  var losers = Set.of(found.lost.map(lost => lost.reader.step)), lost_lines = Set<Int>()
  var covered = Set.of(found.orderings.map(ordering => ordering.edge()))
  for threat in standing {
    Threat { sighting, removal } = threat
    (reader, remover) = (sighting.look.party(), removal.party())
    if remover.step == reader.step or runs_before(remover.step, reader.step) {
      lost_lines.add(sighting.look.line)
      if remover.step != reader.step {
        found.safeguards.push(Edge { first: remover.step, then: sighting.arrival.step })
      }

      if losers.add(reader.step) { found.lost.push(LostRead { file, reader, remover }) }
    } else if covered.add(threat.edge()) {
      reason: Reason = if sighting.changes is none { :overwrite } else { :shared_write }
      first = sighting.changes?.party(reader.step) else reader
      found.orderings.push(Ordering { reason, file, first, then: remover })
    }
  }

  // No declaration helps a read that's lost.
  found.inputs.retain(input => not lost_lines.has(input.look.line))
  found.orderings.retain(ordering => {
    not (ordering.reason.is_handoff() and lost_lines.has(ordering.then.lines[0]))
  })

  standing
}

// Leaves out each threat whose file is put back between the removal and the read, and stays. A
// writer counts if the reader needs it first anyway, as `handoffs` says.
fn unless_put_back(
  file: Str,
  threats: [Threat],
  handoffs: [Ordering],
  trace: Trace,
  runs_before: fn(StepId, StepId) -> Bool,
) -> List<Threat> {
  (puts, removals) = (sightings.find_puts(file, trace), trace.moves.removals.at_or_above(file))
  folders = paths.with_folders_above(paths.parent(file))
  by_reader = handoffs.group_by(handoff => handoff.then.step)
  threats.filter(threat => {
    (removal, look) = (threat.removal, threat.sighting.look)
    if look.precedes(removal, runs_before) { return true }

    // A step that replaces the folder itself is taken to bring what it goes on to read.
    if look.step == removal.step
        and trace.moves.arrivals.has_between(folders, look.step, removal.line, look.line) {
      return false
    }

    var earlier = puts.filter(put => put.precedes(look, runs_before))
    if trace.moves.find_return(file, removal) is some(back) and back.precedes(look, runs_before) {
      earlier.push(back)
    }

    for Ordering { first, .. } in by_reader.get(look.step) else [] {
      earlier.push(Act { step: first.step, line: first.lines.last() else continue })
    }

    not earlier.any(put => {
      removal.precedes(put, runs_before) and not removals.any(again => {
        put.precedes(again, runs_before)
          and again.precedes(look, runs_before)
          and trace.moves.find_return(file, again) is none
      })
    })
  })
}

// Leaves out each ordering that would put a reader after a late removal, just because the trace
// has its two lines on either side of the replacement.
pub fn unless_spoiling(
  take orderings: List<Ordering>,
  threats: [Threat],
  runs_before: fn(StepId, StepId) -> Bool,
) -> List<Ordering> {
  by_reader = threats.group_by(threat => threat.sighting.look.step)
  orderings.retain(ordering => {
    Ordering { first, then, .. } = ordering
    own = by_reader.get(then.step) else return true
    not own.any(threat => {
      (threat.removal.step == first.step or runs_before(threat.removal.step, first.step))
        and first.lines.all(line => line < threat.sighting.arrival.line)
        and then.lines.all(line => threat.sighting.arrival.line < line)
    })
  })

  orderings
}

// The loose removals that have to count as deletions of the file of this life. A late one that's
// undone needn't, if chains already order it with all the file's users.
//
// On a replaced path, the lives do that sorting: a removal from before the file came is outside its
// life, and one within it did take that very file, even if only for a while. So those all count.
pub fn find_deletions(
  file: Str,
  history: History,
  life: Life,
  threats: [Threat],
  trace: Trace,
  ordered: OrderedRemovals,
) -> List<Act> {
  loose = ordered.find_loose(file, life.uses)
  if history.is_replaced() { return loose.filter(removal => life.has_line(removal.line)) }

  late = Set.of(threats.map(threat => threat.removal))
  loose.filter(removal => {
    not late.has(removal)
      or trace.moves.find_return(file, removal) is none
      or life.uses.any((step, _) => ordered.chains.leaves_unordered(step, removal.step))
  })
}
