// Works out what the traced uses require of a build: which steps have to run before which, and
// which files have to trigger which steps. Whether the declarations provide that is decided
// elsewhere.
import ./acts { Party }
import ./declarations { Declarations, Edge, StepId }
import ./late_removals { Threat }
import ./histories { History }
import ./order { Order }
import ./removals { OrderedRemovals, RacingLookup }
import ./sightings
import ./strays
import ./timeline { Changer, Timeline }
import ./trace { Trace }
import ./usage { Look, Uses }
import ./visits

// If the orderings can't all be met, those with an earlier reason are met first.
pub type Reason =
  | handoff  // `then` uses what `first` wrote
  | early_handoff  // the same, but in the trace `then` came too soon, and got a leftover or nothing
  | overwrite  // `then` replaces or removes what `first` uses
  | removal  // `then` finds nothing because `first` removed it
  | shared_write  // both change the file
  | new_name  // `then` lists the folder, in which `first` makes a name
  | late_new_name  // the same, but in the trace the listing came first
  | removed_name  // `then` lists the folder, from which `first` removes a name
  | late_removed_name  // `first` lists the folder, from which `then` removes a name
  | shared_scratch  // both change the file, but nobody depends on which goes first

pub fn Reason.is_handoff(self) -> Bool { self is :handoff | :early_handoff }

pub fn Reason.is_listing(self) -> Bool {
  self is :new_name | :late_new_name | :removed_name | :late_removed_name
}

// For a listing, `file` is the folder, and `name` is what comes or goes. That's none if it all
// goes.
pub data Ordering { reason: Reason, file: Text, name: Text? = none, first: Party, then: Party }

// A change to the file has to rebuild the reader. It has no writer if the build doesn't make it.
pub data Input { file: Text, reader: StepId, look: Look, writer: Party? }

// The reader saw a file that the other step doesn't leave in place, so no ordering can help.
pub data LostRead { file: Text, reader: Party, remover: Party }

// `safeguards` has the orders which, as in the trace, would keep a late removal from losing a read.
pub data Needs {
  orderings: List<Ordering> = [],
  inputs: List<Input> = [],
  lost: List<LostRead> = [],
  safeguards: List<Edge> = [],
}

pub fn Ordering.edge(self) -> Edge { Edge { first: @first.step, then: @then.step } }

pub fn LostRead.edge(self) -> Edge { Edge { first: @remover.step, then: @reader.step } }

pub fn Ordering.lines(self) -> List<Int> { (@first.lines + @then.lines).sorted() }

// A lookup for a file that isn't there, and that no step makes.
pub fn Input.is_failed_lookup(self) -> Bool { @look.kind is :missing and @writer is none }

// A file that's moved aside to make way for its producer is left from an earlier build. An `in` of
// it would put the producer first.
fn Input.is_old_output(
  self,
  declarations: Declarations,
  runs_before: fn(StepId, StepId) -> Bool,
) -> Bool {
  @look.is_moved_aside
    and @writer is none
    and declarations.producer(@file) is some(producer)
    and not runs_before(producer, @reader)
}

pub fn Input.lines(self) -> List<Int> {
  writer = @writer else return [@look.line]
  (writer.lines + [@look.line]).sorted()
}

// `runs_before` is the order that's already settled, which must be transitive. Where it leaves two
// steps unordered, the trace decides. `chains` is the part of that order that's declared.
pub fn find(
  trace: Trace,
  declarations: Declarations,
  chains: Order,
  runs_before: fn(StepId, StepId) -> Bool,
) -> Needs {
  ordered = OrderedRemovals.new(trace.moves.removals, chains)
  var needs = Needs {}, stray_orderings = List<Ordering>(), standing = List<Threat>()
  for file, history in trace.histories {
    producer = producer_of(file, trace, declarations)
    var found = Needs {}
    threats = found.add_lives(file, history, producer, trace, ordered, runs_before)
    if history.is_replaced() {
      threatened = Set.of(threats.map(threat => threat.edge()))
      for ordering in strays.find_orderings(file, history.lives, ordered, chains, runs_before) {
        if not threatened.has(ordering.edge()) { stray_orderings.push(ordering) }
      }
    }

    if not threats.is_empty() {
      standing.append(late_removals.add_needs(edit found, file, threats, trace, runs_before))
    }

    racing = ordered.racing_lookups(file, history.uses())
    if not racing.is_empty() { found.add_racing_lookups(file, racing) }
    needs.append(found)
  }

  needs.inputs.retain(input => not input.is_old_output(declarations, runs_before))
  visit_orderings = visits.find_orderings(trace, chains)
  needs.add_unless_covered(late_removals.unless_spoiling(visit_orderings, standing, runs_before))
  needs.add_unless_paired(late_removals.unless_spoiling(stray_orderings, standing, runs_before))
  needs
}

fn Needs.append(edit self, take more: Needs) {
  @inputs.append(more.inputs)
  @orderings.append(more.orderings)
  @lost.append(more.lost)
  @safeguards.append(more.safeguards)
}

fn Needs.add_file(
  edit self,
  file: Str,
  uses: Uses,
  producer: StepId?,
  threats: [Threat],
  runs_before: fn(StepId, StepId) -> Bool,
) {
  late_lines = Set.of(threats.map(threat => threat.removal.line))
  unsorted = timeline.changers_of(uses, producer, late_lines, runs_before)
  traced = Timeline.new(unsorted)
  changers = traced.in_running_order(uses, runs_before)
  first_ordering = @orderings.size
  for reader, use in uses {
    look = use.look else continue
    met = traced.met_by(look)

    // The reader saw a short-lived copy of the file.
    if met is some(remover) and not remover.leaves_file and look.kind is not :missing {
      @add_lost(file, reader, look, remover)
    } else {
      @add_reader(
        file,
        reader,
        look,
        changers,
        timeline.count_before(reader, look, met?.party.step, changers, runs_before),
      )
    }
  }

  if changers.size > 1 { @add_changers(file, uses, changers, first_ordering) }
}

// Each life is audited as a file of its own. It's `visits` that orders one with the next, through
// the step that puts the folder or link in place. These needs are just the file's. Returns the
// threats to its readers.
fn Needs.add_lives(
  edit self,
  file: Str,
  history: History,
  producer: StepId?,
  trace: Trace,
  ordered: OrderedRemovals,
  runs_before: fn(StepId, StepId) -> Bool,
) -> List<Threat> {
  lives = history.lives
  is_written =
    producer is some(step) and lives.any(life => life.uses.get(step)?.has_written() == true)
  var all_threats = List<Threat>()
  for life in lives {
    // The producer isn't taken to have made this file if it's known to write or bring another.
    own_producer = if producer is some(step)
        and life.uses.get(step)?.change is none
        and (is_written or life.next_arrival?.step == step) {
      none
    } else {
      producer
    }

    threats =
      late_removals.find_threats(file, sightings.find(file, life, trace), ordered, runs_before)
    var loose = ordered.find_loose(file, life.uses).filter(removal => life.has_line(removal.line))
    if not history.is_replaced() {
      loose = late_removals.unless_undone(loose, file, life.uses, threats, trace, ordered)
    }

    implied = removals.imply_deletions(life.uses, loose)
    @add_file(file, implied else life.uses, own_producer, threats, runs_before)
    all_threats.append(threats)
  }

  // One declaration covers a step's reads of all the sources.
  if lives.size > 1 {
    var kept = Set<(StepId, StepId?, Bool)>()
    @inputs.retain(input => kept.add((input.reader, input.writer?.step, input.is_failed_lookup())))
  }

  all_threats
}

// Compilers probe folders for many files that aren't there, so an `out-tree` doesn't promise those.
fn producer_of(file: Str, trace: Trace, declarations: Declarations) -> StepId? {
  if trace.only_missing.has(file) {
    declarations.producers.get(file)
  } else {
    declarations.producer(file)
  }
}

fn Needs.add_reader(
  edit self,
  file: Str,
  reader: StepId,
  look: Look,
  changers: [Changer],
  count_before: Size,
) {
  party = look.party(reader)
  var next = count_before
  if timeline.find_writer(look, changers, count_before) is some(position) {
    writer = changers[position]
    if writer.party.step == reader {
      // It read its own output from an earlier build, which is fine unless that's removed first.
      if count_before > 0 { @add_lost(file, reader, look, changers[count_before - 1]) }
      return
    }

    reason: Reason = if writer.span.first_line < look.line { :handoff } else { :early_handoff }
    @orderings.push(Ordering { reason, file, first: writer.party, then: party })
    @inputs.push(Input { file, reader, look, writer: writer.party })
    next = position + 1
  } else if count_before == 0 {
    @inputs.push(Input { file, reader, look, writer: none })
  } else if look.kind is :missing {
    remover = changers[count_before - 1].party
    @orderings.push(Ordering { reason: :removal, file, first: remover, then: party })
  } else {
    return @add_lost(file, reader, look, changers[count_before - 1])
  }

  // If the reader changes the file too, `add_changers` orders it.
  if changers.get(next) is some(changer) and not changers.any(other => other.party.step == reader) {
    @orderings.push(Ordering { reason: :overwrite, file, first: party, then: changer.party })
  }
}

fn Needs.add_lost(edit self, file: Str, reader: StepId, look: Look, remover: Changer) {
  @lost.push(LostRead { file, reader: look.party(reader), remover: remover.party })
}

// Ordering each changer after the one before it orders them all. The file's other orderings begin
// at `first_ordering`, and a pair that one of those covers isn't listed twice.
fn Needs.add_changers(edit self, file: Str, uses: Uses, changers: [Changer], first_ordering: Size) {
  covered = Set.of(@orderings[first_ordering..].map(ordering => ordering.edge()))
  is_scratch = uses.all((_, use) => use.look is none)
    and changers.all(changer => changer.leaves_file == changers[0].leaves_file)
  reason: Reason = if is_scratch { :shared_scratch } else { :shared_write }
  for i in 1..changers.size {
    first = changers[i - 1].party
    then = changers[i].party
    edge = Edge { first: first.step, then: then.step }
    if covered.has(edge) or covered.has(edge.reversed()) { continue }
    @orderings.push(Ordering { reason, file, first, then })
  }
}

// A looker that has to follow a traced change to the file can't find an old one. Nor does it need a
// second ordering with the same step. These needs are just the file's.
fn Needs.add_racing_lookups(edit self, file: Str, racing: [RacingLookup]) {
  others = @orderings
  followers =
    Set.of(others.filter(other => not other.first.lines.is_empty()).map(other => other.then.step))
  covered = Set.of(others.map(other => other.edge().pair()))
  for RacingLookup { lookup, removal } in racing {
    looker = lookup.step
    if followers.has(looker) or covered.has(Edge { first: removal.step, then: looker }.pair()) {
      continue
    }

    @orderings.push(Ordering {
      reason: :removal,
      file,
      first: removal.party(),
      then: lookup.party(),
    })
  }
}

// Leaves out an ordering if another need already has its two steps that way round.
fn Needs.add_unless_covered(edit self, take more: List<Ordering>) {
  if more.is_empty() { return }
  var covered = Set.of(@lost.map(lost => lost.edge()))
  for ordering in @orderings {
    if ordering.reason is not :shared_scratch { covered.add(ordering.edge()) }
  }

  for ordering in take more {
    if covered.add(ordering.edge()) { @orderings.push(ordering) }
  }
}

// Leaves out an ordering if another has its two steps, either way round.
fn Needs.add_unless_paired(edit self, take more: List<Ordering>) {
  if more.is_empty() { return }
  var paired = Set.of(@orderings.map(ordering => ordering.edge().pair()))
  for ordering in take more {
    if paired.add(ordering.edge().pair()) { @orderings.push(ordering) }
  }
}
