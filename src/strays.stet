// A step that used one of a path's files, or removed its folder, may be settled to run on the other
// side of the step that replaces the folder or link. It then strays into another life of the path,
// and races with the steps that use that file.
//
// A late removal is a stray too, but whether a step that saw the file has to go before it is for
// late_removals.stet to say. Where that asks for no such order, as when the file is put back, this
// mustn't either. What's left here is the steps that only change the file or find it missing.
import ./acts { Act, Party }
import ./declarations { StepId }
import ./histories { History, Life }
import ./late_removals { Threat }
import ./needs { Needs, Ordering, Reason }
import ./removals { OrderedRemovals }
import ./usage { Use }

data User { party: Party, is_changer: Bool }

// A chain either way round settles such a race, so this leaves out those that one orders.
pub fn find_orderings(
  file: Str,
  history: History,
  threats: [Threat],
  removals: OrderedRemovals,
  runs_before: fn(StepId, StepId) -> Bool,
) -> List<Ordering> {
  if not history.is_replaced() { return [] }

  lives = history.lives
  threatened = Set.of(threats.map(threat => threat.edge()))
  var found = List<Ordering>()
  for (stray, position) in find_strays(file, lives, removals, runs_before) {
    for step, use in lives[position].uses {
      if not stray.is_changer and use.change is none { continue }
      if not removals.chains.leaves_unordered(stray.party.step, step) { continue }

      // If it's free to, the stray leaves the file as it is until the other step is done.
      goes_first = runs_before(stray.party.step, step)
        or not stray.is_changer and not runs_before(step, stray.party.step)
      other = user_of(step, use)
      (first, then) = if goes_first { (stray, other) } else { (other, stray) }
      reason: Reason = if first.is_changer { :shared_write } else { :overwrite }
      ordering = Ordering { reason, file, first: first.party, then: then.party }
      if not threatened.has(ordering.edge()) { found.push(ordering) }
    }
  }

  found
}

// Either order settles a stray's race, so any other ordering of its two steps covers it.
pub fn add_needs(edit found: Needs, take orderings: List<Ordering>) {
  if orderings.is_empty() { return }
  var paired = Set.of(found.orderings.map(ordering => ordering.edge().pair()))
  for ordering in take orderings {
    if paired.add(ordering.edge().pair()) { found.orderings.push(ordering) }
  }
}

// Each stray, with the position of a life that it strays into.
fn find_strays(
  file: Str,
  lives: [Life],
  removals: OrderedRemovals,
  runs_before: fn(StepId, StepId) -> Bool,
) -> List<(User, Size)> {
  var strays = List<(User, Size)>()
  for own, life in lives {
    for step, use in life.uses {
      for later in own + 1..lives.size {
        if not (lives[later].arrival is some(start) and runs_before(start.step, step)) { break }
        strays.push((user_of(step, use), later))
      }

      for earlier in reverse 0..own {
        if not (lives[earlier].next_arrival is some(end) and runs_before(step, end.step)) { break }
        strays.push((user_of(step, use), earlier))
      }
    }

    for removal in removals.find_loose(file, life.uses) {
      Act { step, line } = removal
      if life.arrival is some(start) and line < start.line and runs_before(start.step, step)
          or life.next_arrival is some(end) and end.line < line and runs_before(step, end.step) {
        strays.push((User { party: removal.party(), is_changer: true }, own))
      }
    }
  }

  strays
}

fn user_of(step: StepId, use: Use) -> User {
  party = use.change?.span.party(step)
    else use.look?.party(step)
    else panic("a use is a look or a change")
  User { party, is_changer: use.change is not none }
}
