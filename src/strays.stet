// A step that used one of a path's files may be settled to run on the other side of the step that
// replaces the folder or link. It then strays into another life of the path, and races with the
// steps that use that file.
import ./declarations { StepId }
import ./lives { Life }
import ./needs { Ordering, Party, Reason }
import ./order { Order }
import ./usage { Use }

// A chain either way round settles such a race, so this leaves out those that `chains` orders.
pub fn find_orderings(
  file: Str,
  lives: [Life],
  chains: Order,
  runs_before: fn(StepId, StepId) -> Bool,
) -> List<Ordering> {
  var found = List<Ordering>()
  for own, life in lives {
    for stray, stray_use in life.uses {
      for other_life in lives_met(lives, own, stray, runs_before) {
        for step, use in lives[other_life].uses {
          if stray_use.change is none and use.change is none { continue }
          if not chains.leaves_unordered(stray, step) { continue }

          // If it's free to, the stray leaves the file as it is until the other step is done.
          goes_first =
            runs_before(stray, step) or stray_use.change is none and not runs_before(step, stray)
          found.push(
            if goes_first {
              ordering_of(file, stray, stray_use, step, use)
            } else {
              ordering_of(file, step, use, stray, stray_use)
            }
          )
        }
      }
    }
  }

  found
}

// The positions of the other lives that a step strays into.
fn lives_met(
  lives: [Life],
  own: Size,
  step: StepId,
  runs_before: fn(StepId, StepId) -> Bool,
) -> List<Int> {
  var met = List<Int>()
  for i in own + 1..lives.size {
    if not (lives[i].arrival is some(start) and runs_before(start.step, step)) { break }
    met.push(i)
  }

  for i in reverse 0..own {
    if not (lives[i].next_arrival is some(end) and runs_before(step, end.step)) { break }
    met.push(i)
  }

  met
}

fn ordering_of(file: Str, first: StepId, first_use: Use, then: StepId, then_use: Use) -> Ordering {
  reason: Reason = if first_use.change is none { :overwrite } else { :shared_write }
  Ordering { reason, file, first: party_of(first, first_use), then: party_of(then, then_use) }
}

fn party_of(step: StepId, use: Use) -> Party {
  if use.change is some(change) { return Party { step, lines: change.span.lines() } }
  Party { step, lines: [use.look?.line else panic("a use is a look or a change")] }
}
