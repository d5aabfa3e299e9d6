// Works out the orderings that a step needs when it uses a path below a renamed folder or a link.
import ./acts { Act }
import ./needs { Needs, Ordering }
import ./order { Order }
import ./placements { Placement, Visit }
import ./trace { Trace }
import ./usage { Use }

// Leaves out those that `chains` meets, since there could be one for every pair of steps.
pub fn find_orderings(trace: Trace, chains: Order) -> List<Ordering> {
  var found = List<Ordering>()
  for folder, placed in trace.placed_folders {
    removals = trace.moves.removals.at_or_above(folder)
    placed_at = placed.placements.map(placement => placement.act.line).sorted()
    always_brought = placed.brought_by_all()
    for step, visits in placed.visits {
      own = StepVisits { folder, list: visits }

      // A step that uses the link itself is ordered with its changes, as for any file. That leaves
      // out only the links that it went through without looking at them.
      unseen_from = trace.use_of(folder, step).map(use => own.first_unseen_line(use, placed_at))
      last_line = visits.map(visit => visit.act.line).max() else panic("a visitor has a visit")
      for placement in placed.placements {
        if placement.is_write
            and unseen_from is some(from)
            and not (from <= placement.act.line < last_line) {
          continue
        }

        if placement.act.step == step or chains.puts_before(placement.act.step, step) { continue }
        if last_line < placement.act.line and chains.puts_before(step, placement.act.step) {
          continue
        }

        found.push(own.order_with_placement(placement) else continue)
      }

      // If a file may have come unseen, its own changes don't order a look with the removals.
      looks = visits.filter(visit => visit.look is not none and not always_brought.has(visit.path))
      visit = looks.min_by(visit => visit.act.line) else continue
      for removal in removals {
        if chains.leaves_unordered(removal.step, step) {
          found.push(own.order_with_removal(removal, visit))
        }
      }
    }
  }

  found
}

// A visit needs its two steps one way round, so only a need that has them that way covers it. One
// about a scratch file doesn't, since either order meets that.
pub fn add_needs(edit found: Needs, take orderings: List<Ordering>) {
  if orderings.is_empty() { return }
  var covered = Set.of(found.lost.map(lost => lost.edge()))
  for ordering in found.orderings {
    if ordering.reason is not :shared_scratch { covered.add(ordering.edge()) }
  }

  for ordering in take orderings {
    if covered.add(ordering.edge()) { found.orderings.push(ordering) }
  }
}

// One step's visits below one folder or link.
type StepVisits { folder: Str, list: [Visit] }

// A link that was made before this line was seen by the step, or replaced before its first visit.
fn StepVisits.first_unseen_line(self, use: Use, placed_at: [Int]) -> Int {
  first_visit = @list.map(visit => visit.act.line).min() else panic("a visitor has a visit")
  var replaced_at = placed_at[..placed_at.partition_point(line => line < first_visit)].last() else 0
  if use.change is some(change) and change.span.first_line < first_visit {
    replaced_at = max(replaced_at, change.span.first_line)
  }

  max(replaced_at, use.look?.line else 0)
}

// This goes by the step's first visit after the placement, or else by its first of all.
fn StepVisits.order_with_placement(self, placement: Placement) -> Ordering? {
  unlisted = @list.filter(visit => not placement.brought.has(visit.path))
  visit = try unlisted.min_by(visit => (visit.act.line < placement.act.line, visit.act.line))
  (placer, visitor) = (placement.act.party(), visit.act.party())
  if placement.act.line < visit.act.line {
    Ordering { reason: :handoff, file: @folder, first: placer, then: visitor }
  } else if visit.look == :missing {
    Ordering { reason: :early_handoff, file: @folder, first: placer, then: visitor }
  } else {
    Ordering { reason: :overwrite, file: @folder, first: visitor, then: placer }
  }
}

fn StepVisits.order_with_removal(self, removal: Act, visit: Visit) -> Ordering {
  (remover, visitor) = (removal.party(), visit.act.party())
  if removal.line < visit.act.line {
    Ordering { reason: :removal, file: @folder, first: remover, then: visitor }
  } else {
    Ordering { reason: :overwrite, file: @folder, first: visitor, then: remover }
  }
}
