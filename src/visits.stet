// Works out the orderings that a step needs when it uses a path below a renamed folder or a link.
import ./declarations { StepId }
import ./needs { Ordering, Party }
import ./order { Order }
import ./placements { Placement, Visit }
import ./removals { Removal }
import ./trace { Trace }
import ./usage { Use }

// Leaves out those that `chains` meets, since there could be one for every pair of steps.
pub fn find_orderings(trace: Trace, chains: Order) -> List<Ordering> {
  var found = List<Ordering>()
  for folder, placed in trace.placed_folders {
    removals = trace.removals.of(folder)
    placed_at = placed.placements.map(placement => placement.line).sorted()
    for step, visits in placed.visits {
      visitor = Visitor { folder, step, visits }

      // A step that uses the link itself is ordered with its changes, as for any file. That leaves
      // out only the links that it went through without looking at them.
      unseen_from = trace.use_of(folder, step).map(use => visitor.first_unseen_line(use, placed_at))
      last_line = visits.map(visit => visit.line).max() else panic("a visitor has a visit")
      for placement in placed.placements {
        if placement.is_write
            and unseen_from is some(from)
            and not (from <= placement.line < last_line) {
          continue
        }

        if placement.step == step or chains.puts_before(placement.step, step) { continue }
        if last_line < placement.line and chains.puts_before(step, placement.step) { continue }
        found.push(visitor.order_with_placement(placement) else continue)
      }

      // If a file may have come unseen, its own changes don't order a look with the removals.
      looks = visits.filter(visit => {
        visit.look is not none and not placed.placements.all(one => one.brought.has(visit.path))
      })

      visit = looks.min_by(visit => visit.line) else continue
      for removal in removals {
        if chains.leaves_unordered(removal.step, step) {
          found.push(visitor.order_with_removal(removal, visit))
        }
      }
    }
  }

  found
}

type Visitor { folder: Str, step: StepId, visits: [Visit] }

// A link that was made before this line was seen by the step, or replaced before its first visit.
fn Visitor.first_unseen_line(self, use: Use, placed_at: [Int]) -> Int {
  first_visit = @visits.map(visit => visit.line).min() else panic("a visitor has a visit")
  var replaced_at = placed_at[..placed_at.partition_point(line => line < first_visit)].last() else 0
  if use.change is some(change) and change.span.first_line < first_visit {
    replaced_at = max(replaced_at, change.span.first_line)
  }

  max(replaced_at, use.look?.line else 0)
}

// This goes by the step's first visit after the placement, or else by its first of all.
fn Visitor.order_with_placement(self, placement: Placement) -> Ordering? {
  unlisted = @visits.filter(visit => not placement.brought.has(visit.path))
  visit = try unlisted.min_by(visit => (visit.line < placement.line, visit.line))
  placer = Party { step: placement.step, lines: [placement.line] }
  visitor = Party { step: @step, lines: [visit.line] }
  if placement.line < visit.line {
    Ordering { reason: :handoff, file: @folder, first: placer, then: visitor }
  } else if visit.look == :missing {
    Ordering { reason: :early_handoff, file: @folder, first: placer, then: visitor }
  } else {
    Ordering { reason: :overwrite, file: @folder, first: visitor, then: placer }
  }
}

fn Visitor.order_with_removal(self, removal: Removal, visit: Visit) -> Ordering {
  remover = Party { step: removal.step, lines: [removal.line] }
  visitor = Party { step: @step, lines: [visit.line] }
  if removal.line < visit.line {
    Ordering { reason: :removal, file: @folder, first: remover, then: visitor }
  } else {
    Ordering { reason: :overwrite, file: @folder, first: visitor, then: remover }
  }
}
