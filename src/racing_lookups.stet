// A folder's removal that comes before all the uses of a file hides whether an old one was there.
// So a step that finds the file missing has to follow some removal, or else come before them all.
import ./acts { Act }
import ./needs { Needs, Ordering }
import ./order { Order }
import ./removals { OrderedRemovals }
import ./usage { Uses }

// `found` has the needs of just this path.
pub fn add_needs(edit found: Needs, file: Str, uses: Uses, ordered: OrderedRemovals) {
  if not uses.any((_, use) => use.look?.kind == :missing) { return }
  removals = ordered.leading_above(file)
  first = removals.first() else return
  if not uses.all((_, use) => use.comes_after(first.line)) { return }

  // A looker that has to follow a traced change to the file can't find an old one. Nor does it need
  // a second ordering with the same step.
  followers = Set.of(
    found.orderings.filter(other => not other.first.lines.is_empty()).map(other => other.then.step)
  )
  paired = Set.of(found.orderings.map(other => other.edge().pair()))
  for looker, use in uses {
    look = use.look else continue
    if look.kind is not :missing or followers.has(looker) { continue }
    lookup = Act { step: looker, line: look.line }
    removal = find_racing(lookup, removals, ordered.chains) else continue
    ordering = Ordering { reason: :removal, file, first: removal.party(), then: lookup.party() }
    if not paired.has(ordering.edge().pair()) { found.orderings.push(ordering) }
  }
}

// The first removal that's unordered with the lookup, unless one is bound to come before it.
fn find_racing(lookup: Act, removals: [Act], chains: Order) -> Act? {
  if removals.any(removal => removal.precedes(lookup, (a, b) => chains.puts_before(a, b))) {
    return none
  }

  removals.first_where(removal => chains.leaves_unordered(removal.step, lookup.step))
}
