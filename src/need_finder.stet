// Works out what the traced uses require of a build.
//
// Several rules can speak of the same two steps. They're applied in this order, from the one that
// knows the most about a file to the one that knows the least:
//
// 1. path_needs: each file's readers and changers, where a folder's removal may count as a
//    deletion.
// 2. late_removals: an old removal that could take a new file from its reader. Only this rule takes
//    needs away: no declaration helps a read that's lost, so its input and its handoff go.
// 3. racing_lookups: a failed lookup after its folder's removal, unless the file already orders it.
// 4. visits: a step that goes below a renamed folder or a link, unless any need above already has
//    the two steps that way round.
// 5. strays: a step that's settled to meet another of a path's files than it did in the trace,
//    unless any ordering above has the two steps at all.
//
// Rules 4 and 5 keep the trace's order, which a late removal has already broken. So neither may put
// a reader after a removal that threatens it. races.stet comes later still, and only adds the races
// in folders that no finding about these needs covers.
import ./declarations { Declarations, StepId }
import ./late_removals { Threat }
import ./needs { Needs, Ordering }
import ./order { Order }
import ./path_needs
import ./racing_lookups
import ./removals { OrderedRemovals }
import ./strays
import ./trace { Trace }
import ./visits

// `runs_before` is the order that's already settled, which must be transitive. Where it leaves two
// steps unordered, the trace decides. `chains` is the part of that order that's declared.
pub fn find(
  trace: Trace,
  declarations: Declarations,
  chains: Order,
  runs_before: fn(StepId, StepId) -> Bool,
) -> Needs {
  ordered = OrderedRemovals.new(trace.moves.removals, chains)
  var needs = Needs {}, standing = List<Threat>(), of_strays = List<Ordering>()
  for path, history in trace.histories {
    var (found, threats) = path_needs.find(path, history, trace, declarations, ordered, runs_before)
    standing.append(late_removals.add_needs(edit found, path, threats, trace, runs_before))
    racing_lookups.add_needs(edit found, path, history.uses(), ordered)
    needs.append(found)
    of_strays.append(strays.find_orderings(path, history, threats, ordered, runs_before))
  }

  of_visits = visits.find_orderings(trace, chains)
  visits.add_needs(edit needs, late_removals.unless_spoiling(of_visits, standing, runs_before))
  strays.add_needs(edit needs, late_removals.unless_spoiling(of_strays, standing, runs_before))
  needs
}
