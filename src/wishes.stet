// Chooses which of the wanted orderings to grant, when granting them all would make a cycle.
import graph { Graph }
import ./declarations { Edge, StepId }

// Grants each wish in turn, unless it would close a cycle with `fixed` and the wishes granted
// before it. `fixed` must have no cycle of its own.
//
// Searching the graph once for each wish would be quadratic. So this grants at once every wish
// that's on no cycle at all, and settles the rest by halves, looking only at the edges that are on
// cycles.
pub fn grant(fixed: [Edge], wishes: [Edge]) -> List<Edge> {
  components = component_by_step(fixed + wishes)
  var granted = wishes.filter(edge => not is_on_cycle(edge, components))
  contested = wishes.filter(edge => is_on_cycle(edge, components))
  if contested.size <= 1 { return granted }

  nearby = fixed.filter(edge => is_on_cycle(edge, components))
  earlier = grant(nearby, contested[..contested.size / 2])
  granted.append(grant(nearby + earlier, contested[contested.size / 2..]))
  granted + earlier
}

fn is_on_cycle(edge: Edge, components: Map<StepId, u32>) -> Bool {
  components[edge.first] == components[edge.then]
}

// Two steps have the same number if each leads to the other.
fn component_by_step(edges: [Edge]) -> Map<StepId, u32> {
  var nodes = Map<StepId, Int>(), pairs = List<(Int, Int)>()
  for edge in edges {
    first = nodes.get_or_insert(edge.first, nodes.size)
    then = nodes.get_or_insert(edge.then, nodes.size)
    pairs.push((first, then))
  }

  linked = Graph.from_edges(nodes.size, pairs) else panic("every step was given a node")
  labels = linked.strongly_connected_components().labels
  Map.of_pairs(nodes.map((step, node) => (step, labels[node])))
}
