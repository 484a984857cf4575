// Settles ties by members. A node's number can't, since it changes with a score's sign, and with
// which score comes first.

import ./nerve { Graph }

// Returns each group's place, if they're put in order of their first members, and then their next.
pub fn ranks_of(groups: [List<Int>]) -> List<Int> {
  places_in(List.filled_by(groups.size, at => at).sorted_by(at => groups[at][..]))
}

// Nodes with the same members are left in their order. They have the same links, so either will do.
pub fn node_ranks(graph: Graph) -> List<Int> { ranks_of(graph.nodes.map(node => node.members)) }

// Turns a list of the numbers from 0 into their ranks, or the other way round.
pub fn places_in(order: [Int]) -> List<Int> {
  var places = List.filled(order.size, 0)
  for place, each in order { places[each] = place }
  places
}
