// Puts a branch's nodes in order, from where it starts out to its tip.
//
// Counting links isn't enough. With two scores or a wide overlap, several nodes are equally many
// links out, and one that's a link farther may lie wholly inside another. So nodes are ordered by
// how far out their items are.

import ./nerve { Graph }

// The fewest links from the base to a node that has the item, and then minus the number of such
// nodes. Those all begin before it, so the more of them that have ended, the farther out it is.
type Reach = (Int, Int)

// `base` has the nodes that the branch leaves from. A dead end's last node is its tip.
pub fn outward<E>(
  graph: Graph,
  neighbors: [List<Int>],
  base: [Int],
  nodes: [Int],
  is_dead_end: Bool,
  distance: fn(Int, Int) -> F64 fails E,
) -> List<Int> fails E {
  claim if succeeds {
    result.size == nodes.size and every node in result { nodes.has(node) }
  }

  steps = steps_from(base, Set.of(nodes), neighbors)
  reaches = Map.of(graph.members_of(nodes), item => (item, reach_of(graph, item, steps)))
  order = by_reach(graph, nodes, reaches)
  if not is_dead_end { return order }

  // A last node that's inside the one before it could be at the end, or at a bend. Only the
  // distance can tell. If that ties, the tip is the node that has the most of the items that may be
  // last.
  end = Set.of(farthest_items(graph, steps, reaches, distance))
  tip = order.reversed().max_by(node => graph.nodes[node].members.count(item => end.has(item)))
  order.sorted_by(node => node == tip)
}

// Returns how many links it takes to get from the base to each of its own nodes, and of these.
fn steps_from(base: [Int], nodes: Set<Int>, neighbors: [List<Int>]) -> Map<Int, Int> {
  var steps = Map.of(base, node => (node, 0)), queue = base.list(), at = 0
  while queue.get(at) is some(node) {
    for other in neighbors[node] {
      if nodes.has(other) and not steps.has(other) {
        steps[other] = steps[node] + 1
        queue.push(other)
      }
    }

    at += 1
  }

  steps
}

fn reach_of(graph: Graph, item: Int, steps: Map<Int, Int>) -> Reach {
  var fewest: Int? = none, count = 0
  for node in graph.nodes_of_item[item] {
    links = steps.get(node) else continue
    if fewest is not some(least) or links < least { (fewest, count) = (links, 0) }
    if fewest == links { count += 1 }
  }

  (fewest else panic("a branch is linked to its base"), -count)
}

// Of two nodes that reach equally far, the larger begins sooner.
fn by_reach(graph: Graph, nodes: [Int], reaches: Map<Int, Reach>) -> List<Int> {
  claim is_permutation(result, nodes)

  keys = Map.of(nodes, node => {
    members = graph.nodes[node].members[..]
    farthest = members.map(item => reaches[item]).max() else panic("it has members")
    (node, (farthest, -members.size, members))
  })

  // Nodes that have the same members go the way that the branch's bands do.
  first = graph.nodes[nodes.min_by(node => keys[node]) else panic("a branch has nodes")]
  last = graph.nodes[nodes.max_by(node => keys[node]) else panic("a branch has nodes")]
  nodes.sorted_by(node => {
    own = graph.nodes[node]
    (
      keys[node],
      own.band * (last.band - first.band).sign(),
      own.second_band * (last.second_band - first.second_band).sign(),
    )
  })
}

// Of the items that are the most links out, returns those that are farthest from one that's just
// before them. There are none if the base has all of the branch's items.
fn farthest_items<E>(
  graph: Graph,
  steps: Map<Int, Int>,
  reaches: Map<Int, Reach>,
  distance: fn(Int, Int) -> F64 fails E,
) -> List<Int> fails E {
  (most, _) = reaches.values().max() else panic("a branch has members")
  before = reaches.keys().first_where(item => {
    reaches[item].0 < most and graph.nodes_of_item[item].any(node => steps.get(node) == most)
  }) else return []

  var farthest = List<Int>(), greatest = 0.0
  for item, (links, _) in reaches {
    if links < most { continue }
    apart = distance(before, item)
    if apart > greatest { (farthest, greatest) = (List(), apart) }
    if apart == greatest { farthest.push(item) }
  }

  farthest
}
