// Finds the shortest loops that go around the graph's gaps.
//
// Not every cycle is a loop. Where three bands overlap, their nodes make a triangle around an item
// that they all hold, with no gap inside. So such triangles count as filled, and the loops are a
// minimum basis of what's left: the nerve's first homology, mod 2. The method is de Pina's.

import graph as graphs
import ./nerve { Graph, are_linked }
import ./ties { node_ranks }

type Link = (Int, Int)

// The links that a slit from one gap would sever. A cycle that crosses it an odd number of times
// goes around a gap, since a filled triangle crosses it twice or not at all.
type Cut = Set<Link>

// Whether each node is linked to the next, and the last to the first.
pub spec fn is_closed(ring: [Int], links: [(Int, Int)]) -> Bool {
  ring.size >= 3
    and are_linked(ring[ring.size - 1], ring[0], links)
    and every at in 1..ring.size { are_linked(ring[at - 1], ring[at], links) }
}

// Returns each loop's nodes in order, from its lowest node toward the lower of that one's
// neighbors.
pub fn find_loops(graph: Graph) -> List<List<Int>> {
  claim every ring in result { is_closed(ring, graph.links) }

  neighbors = graph.neighbors()
  (costs, ranks) = (node_costs(graph), node_ranks(graph))
  var loops = List<List<Int>>(), cuts = independent_cuts(graph, ranks)
  while cuts.pop() is some(cut) {
    invariant every ring in loops { is_closed(ring, graph.links) }

    ring = shortest_cycle_across(costs, ranks, neighbors, cut)

    // Each step to a neighbor is along a link.
    prove is_closed(ring, graph.links)

    // No other cut may lead to this loop again, or to a sum of the loops so far.
    for edit other in cuts {
      if crosses(ring, other) { toggle(edit other, cut) }
    }

    loops.push(in_standard_order(ring))
  }

  listed_order(graph, loops).map(at => loops[at])
}

// Loops are listed by their nodes' numbers. But only their order settles a tie between two with the
// same members, so those stay as they were found.
fn listed_order(graph: Graph, loops: [List<Int>]) -> List<Int> {
  claim every at in result { 0 <= at < loops.size }

  if loops.size == 1 { return [0] }
  members = loops.map(ring => graph.members_of(ring))
  var first_with = Map<List<Int>, List<Int>>()
  keys = List.filled_by(loops.size, at => copy first_with.get_or_insert(members[at], loops[at]))
  List.filled_by(loops.size, at => at).sorted_by(at => keys[at][..])
}

fn link_between(a: Int, b: Int) -> Link { (min(a, b), max(a, b)) }

fn crosses(ring: [Int], cut: Cut) -> Bool {
  var is_odd = false
  for at, node in ring {
    if cut.has(link_between(node, ring[(at + 1) % ring.size])) { is_odd = not is_odd }
  }

  is_odd
}

// Adds mod 2: whatever is in both sets drops out.
fn toggle<T: Key + Plain>(edit sum: Set<T>, others: Set<T>) {
  for other in others {
    if not sum.swap_remove(other) { sum.add(other) }
  }
}

// Returns one cut for each gap. A cut needs no link of a spanning forest, so the other links are
// the unknowns, and each filled triangle is an equation in them. The cuts are a basis of the
// solutions.
fn independent_cuts(graph: Graph, ranks: [Int]) -> List<Cut> {
  var forest = graphs.UnionFind.new()
  links = graph.links.sorted_by(link => link_between(ranks[link.0], ranks[link.1]))
  unknowns = Set.of(links.filter((link) => not forest.union(link.0, link.1)))
  sums = solve_triangles(filled_triangles(graph, ranks), unknowns)

  // Each unknown that no equation settles starts a cut. The rest follow from earlier ones.
  var cuts = Map<Int, Cut>(), cuts_with = List<Set<Int>>()
  for at, link in unknowns.keys() {
    var starts = Set<Int>()
    if sums.get(at) is some(terms) {
      for term in terms { toggle(edit starts, cuts_with[term]) }
    } else {
      starts.add(at)
    }

    for start in starts { cuts.get_or_insert(start, Set()).add(link) }
    cuts_with.push(starts)
  }

  cuts.values()
}

// Returns the unknowns that the filled triangles settle, each as a sum of earlier ones. They're
// named by their positions.
fn solve_triangles(triangles: Set<(Int, Int, Int)>, unknowns: Set<Link>) -> Map<Int, Set<Int>> {
  var sums = Map<Int, Set<Int>>()
  for (a, b, c) in triangles {
    var equation = Set<Int>()
    for link in [link_between(a, b), link_between(a, c), link_between(b, c)] {
      if unknowns.position(link) is some(at) { equation.add(at) }
    }

    while equation.keys().max() is some(highest) {
      equation.swap_remove(highest)
      terms = sums.get(highest) else {
        sums[highest] = equation
        break
      }

      toggle(edit equation, terms)
    }
  }

  sums
}

// Of the triangles among an item's nodes, it's enough to list those with the first as a corner,
// since each of the others is a sum of three of these.
fn filled_triangles(graph: Graph, ranks: [Int]) -> Set<(Int, Int, Int)> {
  var triangles = Set<(Int, Int, Int)>()
  for nodes in Set.of(graph.nodes_of_item.map(each => each[..])) {
    holders = nodes.sorted_by(node => ranks[node])
    for c in 2..holders.size {
      for b in 1..c { triangles.add((holders[0], holders[b], holders[c])) }
    }
  }

  triangles
}

// Cycles are compared by `length`, and then by their nodes' sizes. That helps each slicing to
// choose the same loops where there's a choice, as among the three that a θ has.
data Cost { length: Int, size: Int }

Cost is Ordered

const plain_length = 16

// The way around a thick ring with the fewest nodes runs through the strays on its inner edge,
// which differ with each slicing. So a node counts as longer by the factor that it's smaller than
// another in one of its filled triangles, and a loop keeps to where the items are.
fn node_costs(graph: Graph) -> List<Cost> {
  sizes = graph.nodes.map(node => node.members.size)
  var costs = sizes.map(size => Cost { length: plain_length, size })
  for holders in graph.nodes_of_item {
    if holders.size < 3 { continue }
    largest = holders.map(node => sizes[node]).max() else panic("the item has nodes")
    for node in holders {
      costs[node].length = max(costs[node].length, plain_length * largest / sizes[node])
    }
  }

  costs
}

data Cycle { cost: Cost, nodes: List<Int> }

// A node, and whether the way there has crossed the cut an odd number of times.
type Place = (Int, Bool)

spec fn is_step(from: Int, to: Int, neighbors: [List<Int>]) -> Bool {
  0 <= from < neighbors.size and neighbors[from].has(to)
}

// Whether this is a walk that's traced backward, and ends where it began. It's never just a step
// there and the same step back, which would cross a cut twice or not at all.
spec fn is_round_trip(nodes: [Int], neighbors: [List<Int>]) -> Bool {
  nodes.size >= 1
    and nodes.size != 2
    and is_step(nodes[0], nodes[nodes.size - 1], neighbors)
    and every at in 1..nodes.size { is_step(nodes[at], nodes[at - 1], neighbors) }
}

// Whether each place but the first was reached by one step from the place that's recorded for it.
spec fn is_trail(
  came_from: Map<Place, Place>,
  start: Int,
  neighbors: [List<Int>],
  cut: Cut,
) -> Bool {
  every to, from in came_from {
    to == (start, false)
      or (is_step(from.0, to.0, neighbors)
        and to.1 == (from.1 != cut.has(link_between(from.0, to.0))))
  }
}

fn shortest_cycle_across(
  costs: [Cost],
  ranks: [Int],
  neighbors: [List<Int>],
  cut: Cut,
) -> List<Int> {
  claim is_round_trip(result, neighbors)

  var best: Cycle? = none
  for start in Set.of(cut.map(((a, b)) => if ranks[a] < ranks[b] { a } else { b })) {
    if cycle_from(costs, ranks, neighbors, cut, start, best?.cost) is some(cycle) { best = cycle }
  }

  (best else panic("a cut's first link closes a cycle with the forest")).nodes
}

// Returns the cheapest way from `start` across the cut and back, if it costs less than `to_beat`.
fn cycle_from(
  costs: [Cost],
  ranks: [Int],
  neighbors: [List<Int>],
  cut: Cut,
  start: Int,
  to_beat: Cost?,
) -> Cycle? {
  claim if result is some(cycle) { is_round_trip(cycle.nodes, neighbors) }

  var came_from = Map<Place, Place>(), queue = Heap<(Cost, Int, Place)>()
  came_from[(start, false)] = (start, false)
  queue.push((Cost { length: 0, size: 0 }, ranks[start], (start, false)), (a, b) => a < b)
  while queue.pop((a, b) => a < b) is some((cost, _, place)) {
    // This is what makes the way back a ring of links.
    invariant is_trail(came_from, start, neighbors, cut)

    if to_beat is some(limit) and cost >= limit { return none }
    if place == (start, true) {
      return Cycle {
        cost,
        nodes: way_back(came_from, start, proof_only(neighbors), proof_only(cut)),
      }
    }

    // A step's cost depends only on where it ends, so the first way to a place is the cheapest.
    for node in neighbors[place.0] {
      next = (node, place.1 != cut.has(link_between(place.0, node)))
      if came_from.has(next) { continue }
      came_from[next] = place
      total = Cost { length: cost.length + costs[node].length, size: cost.size + costs[node].size }
      queue.push((total, ranks[node], next), (a, b) => a < b)
    }
  }

  none
}

fn way_back(
  came_from: Map<Place, Place>,
  start: Int,
  neighbors: ProofOnly<List<List<Int>>>,
  cut: ProofOnly<Cut>,
) -> List<Int> {
  proved require is_trail(came_from, start, neighbors, cut)
  claim is_round_trip(result, neighbors)

  var nodes = List<Int>(), place = (start, true)
  while place != (start, false) {
    invariant if nodes.is_empty() {
      place == (start, true)
    } else {
      nodes[0] == start and is_step(place.0, nodes[nodes.size - 1], neighbors)
    }

    invariant if nodes.size == 1 { place.1 != cut.has(link_between(place.0, start)) }

    nodes.push(place.0)
    place = came_from.get(place) else panic("the search records how it reached each place")
  }

  nodes
}

fn in_standard_order(take ring: List<Int>) -> List<Int> {
  claim every links: List<Link> {
    if is_closed(old ring, links) { is_closed(result, links) }
  }

  ring.rotate_left(ring.find_min_by(node => node) else panic("a cycle has nodes"))

  if ring[1] > ring[ring.size - 1] { ring[1..].reverse() }
  ring
}
