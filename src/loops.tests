import random
import ./sketches { graph_drawn, graph_with, graph_with_links }

test "a tree has no loop, and a ring has one" {
  expect find_loops(graph_with([])) == []
  expect find_loops(graph_with_links(4, [(0, 1), (1, 2), (1, 3)])) == []
  expect find_loops(graph_with_links(5, [(0, 4), (1, 3), (3, 2), (2, 4), (4, 1)])) == [[1, 3, 2, 4]]
}

test "a triangle is a loop only if no item is in all three nodes" {
  expect find_loops(graph_with([[0, 1], [1, 2], [0, 2]])) == [[0, 1, 2]]
  expect find_loops(graph_with([[0, 1, 3], [1, 2, 3], [0, 2, 3]])) == []
}

test "a sheet has a loop for each hole, and no others" {
  expect find_loops(graph_drawn(["####", "####", "####"])) == []
  expect find_loops(graph_drawn(["#####", "#.#.#", "#####"])) == [[1, 5, 9, 6], [3, 6, 11, 7]]
}

test "of loops with equally many nodes, those with fewer items are chosen" {
  theta = graph_with([[0, 1, 2], [0, 3, 6, 7], [1, 4], [2, 5, 8], [3, 4, 5]])
  expect find_loops(theta) == [[0, 1, 4, 2], [0, 2, 4, 3]]
}

test "a loop keeps to large nodes, where there's a way past a small one" {
  // Node 4 is a stray, and a short cut from node 0 to node 2. Nodes 1 and 5 run alongside it.
  bulk = List.filled_by(20, at => 10 + at)
  graph = graph_with([[0, 1, 4], [1, 2] + bulk, [3, 5], [5, 6], [1, 2, 3], [2, 3] + bulk, [6, 4]])
  expect find_loops(graph) == [[0, 1, 5, 2, 3, 6]]
}

// The model writes a set of links among eight nodes as the bits of a number.
fn link_bits(ring: [Int]) -> u64 {
  var bits: u64 = 0
  for at, a in ring {
    b = ring[(at + 1) % ring.size]
    bits ^= u64(1) << (min(a, b) * 8 + max(a, b))
  }

  bits
}

// Adds a vector to a basis, unless it's a sum of those that are there.
fn add_if_independent(edit basis: List<u64>, bits: u64) -> Bool {
  var rest = bits
  for vector in basis { rest = min(rest, rest ^ vector) }
  if rest != 0 { basis.push(rest) }
  rest != 0
}

fn every_cycle(graph: Graph) -> List<List<Int>> {
  var cycles = List<List<Int>>()
  var paths: List<List<Int>> = List.filled_by(graph.nodes.size, node => [node])
  while paths.pop() is some(path) {
    last = path[path.size - 1]
    if path.size >= 3 and graph.links.has((path[0], last)) { cycles.push(path) }
    for next in path[0] + 1..graph.nodes.size {
      if not path.has(next) and graph.links.has((min(last, next), max(last, next))) {
        paths.push(path + [next])
      }
    }
  }

  cycles
}

fn length_of(graph: Graph, cycle: [Int]) -> Int {
  cycle.sum(at => {
    own = graph.nodes[at].members
    crowded = own.filter(item => graph.nodes.count(node => node.members.has(item)) >= 3)
    beside = graph.nodes.filter(node => crowded.any(item => node.members.has(item)))
    16 * (beside.map(node => node.members.size).max() else own.size) / own.size
  })
}

type SmallNode = Int where 0 <= it < 7
type Pairs = List<(SmallNode, SmallNode)> where it.size <= 40

test "the loops are the shortest cycles that account for every gap" (
  pairs: Pairs,
  quads: List<(SmallNode, SmallNode, SmallNode, SmallNode)>,
) {
  holders =
    pairs.map(p => Set.of([p.0, p.1])) + quads.first_items(4).map(q => Set.of([q.0, q.1, q.2, q.3]))
  items = List.filled_by(holders.size, item => item)
  graph = graph_with(List.filled_by(7, node => items.filter(item => holders[item].has(node))))
  cycles =
    every_cycle(graph).map(cycle => (length_of(graph, cycle), cycle)).sorted().map(each => each.1)

  var filled = List<u64>()
  for cycle in cycles {
    is_filled = holders.any(nodes => cycle.all(node => nodes.has(node)))
    if is_filled { _ = add_if_independent(edit filled, link_bits(cycle)) }
  }

  var by_model = copy filled, by_code = copy filled
  shortest = cycles.filter(cycle => add_if_independent(edit by_model, link_bits(cycle)))
  loops = find_loops(graph)
  expect loops.map(ring => length_of(graph, ring)).sorted()
    == shortest.map(ring => length_of(graph, ring))
  for ring in loops {
    expect cycles.has(ring)
    expect add_if_independent(edit by_code, link_bits(ring))
  }
}

// Lists the nodes of the loops that have the same members together, in their order.
fn loops_by_members(graph: Graph) -> Map<List<Int>, List<List<List<Int>>>> {
  var found = Map<List<Int>, List<List<List<Int>>>>()
  for ring in find_loops(graph) {
    nodes = ring.map(node => graph.nodes[node].members).sorted()
    found.get_or_insert(graph.members_of(ring), []).push(nodes)
  }

  found
}

test "the same loops are chosen however the nodes are numbered" (
  holders: List<Set<SmallNode>>,
  seed: u32,
) {
  items = List.filled_by(min(holders.size, 12), item => item)
  members =
    List.filled_by(7, node => items.filter(item => holders[item].keys().first_items(3).has(node)))
  var shuffled = copy members, rng = random.new(seed)
  rng.shuffle(edit shuffled)
  expect loops_by_members(graph_with(shuffled)) == loops_by_members(graph_with(members))
}
