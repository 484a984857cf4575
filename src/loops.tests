import ./sketches { graph_drawn, graph_with, graph_with_links }

test "a tree has no loop, and a ring has one" {
  expect find_loops(graph_with([])) == []
  expect find_loops(graph_with_links(4, [(0, 1), (1, 2), (1, 3)])) == []
  expect find_loops(graph_with_links(5, [(0, 4), (1, 3), (3, 2), (2, 4), (4, 1)])) == [[1, 3, 2, 4]]
}

test "a triangle is a loop only if no item is in all three nodes" {
  expect find_loops(graph_with([[0, 1], [1, 2], [0, 2]])) == [[0, 1, 2]]
  expect find_loops(graph_with([[0, 1, 3], [1, 2, 3], [0, 2, 3]])) == []
}

test "a sheet has a loop for each hole, and no others" {
  expect find_loops(graph_drawn(["####", "####", "####"])) == []
  expect find_loops(graph_drawn(["#####", "#.#.#", "#####"])) == [[1, 5, 9, 6], [3, 6, 11, 7]]
}

test "of loops with equally many nodes, those with fewer items are chosen" {
  theta = graph_with([[0, 1, 2], [0, 3, 6, 7], [1, 4], [2, 5, 8], [3, 4, 5]])
  expect find_loops(theta) == [[0, 1, 4, 2], [0, 2, 4, 3]]
}

// The model writes a set of links among eight nodes as the bits of a number.
fn link_bits(ring: [Int]) -> u64 {
  var bits: u64 = 0
  for at, a in ring {
    b = ring[(at + 1) % ring.size]
    bits ^= u64(1) << (min(a, b) * 8 + max(a, b))
  }

  bits
}

// Adds a vector to a basis, unless it's a sum of those that are there.
fn add_if_independent(edit basis: List<u64>, bits: u64) -> Bool {
  var rest = bits
  for vector in basis { rest = min(rest, rest ^ vector) }
  if rest != 0 { basis.push(rest) }
  rest != 0
}

fn every_cycle(graph: Graph) -> List<List<Int>> {
  var cycles = List<List<Int>>()
  var paths: List<List<Int>> = List.filled_by(graph.nodes.size, node => [node])
  while paths.pop() is some(path) {
    last = path[path.size - 1]
    if path.size >= 3 and graph.links.has((path[0], last)) { cycles.push(path) }
    for next in path[0] + 1..graph.nodes.size {
      if not path.has(next) and graph.links.has((min(last, next), max(last, next))) {
        paths.push(path + [next])
      }
    }
  }

  cycles
}

type SmallNode = Int where 0 <= it < 7

test "the loops are the shortest cycles that account for every gap" (
  pairs: List<(SmallNode, SmallNode)>,
  quads: List<(SmallNode, SmallNode, SmallNode, SmallNode)>,
) {
  holders =
    pairs.map(p => Set.of([p.0, p.1])) + quads.first_items(4).map(q => Set.of([q.0, q.1, q.2, q.3]))
  items = List.filled_by(holders.size, item => item)
  graph = graph_with(List.filled_by(7, node => items.filter(item => holders[item].has(node))))
  cycles = every_cycle(graph).sorted_by(cycle => cycle.size)

  var filled = List<u64>()
  for cycle in cycles {
    is_filled = holders.any(nodes => cycle.all(node => nodes.has(node)))
    if is_filled { _ = add_if_independent(edit filled, link_bits(cycle)) }
  }

  var by_model = copy filled, by_code = copy filled
  shortest = cycles.filter(cycle => add_if_independent(edit by_model, link_bits(cycle)))
  loops = find_loops(graph)
  expect loops.map(ring => ring.size).sorted() == shortest.map(ring => ring.size)
  for ring in loops {
    expect cycles.has(ring)
    expect add_if_independent(edit by_code, link_bits(ring))
  }
}
