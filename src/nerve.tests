import ./sketches { Item, graph_with, graph_with_any }

test "nodes that share an item are linked once, and an item in no node is noise" {
  graph = graph_with([[0, 1, 2], [1, 2, 4], [6], [4]])
  expect graph.links == [(0, 1), (1, 3)]
  expect graph.noise == [3, 5]
  expect graph.nodes_of_item == [[0], [0, 1], [0, 1], [], [1, 3], [], [2]]
  expect graph.neighbors() == [[1], [0, 3], [], [1]]
  expect graph.members_of([3, 0, 1]) == [0, 1, 2, 4]
}

test "links and neighbors match a search of every pair" (groups: List<List<Item>>) {
  graph = graph_with_any(groups)
  neighbors = graph.neighbors()
  var links = List<(Int, Int)>()
  for a, first in graph.nodes {
    for b, second in graph.nodes {
      is_linked = a != b and first.members.any(item => second.members.has(item))
      expect neighbors[a].has(b) == is_linked
      if is_linked and a < b { links.push((a, b)) }
    }
  }

  expect graph.links == links
}

test "an expanded graph is that of the items which its nodes' members stand in for" (
  groups: List<List<Item>>,
  more: List<Item>,
) {
  graph = graph_with_any(groups)
  own = List.filled_by(graph.nodes_of_item.size, item => item)
  stand_ins = more.map(item => Int(item)).filter(item => own.has(item)) + own.reversed()
  items = List.filled_by(stand_ins.size, item => item)
  nodes = graph.nodes.map(node => Node {
    ..node,
    members: items.filter(item => node.members.has(stand_ins[item])),
  })

  positions = own.map(item => stand_ins.size - 1 - item)
  expect expanded(graph, stand_ins, positions) == graph_of(items.size, nodes)
}
