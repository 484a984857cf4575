import ./sketches { Item, graph_drawn, graph_with_any, graph_with_links }

test "the two sides of a ring make one line of sections" {
  found = sections(graph_with_links(4, [(0, 1), (1, 2), (2, 3), (3, 0)]))
  expect found == [
    Section { nodes: [0], parent: 1 },
    Section { nodes: [1, 3], parent: 2, children: [0] },
    Section { nodes: [2], children: [1] },
  ]
}

test "a thick bar doesn't fork, and a thick T forks once" {
  bar = graph_drawn(["########", "########"])
  expect sections(bar).all(section => section.children.size <= 1)
  tee = graph_drawn(["##########", "##########", "....##....", "....##....", "....##...."])
  expect sections(tee).count(section => section.children.size > 1) == 1
}

test "each node is in one section, and each link stays in one or joins it to its parent" (
  groups: List<List<Item>>,
) {
  graph = graph_with_any(groups.map(group => group.first_items(2).list()))
  found = sections(graph)
  expect found.flat_map(section => section.nodes).sorted() == List.filled_by(groups.size, i => i)
  for (a, b) in graph.links {
    of_a = found.find_where(section => section.nodes.has(a)) else panic("a has a section")
    of_b = found.find_where(section => section.nodes.has(b)) else panic("b has a section")
    expect of_a == of_b or found[min(of_a, of_b)].parent == max(of_a, of_b)
  }
}
