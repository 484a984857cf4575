import ./sketches { Item, Tangle, graph_drawn, graph_with_any, graph_with_links }

fn sections_of(graph: Graph) -> List<Section> { sections(graph, Patches.of(graph)) }

test "the two sides of a ring make one line of sections" {
  found = sections_of(graph_with_links(4, [(0, 1), (1, 2), (2, 3), (3, 0)]))
  expect found == [
    Section { nodes: [0], depth: 2, parent: 1 },
    Section { nodes: [1, 3], depth: 1, parent: 2, children: [0] },
    Section { nodes: [2], depth: 0, children: [1] },
  ]
}

test "a thick bar doesn't fork, and a thick T forks once" {
  bar = graph_drawn(["########", "########"])
  expect sections_of(bar).all(section => section.children.size <= 1)
  tee = graph_drawn(["##########", "##########", "....##....", "....##....", "....##...."])
  expect sections_of(tee).count(section => section.children.size > 1) == 1
}

test "each node is in one section, and each link stays in one or joins it to its parent" (
  groups: List<List<Item>>,
) {
  graph = graph_with_any(groups.map(group => group.first_items(2).list()))
  found = sections_of(graph)
  expect found.flat_map(section => section.nodes).sorted() == List.filled_by(groups.size, i => i)
  for (a, b) in graph.links {
    of_a = found.find_where(section => section.nodes.has(a)) else panic("a has a section")
    of_b = found.find_where(section => section.nodes.has(b)) else panic("b has a section")
    expect of_a == of_b or found[min(of_a, of_b)].parent == max(of_a, of_b)
  }
}

// How many links it takes to get from `start` to each node, without leaving the allowed ones.
fn steps_from(graph: Graph, start: Int, is_allowed: fn(Int) -> Bool) -> Map<Int, Int> {
  var steps = Map.of_pairs([(start, 0)])
  for step in 0..graph.nodes.size {
    for (a, b) in graph.links.flat_map(link => [link, (link.1, link.0)].list()) {
      if steps.get(a) == step and not steps.has(b) and is_allowed(b) { steps[b] = step + 1 }
    }

    if not steps.values().has(step + 1) { break }
  }

  steps
}

test "a section has the nodes that are equally far from an end, and meet again beyond" (
  tangle: Tangle,
) {
  graph = tangle.graph()
  found = sections_of(graph)
  for root in found.filter(section => section.parent is none) {
    expect root.nodes.size == 1
    steps = steps_from(graph, root.nodes[0], _ => true)
    expect steps.keys().any(other => {
      from_other = steps_from(graph, other, _ => true)
      from_other.get(root.nodes[0]) == from_other.values().max()
    })

    for section in found.filter(each => steps.has(each.nodes[0])) {
      depth = steps[section.nodes[0]]
      expect section.depth == depth
      beyond = steps_from(graph, section.nodes[0], node => steps[node] >= depth)
      expect section.nodes.sorted() == beyond.keys().filter(node => steps[node] == depth).sorted()
      expect section.children.flat_map(child => found[child].nodes).sorted()
        == beyond.keys().filter(node => steps[node] == depth + 1).sorted()
    }
  }

  for at, section in found {
    expect section.children.sorted()
      == List.filled_by(at, child => child).filter(child => found[child].parent == at)
  }
}
