// Measures how wide and how long a part of a graph is.
//
// The unit is a patch, which is all the items that are in just the same nodes. A count of items
// would grow with how busy the part is. A count of nodes would grow with the overlap, and with
// every stray at an edge.

import ./nerve { Graph }

pub type Patches { of_node: List<List<Int>> }

pub fn Patches.of(graph: Graph) -> Patches {
  var of_node = List.filled(graph.nodes.size, List<Int>())
  for patch, holders in Set.of(graph.nodes_of_item.map(nodes => nodes[..])).keys() {
    for node in holders { of_node[node].push(patch) }
  }

  Patches { of_node }
}

fn Patches.in_any(self, nodes: [Int]) -> Set<Int> { Set.of(nodes.flat_map(node => @of_node[node])) }

// Takes a stretch of so many sections, of which `first` is next to `base`, and says whether it's at
// least as wide there as it's long.
pub fn Patches.is_stubby(self, base: [Int], first: [Int], section_count: Int) -> Bool {
  if first.size == 1 { return false }
  largest = first.map(node => @of_node[node].size).max() else panic("it has nodes")

  // Sections overlap, so each after the first adds only as much as that one adds to the base.
  passed = @in_any(base)
  step = first.map(node => @of_node[node].count(patch => not passed.has(patch))).max()
    else panic("it has nodes")
  @in_any(first).size >= largest + (section_count - 1) * step
}
