// Graphs that are written out by hand, for tests.

import ./nerve { Graph, Node, graph_of }

pub type Item = Int where 0 <= it < 12

pub fn graph_with(members: [List<Int>]) -> Graph {
  item_count = (members.flatten().max() else -1) + 1
  graph_of(item_count, members.map(each => Node { band: 0, second_band: 0, members: each }))
}

pub fn graph_with_any(groups: [List<Item>]) -> Graph {
  graph_with(groups.map(group => Set.of(group.map(item => Int(item))).keys().sorted()))
}
