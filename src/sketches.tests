// Graphs that are written out by hand, for tests.

import ./nerve { Graph, Node, graph_of }

pub type Item = Int where 0 <= it < 12

pub fn graph_with(members: [List<Int>]) -> Graph {
  item_count = (members.flatten().max() else -1) + 1
  graph_of(item_count, members.map(each => Node { band: 0, second_band: 0, members: each }))
}

pub fn graph_with_any(groups: [List<Item>]) -> Graph {
  graph_with(groups.map(group => Set.of(group.map(item => Int(item))).keys().sorted()))
}

// Each link gets an item of its own, so no triangle is filled. Each node gets one too.
pub fn graph_with_links(node_count: Size, links: [(Int, Int)]) -> Graph {
  var members: List<List<Int>> = List.filled_by(node_count, node => [node])
  for at, (a, b) in links {
    members[a].push(node_count + at)
    members[b].push(node_count + at)
  }

  graph_with(members)
}

// Each # is a node, numbered in reading order. Those that meet at a corner share an item, as the
// nodes of two scores do.
pub fn graph_drawn(rows: [Str]) -> Graph {
  stride = (rows.map(row => row.size).max() else 0) + 1
  var members = List<List<Int>>()
  for y, row in rows {
    for x, mark in row.bytes {
      corner = y * stride + x
      if mark == '#' {
        members.push([corner, corner + 1, corner + stride, corner + stride + 1])
      }
    }
  }

  graph_with(members)
}
