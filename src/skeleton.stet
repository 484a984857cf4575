// Thins a graph to a forest, so that its forks can be told from its thickness.
//
// With two scores, even a plain curve is several nodes wide, and counting a node's links says
// nothing about forks. So a wave spreads from one end of each piece of the graph, and each
// connected part of its front is a section. Parts of the front that meet again later count as one,
// so the sections fork only where the graph parts for good. If the graph is a tree, each node is a
// section.

import graph as graphs
import ./nerve { Graph }

pub data Section { nodes: List<Int>, parent: Int? = none, children: List<Int> = [] }

// Each section comes after its children.
pub fn sections(graph: Graph) -> List<Section> {
  neighbors = graph.neighbors()
  var found = List<Section>(), is_seen = List.filled(neighbors.size, false)
  for start in 0..neighbors.size {
    if is_seen[start] { continue }
    far_end = fronts_from(neighbors, start).last()?.first() else panic("the start is a front")
    fronts = fronts_from(neighbors, far_end)
    for node in fronts.flatten() { is_seen[node] = true }
    add_sections(edit found, neighbors, fronts)
  }

  found
}

// Groups the nodes that `start` reaches by their distance from it.
fn fronts_from(neighbors: [List<Int>], start: Int) -> List<List<Int>> {
  var fronts = List<List<Int>>(), front: List<Int> = [start], reached = Set.of([start])
  while not front.is_empty() {
    next = front.flat_map(node => neighbors[node].filter(neighbor => reached.add(neighbor)))
    fronts.push(replace(edit front, next))
  }

  fronts
}

fn add_sections(edit found: List<Section>, neighbors: [List<Int>], fronts: [List<Int>]) {
  // Nodes are renumbered as they're swept, so a small piece of a large graph costs little.
  var swept = Set<Int>(), joined = graphs.UnionFind.new(), children = List<Int>()
  for front in reverse fronts {
    swept.extend(front)
    for node in front {
      for neighbor in neighbors[node] {
        if swept.position(neighbor) is some(other) { _ = joined.union(number(swept, node), other) }
      }
    }

    var section_of_part = Map<Int, Int>()
    for part, nodes in front.group_by(node => Int(joined.find(number(swept, node)))) {
      section_of_part[part] = found.size
      found.push(Section { nodes: nodes.sorted() })
    }

    for child in children {
      part = joined.find(number(swept, found[child].nodes[0]))
      parent = section_of_part.get(part) else panic("each node is linked to the front before it")
      found[child].parent = parent
      found[parent].children.push(child)
    }

    children = section_of_part.values()
  }
}

fn number(swept: Set<Int>, node: Int) -> Size { swept.position(node) else panic("it's been swept") }
