// Thins a graph to a forest, so that its forks can be told from its thickness.
//
// With two scores, even a plain curve is several nodes wide, and counting a node's links says
// nothing about forks. So a wave spreads from one end of each piece of the graph, and each
// connected part of its front is a section. Parts of the front that meet again later count as one,
// so the sections fork only where the graph parts for good. If the graph is a tree, each node is a
// section.

import graph as graphs
import ./nerve { Graph }

pub data Section { nodes: List<Int>, parent: Int? = none, children: List<Int> = [] }

// Each section comes after its children.
pub fn sections(graph: Graph) -> List<Section> {
  neighbors = graph.neighbors()
  var found = List<Section>(), probed = Set<Int>(), reached = Set<Int>()
  for start in 0..neighbors.size {
    farthest = fronts_from(neighbors, start, edit probed).last() else continue
    add_sections(edit found, neighbors, fronts_from(neighbors, farthest[0], edit reached))
  }

  found
}

// Returns the same forest, with each tree that has one of `roots` hanging from the first of them.
// Each section still comes after its children.
pub fn hung_from(found: [Section], roots: [Int]) -> List<Section> {
  beside = found.map(section => {
    if section.parent is some(parent) { [parent] + section.children } else { section.children }
  })

  // A tree's old root is its last section.
  var reached = Set<Int>()
  for root in roots { _ = fronts_from(beside, root, edit reached) }
  for root in reverse 0..found.size { _ = fronts_from(beside, root, edit reached) }

  order = reached.keys().reversed()
  List.filled_by(order.size, at => {
    places = beside[order[at]].map(other => order.size - 1 - number(reached, other))
    Section {
      nodes: found[order[at]].nodes,
      parent: places.first_where(place => place > at),
      children: places.filter(place => place < at),
    }
  })
}

// Groups the nodes that `start` reaches by their distance from it, and adds them to `reached`. It
// passes over those that are there already.
fn fronts_from(neighbors: [List<Int>], start: Int, edit reached: Set<Int>) -> List<List<Int>> {
  var fronts = List<List<Int>>(), front = List<Int>()
  if reached.add(start) { front.push(start) }
  while not front.is_empty() {
    next = front.flat_map(node => neighbors[node].filter(neighbor => reached.add(neighbor)))
    fronts.push(replace(edit front, next))
  }

  fronts
}

fn add_sections(edit found: List<Section>, neighbors: [List<Int>], fronts: [List<Int>]) {
  // Nodes are renumbered as they're swept, so a small piece of a large graph costs little.
  var swept = Set<Int>(), joined = graphs.UnionFind.new(), children = List<Int>()
  for front in reverse fronts {
    swept.extend(front)
    for node in front {
      for neighbor in neighbors[node] {
        if swept.position(neighbor) is some(other) { _ = joined.union(number(swept, node), other) }
      }
    }

    var section_of_part = Map<Int, Int>()
    for part, nodes in front.group_by(node => Int(joined.find(number(swept, node)))) {
      section_of_part[part] = found.size
      found.push(Section { nodes: nodes.sorted() })
    }

    for child in children {
      part = joined.find(number(swept, found[child].nodes[0]))
      parent = section_of_part.get(part) else panic("each node is linked to the front before it")
      found[child].parent = parent
      found[parent].children.push(child)
    }

    children = section_of_part.values()
  }
}

fn number(swept: Set<Int>, node: Int) -> Size { swept.position(node) else panic("it's been swept") }
