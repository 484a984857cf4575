// Thins a graph to a forest, so that its forks can be told from its thickness.
//
// With two scores, even a plain curve is several nodes wide, and counting a node's links says
// nothing about forks. So a wave spreads from one end of each piece of the graph, and each
// connected part of its front is a section. Parts of the front that meet again later count as one,
// so the sections fork only where the graph parts for good. If the graph is a tree, each node is a
// section.

import graph as graphs
import ./lists { are_apart, are_disjoint }
import ./nerve { Graph, HasNodes, share_no_node }
import ./patches { Patches }
import ./ties { node_ranks, places_in }

// The depth is how many links it is from where the wave started.
pub data Section { nodes: List<Int>, depth: Int, parent: Int? = none, children: List<Int> = [] }

pub Section is HasNodes {
  fn own_nodes(self) -> [Int] { @nodes }
}

pub fn Section.beside(self) -> List<Int> {
  if @parent is some(parent) { [parent] + @children } else { @children }
}

// Each section comes after its children. Neither they nor their order depend on the nodes' numbers.
pub fn sections(graph: Graph, patches: Patches) -> List<Section> {
  claim share_no_node(result)

  ranks = node_ranks(graph)
  var neighbors = graph.neighbors()
  for edit others in neighbors { others.sort_by(node => ranks[node]) }

  var found = List<Section>(), probed = Set<Int>(), reached = Set<Int>()
  for start in places_in(ranks) {
    invariant every section in found {
      every node in section.nodes { reached.has(node) }
    }

    farthest = fronts_from(neighbors, start, edit probed).last() else continue
    root = best_root(neighbors, patches, farthest)
    add_sections(edit found, neighbors, fronts_from(neighbors, root, edit reached))
  }

  found
}

// Each takes a pass over the piece. In trials, more found few more arms.
const max_roots = 6

// In a thick graph, the front only parts some way past a fork, so a wave from one end can miss a
// short arm that a wave from another finds. This tries several ends in turn, starting with one of
// the farthest nodes from anywhere, and going on to those where each wave dies out.
fn best_root(neighbors: [List<Int>], patches: Patches, farthest: [Int]) -> Int {
  var ends = Deque<List<Int>>(), merits = Map<Int, Merit>()
  ends.push_back(farthest)
  while merits.size < max_roots and ends.pop_front() is some(end) {
    root = end.first_where(node => not merits.has(node)) else continue
    var found = List<Section>(), reached = Set<Int>()
    fronts = fronts_from(neighbors, root, edit reached)
    add_sections(edit found, neighbors, fronts)
    merits[root] = merit_of(found, patches)

    last = Set.of(fronts[fronts.size - 1])
    for section in found {
      if last.has(section.nodes[0]) { ends.push_back(section.nodes) }
    }

    ends.push_back(end)
  }

  merits.keys().max_by(root => merits[root].rank()) else panic("a front has a node")
}

// A fork counts once for each arm that leaves it, after the first. `total_depth` adds up how many
// links each node is from the root.
data Merit { slender_forks: Int, forks: Int, total_depth: Int }

// The best wave forks into the most slender arms, and then into the fewest stubby ones, such as the
// corners of a filled shape. Beyond that, it starts farthest from the bulk of the piece, which is
// likely to be the same place in every slicing.
fn Merit.rank(self) -> (Int, Int, Int) { (@slender_forks, -@forks, @total_depth) }

fn merit_of(found: [Section], patches: Patches) -> Merit {
  widest = widest_so_far(found)
  var lengths = List<Int>(), slender_forks = 0, forks = 0
  for section in found {
    lengths.push(1 + (section.children.map(child => lengths[child]).max() else 0))
    arms = section.children.filter(child => lengths[child] > 1)
    parent = section.parent else continue
    if arms.size < 2 { continue }
    forks += arms.size - 1

    // The way that the wave came by has to be an arm too. Across a square, it's about as wide as
    // it's long, so it has to be longer than that by half.
    wide = found[widest[parent]]
    is_in_bulk = wide.parent is some(before)
      and patches.is_stubby(found[before].nodes, wide.nodes, 1 + section.depth * 2 / 3)
    if is_in_bulk { continue }

    stubby = arms.count(arm => patches.is_stubby(section.nodes, found[arm].nodes, lengths[arm]))
    slender_forks += max(arms.size - stubby - 1, 0)
  }

  total_depth = found.sum(section => section.depth * section.nodes.size)
  Merit { slender_forks, forks, total_depth }
}

// For each section, returns the one with the most nodes on the way from the root to it.
fn widest_so_far(found: [Section]) -> List<Int> {
  var widest = List.filled_by(found.size, at => at)
  for at, section in reverse found {
    if section.parent is some(parent) and found[widest[parent]].nodes.size > section.nodes.size {
      widest[at] = widest[parent]
    }
  }

  widest
}

// Returns the same forest, with each tree that has one of `roots` hanging from the first of them.
// Each section still comes after its children.
pub fn hung_from(found: [Section], roots: [Int]) -> List<Section> {
  claim if share_no_node(found) { share_no_node(result) }

  beside = found.map(section => section.beside())

  // A tree's old root is its last section.
  var reached = Set<Int>()
  for root in roots { _ = fronts_from(beside, root, edit reached) }
  for root in reverse 0..found.size { _ = fronts_from(beside, root, edit reached) }

  order = reached.keys().reversed()
  List.filled_by(order.size, at => {
    places = beside[order[at]].map(other => order.size - 1 - number(reached, other))
    Section {
      ..found[order[at]],
      parent: places.first_where(place => place > at),
      children: places.filter(place => place < at),
    }
  })
}

// Groups the nodes that `start` reaches by their distance from it, and adds them to `reached`. It
// passes over those that are there already.
fn fronts_from(neighbors: [List<Int>], start: Int, edit reached: Set<Int>) -> List<List<Int>> {
  claim are_disjoint(result)
  claim every front in result {
    every node in front { reached.has(node) and not (old reached).has(node) }
  }

  claim every node in old reached { reached.has(node) }

  var fronts = List<List<Int>>(), front = List<Int>()
  if reached.add(start) { front.push(start) }
  while not front.is_empty() {
    invariant are_disjoint(fronts) and every done in fronts { are_apart(done, front) }
    invariant every done in fronts {
      every node in done { reached.has(node) and not (old reached).has(node) }
    }

    invariant every node in front { reached.has(node) and not (old reached).has(node) }
    invariant every node in old reached { reached.has(node) }

    next = next_front(neighbors, front, edit reached)
    fronts.push(replace(edit front, next))
  }

  fronts
}

fn next_front(neighbors: [List<Int>], front: [Int], edit reached: Set<Int>) -> List<Int> {
  claim every node: Int {
    reached.has(node) == ((old reached).has(node) or result.has(node))
  }

  claim every node in result { not (old reached).has(node) }

  var next = List<Int>()
  for node in front {
    for neighbor in neighbors[node] {
      if reached.add(neighbor) { next.push(neighbor) }
    }
  }

  next
}

fn add_sections(edit found: List<Section>, neighbors: [List<Int>], fronts: [List<Int>]) {
  proved require share_no_node(found) and are_disjoint(fronts)
  proved require every section in found {
    every front in fronts { are_apart(section.nodes, front) }
  }

  claim share_no_node(found)
  claim every section in found {
    every node in section.nodes {
      (any earlier in old found { earlier.nodes.has(node) })
        or any front in fronts { front.has(node) }
    }
  }

  // Nodes are renumbered as they're swept, so a small piece of a large graph costs little.
  var swept = Set<Int>(), joined = graphs.UnionFind.new(), children = List<Int>()
  for at, front in reverse fronts {
    invariant every section in found {
      every ahead in 0..at { are_apart(section.nodes, fronts[ahead]) }
    }

    invariant every section in found {
      every node in section.nodes {
        (any earlier in old found { earlier.nodes.has(node) })
          or any each in fronts { each.has(node) }
      }
    }

    swept.extend(front)
    for node in front {
      for neighbor in neighbors[node] {
        if swept.position(neighbor) is some(other) { _ = joined.union(number(swept, node), other) }
      }
    }

    parts = parts_of(front, swept, edit joined)
    var section_of_part = Map<Int, Int>()
    for part, nodes in parts {
      invariant every section in found {
        every other, others in parts {
          if _rest.has(other) { are_apart(section.nodes, others) }
        }
      }

      section_of_part[part] = found.size
      found.push(Section { nodes, depth: at })
    }

    for child in children {
      invariant share_no_node(found)

      part = joined.find(number(swept, found[child].nodes[0]))
      parent = section_of_part.get(part) else panic("each node is linked to the front before it")
      found[child].parent = parent
      found[parent].children.push(child)
    }

    children = section_of_part.values()
  }
}

// Groups the front's nodes by the parts that they're in.
fn parts_of(front: [Int], swept: Set<Int>, edit joined: graphs.UnionFind) -> Map<Int, List<Int>> {
  claim every _, nodes in result {
    every node in nodes { front.has(node) }
  }

  claim every part, nodes in result {
    every other, others in result { part == other or are_apart(nodes, others) }
  }

  part_of = Map.of(front, node => (node, Int(joined.find(number(swept, node)))))
  front.group_by(node => part_of[node])
}

fn number(swept: Set<Int>, node: Int) -> Size { swept.position(node) else panic("it's been swept") }
