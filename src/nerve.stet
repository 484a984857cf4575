// The graph of clusters, which topologists call their nerve. Items and nodes are named by their
// positions.

import ./lists { are_apart }

// A cluster of the items in one band of each score. With only one score, `second_band` is 0.
pub data Node { band: Int, second_band: Int, members: List<Int> }

pub type Graph {
  pub readonly nodes: List<Node>,
  pub readonly links: List<(Int, Int)>,  // In ascending order, with the lower node first.
  pub readonly noise: List<Int>,
  pub readonly nodes_of_item: List<List<Int>>,
}
  // Every item is in a node or is noise, and never both.
  claim every item in 0..@nodes_of_item.size {
    @noise.has(item) == not any node in @nodes { node.members.has(item) }
  }

  claim every item in @noise { 0 <= item < @nodes_of_item.size }

  // Two nodes are linked exactly when they share an item.
  claim every b in 0..@nodes.size {
    every a in 0..b { @links.has((a, b)) == share_an_item(@nodes[a], @nodes[b]) }
  }

  claim every link in @links { 0 <= link.0 < link.1 < @nodes.size }
  claim is_index(@nodes_of_item, @nodes)

spec fn share_an_item(a: Node, b: Node) -> Bool {
  any item in a.members { b.members.has(item) }
}

spec fn is_index(nodes_of_item: [List<Int>], nodes: [Node]) -> Bool {
  (every node in nodes {
    every item in node.members { 0 <= item < nodes_of_item.size }
  })
    and (every holders in nodes_of_item {
      every node in holders { 0 <= node < nodes.size }
    })
    and every item, holders in nodes_of_item {
      every at, node in nodes { holders.has(at) == node.members.has(item) }
    }
}

// Links the nodes. Their members have to be in `0..item_count`.
pub fn graph_of(item_count: Size, take nodes: List<Node>) -> Graph {
  claim identical(result.nodes, old nodes) and result.nodes_of_item.size == item_count

  nodes_of_item = index_by_item(item_count, nodes)
  links = pairs_within(nodes_of_item)
  prove every item, holders in nodes_of_item {
    if not holders.is_empty() { nodes[holders[0]].members.has(item) }
  }

  Graph { nodes, links, noise: empty_positions(nodes_of_item), nodes_of_item }
}

// Returns the graph of a longer list, in which each item is wherever `stand_ins[item]` is in this
// one. Each of this graph's items has to stand in for itself, at its place in `positions`, so that
// its links stay true.
pub fn expanded(graph: Graph, stand_ins: [Int], positions: [Int]) -> Graph {
  require positions.size == graph.nodes_of_item.size
  require every item, position in positions { stand_ins.get(position) == item }
  claim are_expanded(result.nodes, graph.nodes, stand_ins)
  claim result.links == graph.links and result.nodes_of_item.size == stand_ins.size
  claim every item, stand_in in stand_ins { result.noise.has(item) == graph.noise.has(stand_in) }

  nodes_of_item = stand_ins.map(stand_in => graph.nodes_of_item[stand_in])
  var nodes = graph.nodes.map(node => Node { ..node, members: [] })
  for item, holders in nodes_of_item {
    invariant are_expanded(nodes, graph.nodes, stand_ins[..item])

    for done, holder in holders {
      invariant nodes.size == graph.nodes.size and every at, node in nodes {
        node.band == graph.nodes[at].band
          and node.second_band == graph.nodes[at].second_band
          and every each: Int {
            node.members.has(each)
              == if each == item {
                holders[..done].has(at)
              } else {
                0 <= each < item and graph.nodes[at].members.has(stand_ins[each])
              }
          }
      }

      nodes[holder].members.push(item)
    }
  }

  prove every item, holders in nodes_of_item {
    if not holders.is_empty() { nodes[holders[0]].members.has(item) }
  }

  prove every b in 0..nodes.size {
    every a in 0..b {
      share_an_item(nodes[a], nodes[b]) == share_an_item(graph.nodes[a], graph.nodes[b])
    }
  } by {
    prove every item in graph.nodes[a].members {
      if graph.nodes[b].members.has(item) { share_an_item(nodes[a], nodes[b]) }
    } by {
      prove stand_ins[positions[item]] == item
    }
  }

  Graph { nodes, links: graph.links, noise: empty_positions(nodes_of_item), nodes_of_item }
}

// Whether these are the same nodes, with the items that their members stand in for.
pub spec fn are_expanded(nodes: [Node], before: [Node], stand_ins: [Int]) -> Bool {
  nodes.size == before.size and every at, node in nodes {
    node.band == before[at].band
      and node.second_band == before[at].second_band
      and every item: Int {
        node.members.has(item)
          == (0 <= item < stand_ins.size and before[at].members.has(stand_ins[item]))
      }
  }
}

fn index_by_item(item_count: Size, nodes: [Node]) -> List<List<Int>> {
  claim result.size == item_count and is_index(result, nodes)

  var nodes_of_item = List.filled(item_count, List<Int>())
  for at, node in nodes {
    for done, item in node.members {
      invariant every holders in nodes_of_item {
        every holder in holders { 0 <= holder <= at }
      }

      invariant every each, holders in nodes_of_item {
        holders.has(at) == node.members[..done].has(each)
          and every earlier in 0..at { holders.has(earlier) == nodes[earlier].members.has(each) }
      }

      nodes_of_item[item].push(at)
    }
  }

  nodes_of_item
}

fn empty_positions(lists: [List<Int>]) -> List<Int> {
  claim every at, list in lists { result.has(at) == list.is_empty() }
  claim every at in result { 0 <= at < lists.size }

  var positions = List<Int>()
  for at, list in lists {
    if list.is_empty() { positions.push(at) }
  }

  positions
}

// Returns each pair of numbers that some group has both of.
fn pairs_within(groups: [List<Int>]) -> List<(Int, Int)> {
  claim every pair in result {
    pair.0 < pair.1 and any group in groups { group.has(pair.0) and group.has(pair.1) }
  }

  claim every group in groups {
    every a in group {
      every b in group {
        if a < b { result.has((a, b)) }
      }
    }
  }

  var pairs = Set<(Int, Int)>()
  for at, group in groups {
    invariant every pair in pairs {
      pair.0 < pair.1 and any done in groups { done.has(pair.0) and done.has(pair.1) }
    }

    invariant every done in groups[..at] {
      every a in done {
        every b in done {
          if a < b { pairs.has((a, b)) }
        }
      }
    }

    add_pairs(edit pairs, group)
  }

  pairs.keys().sorted()
}

fn add_pairs(edit pairs: Set<(Int, Int)>, group: [Int]) {
  claim every a: Int, b: Int {
    pairs.has((a, b)) == ((old pairs).has((a, b)) or (a < b and group.has(a) and group.has(b)))
  }

  for i, low in group {
    invariant every a: Int, b: Int {
      pairs.has((a, b))
        == ((old pairs).has((a, b)) or (a < b and group[..i].has(a) and group.has(b)))
    }

    spec before = pairs
    for j, high in group {
      invariant every a: Int, b: Int {
        pairs.has((a, b)) == (before.has((a, b)) or (a < b and a == low and group[..j].has(b)))
      }

      if low < high { pairs.add((low, high)) }
    }
  }
}

// Returns the items that are in any of these nodes, in ascending order.
pub fn Graph.members_of(self, nodes: [Int]) -> List<Int> {
  claim are_members(result, nodes, @nodes)

  var members = Set<Int>()
  for done, node in nodes {
    invariant every at in nodes[..done] { 0 <= at < @nodes.size }
    invariant every item: Int {
      members.has(item) == any at in nodes[..done] { @nodes[at].members.has(item) }
    }

    members.extend(@nodes[node].members)
  }

  members.keys().sorted()
}

// Whether `members` lists just the items of the chosen nodes, once each.
pub spec fn are_members(members: [Int], chosen: [Int], nodes: [Node]) -> Bool {
  (every at in chosen { 0 <= at < nodes.size })
    and (every at in chosen {
      every item in nodes[at].members { members.has(item) }
    })
    and (every item in members {
      any at in chosen { nodes[at].members.has(item) }
    })
    and every b in 0..members.size {
      every a in 0..b { members[a] < members[b] }
    }
}

// A part of a graph, such as a section or a branch. Only claims use this.
pub trait HasNodes { own_nodes(self) -> [Int] }

pub spec fn share_no_node<T: HasNodes>(parts: [T]) -> Bool {
  every b in 0..parts.size {
    every a in 0..b { are_apart(parts[a].own_nodes(), parts[b].own_nodes()) }
  }
}

pub spec fn are_linked(a: Int, b: Int, links: [(Int, Int)]) -> Bool {
  if a < b { links.has((a, b)) } else { b < a and links.has((b, a)) }
}

// Whether, however these nodes are split in two, a link joins the two sides.
pub spec fn is_one_piece(nodes: [Int], links: [(Int, Int)]) -> Bool {
  opaque
  every side: List<Int> { not is_cut_off(side, nodes, links) }
}

spec fn is_cut_off(side: [Int], nodes: [Int], links: [(Int, Int)]) -> Bool {
  (any a in nodes { side.has(a) }) and (any b in nodes { not side.has(b) }) and every a in nodes {
    every b in nodes {
      if are_linked(a, b, links) { side.has(a) == side.has(b) }
    }
  }
}

// Whether each node but the first is linked to an earlier one.
pub spec fn is_chain(nodes: [Int], links: [(Int, Int)]) -> Bool {
  every at in 1..nodes.size {
    any earlier in 0..at { are_linked(nodes[earlier], nodes[at], links) }
  }
}

pub proof fn chain_is_one_piece(chain: [Int], nodes: [Int], links: [(Int, Int)]) {
  require is_chain(chain, links)
  require (every node in chain { nodes.has(node) }) and every node in nodes { chain.has(node) }
  claim is_one_piece(nodes, links)

  prove every side: List<Int> { not is_cut_off(side, nodes, links) } by {
    if is_cut_off(side, nodes, links) { chain_is_on_one_side(side, chain, chain.size, links) }
  }
}

proof fn chain_is_on_one_side(side: [Int], chain: [Int], count: Int, links: [(Int, Int)]) {
  require is_chain(chain, links) and 0 <= count <= chain.size
  require every a in chain {
    every b in chain {
      if are_linked(a, b, links) { side.has(a) == side.has(b) }
    }
  }

  decreases count
  claim every at in 0..count { side.has(chain[at]) == side.has(chain[0]) }

  if count > 0 { chain_is_on_one_side(side, chain, count - 1, links) }
}

// Returns the nodes that each node is linked to, in ascending order.
pub fn Graph.neighbors(self) -> List<List<Int>> {
  claim result.size == @nodes.size
  claim every node, others in result {
    every other: Int { others.has(other) == are_linked(node, other, @links) }
  }

  var neighbors = List.filled(@nodes.size, List<Int>())
  for done, (a, b) in @links {
    invariant every node, others in neighbors {
      every other: Int { others.has(other) == are_linked(node, other, @links[..done]) }
    }

    neighbors[a].push(b)
    neighbors[b].push(a)
  }

  neighbors
}
