// Finds the graph's branches: the stretches with no fork in them, which leave a fork or a loop.
//
// skeleton.stet sends a wave through the graph, which cuts it into a forest of sections. This
// module and its parts use these terms for what follows:
// - A joint is a section that holds its nodes until a branch takes them.
// - A twig is a side shoot that's too short to be a branch. A joint's other children are its limbs.
// - A stop is a joint at which a branch has to end. It's either a fork, which has several limbs, or
//   on a stable loop. A joint that's neither a stop nor a twig is plain.
// - A stretch is a run of plain joints. It's a dead end if it has a stop at one end, and a bridge
//   if it has one at each. Its length is its number of joints.
// - A rim is a stretch that's at least as wide as it's long where it meets a loop, like the edge of
//   a sheet that has a hole in it. It isn't a branch.
// - A mouth is the last section that the wave crosses before a thick fork. Much of it is really
//   part of that fork.
// - A lead-in is the nodes that a bridge takes from the fork at which the wave enters it. Its
//   lenders are the joints that they come from, which are that fork and perhaps its mouth.

part joints, stretches, dead_ends, bridges, proofs/branches

import ./lists { are_apart }
import ./nerve {
  Graph, HasNodes, are_linked, chain_is_one_piece, is_chain, is_one_piece, share_no_node,
}
import ./outward { outward }
import ./patches { Patches }
import ./skeleton { Section, hung_from, sections }

// A length is a number of sections, which in a thin graph is a number of nodes.
pub type BranchLength = Int where it >= 1

// The nodes run outward to the tip. A branch that joins two forks or loops has no tip.
pub data Branch { nodes: List<Int>, tip: Int? }

pub Branch is HasNodes {
  fn own_nodes(self) -> [Int] { @nodes }
}

// A stretch that's shorter than `min_length` isn't a branch. If it's a dead end, it's a twig, which
// makes no fork and belongs to the branch that it's on.
pub fn find_branches<E>(
  graph: Graph,
  loop_nodes: Set<Int>,
  min_length: BranchLength,
  distance: fn(Int, Int) -> F64 fails E,
) -> List<Branch> fails E {
  claim if succeeds { are_sound(result, graph, loop_nodes) }

  neighbors = graph.neighbors()
  roughs = rough_branches(graph, neighbors, loop_nodes, min_length)
  orders = roughs.map(rough => {
    outward(graph, neighbors, rough.base, rough.nodes, rough.is_dead_end, distance)
  })

  order_and_split(roughs, orders, graph, proof_only(loop_nodes))
}

spec fn are_sound(branches: [Branch], graph: Graph, loop_nodes: Set<Int>) -> Bool {
  share_no_node(branches) and every branch in branches {
    keep_off(branch.nodes, loop_nodes)
      and (branch.tip is none or branch.tip == branch.nodes.last())
      and is_one_piece(branch.nodes, graph.links)
  }
}

// Gives each rough branch its order and its tip, and splits any that's in strands. This is apart
// from `find_branches` so that it isn't proved again for each caller's distance.
fn order_and_split(
  roughs: [RoughBranch],
  orders: [List<Int>],
  graph: Graph,
  loop_nodes: ProofOnly<Set<Int>>,
) -> List<Branch> {
  proved require share_no_node(roughs) and orders.size == roughs.size
  proved require every at, rough in roughs {
    keep_off(rough.nodes, loop_nodes) and every node in orders[at] { rough.nodes.has(node) }
  }

  claim are_sound(result, graph, loop_nodes)

  branches = List.filled_by(roughs.size, at => Branch {
    nodes: orders[at],
    tip: if roughs[at].is_dead_end { orders[at].last() } else { none },
  })

  prove share_no_node(branches)
  prove every branch in branches { keep_off(branch.nodes, loop_nodes) }
  in_strands(branches, graph).sorted_by(branch => branch.nodes[0])
}

// A branch before it's put in order. `base` has the nodes that it leaves from.
data RoughBranch { base: List<Int>, nodes: List<Int>, is_dead_end: Bool }

RoughBranch is HasNodes {
  fn own_nodes(self) -> [Int] { @nodes }
}

fn rough_branches(
  graph: Graph,
  neighbors: [List<Int>],
  loop_nodes: Set<Int>,
  min_length: BranchLength,
) -> List<RoughBranch> {
  claim share_no_node(result)
  claim every branch in result { keep_off(branch.nodes, loop_nodes) }

  patches = Patches.of(graph)
  whole = hung_from_loops(sections(graph, patches), loop_nodes)
  var joints = prune(whole, loop_nodes, min_length)

  // Dead ends come first, since a bridge may take in a mouth that one gives up.
  var branches = List<RoughBranch>()
  for start in 0..joints.size {
    invariant hold_apart(joints) and are_marked(joints, loop_nodes) and share_no_node(branches)
    invariant every branch in branches { is_taken(branch.nodes, joints) }

    plan = plan_dead_end(start, joints, patches, min_length) else continue
    branches.push(take_branch(edit joints, plan))
  }

  for bridge in bridges(graph, joints) {
    invariant hold_apart(joints) and are_marked(joints, loop_nodes) and share_no_node(branches)
    invariant every branch in branches { is_taken(branch.nodes, joints) }

    plan = plan_bridge(bridge, whole, joints, neighbors, patches, min_length) else continue
    branches.push(take_branch(edit joints, plan))
  }

  branches
}

// A section has both sides of a loop that isn't stable. If the sides meet only at the stretch's
// ends, which it leaves out, then each is a branch of its own.
fn in_strands(branches: [Branch], graph: Graph) -> List<Branch> {
  claim if share_no_node(branches) { share_no_node(result) }
  claim every strand in result {
    is_one_piece(strand.nodes, graph.links)
      and (strand.tip is none or strand.tip == strand.nodes.last())
      and every node in strand.nodes {
        any branch in branches { branch.nodes.has(node) }
      }
  }

  neighbors = graph.neighbors()
  var strands = List<Branch>()
  for at, branch in branches {
    var rest = copy branch.nodes
    while not rest.is_empty() {
      invariant every node in rest { branch.nodes.has(node) }
      invariant every strand in strands {
        is_one_piece(strand.nodes, graph.links)
          and (strand.tip is none or strand.tip == strand.nodes.last())
          and every node in strand.nodes {
            any done in 0..at + 1 { branches[done].nodes.has(node) }
          }
      }

      invariant if share_no_node(branches) {
        share_no_node(strands) and every strand in strands { are_apart(strand.nodes, rest) }
      }

      nodes = first_piece(rest, neighbors)
      taken = Set.of(nodes)
      rest.retain(node => not taken.has(node))
      strands.push(Branch {
        tip: if nodes.last() == branch.tip { branch.tip } else { none },
        nodes,
      })
    }
  }

  strands
}

// Returns the first of the nodes, and all that links between them join to it, in the same order.
fn first_piece(nodes: [Int], neighbors: [List<Int>]) -> List<Int> {
  require not nodes.is_empty()
  claim every node in result { nodes.has(node) }
  claim every links: List<(Int, Int)> {
    if are_neighbors(neighbors, links) { is_one_piece(result, links) }
  }

  within = Set.of(nodes)
  var chain: List<Int> = [nodes[0]], joined = Set.of(chain), at = 0
  while at < chain.size {
    for other in neighbors[chain[at]] {
      invariant every node: Int { joined.has(node) == chain.has(node) }
      invariant every node in chain { nodes.has(node) }
      invariant every links: List<(Int, Int)> {
        if are_neighbors(neighbors, links) { is_chain(chain, links) }
      }

      if within.has(other) and joined.add(other) { chain.push(other) }
    }

    at += 1
  }

  piece = nodes.filter(node => joined.has(node))
  prove every links: List<(Int, Int)> {
    if are_neighbors(neighbors, links) { is_one_piece(piece, links) }
  } by {
    chain_is_one_piece(chain, piece, links)
  }

  piece
}

spec fn are_neighbors(neighbors: [List<Int>], links: [(Int, Int)]) -> Bool {
  every node, others in neighbors {
    every other in others { are_linked(node, other, links) }
  }
}

spec fn keep_off(nodes: [Int], loop_nodes: Set<Int>) -> Bool {
  every node in nodes { not loop_nodes.has(node) }
}
