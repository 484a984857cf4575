// Finds the graph's branches: the stretches with no fork in them, which leave a fork or a loop.

part bridges

import ./lists { are_apart }
import ./nerve { Graph, are_linked, chain_is_one_piece, is_chain, is_one_piece }
import ./outward { outward }
import ./patches { Patches }
import ./skeleton { Section, hung_from, sections, share_no_node }

// A length is a number of sections, which in a thin graph is a number of nodes.
pub type BranchLength = Int where it >= 1

// The nodes run outward to the tip. A branch that joins two forks or loops has no tip.
pub data Branch { nodes: List<Int>, tip: Int? }

// A stretch that's shorter than `min_length` isn't a branch. If it's a dead end, it's a twig, which
// makes no fork and belongs to the branch that it's on.
pub fn find_branches<E>(
  graph: Graph,
  loop_nodes: Set<Int>,
  min_length: BranchLength,
  distance: fn(Int, Int) -> F64 fails E,
) -> List<Branch> fails E {
  claim if succeeds { are_sound(result, graph, loop_nodes) }

  neighbors = graph.neighbors()
  roughs = rough_branches(graph, neighbors, loop_nodes, min_length)
  orders = roughs.map(rough => {
    outward(graph, neighbors, rough.base, rough.nodes, rough.is_dead_end, distance)
  })

  finished(roughs, orders, graph, proof_only(loop_nodes))
}

spec fn are_sound(branches: [Branch], graph: Graph, loop_nodes: Set<Int>) -> Bool {
  are_disjoint(branches) and every branch in branches {
    keep_off(branch.nodes, loop_nodes)
      and (branch.tip is none or branch.tip == branch.nodes.last())
      and is_one_piece(branch.nodes, graph.links)
  }
}

// This is apart from `find_branches` so that it isn't proved again for each caller's distance.
fn finished(
  roughs: [RoughBranch],
  orders: [List<Int>],
  graph: Graph,
  loop_nodes: ProofOnly<Set<Int>>,
) -> List<Branch> {
  proved require keep_apart(roughs) and orders.size == roughs.size
  proved require every at, rough in roughs {
    keep_off(rough.nodes, loop_nodes) and every node in orders[at] { rough.nodes.has(node) }
  }

  claim are_sound(result, graph, loop_nodes)

  branches = List.filled_by(roughs.size, at => Branch {
    nodes: orders[at],
    tip: if roughs[at].is_dead_end { orders[at].last() } else { none },
  })

  prove are_disjoint(branches)
  prove every branch in branches { keep_off(branch.nodes, loop_nodes) }
  in_strands(branches, graph).sorted_by(branch => branch.nodes[0])
}

// A branch before it's put in order. `base` has the nodes that it leaves from.
data RoughBranch { base: List<Int>, nodes: List<Int>, is_dead_end: Bool }

fn rough_branches(
  graph: Graph,
  neighbors: [List<Int>],
  loop_nodes: Set<Int>,
  min_length: BranchLength,
) -> List<RoughBranch> {
  claim keep_apart(result)
  claim every branch in result { keep_off(branch.nodes, loop_nodes) }

  patches = Patches.of(graph)
  found = hung_from_loops(sections(graph, patches), loop_nodes)
  var joints = prune(found, loop_nodes, min_length)

  // Dead ends come first, since a bridge may take in a mouth that one gives up.
  var branches = List<RoughBranch>()
  for start in 0..joints.size {
    invariant hold_apart(joints) and are_marked(joints, loop_nodes) and keep_apart(branches)
    invariant every branch in branches { is_taken(branch.nodes, joints) }

    if not joints[start].is_plain() { continue }
    if joints[start].parent is some(parent) and joints[parent].is_plain() { continue }
    stretch = stretch_from(joints, start)
    if joints[start].parent is not none and next_stop(joints, stretch) is not none { continue }
    if stretch.size < min_length or is_rim(patches, joints, stretch) { continue }
    own = without_mouths(joints, stretch, min_length)
    if take_branch(edit joints, own) is some(branch) { branches.push(branch) }
  }

  for bridge in bridges(graph, joints) {
    invariant hold_apart(joints) and are_marked(joints, loop_nodes) and keep_apart(branches)
    invariant every branch in branches { is_taken(branch.nodes, joints) }

    span = bridge.span(found, joints, neighbors, min_length)
    if bridge.is_too_short(span.lead_in, joints, patches, min_length) { continue }
    if take_span(edit joints, span) is some(branch) { branches.push(branch) }
  }

  branches
}

// A section has both sides of a loop that isn't stable. If the sides meet only at the stretch's
// ends, which it leaves out, then each is a branch of its own.
fn in_strands(branches: [Branch], graph: Graph) -> List<Branch> {
  claim if are_disjoint(branches) { are_disjoint(result) }
  claim every strand in result {
    is_one_piece(strand.nodes, graph.links)
      and (strand.tip is none or strand.tip == strand.nodes.last())
      and every node in strand.nodes {
        any branch in branches { branch.nodes.has(node) }
      }
  }

  neighbors = graph.neighbors()
  var strands = List<Branch>()
  for at, branch in branches {
    var rest = copy branch.nodes
    while not rest.is_empty() {
      invariant every node in rest { branch.nodes.has(node) }
      invariant every strand in strands {
        is_one_piece(strand.nodes, graph.links)
          and (strand.tip is none or strand.tip == strand.nodes.last())
          and every node in strand.nodes {
            any done in 0..at + 1 { branches[done].nodes.has(node) }
          }
      }

      invariant if are_disjoint(branches) {
        are_disjoint(strands) and every strand in strands { are_apart(strand.nodes, rest) }
      }

      nodes = first_piece(rest, neighbors)
      taken = Set.of(nodes)
      rest.retain(node => not taken.has(node))
      strands.push(Branch {
        tip: if nodes.last() == branch.tip { branch.tip } else { none },
        nodes,
      })
    }
  }

  strands
}

// Returns the first of the nodes, and all that links between them join to it, in the same order.
fn first_piece(nodes: [Int], neighbors: [List<Int>]) -> List<Int> {
  require not nodes.is_empty()
  claim every node in result { nodes.has(node) }
  claim every links: List<(Int, Int)> {
    if are_neighbors(neighbors, links) { is_one_piece(result, links) }
  }

  within = Set.of(nodes)
  var chain: List<Int> = [nodes[0]], joined = Set.of(chain), at = 0
  while at < chain.size {
    for other in neighbors[chain[at]] {
      invariant every node: Int { joined.has(node) == chain.has(node) }
      invariant every node in chain { nodes.has(node) }
      invariant every links: List<(Int, Int)> {
        if are_neighbors(neighbors, links) { is_chain(chain, links) }
      }

      if within.has(other) and joined.add(other) { chain.push(other) }
    }

    at += 1
  }

  piece = nodes.filter(node => joined.has(node))
  prove every links: List<(Int, Int)> {
    if are_neighbors(neighbors, links) { is_one_piece(piece, links) }
  } by {
    chain_is_one_piece(chain, piece, links)
  }

  piece
}

spec fn are_neighbors(neighbors: [List<Int>], links: [(Int, Int)]) -> Bool {
  every node, others in neighbors {
    every other in others { are_linked(node, other, links) }
  }
}

spec fn are_disjoint(branches: [Branch]) -> Bool {
  every b in 0..branches.size {
    every a in 0..b { are_apart(branches[a].nodes, branches[b].nodes) }
  }
}

spec fn keep_apart(branches: [RoughBranch]) -> Bool {
  every b in 0..branches.size {
    every a in 0..b { are_apart(branches[a].nodes, branches[b].nodes) }
  }
}

spec fn keep_off(nodes: [Int], loop_nodes: Set<Int>) -> Bool {
  every node in nodes { not loop_nodes.has(node) }
}

// Pruning never takes the way to a root for a twig. That's right if the root is on a loop, or is
// the far end of a piece that has none. But beside a small loop, the far end may be a twig's.
fn hung_from_loops(found: [Section], loop_nodes: Set<Int>) -> List<Section> {
  claim if share_no_node(found) { share_no_node(result) }

  var on_loops = List<Int>()
  for at, section in reverse found {
    if section.nodes.any(node => loop_nodes.has(node)) { on_loops.push(at) }
  }

  hung_from(found, on_loops)
}

// A section, once twigs have been told from the limbs that are worth following. A twig's nodes move
// to the joint that it's on, and from there to a branch, so none is ever in two places.
data Joint {
  nodes: List<Int>,
  depth: Int,
  parent: Int?,
  limbs: List<Int>,
  twig_nodes: List<Int>,
  is_on_loop: Bool,
  leads_to_loop: Bool,  // It's on one, or has one beyond it.
  is_twig: Bool = false,
}

fn Joint.is_plain(self) -> Bool { not @is_twig and not @is_on_loop and @limbs.size <= 1 }

spec fn Joint.holds(self, node: Int) -> Bool { @nodes.has(node) or @twig_nodes.has(node) }

spec fn is_taken(nodes: [Int], joints: [Joint]) -> Bool {
  every joint in joints {
    every node in nodes { not joint.holds(node) }
  }
}

spec fn hold_apart(joints: [Joint]) -> Bool {
  (every joint in joints { are_apart(joint.nodes, joint.twig_nodes) })
    and every b in 0..joints.size {
      every a in 0..b {
        every node: Int { not (joints[a].holds(node) and joints[b].holds(node)) }
      }
    }
}

// Whether every joint that has a loop's node says so, and so does each on the way to it.
spec fn are_marked(joints: [Joint], loop_nodes: Set<Int>) -> Bool {
  lead_nowhere_unmarked(joints) and every joint in joints {
    keep_off(joint.twig_nodes, loop_nodes)
      and (joint.is_on_loop or keep_off(joint.nodes, loop_nodes))
  }
}

spec fn lead_nowhere_unmarked(joints: [Joint]) -> Bool {
  every joint in joints {
    joint.leads_to_loop or (not joint.is_on_loop and are_dead_ends(joint.limbs, joints))
  }
}

spec fn are_dead_ends(chosen: [Int], joints: [Joint]) -> Bool {
  every at in chosen { 0 <= at < joints.size and not joints[at].leads_to_loop }
}

spec fn are_off_loops(chosen: [Int], joints: [Joint]) -> Bool {
  every at in chosen { 0 <= at < joints.size and not joints[at].is_on_loop }
}

// Whether the joints are as they were, but that some have given up their nodes.
spec fn are_left_of(joints: [Joint], before: [Joint]) -> Bool {
  joints.size == before.size and every at, joint in joints {
    joint.limbs == before[at].limbs
      and joint.is_on_loop == before[at].is_on_loop
      and joint.leads_to_loop == before[at].leads_to_loop
      and (every node in joint.nodes { before[at].nodes.has(node) })
      and (every node in joint.twig_nodes { before[at].twig_nodes.has(node) })
  }
}

fn prune(found: [Section], loop_nodes: Set<Int>, min_length: BranchLength) -> List<Joint> {
  proved require share_no_node(found)
  claim hold_apart(result) and are_marked(result, loop_nodes)

  var joints = List<Joint>(), reach = List<Int>()
  for at, section in found {
    // No node is held twice, and none of a loop's is in a twig.
    invariant hold_apart(joints) and are_marked(joints, loop_nodes)
    invariant every later in at..found.size { is_taken(found[later].nodes, joints) }

    // The way to a loop is never a dead end. The longest child is never a twig either, or each
    // branch would be pruned back from its tip.
    longest = section.children.max_by(child => (joints[child].leads_to_loop, reach[child]))
    var limbs = List<Int>(), twigs = List<Int>()
    for child in section.children {
      is_limb = joints[child].leads_to_loop or reach[child] >= min_length or child == longest
      if is_limb { limbs.push(child) } else { twigs.push(child) }
    }

    twig_nodes = take_twigs(edit joints, twigs)

    is_on_loop = section.nodes.any(node => loop_nodes.has(node))
    leads_to_loop = is_on_loop or limbs.any(limb => joints[limb].leads_to_loop)
    reach.push(1 + (limbs.map(limb => reach[limb]).max() else 0))
    joints.push(Joint {
      nodes: section.nodes,
      depth: section.depth,
      parent: section.parent,
      limbs,
      twig_nodes,
      is_on_loop,
      leads_to_loop,
    })
  }

  joints
}

// Marks these joints and all that's beyond them as twigs, and takes their nodes.
fn take_twigs(edit joints: List<Joint>, take pending: List<Int>) -> List<Int> {
  proved require hold_apart(joints)
    and lead_nowhere_unmarked(joints)
    and are_dead_ends(pending, joints)
  claim are_left_of(joints, old joints) and is_taken(result, joints)
  claim every node in result {
    any joint in old joints { not joint.is_on_loop and joint.holds(node) }
  }

  var nodes = List<Int>()
  while pending.pop() is some(at) {
    invariant are_left_of(joints, old joints)
      and is_taken(nodes, joints)
      and are_dead_ends(pending, joints)

    joints[at].is_twig = true
    nodes.append(replace(edit joints[at].nodes, []) + replace(edit joints[at].twig_nodes, []))
    pending.extend(joints[at].limbs)
  }

  nodes
}

fn stretch_from(joints: [Joint], start: Int) -> List<Int> {
  claim if 0 <= start < joints.size and not joints[start].is_on_loop {
    are_off_loops(result, joints)
  }

  var stretch: List<Int> = [start], at = start
  while joints[at].limbs is [next] and joints[next].is_plain() {
    stretch.push(next)
    at = next
  }

  stretch
}

// Returns the fork or the loop that's after the stretch, if there is one.
fn next_stop(joints: [Joint], stretch: [Int]) -> Int? {
  joints[stretch[stretch.size - 1]].limbs.first()
}

// The rim of a sheet with a hole in it is a stretch too, but where it meets the loop it's at least
// as wide as it's long. This takes a dead end, which hangs from any loop that it meets.
fn is_rim(patches: Patches, joints: [Joint], stretch: [Int]) -> Bool {
  first = joints[stretch[0]]
  first.parent is some(parent)
    and joints[parent].is_on_loop
    and patches.is_stubby(joints[parent].nodes, first.nodes, stretch.size)
}

// The wave is some way into a thick fork before its front parts, so the stretch that it comes by
// has more of the fork than the others do. Which one that is can differ with the slicing, and it
// would then match no other. So it gives up its last section there, if it can spare one.
fn without_mouths(joints: [Joint], stretch: [Int], min_length: BranchLength) -> List<Int> {
  claim every at in result { stretch.has(at) }

  (first, last) = (joints[stretch[0]], joints[stretch[stretch.size - 1]])
  from = if first.parent is some(parent) and first.is_mouth_of(joints[parent]) { 1 } else { 0 }
  to = stretch.size - if last.limbs.any(limb => last.is_mouth_of(joints[limb])) { 1 } else { 0 }
  if to - from >= min_length { stretch[from..to] } else { stretch }
}

fn Joint.is_mouth_of(self, fork: Joint) -> Bool {
  @depth < fork.depth and @nodes.size > 2 and fork.nodes.size > 1
}

// Returns none for a stretch that's a whole piece of the graph, since it branches from nothing.
fn take_branch(edit joints: List<Joint>, stretch: [Int]) -> RoughBranch? {
  proved require hold_apart(joints) and are_off_loops(stretch, joints)
  claim are_left_of(joints, old joints)
  claim if result is some(branch) {
    is_taken(branch.nodes, joints) and every node in branch.nodes {
      any joint in old joints { not joint.is_on_loop and joint.holds(node) }
    }
  }

  (before, after) = (joints[stretch[0]].parent, next_stop(joints, stretch))
  base = joints[try (before else after)].nodes
  is_dead_end = before is none or after is none
  RoughBranch { base, nodes: take_joints(edit joints, stretch), is_dead_end }
}

fn take_joints(edit joints: List<Joint>, stretch: [Int]) -> List<Int> {
  proved require hold_apart(joints) and are_off_loops(stretch, joints)
  claim are_left_of(joints, old joints) and is_taken(result, joints)
  claim every node in result {
    any joint in old joints { not joint.is_on_loop and joint.holds(node) }
  }

  var nodes = List<Int>()
  for at in stretch {
    nodes.append(replace(edit joints[at].twig_nodes, []) + replace(edit joints[at].nodes, []))
  }

  nodes
}
