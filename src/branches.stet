// Finds the graph's branches: the stretches with no fork in them, which leave a fork or a loop.

import ./nerve { Graph }
import ./skeleton { Section, hung_from, sections }

// A length is a number of sections, which in a thin graph is a number of nodes.
pub type BranchLength = Int where it >= 1

// The nodes run outward to the tip. A branch that joins two forks or loops has no tip.
pub data Branch { nodes: List<Int>, tip: Int? }

// A stretch that's shorter than `min_length` isn't a branch. If it's a dead end, it's a twig, which
// makes no fork and belongs to the branch that it's on.
pub fn find_branches(graph: Graph, loop_nodes: Set<Int>, min_length: BranchLength) -> List<Branch> {
  joints = prune(hung_from_loops(sections(graph), loop_nodes), loop_nodes, min_length)
  var branches = List<Branch>()
  for start, joint in joints {
    if not joint.is_plain() { continue }
    if joint.parent is some(parent) and joints[parent].is_plain() { continue }
    stretch = stretch_from(joints, start)
    if stretch.size < min_length or is_rim(graph, joints, stretch) { continue }
    if branch_of(joints, stretch) is some(branch) { branches.push(branch) }
  }

  branches.sorted_by(branch => branch.nodes[0])
}

// Pruning never takes the way to a root for a twig. That's right if the root is on a loop, or is
// the far end of a piece that has none. But beside a small loop, the far end may be a twig's.
fn hung_from_loops(found: [Section], loop_nodes: Set<Int>) -> List<Section> {
  var on_loops = List<Int>()
  for at, section in reverse found {
    if section.nodes.any(node => loop_nodes.has(node)) { on_loops.push(at) }
  }

  hung_from(found, on_loops)
}

// A section, once twigs have been told from the limbs that are worth following.
data Joint {
  nodes: List<Int>,
  parent: Int?,
  limbs: List<Int>,
  twig_nodes: List<Int>,
  is_on_loop: Bool,
  is_twig: Bool = false,
}

fn Joint.is_plain(self) -> Bool { not @is_twig and not @is_on_loop and @limbs.size <= 1 }

fn prune(found: [Section], loop_nodes: Set<Int>, min_length: BranchLength) -> List<Joint> {
  var joints = List<Joint>(), reach = List<Int>()
  for section in found {
    // The longest child is never a twig, or each branch would be pruned back from its tip.
    longest = section.children.max_by(child => reach[child])
    limbs = section.children.filter(child => reach[child] >= min_length or child == longest)
    twigs = section.children.filter(child => reach[child] < min_length and child != longest)
    twig_nodes = mark_twigs(edit joints, twigs)

    // The way to a loop is never a dead end, so it counts as longer than any.
    is_on_loop = section.nodes.any(node => loop_nodes.has(node))
    length = 1 + (limbs.map(limb => reach[limb]).max() else 0)
    reach.push(if is_on_loop { found.size } else { length })
    joints.push(Joint {
      nodes: section.nodes,
      parent: section.parent,
      limbs,
      twig_nodes,
      is_on_loop,
    })
  }

  joints
}

// Marks these joints and all that's beyond them, and returns their nodes.
fn mark_twigs(edit joints: List<Joint>, take pending: List<Int>) -> List<Int> {
  var nodes = List<Int>()
  while pending.pop() is some(at) {
    joints[at].is_twig = true
    nodes.extend(joints[at].nodes + joints[at].twig_nodes)
    pending.extend(joints[at].limbs)
  }

  nodes
}

fn stretch_from(joints: [Joint], start: Int) -> List<Int> {
  var stretch: List<Int> = [start], at = start
  while joints[at].limbs is [next] and joints[next].is_plain() {
    stretch.push(next)
    at = next
  }

  stretch
}

// The rim of a sheet with a hole in it is a stretch too, but where it meets the loop it's at least
// as wide as it's long.
fn is_rim(graph: Graph, joints: [Joint], stretch: [Int]) -> Bool {
  (first, last) = (joints[stretch[0]], joints[stretch[stretch.size - 1]])
  leaves_loop = first.parent is some(parent) and joints[parent].is_on_loop
  reaches_loop = last.limbs.any(limb => joints[limb].is_on_loop)
  (leaves_loop and is_as_wide_as(graph, first.nodes, stretch.size))
    or (reaches_loop and is_as_wide_as(graph, last.nodes, stretch.size))
}

// A section's width is how many times its items would fill its largest node. A count of its nodes
// would grow with the overlap, and with every stray at its edge.
fn is_as_wide_as(graph: Graph, nodes: [Int], length: Int) -> Bool {
  largest = nodes.map(node => graph.nodes[node].members.size).max() else panic("it has nodes")
  nodes.size > 1 and graph.members_of(nodes).size >= length * largest
}

// Returns none for a stretch that's a whole piece of the graph, since it branches from nothing.
fn branch_of(joints: [Joint], take stretch: List<Int>) -> Branch? {
  starts_free = joints[stretch[0]].parent is none
  ends_free = joints[stretch[stretch.size - 1]].limbs.is_empty()
  if starts_free and ends_free { return none }

  if starts_free { stretch.reverse() }
  last = joints[stretch[stretch.size - 1]]
  Branch {
    nodes: stretch.flat_map(at => joints[at].twig_nodes + joints[at].nodes),
    tip: if starts_free or ends_free { last.nodes.last() } else { none },
  }
}
