// What dead ends and bridges share: where a stretch runs, and how a branch takes its nodes.

part of branches

fn stretch_from(joints: [Joint], start: Int) -> List<Int> {
  claim if 0 <= start < joints.size and not joints[start].is_on_loop {
    are_off_loops(result, joints)
  }

  var stretch: List<Int> = [start], at = start
  while joints[at].limbs is [next] and joints[next].is_plain() {
    stretch.push(next)
    at = next
  }

  stretch
}

// Returns the fork or the loop that's after the stretch, if there is one.
fn next_stop(joints: [Joint], stretch: [Int]) -> Int? {
  joints[stretch[stretch.size - 1]].limbs.first()
}

// The rim of a sheet with a hole in it is a stretch too, but where it meets the loop it's at least
// as wide as it's long. This takes a dead end, which hangs from any loop that it meets.
fn is_rim(patches: Patches, joints: [Joint], stretch: [Int]) -> Bool {
  first = joints[stretch[0]]
  first.parent is some(parent)
    and joints[parent].is_on_loop
    and patches.is_stubby(joints[parent].nodes, first.nodes, stretch.size)
}

// The wave is some way into a thick fork before its front parts, so the stretch that it comes by
// has more of the fork than the others do. Which one that is can differ with the slicing, and it
// would then match no other. So it gives up its last section there, if it can spare one.
fn without_mouths(joints: [Joint], stretch: [Int], min_length: BranchLength) -> List<Int> {
  claim every at in result { stretch.has(at) }

  (first, last) = (joints[stretch[0]], joints[stretch[stretch.size - 1]])
  from = if first.parent is some(parent) and first.is_mouth_of(joints[parent]) { 1 } else { 0 }
  to = stretch.size - if last.limbs.any(limb => last.is_mouth_of(joints[limb])) { 1 } else { 0 }
  if to - from >= min_length { stretch[from..to] } else { stretch }
}

fn Joint.is_mouth_of(self, fork: Joint) -> Bool {
  @depth < fork.depth and @nodes.size > 2 and fork.nodes.size > 1
}

// Returns none for a stretch that's a whole piece of the graph, since it branches from nothing.
fn take_branch(edit joints: List<Joint>, stretch: [Int]) -> RoughBranch? {
  proved require hold_apart(joints) and are_off_loops(stretch, joints)
  claim are_left_of(joints, old joints)
  claim if result is some(branch) {
    is_taken(branch.nodes, joints) and every node in branch.nodes {
      any joint in old joints { not joint.is_on_loop and joint.holds(node) }
    }
  }

  (before, after) = (joints[stretch[0]].parent, next_stop(joints, stretch))
  base = joints[try (before else after)].nodes
  is_dead_end = before is none or after is none
  RoughBranch { base, nodes: take_joints(edit joints, stretch), is_dead_end }
}

fn take_joints(edit joints: List<Joint>, stretch: [Int]) -> List<Int> {
  proved require hold_apart(joints) and are_off_loops(stretch, joints)
  claim are_left_of(joints, old joints) and is_taken(result, joints)
  claim every node in result {
    any joint in old joints { not joint.is_on_loop and joint.holds(node) }
  }

  var nodes = List<Int>()
  for at in stretch {
    nodes.append(replace(edit joints[at].twig_nodes, []) + replace(edit joints[at].nodes, []))
  }

  nodes
}
