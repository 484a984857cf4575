// What dead ends and bridges share: where a stretch runs, and how a branch takes its nodes.

part of branches

fn stretch_from(joints: [Joint], start: Int) -> List<Int> {
  claim if 0 <= start < joints.size and not joints[start].is_on_loop {
    are_off_loops(result, joints)
  }

  var stretch: List<Int> = [start], at = start
  while joints[at].limbs is [next] and joints[next].is_plain() {
    stretch.push(next)
    at = next
  }

  stretch
}

// Returns the stop that's after the stretch, if there is one.
fn next_stop(joints: [Joint], stretch: [Int]) -> Int? {
  joints[stretch[stretch.size - 1]].limbs.first()
}

// Takes a stretch of this length, whose nodes next to the stop are `front`.
fn is_rim(stop: Joint, front: [Int], length: Int, patches: Patches) -> Bool {
  stop.is_on_loop and patches.is_stubby(stop.nodes, front, length)
}

// The wave is some way into a thick fork before its front parts, so the stretch that it comes by
// has more of the fork than the others do. Which one that is can differ with the slicing, and it
// would then match no other. So it gives up its last section there, if it can spare one.
fn without_mouths(joints: [Joint], stretch: [Int], min_length: BranchLength) -> List<Int> {
  claim every at in result { stretch.has(at) }

  (first, last) = (joints[stretch[0]], joints[stretch[stretch.size - 1]])
  from = if first.parent is some(parent) and first.is_mouth_of(joints[parent]) { 1 } else { 0 }
  to = stretch.size - if last.limbs.any(limb => last.is_mouth_of(joints[limb])) { 1 } else { 0 }
  if to - from >= min_length { stretch[from..to] } else { stretch }
}

fn Joint.is_mouth_of(self, fork: Joint) -> Bool {
  @depth < fork.depth and @nodes.size > 2 and fork.nodes.size > 1
}

// Returns the nodes that a branch of just these joints leaves from.
fn base_of(joints: [Joint], own: [Int]) -> List<Int> {
  beside = joints[own[0]].parent else next_stop(joints, own)
  joints[beside else panic("a branch has a stop")].nodes
}

// A branch that has yet to take its nodes. It takes its `own` joints whole, and its lead-in.
data Plan { base: List<Int>, own: List<Int>, is_dead_end: Bool, lead_in: LeadIn = LeadIn {} }

// The fronts are in the branch's order, so the first is the deepest in the fork.
data LeadIn { fronts: List<List<Int>> = [], lenders: List<Int> = [] }

fn take_branch(edit joints: List<Joint>, plan: Plan) -> RoughBranch {
  proved require hold_apart(joints)
  proved require are_off_loops(plan.own, joints) and are_off_loops(plan.lead_in.lenders, joints)
  claim are_left_of(joints, old joints)
  claim is_taken(result.nodes, joints) and every node in result.nodes {
    any joint in old joints { not joint.is_on_loop and joint.holds(node) }
  }

  lent = Set.of(plan.lead_in.fronts.flatten())
  var nodes = take_joints(edit joints, plan.own)
  for at in plan.lead_in.lenders {
    nodes.extend(joints[at].nodes.filter(node => lent.has(node)))
    joints[at].nodes.retain(node => not lent.has(node))
  }

  RoughBranch { base: plan.base, nodes, is_dead_end: plan.is_dead_end }
}

fn take_joints(edit joints: List<Joint>, stretch: [Int]) -> List<Int> {
  proved require hold_apart(joints) and are_off_loops(stretch, joints)
  claim are_left_of(joints, old joints) and is_taken(result, joints)
  claim every node in result {
    any joint in old joints { not joint.is_on_loop and joint.holds(node) }
  }

  var nodes = List<Int>()
  for at in stretch {
    nodes.append(replace(edit joints[at].twig_nodes, []) + replace(edit joints[at].nodes, []))
  }

  nodes
}
