// What holds of the joints while branches take their nodes.

part of branches

spec fn Joint.holds(self, node: Int) -> Bool { @nodes.has(node) or @twig_nodes.has(node) }

spec fn is_taken(nodes: [Int], joints: [Joint]) -> Bool {
  every joint in joints {
    every node in nodes { not joint.holds(node) }
  }
}

spec fn hold_apart(joints: [Joint]) -> Bool {
  (every joint in joints { are_apart(joint.nodes, joint.twig_nodes) })
    and every b in 0..joints.size {
      every a in 0..b {
        every node: Int { not (joints[a].holds(node) and joints[b].holds(node)) }
      }
    }
}

// Whether every joint that has a loop's node says so, and so does each on the way to it.
spec fn are_marked(joints: [Joint], loop_nodes: Set<Int>) -> Bool {
  lead_nowhere_unmarked(joints) and every joint in joints {
    keep_off(joint.twig_nodes, loop_nodes)
      and (joint.is_on_loop or keep_off(joint.nodes, loop_nodes))
  }
}

spec fn lead_nowhere_unmarked(joints: [Joint]) -> Bool {
  every joint in joints {
    joint.leads_to_loop or (not joint.is_on_loop and are_dead_ends(joint.limbs, joints))
  }
}

spec fn are_dead_ends(chosen: [Int], joints: [Joint]) -> Bool {
  every at in chosen { 0 <= at < joints.size and not joints[at].leads_to_loop }
}

spec fn are_off_loops(chosen: [Int], joints: [Joint]) -> Bool {
  every at in chosen { 0 <= at < joints.size and not joints[at].is_on_loop }
}

// Whether the joints are as they were, but that some have given up their nodes.
spec fn are_left_of(joints: [Joint], before: [Joint]) -> Bool {
  joints.size == before.size and every at, joint in joints {
    joint.limbs == before[at].limbs
      and joint.is_on_loop == before[at].is_on_loop
      and joint.leads_to_loop == before[at].leads_to_loop
      and (every node in joint.nodes { before[at].nodes.has(node) })
      and (every node in joint.twig_nodes { before[at].twig_nodes.has(node) })
  }
}
