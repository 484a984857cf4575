// Turns the sections into joints, by telling twigs from limbs.

part of branches

// Pruning never takes the way to a root for a twig. That's right if the root is on a loop, or is
// the far end of a piece that has none. But beside a small loop, the far end may be a twig's.
fn hung_from_loops(found: [Section], loop_nodes: Set<Int>) -> List<Section> {
  claim if share_no_node(found) { share_no_node(result) }

  var on_loops = List<Int>()
  for at, section in reverse found {
    if section.nodes.any(node => loop_nodes.has(node)) { on_loops.push(at) }
  }

  hung_from(found, on_loops)
}

// A section, once twigs have been told from the limbs that are worth following. A twig's nodes move
// to the joint that it's on, and from there to a branch, so none is ever in two places.
data Joint {
  nodes: List<Int>,
  depth: Int,
  parent: Int?,
  limbs: List<Int>,
  twig_nodes: List<Int>,
  is_on_loop: Bool,
  leads_to_loop: Bool,  // It's on one, or has one beyond it.
  is_twig: Bool = false,
}

fn Joint.is_plain(self) -> Bool { not @is_twig and not @is_on_loop and @limbs.size <= 1 }

fn prune(found: [Section], loop_nodes: Set<Int>, min_length: BranchLength) -> List<Joint> {
  proved require share_no_node(found)
  claim hold_apart(result) and are_marked(result, loop_nodes)

  var joints = List<Joint>(), reach = List<Int>()
  for at, section in found {
    // No node is held twice, and none of a loop's is in a twig.
    invariant hold_apart(joints) and are_marked(joints, loop_nodes)
    invariant every later in at..found.size { is_taken(found[later].nodes, joints) }

    // The way to a loop is never a dead end. The longest child is never a twig either, or each
    // branch would be pruned back from its tip.
    longest = section.children.max_by(child => (joints[child].leads_to_loop, reach[child]))
    var limbs = List<Int>(), twigs = List<Int>()
    for child in section.children {
      is_limb = joints[child].leads_to_loop or reach[child] >= min_length or child == longest
      if is_limb { limbs.push(child) } else { twigs.push(child) }
    }

    twig_nodes = take_twigs(edit joints, twigs)

    is_on_loop = section.nodes.any(node => loop_nodes.has(node))
    leads_to_loop = is_on_loop or limbs.any(limb => joints[limb].leads_to_loop)
    reach.push(1 + (limbs.map(limb => reach[limb]).max() else 0))
    joints.push(Joint {
      nodes: section.nodes,
      depth: section.depth,
      parent: section.parent,
      limbs,
      twig_nodes,
      is_on_loop,
      leads_to_loop,
    })
  }

  joints
}

// Marks these joints and all that's beyond them as twigs, and takes their nodes.
fn take_twigs(edit joints: List<Joint>, take pending: List<Int>) -> List<Int> {
  proved require hold_apart(joints)
    and lead_nowhere_unmarked(joints)
    and are_dead_ends(pending, joints)
  claim are_left_of(joints, old joints) and is_taken(result, joints)
  claim every node in result {
    any joint in old joints { not joint.is_on_loop and joint.holds(node) }
  }

  var nodes = List<Int>()
  while pending.pop() is some(at) {
    invariant are_left_of(joints, old joints)
      and is_taken(nodes, joints)
      and are_dead_ends(pending, joints)

    joints[at].is_twig = true
    nodes.append(replace(edit joints[at].nodes, []) + replace(edit joints[at].twig_nodes, []))
    pending.extend(joints[at].limbs)
  }

  nodes
}
