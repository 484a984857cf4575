// Decides which dead ends are branches.

part of branches

// Returns none unless a dead end begins at this joint, and is a branch.
fn plan_dead_end(start: Int, joints: [Joint], patches: Patches, min_length: BranchLength) -> Plan? {
  claim if result is some(plan) {
    are_off_loops(plan.own, joints) and plan.lead_in.lenders.is_empty()
  }

  first = joints[start]
  if not first.is_plain() { return none }
  if first.parent is some(parent) and joints[parent].is_plain() { return none }

  // With two stops it's a bridge, and with none it's a whole piece, which branches from nothing.
  stretch = stretch_from(joints, start)
  if (first.parent is none) == (next_stop(joints, stretch) is none) { return none }
  if stretch.size < min_length { return none }

  // The forest hangs from its loops, so a dead end can only meet one at its start.
  if first.parent is some(stop) and is_rim(joints[stop], first.nodes, stretch.size, patches) {
    return none
  }

  own = without_mouths(joints, stretch, min_length)
  Plan { base: base_of(joints, own), own, is_dead_end: true }
}
