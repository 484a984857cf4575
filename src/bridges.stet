// Decides which bridges are branches, and where each begins and ends.
//
// The wave is some way past a thick fork before its front parts, so a bridge's own joints begin
// late. Which end that cuts off can differ with the slicing, and what's left may be too short, or
// match no other slicing's. So a wave is sent back into the fork, and the nodes that it finds there
// are the bridge's lead-in.

part of branches

// The wave crossed it from `entry` to `exit`. Like any stretch, its own runs from parent to child,
// and that may be the other way, since the forest was hung from its loops after the wave.
data Bridge { entry: End, stretch: List<Int>, exit: End }

// A stop, and the next joint along the bridge. If the stretch is empty, that's the other stop.
data End { stop: Int, next: Int }

// A bridge comes before those that the wave goes on to, which may take in a mouth that it gives up.
fn bridges(graph: Graph, joints: [Joint]) -> List<Bridge> {
  claim every bridge in result { are_off_loops(bridge.stretch, joints) }

  var found = List<Bridge>()
  for at, stop in joints {
    if stop.is_twig or stop.is_plain() { continue }
    for limb in stop.limbs {
      stretch = if joints[limb].is_plain() { stretch_from(joints, limb) } else { [] }
      end = if stretch.is_empty() { limb } else { next_stop(joints, stretch) else continue }

      // A lead-in alone can join a fork to a loop. But two forks side by side are just a cross.
      if stretch.is_empty() and stop.is_on_loop == joints[end].is_on_loop { continue }
      upper = End { stop: at, next: limb }
      lower = End { stop: end, next: stretch.last() else at }
      (entry, exit) = if stop.depth > joints[end].depth { (lower, upper) } else { (upper, lower) }
      found.push(Bridge { entry, stretch, exit })
    }
  }

  found.sorted_by(bridge => {
    way = bridge.stretch + [bridge.entry.stop, bridge.exit.stop]
    depth = way.map(at => joints[at].depth).min() else panic("it has stops")
    (depth, graph.members_of(joints[bridge.entry.next].nodes))
  })
}

// Both ends of a bridge move with the slicing, so one with fewer sections than this needs the
// mouths of its forks to be matched. In trials, sparing them at 3 lost a tenth of thinned trunks.
const long_bridge = 4

// Returns none if the bridge is too short to be a branch.
fn plan_bridge(
  bridge: Bridge,
  whole: [Section],
  joints: [Joint],
  neighbors: [List<Int>],
  patches: Patches,
  min_length: BranchLength,
) -> Plan? {
  claim if result is some(plan) {
    (if are_off_loops(bridge.stretch, joints) { are_off_loops(plan.own, joints) })
      and are_off_loops(plan.lead_in.lenders, joints)
  }

  is_long = bridge.stretch.size >= max(min_length, long_bridge)
  own = if is_long { without_mouths(joints, bridge.stretch, min_length) } else { bridge.stretch }

  // The second front back is this end's mouth.
  found = lead_in_at(bridge.entry, if is_long { 1 } else { 2 }, whole, joints, neighbors)
  lead_in = if found.joins(own, joints, neighbors) { found } else { LeadIn {} }
  if bridge.is_too_short(lead_in, joints, patches, min_length) { return none }

  base = lead_in.fronts.first() else base_of(joints, own)
  Plan { base, own, is_dead_end: false, lead_in }
}

// Goes at most `count` fronts back into the fork. The joints say which nodes are still there to be
// lent. But which of those lead only to the bridge mustn't depend on what other branches have
// taken, so that's judged by the `whole` sections, which have the same positions.
fn lead_in_at(
  entry: End,
  count: Int,
  whole: [Section],
  joints: [Joint],
  neighbors: [List<Int>],
) -> LeadIn {
  claim are_off_loops(result.lenders, joints)

  (fork, first) = (entry.stop, entry.next)
  if joints[fork].is_on_loop or joints[fork].depth > joints[first].depth { return LeadIn {} }

  // The fork keeps each node that leads on to any other section.
  mouth = whole[fork].beside().first_where(at => whole[at].depth < whole[fork].depth)
    else panic("no wave starts at a fork")
  within = Set.of(whole[mouth].nodes + whole[fork].nodes + whole[first].nodes)
  var spare = joints[fork].nodes.filter(node => neighbors[node].all(other => within.has(other)))
  var lenders: List<Int> = [fork]
  if joints[mouth].is_plain() {
    spare.extend(joints[mouth].nodes)
    lenders.push(mouth)
  }

  LeadIn { fronts: fronts_back(whole[first].nodes, spare, neighbors, count), lenders }
}

// Whether it has nodes, and makes one piece with these joints. Strands are measured whole, so one
// that a lead-in missed could be too short.
fn LeadIn.joins(self, own: [Int], joints: [Joint], neighbors: [List<Int>]) -> Bool {
  if @fronts.is_empty() { return false }
  nodes = @fronts.flatten() + own.flat_map(at => joints[at].nodes + joints[at].twig_nodes)
  first_piece(nodes, neighbors).size >= nodes.size
}

// Spreads from `start` through the spare nodes. Returns at most `count` fronts, the farthest first.
fn fronts_back(
  start: [Int],
  take spare: List<Int>,
  neighbors: [List<Int>],
  count: Int,
) -> List<List<Int>> {
  var fronts = List<List<Int>>(), front = Set.of(start)
  for _ in 0..count {
    front = Set.of(spare.filter(node => neighbors[node].any(other => front.has(other))))
    if front.is_empty() { break }
    spare.retain(node => not front.has(node))
    fronts.push(front.keys())
  }

  fronts.reversed()
}

// A bridge can be a rim at either end. One that's only long enough with its lead-in can also be the
// middle of a thick cross, which is no longer than it's wide either.
fn Bridge.is_too_short(
  self,
  lead_in: LeadIn,
  joints: [Joint],
  patches: Patches,
  min_length: BranchLength,
) -> Bool {
  length = lead_in.fronts.size + @stretch.size
  if length < min_length { return true }
  if is_rim(joints[@entry.stop], joints[@entry.next].nodes, length, patches) { return true }

  stop = joints[@exit.stop]
  front = if @stretch.is_empty() { lead_in.fronts[length - 1] } else { joints[@exit.next].nodes }
  if @stretch.size < min_length { return patches.is_stubby(stop.nodes, front, length) }
  is_rim(stop, front, length, patches)
}
