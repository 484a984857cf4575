// Decides where a bridge begins and ends. That's a stretch with a fork or a loop at each end.
//
// The wave is some way past a thick fork before its front parts, so a bridge's own joints begin
// late. Which end that cuts off can differ with the slicing, and what's left may be too short, or
// match no other slicing's. So a wave is sent back into the fork, and the nodes that it finds there
// are the bridge's lead-in.

part of branches

// `way` is the stretch with the stop at each end, in the order that the wave crossed them.
data Bridge { stretch: List<Int>, way: List<Int> }

// A bridge comes before those that the wave goes on to, which may take in a mouth that it gives up.
fn bridges(graph: Graph, joints: [Joint]) -> List<Bridge> {
  claim every bridge in result { are_off_loops(bridge.stretch, joints) }

  var found = List<Bridge>()
  for at, stop in joints {
    if stop.is_twig or stop.is_plain() { continue }
    for limb in stop.limbs {
      stretch = if joints[limb].is_plain() { stretch_from(joints, limb) } else { [] }
      end = if stretch.is_empty() { limb } else { next_stop(joints, stretch) else continue }

      // A lead-in alone can join a fork to a loop. But two forks side by side are just a cross.
      if stretch.is_empty() and stop.is_on_loop == joints[end].is_on_loop { continue }
      var way = [at] + stretch + [end]
      if stop.depth > joints[end].depth { way.reverse() }
      found.push(Bridge { stretch, way })
    }
  }

  found.sorted_by(bridge => {
    depth = bridge.way.map(at => joints[at].depth).min() else panic("it has stops")
    (depth, graph.members_of(joints[bridge.way[1]].nodes))
  })
}

// What a bridge takes: its `own` joints whole, and its lead-in out of the `lenders`.
data Span { own: List<Int>, lenders: List<Int> = [], lead_in: List<List<Int>> = [] }

// Both ends of a bridge move with the slicing, so one with fewer sections than this needs the
// mouths of its forks to be matched. In trials, sparing them at 3 lost a tenth of thinned trunks.
const long_bridge = 4

fn Bridge.span(
  self,
  found: [Section],
  joints: [Joint],
  neighbors: [List<Int>],
  min_length: BranchLength,
) -> Span {
  claim if are_off_loops(@stretch, joints) { are_off_loops(result.own, joints) }
  claim are_off_loops(result.lenders, joints)

  is_long = @stretch.size >= max(min_length, long_bridge)
  own = if is_long { without_mouths(joints, @stretch, min_length) } else { @stretch }
  (fork, first) = (@way[0], @way[1])
  if joints[fork].is_on_loop or joints[fork].depth > joints[first].depth { return Span { own } }

  // The fork keeps each node that leads on to any other section.
  mouth = found[fork].beside().first_where(at => found[at].depth < found[fork].depth)
    else panic("no wave starts at a fork")
  within = Set.of(found[mouth].nodes + found[fork].nodes + found[first].nodes)
  var spare = joints[fork].nodes.filter(node => neighbors[node].all(other => within.has(other)))
  var lenders: List<Int> = [fork]
  if joints[mouth].is_plain() {
    spare.extend(joints[mouth].nodes)
    lenders.push(mouth)
  }

  // The second front back is this end's mouth.
  lead_in = fronts_back(found[first].nodes, spare, neighbors, if is_long { 1 } else { 2 })
  if lead_in.is_empty() { return Span { own } }

  // Strands are measured whole, so one that the lead-in missed could be too short.
  nodes = lead_in.flatten() + own.flat_map(at => joints[at].nodes + joints[at].twig_nodes)
  if first_piece(nodes, neighbors).size < nodes.size { return Span { own } }
  Span { own, lenders, lead_in }
}

// Spreads from `start` through the spare nodes. Returns at most `count` fronts, the farthest first.
fn fronts_back(
  start: [Int],
  take spare: List<Int>,
  neighbors: [List<Int>],
  count: Int,
) -> List<List<Int>> {
  var fronts = List<List<Int>>(), front = Set.of(start)
  for _ in 0..count {
    front = Set.of(spare.filter(node => neighbors[node].any(other => front.has(other))))
    if front.is_empty() { break }
    spare.retain(node => not front.has(node))
    fronts.push(front.keys())
  }

  fronts.reversed()
}

// Like a dead end, a bridge can be a loop's rim. One that's only long enough with its lead-in can
// also be the middle of a thick cross, which is no longer than it's wide either.
fn Bridge.is_too_short(
  self,
  lead_in: [List<Int>],
  joints: [Joint],
  patches: Patches,
  min_length: BranchLength,
) -> Bool {
  fronts = lead_in + @way[1..@way.size - 1].map(at => joints[at].nodes)
  (from, to) = (joints[@way[0]], joints[@way[@way.size - 1]])
  fronts.size < min_length
    or (from.is_on_loop and patches.is_stubby(from.nodes, fronts[0], fronts.size))
    or ((to.is_on_loop or @stretch.size < min_length)
      and patches.is_stubby(to.nodes, fronts[fronts.size - 1], fronts.size))
}

fn take_span(edit joints: List<Joint>, span: Span) -> RoughBranch? {
  proved require hold_apart(joints)
  proved require are_off_loops(span.own, joints) and are_off_loops(span.lenders, joints)
  claim are_left_of(joints, old joints)
  claim if result is some(branch) {
    is_taken(branch.nodes, joints) and every node in branch.nodes {
      any joint in old joints { not joint.is_on_loop and joint.holds(node) }
    }
  }

  base = span.lead_in.first() else return take_branch(edit joints, span.own)
  lent = Set.of(span.lead_in.flatten())
  var nodes = take_joints(edit joints, span.own)
  for at in span.lenders {
    nodes.extend(joints[at].nodes.filter(node => lent.has(node)))
    joints[at].nodes.retain(node => not lent.has(node))
  }

  RoughBranch { base, nodes, is_dead_end: false }
}
