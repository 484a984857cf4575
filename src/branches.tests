import random
import ./loops { find_loops }
import ./sketches { Tangle, graph_drawn, graph_with, graph_with_links }

// A sketch has no distances, so all its items are equally far apart.
fn branches_beside(graph: Graph, loop_nodes: Set<Int>, min_length: BranchLength) -> List<Branch> {
  find_branches(graph, loop_nodes, min_length, (_, _) => 1.0)
}

fn branches_of(graph: Graph, min_length: BranchLength = 2) -> List<Branch> {
  branches_beside(graph, Set.of(find_loops(graph).flatten()), min_length)
}

fn graph_with_paths(paths: [List<Int>]) -> Graph {
  links = paths.flat_map(path => List.filled_by(path.size - 1, at => (path[at], path[at + 1])))
  graph_with_links((paths.flatten().max() else -1) + 1, links)
}

test "a line and a ring have no branches" {
  expect branches_of(graph_with_paths([])) == []
  expect branches_of(graph_with_paths([[0, 1, 2, 3, 4]])) == []
  expect branches_of(graph_with_paths([[0, 1, 2, 3, 4, 5, 6, 7, 0]])) == []
}

test "a Y has three branches, which run from the fork to their tips" {
  expect branches_of(graph_with_paths([[0, 1, 2, 3, 4, 5], [3, 6, 7]])) == [
    Branch { nodes: [2, 1, 0], tip: 0 },
    Branch { nodes: [4, 5], tip: 5 },
    Branch { nodes: [6, 7], tip: 7 },
  ]
}

test "a twig doesn't cut its branch in two" {
  graph = graph_with_paths([[0, 1, 2, 3, 4, 5, 6, 7], [5, 8, 9], [2, 10]])
  expect branches_of(graph).map(branch => branch.nodes) == [[4, 3, 2, 1, 10, 0], [6, 7], [8, 9]]
  expect branches_of(graph, min_length: 1).map(branch => branch.nodes.sorted()).sorted()
    == [[0, 1], [3, 4], [6, 7], [8, 9], [10]]
}

test "a branch can leave a loop, or join two" {
  expect branches_of(graph_with_paths([[0, 1, 2, 3, 0], [1, 4, 5]]))
    == [Branch { nodes: [4, 5], tip: 5 }]
  expect branches_of(graph_with_paths([[0, 1, 2, 0], [2, 3, 4, 5], [5, 6, 7, 5]]))
    == [Branch { nodes: [4, 3], tip: none }]
}

test "a branch runs on through a loop that it isn't told of" {
  graph = graph_with_paths([[0, 1, 2, 3, 4, 5], [1, 6, 3], [5, 7, 8], [5, 9, 10]])
  expect branches_beside(graph, Set(), 2).map(branch => branch.nodes)
    == [[4, 3, 2, 6, 1, 0], [7, 8], [9, 10]]
}

test "a thick T has three branches, and a sheet with a hole has none" {
  tee = ["##############", "##############"] + List.filled(6, "......##......")
  expect branches_of(graph_drawn(tee)).size == 3
  sheet = List.filled(4, "#########") + ["####.####"] + List.filled(4, "#########")
  expect branches_of(graph_drawn(sheet)) == []
}

// The models here take cubic time.
type Picks = List<u8> where it.size <= 40

// Each node after the first hangs from an earlier one.
fn tree_of(picks: [u8]) -> Graph {
  links = List.filled_by(picks.size, at => (at - Int(picks[at]) % (at + 1), at + 1))
  graph_with_links(picks.size + 1, links)
}

test "a tree's branches are what's left when its forks are taken out" (picks: Picks) {
  graph = tree_of(picks)
  degrees = List.filled_by(graph.nodes.size, n => graph.links.count(l => l.0 == n or l.1 == n))
  var parts = List<List<Int>>()
  for node, degree in degrees {
    if degree > 2 or degrees.all(each => each <= 2) { continue }
    at = parts.find_where(part => part.any(other => graph.links.has((other, node))))
    if at is some(found) { parts[found].push(node) } else { parts.push([node]) }
  }

  branches = branches_of(graph, min_length: 1)
  expect branches.map(branch => branch.nodes.sorted()).sorted() == parts
  for branch in branches {
    expect branch.tip == branch.nodes.first_where(node => degrees[node] == 1)
  }
}

type Short = Int where 1 <= it <= 4

// Returns those of the nodes that `start` reaches by links between them.
fn joined_to(start: Int, nodes: [Int], graph: Graph) -> List<Int> {
  neighbors = graph.neighbors()
  var reached = Set.of([start])
  for _ in nodes {
    reached.extend(nodes.filter(node => neighbors[node].any(other => reached.has(other))))
  }

  reached.keys().sorted()
}

fn stable_loop_nodes(graph: Graph, unstable: Set<Short>) -> Set<Int> {
  var loop_nodes = Set<Int>()
  for at, ring in find_loops(graph) {
    if not unstable.has(1 + at % 4) { loop_nodes.extend(ring) }
  }

  loop_nodes
}

test "branches are connected, and keep clear of each other and of stable loops" (
  picks: Picks,
  extra: List<(u8, u8)>,
  unstable: Set<Short>,
  min_length: Short,
) {
  count = picks.size + 1
  chords = extra.first_items(3).map(pair => (Int(pair.0) % count, Int(pair.1) % count))
  graph = graph_with_links(count, tree_of(picks).links + chords.filter(link => link.0 != link.1))
  for loop_nodes in [stable_loop_nodes(graph, Set()), stable_loop_nodes(graph, unstable)] {
    var used = copy loop_nodes
    for branch in branches_beside(graph, loop_nodes, min_length) {
      expect branch.nodes.size >= min_length
      for node in branch.nodes { expect used.add(node) }
      expect joined_to(branch.nodes[0], branch.nodes, graph) == branch.nodes.sorted()
    }
  }
}

// Each side is a path between the same two forks, and has twigs at some of its nodes.
type Side = List<Bool> where it.size <= 5
type Sides = List<Side> where it.size <= 4

test "sides of equal length between two forks are each a branch, in order and with their twigs" (
  sides: Sides,
  length: Short,
) {
  // Nodes 0 and 1 are the forks, whose tails are too long for a twig to be the graph's far end.
  var paths: List<List<Int>> = [[0, 2, 3, 4], [0, 5, 6, 7], [1, 8, 9, 10], [1, 11, 12, 13]]
  var count = 14, expected = List<List<Int>>()
  for has_twig in sides {
    var path = List<Int>(), nodes = List<Int>()
    for at in 0..=length {
      path.push(count)
      nodes.push(count)
      if has_twig.get(at) == true {
        paths.push([count, count + 1])
        nodes.push(count + 1)
      }

      count = nodes[nodes.size - 1] + 1
    }

    paths.push([0] + path + [1])
    expected.push(nodes)
  }

  found = branches_beside(graph_with_paths(paths), Set(), 2).filter(branch => branch.tip is none)
  expect found.map(branch => branch.nodes.sorted()) == expected
  for branch in found {
    // A twig's node is in just one of the paths, at its end.
    along = branch.nodes.filter(node => not paths.any(path => path.last() == node))
    expect along.is_sorted() or along.reversed().is_sorted()
  }
}

// The rule for branches, on sections that have no root. Only a mouth and a lead-in depend on their
// direction.
data Model {
  graph: Graph,
  nodes: List<List<Int>>,
  depths: List<Int>,
  beside: List<List<Int>>,
  is_on_loop: List<Bool>,
}

fn Model.of(graph: Graph, loop_nodes: Set<Int>) -> Model {
  found = sections(graph, Patches.of(graph))
  nodes = found.map(section => section.nodes)
  var section_of = Map<Int, Int>(), beside = List.filled(nodes.size, List<Int>())
  for at, group in nodes {
    for node in group { section_of[node] = at }
  }

  for (a, b) in graph.links.map(link => (section_of[link.0], section_of[link.1])) {
    if a != b {
      beside[a].push_unique(b)
      beside[b].push_unique(a)
    }
  }

  Model {
    graph,
    nodes,
    depths: found.map(section => section.depth),
    beside,
    is_on_loop: nodes.map(group => group.any(node => loop_nodes.has(node))),
  }
}

// Returns the sections that are reached by stepping from `from` to `to`, and never back or onto one
// of the stops. Each comes with the number of steps.
fn Model.beyond(self, from: Int, to: Int, stops: [Int]) -> List<(Int, Int)> {
  if stops.has(to) { return [] }
  rest = @beside[to].filter(next => next != from).flat_map(next => @beyond(to, next, stops))
  [(to, 1)] + rest.map(((at, steps)) => (at, steps + 1))
}

fn Model.is_twig(self, at: Int, next: Int, min_length: Int) -> Bool {
  not @beyond(at, next, []).any(((far, steps)) => steps >= min_length or @is_on_loop[far])
}

// A fork has three ways out that aren't twigs.
fn Model.is_fork(self, at: Int, min_length: Int) -> Bool {
  @beside[at].count(next => not @is_twig(at, next, min_length)) >= 3
}

// Takes each stop with the section that's next to it. Returns the nodes of those sections that are
// mouths, and of their twigs, if the stretch is long enough without them.
fn Model.mouths(self, ends: [(Int, Int)], length: Int, min_length: Int) -> List<Int> {
  mouths = ends.filter(((stop, at)) => {
    @depths[at] < @depths[stop] and @nodes[at].size > 2 and @nodes[stop].size > 1
  })

  if length - mouths.size < min_length { return [] }
  mouths.flat_map(((_, at)) => {
    twigs = @beside[at].filter(next => @is_twig(at, next, min_length))
    @nodes[at] + twigs.flat_map(twig => @beyond(at, twig, [])).flat_map(each => @nodes[each.0])
  })
}

// Items that are in the same nodes count once.
fn Model.patches(self, node: Int) -> List<List<Int>> {
  Set.of(@graph.nodes[node].members.map(item => @graph.nodes_of_item[item])).keys()
}

fn Model.is_stubby(self, stop: Int, next_to_it: [Int], length: Int) -> Bool {
  groups = next_to_it.map(node => @patches(node))
  at_stop = Set.of(@nodes[stop].flat_map(node => @patches(node)))
  steps = groups.map(group => Set.of(group).difference(at_stop).size)
  width = Set.of(groups.flatten()).size
  groups.size > 1
    and groups.all(group => steps.all(step => width >= group.size + (length - 1) * step))
}

fn Model.is_rim(self, stop: Int, next_to_it: [Int], length: Int) -> Bool {
  @is_on_loop[stop] and @is_stubby(stop, next_to_it, length)
}

// Spreads from the base's items, a node at a time. Returns the nodes that have the most of the
// items which are reached last.
fn Model.tips(self, base: [Int], nodes: [Int]) -> List<Int> {
  var reached = Set.of(@graph.members_of(base)), last = Set<Int>()
  for _ in nodes {
    touched = nodes.filter(node => @graph.nodes[node].members.any(item => reached.has(item)))
    added = Set.of(@graph.members_of(touched)).difference(reached)
    reached.add_all(added)
    if not added.is_empty() { last = added }
  }

  held = Map.of(nodes, node => (node, @graph.nodes[node].members.count(item => last.has(item))))
  nodes.filter(node => held[node] == held.values().max())
}

// Returns the sections from `from`, by way of `to`, to the next stop, if there is one.
fn Model.way(self, from: Int, to: Int, stops: [Int]) -> List<Int>? {
  if stops.has(to) { return [from, to] }
  onward = @beside[to].filter(next => next != from).filter_map(next => @way(to, next, stops))
  [from] + try onward.first()
}

fn Model.touches(self, node: Int, others: [Int]) -> Bool {
  others.any(other => @graph.links.has((min(node, other), max(node, other))))
}

// Returns the nodes that are one link back from `first` into its fork, and those that are two.
fn Model.lead_in(
  self,
  fork: Int,
  first: Int,
  stops: [Int],
  min_length: Int,
  used: [Int],
) -> List<List<Int>> {
  if @is_on_loop[fork] or @depths[fork] > @depths[first] { return [] }
  other_ways = @beside[fork].filter(at => at != first and @depths[at] > @depths[fork])
  mouths = @beside[fork].filter(at => {
    @depths[at] < @depths[fork] and not stops.has(at) and not @is_twig(fork, at, min_length)
  })

  spare = ([fork] + mouths).flat_map(at => @nodes[at]).filter(node => {
    not used.has(node) and not other_ways.any(at => @touches(node, @nodes[at]))
  })

  near = spare.filter(node => @touches(node, @nodes[first]))
  far = spare.filter(node => not near.has(node) and @touches(node, near))
  [near, far].filter(front => not front.is_empty())
}

// Returns the nodes of the branches along a way, given those that other branches have.
fn Model.bridge(self, way: [Int], stops: [Int], min_length: Int, used: [Int]) -> List<Int> {
  [from, first, ..] = way else panic("a way has two stops")
  (last, to, length) = (way[way.size - 2], way[way.size - 1], way.size - 2)
  if length == 0 and not @is_on_loop[to] { return [] }

  var nodes = @beyond(from, first, stops).flat_map(each => @nodes[each.0])
  var lead_in = @lead_in(from, first, stops, min_length, used)
  if length >= 4 and length >= min_length {
    mouths = @mouths([(from, first), (to, last)], length, min_length)
    nodes.retain(node => not mouths.has(node))
    lead_in.truncate(1)
  }

  whole = nodes + lead_in.flatten()
  if whole.first() is some(node) and joined_to(node, whole, @graph).size < whole.size {
    lead_in.clear()
  }

  fronts = lead_in.reversed() + way[1..=length].map(at => @nodes[at])
  if fronts.size < min_length { return [] }
  (near, far) = (fronts[0], fronts[fronts.size - 1])
  if @is_rim(from, near, fronts.size) or @is_rim(to, far, fronts.size) { return [] }
  if length < min_length and @is_stubby(to, far, fronts.size) { return [] }
  nodes + lead_in.flatten()
}

// Maps each branch's nodes, in ascending order, to those that could be its tip.
fn Model.branches(self, min_length: Int) -> Map<List<Int>, List<Int>> {
  all = List.filled_by(@nodes.size, at => at)
  stops = all.filter(at => @is_on_loop[at] or @is_fork(at, min_length))
  var found = Map<List<Int>, List<Int>>(), ways = List<List<Int>>()
  for stop in stops {
    for first in @beside[stop] {
      if @way(stop, first, stops) is some(way) {
        end = way[way.size - 1]
        if (@depths[stop], stop) < (@depths[end], end) { ways.push(way) }
        continue
      }

      stretch = @beyond(stop, first, stops)
      (_, farthest) = stretch.max_by(each => each.1) else panic("it has its first section")
      if farthest < min_length or @is_rim(stop, @nodes[first], farthest) { continue }
      mouths = @mouths([(stop, first)], farthest, min_length)
      nodes = stretch.flat_map(each => @nodes[each.0]).filter(node => not mouths.has(node)).sorted()
      found[nodes] = @tips(@nodes[if mouths.is_empty() { stop } else { first }], nodes)
    }
  }

  // A node goes to the first bridge that the wave comes to, and a tie is settled by members.
  ways.sort_by(way => (way.map(at => @depths[at]).sorted()[0], @graph.members_of(@nodes[way[1]])))
  for way in ways {
    nodes = @bridge(way, stops, min_length, found.keys().flatten())
    for node in nodes { found[joined_to(node, nodes, @graph)] = [] }
  }

  found
}

fn expect_plain_branches(graph: Graph, loop_nodes: Set<Int>, min_length: BranchLength) {
  expected = Model.of(graph, loop_nodes).branches(min_length)
  found = branches_beside(graph, loop_nodes, min_length)
  expect found.map(branch => branch.nodes.sorted()).sorted() == expected.keys().sorted()
  for branch in found {
    tips = expected[branch.nodes.sorted()]
    expect if branch.tip is some(tip) { tips.has(tip) } else { tips.is_empty() }
  }
}

test "any graph's branches are the stretches between its forks and its stable loops" (
  tangle: Tangle,
  unstable: Set<Short>,
  min_length: Short,
) {
  graph = tangle.graph()
  expect_plain_branches(graph, stable_loop_nodes(graph, unstable), min_length)
}

test "a twig beside a small loop makes no fork, however the nodes are numbered" {
  (twig, hub) = each((4, 6), (5, 4))
  graph = graph_with_paths([[0, 1, 2, 3, hub], [3, twig, twig + 1], [hub, 7, 8, hub]])
  expect branches_of(graph, min_length: 3)
    == [Branch { nodes: [3, 2, twig, 1, twig + 1, 0], tip: 0 }]
}

// A row has a hole for each bit that's set in both of its numbers.
type Rows = List<(u8, u8)> where it.size <= 7

test "the same goes for a sheet with holes in it, such as two scores give" (
  rows: Rows,
  min_length: Short,
) {
  graph = graph_drawn(
    rows
      .map(((a, b)) => {
        List.filled_by(8, x => if ((a & b) >> x) & 1 == 1 { "." } else { "#" }).join("")
      })
      .map(row => row[..])
  )

  expect_plain_branches(graph, Set.of(find_loops(graph).flatten()), min_length)
}

type Spot = Int where 0 <= it <= 5
type Thickness = Int where 1 <= it <= 3

// Each bar leaves the one before at a right angle, and runs some way to either side of it.
data Bar { back: Spot, on: Spot, next_at: u8 }

type Bars = List<Bar> where 3 <= it.size <= 6

fn graph_of_bars(bars: [Bar], thickness: Thickness) -> Graph {
  var marks = Set<(Int, Int)>(), x = 0, y = 0
  for at, bar in bars {
    (dx, dy) = if at % 2 == 0 { (1, 0) } else { (0, 1) }
    for step in -bar.back..bar.on + thickness {
      for side in 0..thickness {
        marks.add((x + step * dx + side * dy, y + step * dy + side * dx))
      }
    }

    next = Int(bar.next_at) % (bar.back + bar.on + 1) - bar.back
    (x, y) = (x + next * dx, y + next * dy)
  }

  rows = List.filled_by(33, row => {
    List.filled_by(33, at => if marks.has((at - 15, row - 15)) { "#" } else { "." }).join("")
  })

  graph_drawn(rows.map(row => row[..]))
}

test "the same goes for thick bars that cross, whose stretches have lead-ins" (
  bars: Bars,
  thickness: Thickness,
  unstable: Set<Short>,
  min_length: Short,
) {
  graph = graph_of_bars(bars, thickness)
  expect_plain_branches(graph, stable_loop_nodes(graph, unstable), min_length)
}

test "a stretch between two loops is a rim if it's wide at either end" {
  rings: List<List<Int>> = [[0, 1, 2, 0], [7, 8, 9, 7]]
  wedge: List<List<Int>> = [[2, 3, 4, 7], [3, 5, 7], [3, 6, 7]]
  is_mirrored = each(false, true)
  paths = (rings + wedge).map(path => path.map(node => if is_mirrored { 9 - node } else { node }))
  loop_nodes = Set.of(rings.flatten())
  expect branches_beside(graph_with_paths(paths), loop_nodes, 2) == []
  expect branches_beside(graph_with_paths(paths[..3]), loop_nodes, 2).size == 1
}

// Returns the same graph, but with a crowd of items in place of about one in three.
fn crowded(graph: Graph, seed: u32) -> Graph {
  var rng = random.new(seed)
  crowds = List.filled_by(graph.nodes_of_item.size, item => {
    List.filled_by(if rng.below(3) == 0 { 50 } else { 1 }, at => 50 * item + at)
  })

  graph_with(graph.nodes.map(node => node.members.flat_map(item => crowds[item])))
}

test "how busy each part of a graph is makes no difference to its branches" (
  tangle: Tangle,
  seed: u32,
  min_length: Short,
) {
  graph = tangle.graph()
  loop_nodes = Set.of(find_loops(graph).flatten())
  [calm, busy] = [graph, crowded(graph, seed)].map(each => {
    branches_beside(each, loop_nodes, min_length).map(branch => branch.nodes.sorted()).sorted()
  }) else panic("there are two")

  expect busy == calm
}
