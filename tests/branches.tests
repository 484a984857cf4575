// Checks that a branch is in one piece, whichever loops are stable.

import graph as graphs
import mapper { Options, Slicing, View }
import ./clouds { Point, Stroke, by_height, by_place, sample }

fn rail(x: F64, from: Int, to: Int) -> List<Point> {
  List.filled_by(to - from + 1, at => Point { x, y: F64(from + at) })
}

const rungs: List<Point> = [Point { x: 1.0, y: 8.0 }, Point { x: 1.0, y: 23.0 }]
const ladder = rail(0.0, 0, 31) + rail(2.0, 0, 31) + rungs

fn views_of(points: [Point], overlaps: [F64]) -> List<View> {
  slicings = overlaps.map(overlap => Slicing { bands: 10, overlap })
  options = Options { slicings, radius: 1.0, min_neighbors: 0 }
  by_height(points, options).views
}

test "each side of a loop that isn't stable is a branch of its own between two forks" {
  view = views_of(ladder, [0.25])[0]
  expect view.graph.nodes.size == 18
  expect view.loops.map(each => (each.members.size, each.is_stable)) == [(42, false)]
  expect view.branches.filter(each => each.tip is not none).map(each => each.members.size)
    == [8, 8, 8, 8]

  strands = view.branches.filter(each => each.tip is none)
  expect strands.map(strand => strand.members.map(item => ladder[item]))
    == [rail(0.0, 9, 22), rail(2.0, 9, 22)]
  for strand in strands {
    bands = strand.nodes.map(node => view.graph.nodes[node].band)
    expect bands == [3, 4, 5, 6] or bands == [6, 5, 4, 3]
  }
}

test "a branch that's in one piece runs along both sides of such a loop" {
  view = views_of(rail(0.0, 0, 31) + rail(2.0, 0, 23) + rungs, [0.25])[0]
  expect view.branches.map(each => Int(each.members.size)).sorted() == [8, 8, 39]
  expect view.branches.all(each => each.tip is not none)
}

test "the sides of a stable loop aren't branches" {
  for view in views_of(ladder, [0.25, 0.3]) {
    expect view.loops.map(each => (each.members.size, each.is_stable)) == [(42, true)]
    expect view.branches.map(each => (each.members.size, each.is_stable))
      == [(8, true), (8, true), (8, true), (8, true)]
  }
}

const ring_with_tails: List<Stroke> = [
  :circle(0.0, 0.0, 1.0),
  :line(0.0, 1.0, -1.0, 2.5),
  :line(0.0, 1.0, 1.0, 2.5),
  :line(0.0, -1.0, -1.0, -2.5),
  :line(0.0, -1.0, 1.0, -2.5),
]

test "every branch of a noisy ring with two tails at each end is in one piece" (seed: u32) {
  points = sample(ring_with_tails, 300, 0.05, seed)
  for view in by_place(points).views {
    neighbors = view.graph.neighbors()
    for branch in view.branches {
      reached = graphs.reachable(branch.nodes[..1], node => {
        neighbors[node].filter(other => branch.nodes.has(other))
      })

      expect reached.size == branch.nodes.size
    }
  }
}

test "with one slicing, a ring with a tail has no branch" {
  points = rail(0.0, 0, 31) + rail(2.0, 8, 31) + rail(1.0, 8, 8) + rail(1.0, 31, 31)
  expect views_of(points, [0.25]).map(view => (view.loops.size, view.branches.size)) == [(1, 0)]
  expect views_of(points, [0.25, 0.3]).all(view => view.branches.size == 1)
}
