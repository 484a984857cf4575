// Checks that a branch's nodes run from its fork out to its free end.

import graph as graphs
import mapper { Feature, Options, View }
import ./clouds { Point, apart, by_height, by_place, five_slicings, scores_of, turned, wye }

// Returns which of these items each branch's tip holds.
fn held_by_tips(view: View, ends: [Int]) -> List<List<Int>> {
  view.branches.filter_map(branch => {
    tip = try branch.tip
    ends.filter(end => view.graph.nodes[tip].members.has(end))
  })
}

fn expect_three_ends(view: View) {
  expect view.branches.size == 3
  expect held_by_tips(view, [100, 200, 300]).sorted() == [[100], [200], [300]]
}

fn expect_bands_in_order(branch: Feature, view: View) {
  bands = branch.nodes.map(node => view.graph.nodes[node].band)
  expect bands.is_sorted() or bands.reversed().is_sorted()
}

test "by two scores, a Y's tips hold its three ends" {
  for view in by_place(wye).views {
    expect_three_ends(view)
    expect view.branches.all(branch => branch.is_stable)
  }
}

test "they still do however it's turned" {
  points = turned(wye, 3 * each(0..120))
  shape = by_place(points)
  expect_three_ends(shape.clearest())
  expect shape.clearest().branches.all(branch => branch.is_stable)
}

test "by one score with a wide overlap, each branch's bands only rise or only fall" {
  options = Options { slicings: five_slicings(20, 0.6) }
  for view in by_height(wye, options).views {
    expect_three_ends(view)
    for branch in view.branches { expect_bands_in_order(branch, view) }
  }
}

type ArmSize = Int where 50 <= it <= 100
type Lean = Int where -15 <= it <= 15
type Bend = Int where -60 <= it <= 60
type Degrees = Int where 0 <= it < 360
type Bands = Int where 8 <= it <= 24
type OverlapPercent = Int where 25 <= it <= 75

// A line of evenly spaced items, which turns by `bend` degrees along its length.
data Arm { size: ArmSize, lean: Lean, bend: Bend }

// Three arms that leave the origin about 120° apart, and how they're sliced.
data Star { arms: [Arm; 3], turn: Degrees, bands: Bands, percent: OverlapPercent }

fn Star.points(self, is_bent: Bool) -> List<Point> {
  var points: List<Point> = [Point { x: 0.0, y: 0.0 }]
  for stroke, arm in @arms {
    var x = 0.0, y = 0.0
    for at in 0..arm.size {
      bend = if is_bent { F64(arm.bend * at) / F64(arm.size) } else { 0.0 }
      heading = (F64(@turn + 120 * stroke + arm.lean) + bend).to_radians()
      (x, y) = (x + heading.cos(), y + heading.sin())
      points.push(Point { x, y, stroke })
    }
  }

  points
}

fn Star.ends(self) -> List<Int> {
  List.filled_by(3, at => @arms[..=at].sum(arm => Int(arm.size)))
}

fn Star.views(self, points: [Point], has_two_scores: Bool) -> List<View> {
  scores = scores_of(points, has_two_scores)
  slicings = five_slicings(@bands, F64(@percent) / 100.0)
  mapper.summarize(points, scores, apart, Options { slicings, radius: 2.5, min_neighbors: 0 }).views
}

// A band's overlap with the next may have no item in it. The arm is then cut short there.
fn is_whole(view: View) -> Bool {
  neighbors = view.graph.neighbors()
  graphs.reachable([0], node => neighbors[node]).size == neighbors.size
}

test "a tip holds its arm's last item, whether the arm is straight or bent" (
  star: Star,
  is_bent: Bool,
  has_two_scores: Bool,
) {
  for view in star.views(star.points(is_bent), has_two_scores).filter(view => is_whole(view)) {
    expect held_by_tips(view, star.ends()).all(held => held.size == 1)
  }
}

test "each node of a straight arm reaches as far out as the one before" (
  star: Star,
  has_two_scores: Bool,
) {
  points = star.points(is_bent: false)
  for view in star.views(points, has_two_scores).filter(view => is_whole(view)) {
    for branch in view.branches {
      nodes = branch.nodes.map(node => view.graph.nodes[node])
      stroke = points[nodes[nodes.size - 1].members.max() else panic("it has members")].stroke
      expect nodes
        .map(node => node.members.filter(item => points[item].stroke == stroke).max() else 0)
        .is_sorted()
      if not has_two_scores { expect_bands_in_order(branch, view) }
    }
  }
}
