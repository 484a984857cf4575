// Runs the whole method on figures whose shapes are known.

import mapper { Options, Shape, Slicing, View }
import random
import ./clouds { Point, apart, by_height, by_place, heights, sample }
import ./helpers { stable }

// The numbers of stable branches and stable loops.
fn stable_counts(view: View) -> (Int, Int) { (stable(view.branches).size, stable(view.loops).size) }

test "known figures have their branches and loops, by one score or two" {
  (figure, expected) = each(
    (clouds.bar, (0, 0)),
    (clouds.ring, (0, 1)),
    (clouds.fork, (3, 0)),
    (clouds.lollipop, (1, 1)),
    (clouds.eight, (0, 2)),
    (clouds.theta, (0, 2)),
  )

  points = sample(figure, 1500, 0.02, each(1..=3))
  expect stable_counts(by_height(points).clearest()) == expected
  expect stable_counts(by_place(points).clearest()) == expected
}

test "a ring of only 60 evenly spaced items is found" {
  points =
    List.filled_by(60, at => Point { x: (F64(at) * 0.1047).cos(), y: (F64(at) * 0.1047).sin() })
  expect stable_counts(by_height(points).clearest()) == (0, 1)
}

test "each branch of a fork holds most of one arm, and no other" {
  points = sample(clouds.fork, 900, 0.02, 1)
  var arms = List<Int>()
  view = by_height(points).clearest()
  fork = view.graph.neighbors().find_where(linked => linked.size == 3) else panic("it forks")
  for branch in view.branches {
    // The fork's node has the start of every arm, and a branch's first node overlaps it.
    own = branch.members.filter(item => not view.graph.nodes[fork].members.has(item))
    arm = points[own[0]].stroke
    expect own.all(item => points[item].stroke == arm)
    expect branch.members.count(item => points[item].stroke == arm) * 3
      > points.count(point => point.stroke == arm) * 2
    arms.push(arm)
  }

  expect arms.sorted() == [0, 1, 2]
}

test "a ring's loop holds the whole ring, and a stray item is noise" {
  points = sample(clouds.ring, 600, 0.02, 1) + [Point { x: 0.0, y: 0.0 }]
  for view in by_height(points).views {
    expect view.graph.noise == [600]
    expect view.loops.map(each => (each.members.size, each.matches.size)) == [(600, 4)]
  }
}

test "ranks keep one wild score from hiding a ring" {
  points = sample(clouds.ring, 600, 0.02, 1) + [Point { x: 0.0, y: 1e6 }]
  expect stable_counts(by_height(points).clearest()) == (0, 0)
  expect stable_counts(mapper.summarize(points, heights(points).ranked(), apart).clearest())
    == (0, 1)
}

test "a thick ring's loop runs through the bulk of it, and so is stable" {
  points = sample(clouds.ring, 3000, 0.08, each(1..=3))
  view = by_place(points).clearest()
  expect stable_counts(view) == (0, 1)
  expect view.loops.any(found => found.is_stable and found.members.size > 2400)
}

test "bands that overlap three deep make no loops of their own" {
  points = sample(clouds.fork, 900, 0.02, 1)
  slicings: List<Slicing> = [
    Slicing { bands: 30, overlap: 0.7 },
    Slicing { bands: 40, overlap: 0.8 },
  ]
  for view in by_height(points, Options { slicings }).views {
    expect view.loops == []
    expect stable_counts(view) == (3, 0)
  }
}

test "a loop that only the finest slicing sees isn't stable, and doesn't cut its branch" {
  strokes = clouds.fork[1..].list()
    + [:line(0.0, 0.0, 0.0, -1.0), :circle(0.0, -1.2, 0.2), :line(0.0, -1.4, 0.0, -2.4)]

  points = sample(strokes, 1500, 0.005, 1)
  slicings = [8, 9, 40].map(bands => Slicing { bands })
  shape = by_height(points, Options { radius: 0.06, slicings, required_matches: 1 })
  expect shape.views.map(view => view.loops.size) == [0, 0, 1]
  expect stable_counts(shape.views[2]) == (3, 0)

  // The second view has the same stable branches, and nothing else.
  expect shape.clearest().slicing.bands == 9
}

test "the clearest view is the first that shows the most" {
  points = sample(clouds.ring, 600, 0.02, 1)
  slicings = [1, 8, 9].map(bands => Slicing { bands })
  shape = by_height(points, Options { slicings, required_matches: 1 })
  expect shape.clearest().slicing.bands == 8
}

test "the readings of a machine that's switched off don't hide its ring" {
  off = List.filled(each(100, 2000), Point { x: 4.0, y: 0.0 })
  expect stable_counts(by_height(sample(clouds.ring, 600, 0.02, 1) + off).clearest()) == (0, 1)
}

test "a ring that's gone round ten times is still a ring" {
  once = sample(clouds.ring, 500, 0.02, 1)
  expect stable_counts(by_height(List.filled(10, once).flatten()).clearest()) == (0, 1)
}

fn by_place_with(points: [Point], bands: mapper.BandCount, overlap: mapper.Overlap) -> Shape {
  slicings = List.filled_by(3, more => Slicing { bands: bands + more, overlap })
  by_place(points, Options { slicings })
}

test "a thick ring has no branch, even if its bands overlap by half" {
  points = sample(clouds.ring, 3000, 0.08, each(1..=3))
  expect stable_counts(by_place_with(points, 20, 0.5).clearest()) == (0, 1)
}

type OverlapPercent = Int where 35 <= it <= 65
type SheetBands = Int where 10 <= it <= 14
type Margin = Int where 8 <= it <= 16

// A square of 36 by 36 with a hole of 12 by 12, how its items are scattered, and how it's sliced.
data Sheet { hole_x: Margin, hole_y: Margin, seed: u32, bands: SheetBands, percent: OverlapPercent }

// A tail is 2 wide, and twice as long as the sheet.
fn Sheet.views(self, has_tail: Bool) -> List<View> {
  sheets_long = if has_tail { 3 } else { 1 }
  var points = List<Point>(), rng = random.new(@seed)
  for x in 0..36 * sheets_long {
    for y in 0..36 {
      is_in_hole = @hole_x <= x < @hole_x + 12 and @hole_y <= y < @hole_y + 12
      if is_in_hole or (x >= 36 and y is not 17 | 18) { continue }
      for _ in 0..2 + rng.below(3) {
        points.push(Point { x: F64(x) + rng.float(), y: F64(y) + rng.float() })
      }
    }
  }

  slicings = List.filled_by(3, more => Slicing {
    bands: (@bands + more) * sheets_long,
    second_bands: @bands + more,
    overlap: F64(@percent) / 100.0,
  })

  // The loop is one node wide, so it shares few items with that of another slicing.
  by_place(points, Options { slicings, min_shared_percent: 20 }).views
}

test "a sheet with a hole has no branch, wherever the hole is and however it's sliced" (
  sheet: Sheet,
) {
  for view in sheet.views(has_tail: false) { expect stable_counts(view) == (0, 1) }
}

test "a long tail on that sheet is its one branch" (sheet: Sheet) {
  for view in sheet.views(has_tail: true) {
    expect stable_counts(view) == (1, 1)
    last_item = view.graph.nodes_of_item.size - 1
    expect view.branches.any(branch => branch.is_stable and branch.members.has(last_item))
  }
}

test "each arm of a cross is stable, whichever of them a slicing's wave comes by" {
  cross: List<clouds.Stroke> = [:line(-1.0, -1.0, 1.0, 1.0), :line(-1.0, 1.0, 1.0, -1.0)]
  points = clouds.turned(sample(cross, 1500, 0.05, each(1..=3)), each(0, 10, 20, 30, 45))
  for view in by_place_with(points, 16, 0.5).views { expect stable_counts(view) == (4, 0) }
}
