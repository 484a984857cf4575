// Checks that the features depend on the clusters, and not on how their bands are numbered.

import mapper { Feature, Options, Shape, Slicing, View }
import ./clouds {
  Point, apart, by_height, by_place, five_slicings, grid, mirrored, sample, scores_of, wye,
}

// A feature, with its nodes and its matches named by their members.
data Seen {
  members: List<Int>,
  nodes: List<List<Int>>,
  tip: List<Int>?,
  matches: List<(Int, List<Int>)>,
  is_stable: Bool,
}

fn seen(shape: Shape, features_of: fn(View) -> List<Feature>) -> List<List<Seen>> {
  all = shape.views.map(view => features_of(view))
  List.filled_by(all.size, at => {
    nodes = shape.views[at].graph.nodes
    all[at]
      .map(each => Seen {
        members: each.members,
        nodes: each.nodes.map(node => nodes[node].members).sorted(),
        tip: each.tip.map(tip => nodes[tip].members),
        matches: each.matches.map(found => (found.view, all[found.view][found.feature].members)),
        is_stable: each.is_stable,
      })
      .sorted_by(each => (each.nodes[..], each.matches[..]))
  })
}

fn expect_same_features(a: Shape, b: Shape) {
  expect seen(a, view => view.loops) == seen(b, view => view.loops)
  expect seen(a, view => view.branches) == seen(b, view => view.branches)
}

fn swapped(points: [Point]) -> List<Point> { points.map(point => Point { x: point.y, y: point.x }) }

test "a Y has the same three stable branches by y and by -y" {
  options = Options { slicings: five_slicings(10, 0.55) }
  (up, down) = (by_height(wye, options), by_height(mirrored(wye, 1.0, -1.0), options))
  for view in up.views {
    expect view.branches.all(branch => branch.is_stable)
    expect view.branches.map(each => [100, 200, 300].filter(end => each.members.has(end))).sorted()
      == [[100], [200], [300]]
  }

  expect_same_features(up, down)
}

// Three bars from the origin, each 8 wide.
fn thick_wye() -> List<Point> {
  grid(-50, 50, (x, y) => [(-40, 0), (0, -40), (20, 40)].any(((a, b)) => {
    0 <= x * a + y * b <= a * a + b * b and (x * b - y * a).pow(2) <= 16 * (a * a + b * b)
  }))
}

test "a thick Y has three branches, whatever the signs of its two scores" {
  points = thick_wye()
  expect points.size == 1036
  shape = by_place(mirrored(points, each(1.0, -1.0), each(1.0, -1.0)))
  expect shape.views.all(view => view.branches.size == 3)
  expect shape.clearest().branches.all(branch => branch.is_stable)
}

test "a filled triangle gets one answer, whatever those signs" {
  points = grid(0, 40, (x, y) => y <= x)
  (x_sign, y_sign) = each((1.0, -1.0), (-1.0, 1.0), (-1.0, -1.0))
  expect_same_features(by_place(mirrored(points, x_sign, y_sign)), by_place(points))
}

test "a stretch that leads to a fork is the same for any sign and order of the scores" {
  points = sample(each(clouds.double_fork(0.7), clouds.forked_lollipop), 1500, 0.04, each(1..=10))
  shape = by_place(points)
  expect_same_features(shape, by_place(mirrored(points, -1.0, 1.0)))
  expect_same_features(shape, by_place(mirrored(points, 1.0, -1.0)))

  expect_same_features(shape, by_place(swapped(points)))
}

type Bands = Int where 3 <= it <= 12
type OverlapPercent = Int where 20 <= it <= 70
type Few = Int where 1 <= it <= 3

// A call's options, and another way to give its scores.
data Trial {
  bands: Bands,
  percent: OverlapPercent,
  min_branch_length: Few,
  required_matches: Few,
  min_shared_percent: mapper.Percent,
  has_two_scores: Bool,
  negates_x: Bool,
  negates_y: Bool,
  swaps: Bool,
}

fn Trial.run(self, points: [Point], radius: mapper.Radius) {
  options = Options {
    slicings: List.filled_by(4, more => Slicing {
      bands: @bands + more,
      overlap: F64(@percent) / 100.0,
    }),
    radius,
    min_neighbors: 1,
    min_branch_length: @min_branch_length,
    required_matches: @required_matches,
    min_shared_percent: @min_shared_percent,
  }

  x_sign = if @negates_x { -1.0 } else { 1.0 }
  y_sign = if @negates_y or not @has_two_scores { -1.0 } else { 1.0 }
  var others = mirrored(points, x_sign, y_sign)
  if @swaps and @has_two_scores { others = swapped(others) }

  expect_same_features(
    mapper.summarize(points, scores_of(points, @has_two_scores), apart, options),
    mapper.summarize(points, scores_of(others, @has_two_scores), apart, options),
  )
}

test "negating or swapping scores changes no feature of a noisy figure" (trial: Trial, seed: u32) {
  figures = [clouds.fork, clouds.lollipop, clouds.theta, clouds.lollipop + clouds.fork]
  trial.run(sample(figures[Int(seed) % figures.size], 150, 0.06, seed), 0.3)
}

// Each row has a point for each bit that's set in either of its numbers.
type Rows = List<(u8, u8)> where it.size <= 8

test "nor of points on a grid, whose loops and matches tie" (trial: Trial, rows: Rows) {
  points = grid(0, 8, (x, y) => rows.get(y) is some((a, b)) and ((a | b) >> x) & 1 == 1)
  trial.run(points, 1.0)
}
