// Checks how the stages are joined. Each has a model of its own, beside it in src/.

import ./tests/clouds { apart, sample, scores_of }

type Short = Int where 1 <= it <= 4

test "a view has all its graph's loops, and the branches that its stable ones leave" (
  seed: u32,
  has_two_scores: Bool,
  length: Short?,
) {
  // So few items leave chance gaps, and so loops that aren't stable.
  points = sample(clouds.lollipop + clouds.fork, 150, 0.05, seed)
  scores = scores_of(points, has_two_scores)
  var options = Options {
    slicings: [12, 14, 16].map(bands => Slicing { bands }),
    radius: 0.3,
    min_neighbors: 1,
  }

  if length is some(given) { options.min_branch_length = given }

  for view in summarize(points, scores, apart, options).views {
    expect view.loops.map(each => each.nodes) == find_loops(view.graph)
    expect view.loops.all(each => each.tip is none)

    var on_stable_loops = Set<Int>()
    for each in view.loops {
      if each.is_stable { on_stable_loops.extend(each.nodes) }
    }

    expect view.branches.map(each => (each.nodes, each.tip))
      == find_branches(
        view.graph,
        on_stable_loops,
        length else 2,
        (a, b) => apart(points[a], points[b]),
      ).map(each => (each.nodes, each.tip))
  }
}

test "the default radius is chosen by the caller's distance" (places: List<i8>) {
  items = places.map(place => F64(place))
  shape = summarize(items, Scores.one(items), (a, b) => (a - b).abs())
  expect shape.radius == choose_radius(Scores.one(items), (a, b) => (items[a] - items[b]).abs())
}
