// Thins lists whose representatives and shapes are known.

import mapper { Feature, Node, Options, Problem, Scores, Shape, Slicing }
import ./clouds { Point, apart, by_height, heights, ring_of, sample, scores_of }
import ./helpers { difference, members, positions, shape_of, stable, whole_numbers }

const line = whole_numbers(10)

test "thinning stops at the limit or at the spacing, whichever comes first" {
  coarse = shape_of(
    line,
    each(
      Options { max_representatives: 3 },
      Options { spacing: 2.0 },
      Options { max_representatives: 3, spacing: 1.0 },
    ),
  )
  expect coarse.representative_of_item == [0, 0, 0, 5, 5, 5, 5, 5, 10, 10, 10]
  expect coarse.spread == 2.0

  fine =
    shape_of(line, each(Options { spacing: 1.0 }, Options { max_representatives: 9, spacing: 1.0 }))
  expect fine.representative_of_item == [0, 0, 2, 2, 5, 5, 5, 7, 7, 10, 10]
  expect fine.spread == 1.0
}

test "with room for all, or without thinning, each item is its own representative" {
  shape = shape_of(line, each(Options { max_representatives: 99 }, Options {}))
  expect shape.representative_of_item == positions(0, 10) and shape.spread == 0.0
  expect shape.views == shape_of(line).views
}

test "a limit is at least 1, and a spacing is finite and at least 0" {
  expect mapper.RepresentativeCount.of(0) is none
  expect mapper.Spacing.of(each(-1e-300, F64.infinity(), 0.0 / 0.0)) is none
}

test "the items that representatives stand for count as neighbors" {
  shape = shape_of([0.0, 0.0, 1.0, 1.0, 50.0, 50.0, 50.0, 99.0, 99.0, 99.0, 99.0], Options {
    spacing: 0.0,
    radius: 1.0,
    slicings: [Slicing { bands: 1 }],
  })

  expect shape.representative_of_item == [0, 0, 2, 2, 4, 4, 4, 7, 7, 7, 7]
  expect members(shape.views[0]) == [positions(0, 3), positions(7, 10)]
  expect shape.views[0].graph.noise == [4, 5, 6]
}

test "scores are ranked among the representatives, and no other item's score matters" {
  numbers: List<F64> = [0.0, 0.0, 0.0, 0.0, 0.0, 0.0, 1.0, 2.0, 3.0]
  options = Options {
    radius: 1.0,
    min_neighbors: 0,
    slicings: [Slicing { bands: 2, overlap: 0.5 }],
  }

  var scores = copy numbers
  scores[5] = each(0.0, 99.0)
  shape = mapper.summarize(numbers, Scores.one(scores).ranked(), difference, Options {
    ..options,
    spacing: 0.0,
  })

  expect members(shape.views[0]) == [positions(0, 7), positions(6, 8)]
  expect shape.views[0].graph.links == [(0, 1)]

  expect members(
    mapper.summarize(numbers, Scores.one(numbers).ranked(), difference, options).views[0]
  )[0] == positions(0, 6)
}

fn two_pairs(last_distance: F64) -> Shape {
  numbers: List<F64> = [0.0, 1.0, 100.0, 101.0]
  mapper.summarize(
    numbers,
    Scores.one(numbers),
    (a, b) => {
      if a == 100.0 {
        last_distance
      } else if difference(a, b) > 10.0 {
        F64.infinity()
      } else {
        difference(a, b)
      }
    },
    Options { max_representatives: 1 },
  )
}

test "an item that's infinitely far away gets a representative, even past the limit" {
  expect two_pairs(1.0).representative_of_item == [0, 0, 2, 2] and two_pairs(1.0).spread == 1.0
  expect two_pairs(0.0 / 0.0) fails Problem.bad_distance(2, 3)
}

test "an empty list has no representatives" {
  shape = shape_of([], Options { max_representatives: 5 })
  expect shape.representative_of_item == [] and shape.spread == 0.0 and shape.views.size == 5
  expect shape.views.all(view => view.graph.nodes == [] and view.graph.noise == [])
}

test "only the representatives' scores decide whether slicings are repeats" {
  slicings: List<Slicing> = [
    Slicing { bands: 2, second_bands: 2 },
    Slicing { bands: 2, second_bands: 3 },
  ]
  (whole, thinned) = (Options { slicings }, Options { slicings, max_representatives: 2 })
  numbers: List<F64> = [0.0, 1.0, 9.0]

  // This second score varies, but not between the two representatives.
  scores = Scores.two(numbers, [7.0, 8.0, 7.0])
  expect mapper.summarize(numbers, scores, difference, whole).views.size == 2
  expect mapper.summarize(numbers, scores, difference, thinned) fails Problem.repeated_slicing(1)

  // Here neither varies between them, which is no reason to refuse a call.
  stuck = Scores.two([7.0, 8.0, 7.0], [0.0, 0.0, 0.0])
  expect mapper.summarize(numbers, stuck, difference, whole) fails Problem.repeated_slicing(1)
  expect mapper.summarize(numbers, stuck, difference, thinned).views.size == 2
}

fn scores_or_ranks(points: [Point], has_two_scores: Bool, are_ranked: Bool) -> Scores {
  scores = scores_of(points, has_two_scores)
  if are_ranked { scores.ranked() } else { scores }
}

type Limit = Int where 1 <= it <= 150

test "a thinned shape is that of the representatives alone, with their items put back" (
  seed: u32,
  limit: Limit,
  has_two_scores: Bool,
  are_ranked: Bool,
) {
  // One end of the figure is busy, so the representatives stand for very different numbers.
  points = sample([:circle(0.0, -3.0, 0.05)], 200, 0.02, seed)
    + sample(clouds.lollipop + clouds.fork, 200, 0.05, seed)

  // With no neighbors needed, it makes no difference how many items each stands for.
  options = Options { min_neighbors: 0 }
  scores = scores_or_ranks(points, has_two_scores, are_ranked)
  shape = mapper.summarize(points, scores, apart, Options { ..options, max_representatives: limit })
  chosen = Set.of(shape.representative_of_item).keys().sorted()
  expect chosen.size == limit

  few = chosen.map(item => points[item])
  alone = mapper.summarize(few, scores_or_ranks(few, has_two_scores, are_ranked), apart, options)
  expect shape.radius == alone.radius and shape.stability == alone.stability
  expect shape.views.map(view => view.slicing) == alone.views.map(view => view.slicing)
  for at, view in alone.views {
    found = shape.views[at]
    expect found.graph.links == view.graph.links
    expect found.graph.nodes == view.graph.nodes.map(node => Node {
      ..node,
      members: stood_for(node.members, chosen, shape),
    })

    expect [found.branches, found.loops] == [view.branches, view.loops].map(features => {
      features.map(each => Feature { ..each, members: stood_for(each.members, chosen, shape) })
    })
  }
}

fn stood_for(representatives: [Int], chosen: [Int], shape: Shape) -> List<Int> {
  owns = Set.of(representatives.map(at => chosen[at]))
  positions(0, shape.representative_of_item.size - 1)
    .filter(item => owns.has(shape.representative_of_item[item]))
}

test "an idling machine has no shape until it's thinned" {
  points = ring_of(300)
    + List.filled_by(100, k => Point { x: 0.0, y: -1.0 - F64(k + 1) / 50.0 })
    + List.filled_by(3600, k => Point {
      x: F64(k / 60) / 1000.0,
      y: -3.0 - F64(k % 60 + 1) / 1000.0,
    })

  for view in by_height(points).views {
    expect stable(view.loops) == [] and stable(view.branches) == []
    expect view.graph.noise.size == 399
  }

  for view in by_height(points, Options { max_representatives: 200 }).views {
    expect view.graph.noise == [] and stable(view.loops).size == 1
    expect stable(view.branches).map(each => each.members.last_items(3600).list())
      == [positions(400, 3999)]
  }
}

test "a rare excursion off a busy cycle is stable once it's thinned" {
  points = ring_of(4000) + List.filled_by(100, k => Point { x: 0.0, y: 1.0 + F64(k + 1) / 50.0 })
  for view in by_height(points).views {
    expect stable(view.loops).size == 1 and stable(view.branches) == []
  }

  for view in by_height(points, Options { max_representatives: 200 }).views {
    expect stable(view.loops).size == 1
    expect stable(view.branches).map(each => each.members.last_items(50).list())
      == [positions(4050, 4099)]
  }
}

test "a ring of 100,000 keeps all of its items, for about one distance to each representative" {
  points = ring_of(100_000)
  var calls = 0
  shape = mapper.summarize(
    points,
    heights(points),
    (a, b) => {
      calls += 1
      apart(a, b)
    },
    Options { max_representatives: 200 },
  )

  expect Set.of(shape.representative_of_item).size == 200 and calls < 25_000_000
  for view in shape.views {
    expect stable(view.loops).map(each => each.members.size) == [100_000]
  }
}

test "a radius that's below the spread breaks a ring apart, with no refusal and no noise" {
  points = ring_of(10_000)
  for view in by_height(points, Options { radius: 0.02 }).views {
    expect stable(view.loops).size == 1 and view.graph.noise == []
  }

  thinned = by_height(points, Options { radius: 0.02, max_representatives: 100 })
  expect thinned.spread.to_fixed(3) == "0.049"
  expect thinned.views.all(view => view.loops == [] and view.graph.noise == [])
}

test "an item that's at a capped distance from every representative goes with the first" {
  numbers: List<F64> = [0.0, 10.0, 10.5, 20.0]
  options = Options { max_representatives: 2 }
  shape =
    mapper.summarize(numbers, Scores.one(numbers), (a, b) => min(difference(a, b), 1.0), options)
  expect shape.representative_of_item == [0, 1, 1, 0] and shape.spread == 1.0
}
