// Gives the package bad and odd input.

import mapper { Options, Problem, Scores, Shape, Slicing }

const options = Options { radius: 1.0 }
const few: List<F64> = [0.0, 0.0, 0.0, 0.0, 1.0]

fn gap(a: F64, b: F64) -> F64 { (a - b).abs() }

fn shape_with(chosen: Options) -> Shape { mapper.summarize(few, Scores.one(few), gap, chosen) }

test "no items make an empty graph, and too few are all noise" {
  items = few[..each(0..=3)]
  for view in mapper.summarize(items, Scores.one(items), gap, options).views {
    expect view.graph.nodes == [] and view.branches == [] and view.loops == []
    expect view.graph.noise == List.filled_by(items.size, item => item)
  }
}

test "each item needs a score" {
  expect mapper.summarize(few, Scores.one([1.0]), gap, options) fails Problem.wrong_score_count(
    5,
    1,
  )
}

test "a distance that's negative or isn't a number is refused" {
  bad = each(-1.0, 0.0 / 0.0)
  expect mapper.summarize(few, Scores.one(few), (_, _) => bad, options) fails Problem.bad_distance(
    0,
    1,
  )
}

test "items that are infinitely far apart are never neighbors" {
  shape = mapper.summarize(few, Scores.one(few), (_, _) => F64.infinity(), options)
  expect shape.clearest().graph.noise.size == 5
}

data Offline {}

test "the distance's own failure passes through" {
  expect mapper.summarize(few, Scores.one(few), (_, _) => fail Offline {}, options) fails Offline {}
}

test "the distance is given the earlier item first" {
  _ = mapper.summarize([0, 1, 2, 3, 4], Scores.one(few), (a, b) => {
    expect a < b
    1.0
  }, options)
}

test "slicings that can't show persistence are refused" {
  (three, four) = (Slicing { bands: 3 }, Slicing { bands: 4 })
  expect shape_with(Options { ..options, slicings: [] }) fails Problem.no_slicings
  expect shape_with(Options {
    ..options,
    slicings: [three, four, three],
  }) fails Problem.repeated_slicing(2)

  expect shape_with(Options {
    ..options,
    slicings: [three, four],
    required_matches: 2,
  }) fails Problem.too_few_slicings(2, 1)
}

test "a slicing is a repeat if it makes the same bands, however it's written" {
  plain = Slicing { bands: 3 }
  square = Options { ..options, slicings: [plain, Slicing { bands: 3, second_bands: 3 }] }
  oblong = Options { ..options, slicings: [plain, Slicing { bands: 3, second_bands: 4 }] }
  expect shape_with(oblong) fails Problem.repeated_slicing(1)
  expect mapper.summarize(few, Scores.two(few, few), gap, square) fails Problem.repeated_slicing(1)
  expect mapper.summarize(few, Scores.two(few, few), gap, oblong).views.size == 2
}

test "by default, more than half of the other slicings have to match" {
  required = [1, 2, 3, 4, 5].map(count => {
    slicings = List.filled_by(count, at => Slicing { bands: at + 1 })
    Int(shape_with(Options { ..options, slicings }).stability.required_matches)
  })

  expect required == [1, 1, 2, 2, 3]
}

test "by default, two features match if they share half of their items" {
  expect shape_with(options).stability.min_shared_percent == 50
}
