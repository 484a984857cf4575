// Gives scores the ranges that their bands cover.

import mapper { Options, Problem, Range, Scores, Shape, Slicing, View }
import ./clouds { Point, apart, by_height, by_place, ring_of, sample }
import ./helpers { difference, members, only, positions, shape_of, stable, whole_numbers }

fn between(low: F64, high: F64) -> Range { Range { low, high } }

fn half_overlap(bands: Int, second_bands: mapper.BandCount? = none) -> Options {
  only(Slicing { bands, overlap: 0.5, second_bands })
}

fn view_of(numbers: [F64], bands: Int, range: Range) -> View {
  shape_of(numbers, Options { ..half_overlap(bands), range }).views[0]
}

fn bands_of(view: View) -> List<Int> { view.graph.nodes.map(node => node.band) }

const line = whole_numbers(10)

test "a range from the least score to the greatest changes nothing" {
  expect shape_of(line, Options { ..half_overlap(3), range: between(0.0, 10.0) }).views
    == shape_of(line, half_overlap(3)).views
}

test "bands cover the whole range, even if the scores fill only part of it" {
  view = view_of(line, 3, between(0.0, 20.0))
  expect members(view) == [positions(0, 10), positions(5, 10), [10]] and bands_of(view) == [0, 1, 2]
  expect view.graph.links == [(0, 1), (0, 2), (1, 2)]
  expect view.loops == [] and view.graph.noise == []
}

test "an empty band still takes up its number" {
  view = view_of([16.0, 17.0, 18.0, 19.0, 20.0], 3, between(0.0, 20.0))
  expect members(view) == [positions(0, 4)] and bands_of(view) == [2]
}

test "a score that never varies is in each band of its range that covers it" {
  view = view_of([7.0, 7.0, 7.0], 3, between(0.0, 20.0))
  expect members(view) == [[0, 1, 2], [0, 1, 2]] and bands_of(view) == [0, 1]
  expect view.graph.links == [(0, 1)]
}

test "items outside the range are noise, even if that's all of them" {
  some_left = view_of(line, 2, between(2.0, 8.0))
  expect members(some_left) == [positions(2, 6), positions(4, 8)]
  expect some_left.graph.links == [(0, 1)] and some_left.graph.noise == [0, 1, 9, 10]

  none_left = view_of(line, 2, between(20.0, 30.0))
  expect none_left.graph.nodes == [] and none_left.graph.noise == positions(0, 10)
}

test "a score that rounds to just past the end of the range is in it" {
  view = view_of([0.0, 0.30000000000000004, 0.3001], 1, between(0.0, 0.3))
  expect members(view) == [[0, 1]] and view.graph.noise == [2]
}

test "the second score may have a range, with the first or without" {
  points = List.filled_by(10, at => Point { x: F64(at % 5), y: F64(at / 5) })
  scores = Scores.two(points.map(point => point.y), points.map(point => point.x))
  options = Options { ..half_overlap(1, second_bands: 2), second_range: between(0.0, 3.0) }

  second = mapper.summarize(points, scores, apart, options).views[0]
  expect members(second) == [[0, 1, 2, 5, 6, 7], [1, 2, 3, 6, 7, 8]]
  expect second.graph.links == [(0, 1)] and second.graph.noise == [4, 9]

  both = mapper.summarize(points, scores, apart, Options {
    ..options,
    range: between(0.0, 0.5),
  }).views[0]

  expect members(both) == [[0, 1, 2], [1, 2, 3]] and both.graph.noise == positions(4, 9)
}

test "a glitch hides a ring until there's a range, with thinning or without" {
  points = ring_of(300) + [Point { x: 0.0, y: 60.0 }]
  expect by_height(points).views.all(view => stable(view.loops) == [])

  ranged = Options { range: between(-1.0, 1.0) }
  for view in by_height(points, each(ranged, Options {
    ..ranged,
    max_representatives: 200,
  })).views {
    expect stable(view.loops).map(each => each.members) == [positions(0, 299)]
    expect view.graph.noise == [300]
  }
}

test "a range that cuts a ring in half leaves the default radius and slicings as they were" {
  whole = by_height(ring_of(300))
  half = by_height(ring_of(300), Options { range: between(-1.0, 0.0) })
  expect half.views.all(view => view.loops == [] and view.graph.noise == positions(1, 149))
  expect half.radius == whole.radius
  expect half.views.map(view => view.slicing) == whole.views.map(view => view.slicing)
}

type Tenths = Int where 0 <= it <= 30

test "items outside the range add to the noise, and change nothing else" (
  seed: u32,
  glitches: List<(i8, Tenths, Bool)>,
) {
  points = sample(clouds.lollipop, 150, 0.05, seed)
  outside = glitches.map(((x, tenths, is_high)) => {
    excess = 0.001 + F64(tenths).powi(5) / 10.0
    Point { x: F64(x) / 100.0, y: if is_high { 0.9 + excess } else { -2.5 - excess } }
  })

  options = Options {
    slicings: [6, 7, 8].map(bands => Slicing { bands }),
    radius: 0.3,
    range: between(-2.5, 0.9),
  }

  clean = by_height(points, options)
  for at, view in by_height(points + outside, options).views {
    before = clean.views[at]
    expect view.graph.nodes == before.graph.nodes
    expect view.branches == before.branches and view.loops == before.loops
    expect view.graph.noise == before.graph.noise + positions(150, 149 + outside.size)
  }
}

test "a line has no branch or loop, wherever its range ends and however a stuck score's bands fall" (
  below: Tenths,
  above: Tenths,
  stuck: Tenths?,
) {
  numbers = List.filled_by(301, at => F64(at) / 100.0)
  var scores = Scores.one(numbers)
  var options = Options {
    min_neighbors: 0,
    range: between(1.4 - F64(below) / 10.0, 1.6 + F64(above) / 10.0),
  }

  if stuck is some(value) {
    scores = Scores.two(numbers, List.filled(numbers.size, F64(value)))
    options.second_range = between(0.0, 30.0)
  }

  for view in mapper.summarize(numbers, scores, difference, options).views {
    expect not view.graph.nodes.is_empty() and view.branches == [] and view.loops == []
  }
}

// A range has to be refused before any distance is asked for.
fn try_ranges(items: [F64], scores: Scores, options: Options) -> Shape {
  mapper.summarize(items, scores, (_, _) => 0.0 / 0.0, options)
}

const thinned_or_not = [Options {}, Options { max_representatives: 3 }]

test "a range needs finite ends, with low below high" {
  (infinity, nan) = (F64.infinity(), 0.0 / 0.0)
  range = each(
    between(5.0, 5.0),
    between(-0.0, 0.0),
    between(8.0, 2.0),
    between(0.0, infinity),
    between(-infinity, 0.0),
    between(nan, 10.0),
    between(0.0, nan),
  )

  (items, plain) = (line[..each(0, 11)], each(thinned_or_not))
  expect try_ranges(items, Scores.one(items), Options { ..plain, range }) fails Problem.bad_range(
    _, _,
  )

  second = Options { ..plain, range: each(none, between(0.0, 10.0)), second_range: range }
  expect try_ranges(items, Scores.two(items, items), second) fails Problem.bad_range(_, _)
}

test "a range is refused for ranked scores, and for a second score that isn't given" {
  (range, plain) = (between(0.0, 10.0), each(thinned_or_not))
  (first, second) = (Options { ..plain, range }, Options { ..plain, second_range: range })
  expect try_ranges(line, Scores.one(line).ranked(), first) fails Problem.range_for_ranks
  expect try_ranges(
    line,
    Scores.two(line, line).ranked(),
    each(first, second),
  ) fails Problem.range_for_ranks
  expect try_ranges(line, Scores.one(line), second) fails Problem.range_without_score
}

test "a bad range is named in its refusal" {
  _ = view_of(line, 2, between(8.0, 2.5)) catch problem {
    expect "{problem}" == "a range needs finite ends with low below high, but it's 8 to 2.5"
    return
  }

  panic("the range wasn't refused")
}

test "with thinning, an item goes with its representative even across the end of a range" {
  options = Options { ..half_overlap(1), max_representatives: 3, range: between(1.0, 6.0) }
  shape = shape_of(line, options)
  expect shape.representative_of_item == [0, 0, 0, 5, 5, 5, 5, 5, 10, 10, 10]

  // Items 1 and 2 are in the range, and item 7 isn't.
  expect members(shape.views[0]) == [positions(3, 7)]
  expect shape.views[0].graph.noise == [0, 1, 2, 8, 9, 10]
}

test "a range doesn't let the bands of a score that never varies tell two slicings apart" {
  scores = Scores.two(line, List.filled(line.size, each(0.0, 7.0)))
  [three, five] = [3, 5].map(count => Options {
    ..half_overlap(2, count),
    second_range: between(0.0, 20.0),
  }) else panic("there are two")

  // Each has only the clusters that the other has, so any accident would be matched.
  expect Set.of(members(mapper.summarize(line, scores, difference, three).views[0]))
    == Set.of(members(mapper.summarize(line, scores, difference, five).views[0]))

  both = Options { ..three, slicings: (three.slicings else []) + (five.slicings else []) }
  expect mapper.summarize(line, scores, difference, both) fails Problem.repeated_slicing(1)
}

test "a score that's just past the range's end can be in a node in one view, and noise in another" {
  shape = shape_of([0.0, 1.0, 1.0000000005], Options {
    slicings: [1, 9].map(bands => Slicing { bands, overlap: 0.5 }),
    radius: 1.0,
    min_neighbors: 0,
    range: between(0.0, 1.0),
  })

  (coarse, fine) = (shape.views[0], shape.views[1])
  expect members(coarse) == [[0, 1, 2]] and coarse.graph.noise == []
  expect members(fine) == [[0], [1]] and bands_of(fine) == [0, 8] and fine.graph.noise == [2]
}

test "an item outside one range stretches the other score's bands, unless that has a range too" {
  points = whole_numbers(3).map(y => Point { x: 0.0, y }) + [Point { x: 9.0, y: 9.0 }]
  options = Options { ..half_overlap(1, second_bands: 2), range: between(0.0, 1.0) }

  stretched = by_place(points, options).views[0]
  expect members(stretched) == [[0, 1, 2, 3], [3]] and stretched.graph.noise == [4]

  held = by_place(points, Options { ..options, second_range: between(0.0, 3.0) }).views[0]
  expect members(held) == [[0, 1, 2], [1, 2, 3]] and held.graph.noise == [4]
}
