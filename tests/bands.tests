// Checks which bands each item is in, from outside the package.

import mapper { Options, Range, Scores, Slicing, View }
import ./clouds { Point, by_height }
import ./helpers { difference, members, only, whole_numbers }

const three_bands = Slicing { bands: 3, overlap: 0.25 }

// The items are the numbers from 0 up, so each band is one cluster.
fn line_view(scores: Scores, slicing: Slicing) -> View {
  items = whole_numbers(scores.item_count() - 1)
  mapper.summarize(items, scores, difference, only(slicing)).views[0]
}

test "scores on the ends of bands keep a line in one piece, however they're given" {
  scores = each(
    Scores.one(whole_numbers(5)),
    Scores.two(List.filled(6, 7.0), whole_numbers(5)),
    Scores.one([1.0, 10.0, 100.0, 1_000.0, 10_000.0, 100_000.0]).ranked(),
    Scores.one([0.0, 0.1, 0.2, 0.3, 0.4, 0.5]),
    Scores.one([20.0, 20.1, 20.2, 20.3, 20.4, 20.5]),
  )

  view = line_view(scores, three_bands)
  expect members(view) == [[0, 1, 2], [2, 3], [3, 4, 5]]
  expect view.graph.links == [(0, 1), (1, 2)]
}

test "scores on the ends of bands keep a ring closed" {
  sides = whole_numbers(5).flat_map(y => [0.0, 2.0].map(x => Point { x, y }))
  points = sides + [Point { x: 1.0, y: 0.0 }, Point { x: 1.0, y: 5.0 }]
  view = by_height(points, only(three_bands)).views[0]
  expect view.graph.nodes.size == 4 and view.graph.links.size == 4
  expect view.loops.map(found => found.members.size) == [14]
}

test "an overlap of 0.4 is taken as it's written" {
  view = line_view(Scores.one(whole_numbers(5)), Slicing { bands: 6, overlap: 0.4 })
  expect members(view) == [[0, 1], [1, 2], [2], [3], [3, 4], [4, 5]]

  nodes = line_view(Scores.one(whole_numbers(100)), Slicing { bands: 11, overlap: 0.4 }).graph.nodes
  expect nodes[3].band == 3 and nodes[3].members == List.filled_by(15, at => 26 + at)
  expect nodes[7].band == 7 and nodes[7].members == List.filled_by(15, at => 60 + at)
}

test "a score that's a millionth outside a band isn't in it" {
  view = line_view(Scores.one([0.0, 1.0, 2.000001, 2.999999, 4.0, 5.0]), three_bands)
  expect members(view) == [[0, 1], [2, 3], [4, 5]]
  expect view.graph.links == []
}

test "a score on an end is in its band among a hundred million bands" {
  // Band k runs from 3k to 3k + 4.
  scores = Scores.one([0.0, 299_999_985.0, 299_999_989.0, 300_000_001.0])
  view = line_view(scores, Slicing { bands: 100_000_000, overlap: 0.25 })
  expect view.graph.nodes.map(node => node.band)
    == [0, 99_999_994, 99_999_995, 99_999_996, 99_999_999]
  expect members(view) == [[0], [1], [1, 2], [2], [3]]
}

type FewBands = Int where 1 <= it <= 12
type OverlapPercent = Int where 1 <= it <= 99

// The rule for bands in whole numbers, where nothing rounds. The scores run from 0 to `highest`,
// and the overlap is a percentage.
pub data Model { highest: Int, bands: Int, percent: Int }

pub fn Model.slicing(self) -> Slicing { Slicing { bands: @bands, overlap: F64(@percent) / 100.0 } }

pub fn Model.holds(self, band: Int, score: Int) -> Bool {
  // Lengths are scaled so that a band is 100 times `highest` wide.
  width = 100 * i128(@highest)
  step = i128(100 - @percent) * i128(@highest)
  place = i128(score) * (i128(@bands - 1) * i128(100 - @percent) + 100)
  start = i128(band) * step
  billionth = width / 1_000_000_000
  0 <= band < @bands and start - billionth <= place <= start + width + billionth
}

// The bands that hold a score are all in a row, so it's enough to look one past each side.
fn Model.expect_bands(self, score: Int, found: [Int]) {
  expect not found.is_empty()
  for band in found[0] - 1..=found[found.size - 1] + 1 {
    expect found.has(band) == @holds(band, score)
  }
}

// Checks both scores, with the other one constant. The package is given `scores`, which have to be
// spaced as `numbers` are.
fn Model.expect_followed(self, numbers: [Int], scores: [F64], is_ranked: Bool = false) {
  flat = List.filled(scores.size, 7.0)
  for is_second in [false, true] {
    given = if is_second { Scores.two(flat, scores) } else { Scores.one(scores) }
    chosen = if is_ranked { given.ranked() } else { given }
    graph = mapper.summarize(numbers, chosen, (_, _) => 0.0, only(@slicing())).views[0].graph
    bands = graph.nodes.map(node => if is_second { node.second_band } else { node.band })
    for item, nodes in graph.nodes_of_item {
      @expect_bands(numbers[item], nodes.map(node => bands[node]))
    }
  }
}

// Fits the range to the bands, so that each is `width` wide, and all their ends are whole numbers.
fn fitted(bands: Int, percent: OverlapPercent, width: Int) -> Model {
  Model { highest: (bands - 1) * (width / 100) * (100 - percent) + width, bands, percent }
}

// Returns the lowest and the highest score, and those at each of these distances from a band's
// ends.
fn Model.around_ends(self, band: Int, width: Int, distances: [Int]) -> List<Int> {
  start = band * (width / 100) * (100 - @percent)
  near = distances.flat_map(distance => [start + distance, start + width + distance].list())
  near.filter(score => 0 < score < @highest) + [0, @highest]
}

test "whole numbers and decimals are in just the bands that have them" (
  bands: FewBands,
  percent: OverlapPercent,
  lowest: i16,
) {
  model = fitted(bands, percent, 100)
  numbers = List.filled_by(model.highest + 1, n => n)
  exponent = each(0, -1, -3)
  model.expect_followed(numbers, numbers.map(n => F64.from_decimal(n + lowest, exponent)))
}

test "ranks are in just the bands that have them" (bands: FewBands, percent: OverlapPercent) {
  model = fitted(bands, percent, 100)
  numbers = List.filled_by(model.highest + 1, n => n)
  model.expect_followed(numbers, numbers.map(n => F64(n).powi(3)), is_ranked: true)
}

test "a score counts as on an end within a billionth of the band's width, and no farther" (
  bands: FewBands,
  percent: OverlapPercent,
) {
  width = 100_000_000_000
  model = fitted(bands, percent, width)
  for band in 0..bands {
    numbers = model.around_ends(band, width, [-101, -99, 0, 99, 101])
    model.expect_followed(numbers, numbers.map(n => F64(n)))
  }
}

test "the default slicings put the whole numbers in just the bands that have them" {
  highest = each(2..=200)
  scores = whole_numbers(highest)
  for view in mapper.summarize(scores, Scores.one(scores), (_, _) => 0.0, Options {
    min_neighbors: 0,
  }).views {
    model = Model { highest, bands: view.slicing.bands, percent: 40 }
    for item, nodes in view.graph.nodes_of_item {
      model.expect_bands(item, nodes.map(node => view.graph.nodes[node].band))
    }
  }
}

// With more, a float couldn't hold every end.
type ManyBands = Int where 1 <= it <= 90_000_000_000_000

test "a band holds its ends, however many bands there are" (
  bands: ManyBands,
  percent: OverlapPercent,
) {
  model = fitted(bands, percent, 100)
  for eighths in 0..=8 {
    numbers = model.around_ends((bands - 1) * eighths / 8, 100, [-1, 0, 1])
    model.expect_followed(numbers, numbers.map(n => F64(n)))
  }
}

test "scores of any size are in just the bands that have them, for any number of bands" (
  drawn: List<u8>,
  bands: mapper.BandCount,
  percent: OverlapPercent,
) {
  numbers = drawn.map(n => Int(n)) + [0, 255]

  // At one extreme the scores are the smallest floats, and at the other their range is too wide for
  // one.
  exponent = each(-1074, 0, 1016)
  model = Model { highest: 255, bands, percent }
  model.expect_followed(numbers, numbers.map(n => F64(n - 128).ldexp(exponent)))
}

test "a band holds its ends when a float can't hold their distances from the lowest score" (
  percent: OverlapPercent,
) {
  // The scores are whole numbers on both sides of 0, and run over more than 2^53.
  model = fitted(17_000_000_000_000_000 / (100 - percent), percent, 100)
  numbers = model.around_ends(model.bands / 8 * 7, 100, [-1, 0, 1])
  model.expect_followed(numbers, numbers.map(n => F64(n - model.highest / 2)))
}

test "ranks with ties are in just the bands that have them" (
  drawn: List<FewBands>,
  bands: FewBands,
  percent: OverlapPercent,
) {
  scores = drawn.map(n => F64(n).exp()) + [0.0, 0.0]
  if drawn.is_empty() { return }

  // Ranks are doubled here, so that their middles are whole. The two lowest tie, at a half.
  numbers = scores.map(score => {
    2 * scores.count(other => other < score) + scores.count(other => other == score) - 2
  })

  model = Model { highest: numbers.max() else 0, bands, percent }
  model.expect_followed(numbers, scores, is_ranked: true)
}

// Checks both scores, with `score_of` spacing them as the numbers are. The range is from 0 to
// `highest`, so a number that no band holds has to be noise.
fn Model.expect_followed_in_range(self, numbers: [Int], score_of: fn(Int) -> F64) {
  (scores, flat) = (numbers.map(score_of), List.filled(numbers.size, 7.0))
  range = Range { low: score_of(0), high: score_of(@highest) }
  for is_second in [false, true] {
    given = if is_second { Scores.two(flat, scores) } else { Scores.one(scores) }
    var options = only(@slicing())
    if is_second { options.second_range = range } else { options.range = range }
    graph = mapper.summarize(numbers, given, (_, _) => 0.0, options).views[0].graph
    bands = graph.nodes.map(node => if is_second { node.second_band } else { node.band })
    for item, number in numbers {
      if 0 <= number <= @highest or @holds(0, number) or @holds(@bands - 1, number) {
        @expect_bands(number, graph.nodes_of_item[item].map(node => bands[node]))
      } else {
        expect graph.noise.has(item)
      }
    }
  }
}

test "with a range, a score's bands are the same whichever other scores there are" (
  drawn: List<i8>,
  highest: FewBands,
  bands: mapper.BandCount,
  percent: OverlapPercent,
) {
  model = Model { highest: 8 * highest, bands, percent }
  exponent = each(-1074, 0, 1016)
  numbers = drawn.map(n => Int(n))
  for some_of in [numbers, numbers.first_items(1).list()] {
    model.expect_followed_in_range(some_of, n => F64(n - 40).ldexp(exponent))
  }
}

test "decimals are in just the bands of a range that have them" (
  bands: FewBands,
  percent: OverlapPercent,
  lowest: i16,
) {
  model = fitted(bands, percent, 100)
  numbers = List.filled_by(model.highest + 5, n => n - 2)
  model.expect_followed_in_range(numbers, n => F64.from_decimal(n + lowest, -1))
}

type ThousandsOfBands = Int where 1 <= it <= 40_000

test "a score is in a range if it's within a billionth of a band's width of it, and no farther" (
  bands: ThousandsOfBands,
  percent: OverlapPercent,
) {
  model = fitted(bands, percent, 100_000_000_000)
  numbers = [-101, -99, 0, 99, 101].flat_map(n => [n, model.highest + n].list())
  model.expect_followed_in_range(numbers, n => F64(n))
}
