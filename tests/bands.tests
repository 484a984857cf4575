// Checks which bands each item is in, from outside the package.

import mapper { Options, Scores, Slicing, View }
import ./clouds { Point, apart }

const three_bands = Slicing { bands: 3, overlap: 0.25 }

fn whole_numbers(highest: Size) -> List<F64> { List.filled_by(highest + 1, n => F64(n)) }

fn only(slicing: Slicing) -> Options {
  Options { slicings: [slicing], radius: 1.0, min_neighbors: 0 }
}

// The items are the numbers from 0 up, so each band is one cluster.
fn line_view(scores: Scores, slicing: Slicing) -> View {
  items = whole_numbers(scores.item_count() - 1)
  mapper.summarize(items, scores, (a, b) => (a - b).abs(), only(slicing)).views[0]
}

fn members(view: View) -> List<List<Int>> { view.graph.nodes.map(node => node.members) }

test "scores on the ends of bands keep a line in one piece, however they're given" {
  scores = each(
    Scores.one(whole_numbers(5)),
    Scores.two(List.filled(6, 7.0), whole_numbers(5)),
    Scores.one([1.0, 10.0, 100.0, 1_000.0, 10_000.0, 100_000.0]).ranked(),
    Scores.one([0.0, 0.1, 0.2, 0.3, 0.4, 0.5]),
    Scores.one([20.0, 20.1, 20.2, 20.3, 20.4, 20.5]),
  )

  view = line_view(scores, three_bands)
  expect members(view) == [[0, 1, 2], [2, 3], [3, 4, 5]]
  expect view.graph.links == [(0, 1), (1, 2)]
}

test "scores on the ends of bands keep a ring closed" {
  sides = whole_numbers(5).flat_map(y => [0.0, 2.0].map(x => Point { x, y }))
  points = sides + [Point { x: 1.0, y: 0.0 }, Point { x: 1.0, y: 5.0 }]
  scores = Scores.one(points.map(point => point.y))
  view = mapper.summarize(points, scores, apart, only(three_bands)).views[0]
  expect view.graph.nodes.size == 4 and view.graph.links.size == 4
  expect view.loops.map(found => found.members.size) == [14]
}

test "an overlap of 0.4 is taken as it's written" {
  view = line_view(Scores.one(whole_numbers(5)), Slicing { bands: 6, overlap: 0.4 })
  expect members(view) == [[0, 1], [1, 2], [2], [3], [3, 4], [4, 5]]

  nodes = line_view(Scores.one(whole_numbers(100)), Slicing { bands: 11, overlap: 0.4 }).graph.nodes
  expect nodes[3].band == 3 and nodes[3].members == List.filled_by(15, at => 26 + at)
  expect nodes[7].band == 7 and nodes[7].members == List.filled_by(15, at => 60 + at)
}

test "a score that's a millionth outside a band isn't in it" {
  view = line_view(Scores.one([0.0, 1.0, 2.000001, 2.999999, 4.0, 5.0]), three_bands)
  expect members(view) == [[0, 1], [2, 3], [4, 5]]
  expect view.graph.links == []
}
