import ./bands { Range }

fn items_by_band(scores: [F64], slicing: Slicing) -> List<List<Int>> {
  cells(Scores.one(scores), slicing).map(cell => cell.items)
}

test "bands overlap by the share that's asked for, and include both of their ends" {
  scores = List.filled_by(9, i => F64(i))
  expect items_by_band(scores, Slicing { bands: 3, overlap: 0.5 })
    == [[0, 1, 2, 3, 4], [2, 3, 4, 5, 6], [4, 5, 6, 7, 8]]
  expect items_by_band(scores, Slicing { bands: 2, overlap: 0.1 })
    == [[0, 1, 2, 3, 4], [4, 5, 6, 7, 8]]
}

test "two scores make a grid, without its empty cells" {
  scores = Scores.two([0.0, 10.0, 5.0], [0.0, 10.0, 0.0])
  expect cells(scores, Slicing { bands: 2, second_bands: 3 }) == [
    Cell { band: 0, second_band: 0, items: [0, 2] },
    Cell { band: 1, second_band: 0, items: [2] },
    Cell { band: 1, second_band: 2, items: [1] },
  ]
}

test "a score that never varies gets one band" {
  expect items_by_band([7.0, 7.0], Slicing { bands: 5 }) == [[0, 1]]
  expect items_by_band([], Slicing { bands: 5 }) == []
}

test "the widest and the narrowest ranges are sliced like any other" {
  slicing = Slicing { bands: 2 }
  expect items_by_band([-F64.max_value(), 0.0, F64.max_value()], slicing) == [[0, 1], [1, 2]]
  expect items_by_band([0.0, F64.from_bits(1), F64.from_bits(2)], slicing) == [[0, 1], [1, 2]]
}

test "the smallest and the largest overlaps keep the ends of their bands" {
  scores = [0.0, 1.0, 2.0]
  expect items_by_band(scores, Slicing { bands: 2, overlap: 1e-300 }) == [[0, 1], [1, 2]]

  // These two bands are less than a billionth of their width apart.
  expect items_by_band(scores, Slicing { bands: 2, overlap: 1.0 - F64.epsilon() })
    == [[0, 1, 2], [0, 1, 2]]
}

test "empty bands cost nothing" {
  found = cells(Scores.one([0.0, 1.0]), Slicing { bands: 1_000_000_000_000 })
  expect found.map(cell => cell.band) == [0, 999_999_999_999]
}

fn bands_in(range: Range, scores: [F64], slicing: Slicing) -> List<(Int, List<Int>)> {
  cells(Scores.one(scores), slicing, Ranges { first: range }).map(cell => (cell.band, cell.items))
}

test "bands cover the range that's given, and leave out the scores outside it" {
  (range, slicing) = (Range { low: 0.0, high: 8.0 }, Slicing { bands: 3, overlap: 0.5 })
  expect bands_in(range, [-1.0, 5.0, 8.0, 9.0], slicing) == [(1, [1]), (2, [1, 2])]
  expect bands_in(range, [3.0, 3.0], slicing) == [(0, [0, 1]), (1, [0, 1])]
  expect bands_in(range, [], slicing) == []
}

test "an item is in no cell if either of its scores is outside its range" {
  scores = Scores.two([0.0, 5.0, 0.0, 1.0], [10.0, 10.0, 0.0, 20.0])
  ranges = Ranges { first: Range { low: 0.0, high: 1.0 }, second: Range { low: 10.0, high: 20.0 } }
  expect cells(scores, Slicing { bands: 2, second_bands: 3 }, ranges)
    == [Cell { band: 0, second_band: 0, items: [0] }, Cell { band: 1, second_band: 2, items: [3] }]
}

test "the widest and the narrowest ranges can be given, however far outside them a score is" {
  (most, least) = (F64.max_value(), F64.from_bits(1))
  scores = [-most, -least, 0.0, least, 2.0 * least, 3.0 * least, most]
  slicing = Slicing { bands: 2 }
  expect bands_in(Range { low: 0.0, high: 2.0 * least }, scores, slicing)
    == [(0, [2, 3]), (1, [3, 4])]
  expect bands_in(Range { low: -most, high: most }, scores, slicing)
    == [(0, [0, 1, 2, 3, 4, 5]), (1, [1, 2, 3, 4, 5, 6])]
  expect bands_in(Range { low: most / 2.0, high: most }, scores, slicing) == [(1, [6])]
}

type FewBands = Int where 1 <= it <= 12
type OverlapPercent = Int where 1 <= it <= 99

test "a band holds the scores on and between its ends" (
  numbers: List<i8>,
  bands: FewBands,
  percent: OverlapPercent,
) {
  scores = numbers.map(n => F64(n)) + [-128.0, 127.0]
  overlap = F64(percent) / 100.0
  found = cells(Scores.one(scores), Slicing { bands, overlap })
  width = 255.0 / (F64(bands) - F64(bands - 1) * overlap)
  for item, score in scores {
    expect found.any(cell => cell.items.has(item))
    for band in 0..bands {
      start = -128.0 + F64(band) * width * (1.0 - overlap)
      depth = min(score - start, start + width - score)
      is_inside = depth >= -width * 1e-9
      expect found.any(cell => cell.band == band and cell.items.has(item)) == is_inside
    }
  }
}
