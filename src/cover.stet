// Slices the items' scores into overlapping bands.

import ./lists { is_ascending }
import ./ranges { Ranges }
import ./scores { Scores }
import ./slicings { BandCount, Overlap, Slicing }

// The items that are in one band of each score, in ascending order. With only one score,
// `second_band` is 0.
pub data Cell { band: Int, second_band: Int, items: List<Int> }

// Returns the cells that have items, in the order of their bands.
pub fn cells(scores: Scores, slicing: Slicing, ranges: Ranges = Ranges {}) -> List<Cell> {
  claim are_cells(result, places(scores, slicing, ranges))

  // An item is left out only if it's outside a range, and then it always is.
  claim every item in 0..scores.item_count() {
    is_covered(item, scores, slicing, ranges) == any cell in result { cell.items.has(item) }
  }

  claim every cell in result {
    is_ascending(cell.items) and every item in cell.items { 0 <= item < scores.item_count() }
  }

  all = places(scores, slicing, ranges)
  items_in = items_by_bands(all)
  var found = items_in.map((bands, items) => Cell { band: bands.0, second_band: bands.1, items })
  prove are_cells(found, all)
  found.sort_by(cell => (cell.band, cell.second_band))
  prove are_cells(found, all)
  prove every item, place in all {
    not is_covered(item, scores, slicing, ranges) or any cell in found {
      cell.band == place.first.first
        and cell.second_band == place.second.first
        and cell.items.has(item)
    }
  }

  found
}

// Whether each of the item's scores is in its range, if it has one.
pub spec fn is_covered(item: Int, scores: Scores, slicing: Slicing, ranges: Ranges) -> Bool {
  0 <= item < scores.item_count()
    and (if ranges.first is some(range) {
      range.has(scores.first[item], slicing.bands, slicing.overlap)
    })
    and if scores.second is some(second) and ranges.second is some(range) {
      range.has(second[item], slicing.bands_of_second(), slicing.overlap)
    }
}

// Whether there's just one cell for each pair of bands that an item is in, which has just those
// items.
spec fn are_cells(found: [Cell], all: [Place]) -> Bool {
  (every cell in found {
    are_first_items(cell.items, (cell.band, cell.second_band), all, all.size)
      and not cell.items.is_empty()
  })
    and (every place in all {
      every a: Int, b: Int {
        if place.is_in((a, b)) {
          any cell in found { cell.band == a and cell.second_band == b }
        }
      }
    })
    and are_distinct(found)
}

pub spec fn are_distinct(found: [Cell]) -> Bool {
  every b in 0..found.size {
    every a in 0..b {
      found[a].band != found[b].band or found[a].second_band != found[b].second_band
    }
  }
}

spec fn are_first_items(items: [Int], bands: (Int, Int), all: [Place], count: Int) -> Bool {
  is_ascending(items) and every item: Int {
    items.has(item) == (0 <= item < min(count, all.size) and all[item].is_in(bands))
  }
}

fn items_by_bands(all: [Place]) -> Map<(Int, Int), List<Int>> {
  claim every bands, items in result {
    are_first_items(items, bands, all, all.size) and not items.is_empty()
  }

  claim every place in all {
    every a: Int, b: Int {
      if place.is_in((a, b)) { result.has((a, b)) }
    }
  }

  var items_in = Map<(Int, Int), List<Int>>()
  for item, place in all {
    invariant every bands, items in items_in {
      are_first_items(items, bands, all, item) and not items.is_empty()
    }

    invariant every done in 0..item {
      every a: Int, b: Int {
        if all[done].is_in((a, b)) { items_in.has((a, b)) }
      }
    }

    spec before = items_in
    add_item(edit items_in, item, place)
    prove every bands, items in items_in {
      are_first_items(items, bands, all, item + 1) and not items.is_empty()
    } by {
      if before.has(bands) { one_more(before[bands], bands, all, item) }
    }
  }

  items_in
}

proof fn one_more(items: [Int], bands: (Int, Int), all: [Place], item: Int) {
  require 0 <= item < all.size and are_first_items(items, bands, all, item)
  require every earlier in items { earlier < item }
  claim are_first_items(
    if all[item].is_in(bands) { items + [item] } else { items },
    bands,
    all,
    item + 1,
  )
}

fn add_item(edit items_in: Map<(Int, Int), List<Int>>, item: Int, place: Place) {
  claim every a: Int, b: Int {
    has_gained(items_in, old items_in, (a, b), item, place.is_in((a, b)))
  }

  for band in place.first.first..place.first.last + 1 {
    invariant every a: Int, b: Int {
      has_gained(items_in, old items_in, (a, b), item, place.is_in((a, b)) and a < band)
    }

    for second_band in place.second.first..place.second.last + 1 {
      invariant every a: Int, b: Int {
        has_gained(
          items_in,
          old items_in,
          (a, b),
          item,
          place.is_in((a, b)) and (a < band or (a == band and b < second_band)),
        )
      }

      items_in.get_or_insert((band, second_band), []).push(item)
    }
  }
}

spec fn has_gained(
  now: Map<(Int, Int), List<Int>>,
  before: Map<(Int, Int), List<Int>>,
  bands: (Int, Int),
  item: Int,
  is_added: Bool,
) -> Bool {
  if not is_added { return now.get(bands) == before.get(bands) }
  now.has(bands) and now[bands] == if before.has(bands) { before[bands] + [item] } else { [item] }
}

// The bands of each score that an item is in.
data Place { first: Span, second: Span }

spec fn Place.is_in(self, bands: (Int, Int)) -> Bool {
  @first.first <= bands.0 <= @first.last and @second.first <= bands.1 <= @second.last
}

fn places(scores: Scores, slicing: Slicing, ranges: Ranges) -> List<Place> {
  claim result.size == scores.item_count()
  claim every item, place in result {
    place.is_in((place.first.first, place.second.first))
      == is_covered(item, scores, slicing, ranges)
  }

  // With a range, which bands a score is in has nothing to do with the other items.
  claim if ranges.first is some(range) {
    every item, place in result {
      place.first == range.span_of(scores.first[item], slicing.bands, slicing.overlap)
    }
  }

  claim if scores.second is some(second) and ranges.second is some(range) {
    every item, place in result {
      place.second == range.span_of(second[item], slicing.bands_of_second(), slicing.overlap)
    }
  }

  first_spans = spans(scores.first, ranges.first, slicing.bands, slicing.overlap)
  second_spans = if scores.second is some(second) {
    spans(second, ranges.second, slicing.bands_of_second(), slicing.overlap)
  } else {
    List.filled(scores.first.size, only_band)
  }

  List.filled_by(first_spans.size, item => Place {
    first: first_spans[item],
    second: second_spans[item],
  })
}

// Where a score's first band begins and its last one ends.
pub data Range { low: F64, high: F64 }

// The bands that a score is in.
data Span { first: Int, last: Int }

const only_band = Span { first: 0, last: 0 }
const no_band = Span { first: 0, last: -1 }

fn spans(scores: [F64], range: Range?, bands: BandCount, overlap: Overlap) -> List<Span> {
  // However the arithmetic rounds, no score falls between two bands, and none falls off either end
  // unless it's outside the range.
  claim result.size == scores.size
  claim every item, span in result {
    if range is some(given) and not given.has(scores[item], bands, overlap) {
      span == no_band
    } else {
      0 <= span.first <= span.last < bands
    }
  }

  claim if range is some(given) {
    every item, span in result { span == given.span_of(scores[item], bands, overlap) }
  }

  if range is some(given) {
    return scores.map(score => given.span_of(score, bands, overlap))
  }

  low = scores.min_by(score => score) else return []
  high = scores.max_by(score => score) else return []

  // Bands of no width would all hold every item, and the graph would show copies of each cluster.
  if low == high { return List.filled(scores.size, only_band) }
  scores.map(score => span_at(position(score, low, high), bands, overlap))
}

fn Range.span_of(self, score: F64, bands: BandCount, overlap: Overlap) -> Span {
  if not @has(score, bands, overlap) { return no_band }
  span_at(position(score, @low, @high), bands, overlap)
}

// The range's ends are those of its first and last bands, so they have the same tolerance.
fn Range.has(self, score: F64, bands: BandCount, overlap: Overlap) -> Bool {
  claim if @low <= score <= @high { result }

  if @low <= score <= @high { return true }

  // Measured from the nearer end, a tiny excess isn't lost to rounding. A huge one may be infinite.
  share = if score < @low { position(score, @low, @high) } else { position(score, @high, @low) }
  band_widths = 1.0 + F64(bands - 1) * (1.0 - overlap)
  share.rounded.abs() * band_widths <= end_tolerance
}

// A number with twice a float's precision, which is the sum of its fields. Among millions of bands,
// one float can't place a score to within `end_tolerance`.
data Precise { rounded: F64, error: F64 }

// This is exact (Knuth's two-sum).
fn difference(a: F64, b: F64) -> Precise {
  rounded = a - b
  subtracted = a - rounded
  Precise { rounded, error: (a - (rounded + subtracted)) + (subtracted - b) }
}

// Says how far a score is along the way from `start` to `end`, which are at 0 and 1.
inline fn position(score: F64, start: F64, end: F64) -> Precise {
  // Scaled to below 1 by a power of two, no range is too wide or too narrow for a float.
  (_, exponent) = max(start.abs(), end.abs()).frexp()
  part = difference(score.ldexp(-exponent), start.ldexp(-exponent))
  range = difference(end.ldexp(-exponent), start.ldexp(-exponent))

  share = part.rounded / range.rounded
  remainder = share.mul_add(-range.rounded, part.rounded) + part.error - share * range.error
  Precise { rounded: share, error: remainder / range.rounded }
}

// A score that's within this share of a band's width of an end is on it. Numbers such as 0.1 and
// 0.4 can't be given exactly, so one that's meant to be on an end may come out just past it.
const end_tolerance = 1e-9

fn span_at(share: Precise, bands: BandCount, overlap: Overlap) -> Span {
  // The unit here is the step from one band to the next, so band k runs from k to k + width.
  width = 1.0 / (1.0 - overlap)
  slack = width * end_tolerance

  // The score is at share * (bands - 1 + width). That's measured from a band `near` it, so that
  // `at` stays small enough to keep its fraction. Any Int that's a multiple of 1024 is exact as a
  // float.
  few_steps = (bands - 1) % 1024
  many_steps = F64(bands - 1 - few_steps)
  near = (share.rounded * many_steps).to_int_clamped(0, bands - 1)
  at = share.rounded.mul_add(many_steps, -F64(near))
    + share.error * many_steps
    + share.rounded * (F64(few_steps) + width)

  // Near either end, some of the bands that would hold this place don't exist.
  last = near + (at + slack).floor().to_int_clamped(-near, bands - 1 - near)
  Span { first: near + (at - width - slack).ceil().to_int_clamped(-near, last - near), last }
}
