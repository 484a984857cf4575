// Sorts the items into cells, by the bands that their scores are in.

import ./bands { Span, only_band, spans }
import ./lists { is_ascending }
import ./ranges { Ranges }
import ./scores { Scores }
import ./slicings { Slicing }

// The items that are in one band of each score, in ascending order. With only one score,
// `second_band` is 0.
pub data Cell { band: Int, second_band: Int, items: List<Int> }

// Returns the cells that have items, in the order of their bands.
pub fn cells(scores: Scores, slicing: Slicing, ranges: Ranges = Ranges {}) -> List<Cell> {
  claim are_cells(result, places(scores, slicing, ranges))

  // An item is left out only if it's outside a range, and then it always is.
  claim every item in 0..scores.item_count() {
    is_covered(item, scores, slicing, ranges) == any cell in result { cell.items.has(item) }
  }

  claim every cell in result {
    is_ascending(cell.items) and every item in cell.items { 0 <= item < scores.item_count() }
  }

  all = places(scores, slicing, ranges)
  items_in = items_by_bands(all)
  var found = items_in.map((bands, items) => Cell { band: bands.0, second_band: bands.1, items })
  prove are_cells(found, all)
  found.sort_by(cell => (cell.band, cell.second_band))
  prove are_cells(found, all)
  prove every item, place in all {
    not is_covered(item, scores, slicing, ranges) or any cell in found {
      cell.band == place.first.lowest
        and cell.second_band == place.second.lowest
        and cell.items.has(item)
    }
  }

  found
}

// Whether each of the item's scores is in its range, if it has one.
pub spec fn is_covered(item: Int, scores: Scores, slicing: Slicing, ranges: Ranges) -> Bool {
  0 <= item < scores.item_count()
    and (if ranges.first is some(range) {
      range.has(scores.first[item], slicing.bands, slicing.overlap)
    })
    and if scores.second is some(second) and ranges.second is some(range) {
      range.has(second[item], slicing.bands_of_second(), slicing.overlap)
    }
}

// Whether there's just one cell for each pair of bands that an item is in, which has just those
// items.
spec fn are_cells(found: [Cell], all: [Place]) -> Bool {
  (every cell in found {
    are_items_so_far(cell.items, (cell.band, cell.second_band), all, all.size)
      and not cell.items.is_empty()
  })
    and (every place in all {
      every a: Int, b: Int {
        if place.is_in((a, b)) {
          any cell in found { cell.band == a and cell.second_band == b }
        }
      }
    })
    and are_distinct(found)
}

pub spec fn are_distinct(found: [Cell]) -> Bool {
  every b in 0..found.size {
    every a in 0..b {
      found[a].band != found[b].band or found[a].second_band != found[b].second_band
    }
  }
}

// Whether these are just the items below `count` that are in this pair of bands.
spec fn are_items_so_far(items: [Int], bands: (Int, Int), all: [Place], count: Int) -> Bool {
  is_ascending(items) and every item: Int {
    items.has(item) == (0 <= item < min(count, all.size) and all[item].is_in(bands))
  }
}

fn items_by_bands(all: [Place]) -> Map<(Int, Int), List<Int>> {
  claim every bands, items in result {
    are_items_so_far(items, bands, all, all.size) and not items.is_empty()
  }

  claim every place in all {
    every a: Int, b: Int {
      if place.is_in((a, b)) { result.has((a, b)) }
    }
  }

  var items_in = Map<(Int, Int), List<Int>>()
  for item, place in all {
    invariant every bands, items in items_in {
      are_items_so_far(items, bands, all, item) and not items.is_empty()
    }

    invariant every done in 0..item {
      every a: Int, b: Int {
        if all[done].is_in((a, b)) { items_in.has((a, b)) }
      }
    }

    spec before = items_in
    add_item(edit items_in, item, place)
    prove every bands, items in items_in {
      are_items_so_far(items, bands, all, item + 1) and not items.is_empty()
    } by {
      if before.has(bands) { one_more(before[bands], bands, all, item) }
    }
  }

  items_in
}

proof fn one_more(items: [Int], bands: (Int, Int), all: [Place], item: Int) {
  require 0 <= item < all.size and are_items_so_far(items, bands, all, item)
  require every earlier in items { earlier < item }
  claim are_items_so_far(
    if all[item].is_in(bands) { items + [item] } else { items },
    bands,
    all,
    item + 1,
  )
}

fn add_item(edit items_in: Map<(Int, Int), List<Int>>, item: Int, place: Place) {
  claim every a: Int, b: Int {
    has_gained(items_in, old items_in, (a, b), item, place.is_in((a, b)))
  }

  for band in place.first.lowest..place.first.highest + 1 {
    invariant every a: Int, b: Int {
      has_gained(items_in, old items_in, (a, b), item, place.is_in((a, b)) and a < band)
    }

    for second_band in place.second.lowest..place.second.highest + 1 {
      invariant every a: Int, b: Int {
        has_gained(
          items_in,
          old items_in,
          (a, b),
          item,
          place.is_in((a, b)) and (a < band or (a == band and b < second_band)),
        )
      }

      items_in.get_or_insert((band, second_band), []).push(item)
    }
  }
}

spec fn has_gained(
  now: Map<(Int, Int), List<Int>>,
  before: Map<(Int, Int), List<Int>>,
  bands: (Int, Int),
  item: Int,
  is_added: Bool,
) -> Bool {
  if not is_added { return now.get(bands) == before.get(bands) }
  now.has(bands) and now[bands] == if before.has(bands) { before[bands] + [item] } else { [item] }
}

// The bands of each score that an item is in.
data Place { first: Span, second: Span }

spec fn Place.is_in(self, bands: (Int, Int)) -> Bool {
  @first.lowest <= bands.0 <= @first.highest and @second.lowest <= bands.1 <= @second.highest
}

fn places(scores: Scores, slicing: Slicing, ranges: Ranges) -> List<Place> {
  claim result.size == scores.item_count()
  claim every item, place in result {
    place.is_in((place.first.lowest, place.second.lowest))
      == is_covered(item, scores, slicing, ranges)
  }

  // With a range, which bands a score is in has nothing to do with the other items.
  claim if ranges.first is some(range) {
    every item, place in result {
      place.first == range.span_of(scores.first[item], slicing.bands, slicing.overlap)
    }
  }

  claim if scores.second is some(second) and ranges.second is some(range) {
    every item, place in result {
      place.second == range.span_of(second[item], slicing.bands_of_second(), slicing.overlap)
    }
  }

  first_spans = spans(scores.first, ranges.first, slicing.bands, slicing.overlap)
  second_spans = if scores.second is some(second) {
    spans(second, ranges.second, slicing.bands_of_second(), slicing.overlap)
  } else {
    List.filled(scores.first.size, only_band)
  }

  List.filled_by(first_spans.size, item => Place {
    first: first_spans[item],
    second: second_spans[item],
  })
}
