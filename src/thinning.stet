// Chooses a few items to stand for the rest, by farthest-point sampling. It doesn't assume the
// triangle inequality, so it measures from each representative to every item that isn't one.

part proofs/thinning

import ./distances { Distance, Matrix, between, is_matrix_of }
import ./lists { is_ascending }

pub type RepresentativeCount = Int where it >= 1

// No representative is added for an item that's at most this far from one.
pub type Spacing = F64 where it >= 0.0 and it.is_finite()

// The spread is the greatest distance from an item to its representative.
pub data Thinning { representative_of_item: List<Int>, spread: F64 }

pub spec fn stand_for_themselves(owns: [Int]) -> Bool {
  every own in owns { 0 <= own < owns.size and owns[own] == own }
}

// Whether each item has the nearest representative, or the earliest of those that tie, and no item
// is farther from its own than the spread, which is as small as that allows.
pub spec fn is_thinning(owns: [Int], spread: F64, matrix: Matrix) -> Bool {
  stand_for_themselves(owns)
    and (every item, own in owns {
      own == item
        or (between(item, own, matrix) <= spread and every other in owns {
          not is_better(other, between(item, other, matrix), own, between(item, own, matrix))
        })
    })
    and (spread == 0.0
      or any item, own in owns { own != item and between(item, own, matrix) == spread })
}

spec fn is_better(a: Int, to_a: F64, b: Int, to_b: F64) -> Bool {
  to_a < to_b or (to_a == to_b and a < b)
}

// Whether every two representatives are at least the spread apart, and more than the spacing.
pub spec fn are_spread_out(owns: [Int], spread: F64, spacing: F64, matrix: Matrix) -> Bool {
  every a in owns {
    every b in owns {
      a == b or (between(a, b, matrix) >= spread and between(a, b, matrix) > spacing)
    }
  }
}

// The first item is a representative, and the next is always the farthest from those so far. Every
// tie goes to the earliest item.
pub fn thin<E>(
  item_count: Size,
  limit: RepresentativeCount?,
  spacing: Spacing,
  distance: fn(Int, Int) -> Distance fails E,
) -> Thinning fails E {
  claim if succeeds {
    result.representative_of_item.size == item_count
      and stand_for_themselves(result.representative_of_item)
  }

  claim if succeeds { result.spread.is_finite() }
  claim every matrix: Matrix {
    if succeeds and matrix.size == item_count and is_matrix_of(distance, matrix) {
      is_thinning(result.representative_of_item, result.spread, matrix)
        and are_spread_out(result.representative_of_item, result.spread, spacing, matrix)
    }
  }

  if item_count == 0 { return Thinning { representative_of_item: [], spread: 0.0 } }

  var nearest = List.filled(item_count, Nearest { representative: 0, apart: F64.infinity() })
  var next = 0, count = 0
  loop {
    invariant nearest.size == item_count
      and are_own(nearest)
      and 0 <= next < item_count
      and count >= 0
    invariant if count == 0 {
      next == 0
        and every each in nearest { each.representative == 0 and each.apart == F64.infinity() }
    } else {
      nearest[next].representative != next
        and nearest[next].apart > spacing
        and is_within(nearest, nearest[next].apart)
    }

    invariant every matrix: Matrix {
      if count > 0 and matrix.size == item_count and is_matrix_of(distance, matrix) {
        are_nearest(nearest, matrix) and keep_apart(nearest, nearest[next].apart, spacing, matrix)
      }
    }

    (farthest, spread) = add_representative(edit nearest, next, distance)
    count += 1
    prove every matrix: Matrix {
      if matrix.size == item_count and is_matrix_of(distance, matrix) {
        are_nearest(nearest, matrix)
      }
    }

    prove every matrix: Matrix {
      if matrix.size == item_count and is_matrix_of(distance, matrix) {
        keep_apart(nearest, spread, spacing, matrix)
      }
    }

    // Nothing can stand for an item that's infinitely far away, so the limit gives way to it.
    if spread <= spacing or (limit is some(most) and count >= most and spread.is_finite()) {
      return Thinning { representative_of_item: nearest.map(each => each.representative), spread }
    }

    next = farthest
  }
}

// An item's nearest representative so far.
data Nearest { representative: Int, apart: Distance }

// Returns the item that's then the farthest from its representative, and how far that is.
// Nearly all of thinning's time goes here. It isn't vectorized, but `simd` gives it a copy for
// newer processors, which takes fewer instructions.
simd fn add_representative<E>(
  edit nearest: List<Nearest>,
  added: Int,
  distance: fn(Int, Int) -> Distance fails E,
) -> (Int, F64) fails E {
  require 0 <= added < nearest.size
  proved require are_own(nearest)
  claim nearest.size == (old nearest).size and are_own(nearest)
  claim every item, own in nearest {
    (own.representative == item) == (item == added or (old nearest)[item].representative == item)
  }

  claim every matrix: Matrix {
    if succeeds and matrix.size == nearest.size and is_matrix_of(distance, matrix) {
      every item, own in nearest {
        own.representative == item
          or has_chosen(own, (old nearest)[item], added, between(item, added, matrix))
      }
    }
  }

  claim if succeeds {
    (farthest, spread) = result
    spread >= 0.0
      and is_within(nearest, spread)
      and 0 <= farthest < nearest.size
      and (spread == 0.0
        or (nearest[farthest].representative != farthest and nearest[farthest].apart == spread))
  }

  nearest[added] = Nearest { representative: added, apart: 0.0 }
  var farthest = added, spread = 0.0
  for item in 0..nearest.size {
    invariant nearest[added].representative == added and are_own(nearest)
    invariant every at, own in nearest {
      (own.representative == at) == (at == added or (old nearest)[at].representative == at)
        and (at < item or at == added or identical(own, (old nearest)[at]))
    }

    invariant every matrix: Matrix {
      if matrix.size == nearest.size and is_matrix_of(distance, matrix) {
        every at in 0..item {
          nearest[at].representative == at
            or has_chosen(nearest[at], (old nearest)[at], added, between(at, added, matrix))
        }
      }
    }

    invariant every at in 0..item {
      nearest[at].representative == at or nearest[at].apart <= spread
    }

    invariant spread >= 0.0
      and 0 <= farthest < nearest.size
      and (spread == 0.0
        or (farthest < item
          and nearest[farthest].representative != farthest
          and nearest[farthest].apart == spread))

    own = nearest[item]
    if own.representative == item { continue }
    apart = distance(added, item)
    if apart < own.apart or (apart == own.apart and added < own.representative) {
      nearest[item] = Nearest { representative: added, apart }
    }

    if nearest[item].apart > spread { (farthest, spread) = (item, nearest[item].apart) }
  }

  (farthest, spread)
}

// How many items a representative stands for, counting itself.
pub type Weight = Int where it >= 1

// The representatives as a list of their own.
pub data Shortlist {
  items: List<Int>,  // Their positions in the whole list, in ascending order.
  weights: List<Weight>,
  // For each item of the whole list, its stand-in, which is its representative's position here.
  stand_ins: List<Int>,
}

pub spec fn is_shortlist(short: Shortlist, owns: [Int]) -> Bool {
  short.items == representatives(owns)
    and short.stand_ins.size == owns.size
    and short.weights.size == short.items.size
    and (every item, at in short.stand_ins {
      0 <= at < short.items.size and short.items[at] == owns[item]
    })
    and (every at, item in short.items { 0 <= item < owns.size and short.stand_ins[item] == at })
    and every at, weight in short.weights { weight == short.stand_ins.count(each => each == at) }
}

pub fn shortlist_of(representative_of_item: [Int]) -> Shortlist {
  require every own in representative_of_item { representative_of_item.get(own) == own }
  claim is_shortlist(result, representative_of_item)

  items = List
    .filled_by(representative_of_item.size, item => item)
    .filter(item => representative_of_item[item] == item)
  prove items == representatives(representative_of_item)
  prove every own in representative_of_item { items.has(own) } by {
    prove range_list(0, representative_of_item.size)[own] == own
  }

  stand_ins = representative_of_item.map(own => position_in(items, own))
  prove every item, at in stand_ins {
    0 <= at < items.size and items[at] == representative_of_item[item]
  }

  prove every at, item in items { 0 <= item < stand_ins.size and stand_ins[item] == at }
  var counts = List.filled(items.size, 0)
  for done, stand_in in stand_ins {
    invariant every at, count in counts { count == stand_ins[..done].count(each => each == at) }

    counts[stand_in] += 1
  }

  Shortlist { items, weights: counts.map(count => Weight(count)), stand_ins }
}

fn position_in(items: [Int], item: Int) -> Int {
  claim if is_ascending(items) and items.has(item) {
    0 <= result < items.size and items[result] == item
  }

  items.partition_point(other => other < item)
}

pub spec fn representatives(representative_of_item: [Int]) -> [Int] {
  range_list(0, representative_of_item.size)
    .filter(item => representative_of_item.get(item) == item)
}
