// Chooses a few items to stand for the rest, by farthest-point sampling. It doesn't assume the
// triangle inequality, so it measures from each representative to every item that isn't one.

import ./clusters { Weight }
import ./cover { is_ascending }

pub type RepresentativeCount = Int where it >= 1

// No representative is added for an item that's at most this far from one.
pub type Spacing = F64 where it >= 0.0 and it.is_finite()

// The spread is the greatest distance from an item to its representative.
pub data Thinning { representative_of_item: List<Int>, spread: F64 }

pub spec fn stand_for_themselves(owns: [Int]) -> Bool {
  every own in owns { 0 <= own < owns.size and owns[own] == own }
}

// The first item is a representative, and the next is always the farthest from those so far. Every
// tie goes to the earliest item.
pub fn thin<E>(
  item_count: Size,
  limit: RepresentativeCount?,
  spacing: Spacing,
  distance: fn(Int, Int) -> F64 fails E,
) -> Thinning fails E {
  claim if succeeds {
    result.representative_of_item.size == item_count
      and stand_for_themselves(result.representative_of_item)
  }

  if item_count == 0 { return Thinning { representative_of_item: [], spread: 0.0 } }

  var nearest = List.filled(item_count, Nearest { representative: 0, apart: F64.infinity() })
  var next = 0, count = 0
  loop {
    invariant nearest.size == item_count and are_own(nearest)

    (farthest, spread) = add_representative(edit nearest, next, distance)
    count += 1

    // Nothing can stand for an item that's infinitely far away, so the limit gives way to it.
    if spread <= spacing or (limit is some(most) and count >= most and spread.is_finite()) {
      return Thinning { representative_of_item: nearest.map(each => each.representative), spread }
    }

    next = farthest
  }
}

// An item's nearest representative so far.
data Nearest { representative: Int, apart: F64 }

spec fn are_own(nearest: [Nearest]) -> Bool {
  every each in nearest {
    0 <= each.representative < nearest.size
      and nearest[each.representative].representative == each.representative
  }
}

// Returns the item that's then the farthest from its representative, and how far that is.
fn add_representative<E>(
  edit nearest: List<Nearest>,
  added: Int,
  distance: fn(Int, Int) -> F64 fails E,
) -> (Int, F64) fails E {
  claim if are_own(old nearest) { are_own(nearest) }

  nearest[added] = Nearest { representative: added, apart: 0.0 }
  var farthest = added, spread = 0.0
  for item in 0..nearest.size {
    invariant nearest[added].representative == added
    invariant if are_own(old nearest) { are_own(nearest) }

    own = nearest[item]
    if own.representative == item { continue }
    apart = distance(added, item)
    if apart < own.apart or (apart == own.apart and added < own.representative) {
      nearest[item] = Nearest { representative: added, apart }
    }

    if nearest[item].apart > spread { (farthest, spread) = (item, nearest[item].apart) }
  }

  (farthest, spread)
}

// The representatives as a list of their own.
pub data Shortlist {
  items: List<Int>,  // Their positions in the whole list, in ascending order.
  weights: List<Weight>,
  // For each item of the whole list, its representative's position in this one.
  stand_ins: List<Int>,
}

pub spec fn is_shortlist(short: Shortlist, owns: [Int]) -> Bool {
  short.items == representatives(owns)
    and short.stand_ins.size == owns.size
    and short.weights.size == short.items.size
    and (every item, at in short.stand_ins {
      0 <= at < short.items.size and short.items[at] == owns[item]
    })
    and (every at, item in short.items { 0 <= item < owns.size and short.stand_ins[item] == at })
    and every at, weight in short.weights { weight == short.stand_ins.count(each => each == at) }
}

pub fn shortlist_of(representative_of_item: [Int]) -> Shortlist {
  proved require stand_for_themselves(representative_of_item)
  claim is_shortlist(result, representative_of_item)

  items = List
    .filled_by(representative_of_item.size, item => item)
    .filter(item => representative_of_item[item] == item)
  prove items == representatives(representative_of_item)
  prove is_ascending(items)
  prove every own in representative_of_item { items.has(own) } by {
    prove range_list(0, representative_of_item.size)[own] == own
  }

  stand_ins = representative_of_item.map(own => position_in(items, own))
  prove every item, at in stand_ins {
    0 <= at < items.size and items[at] == representative_of_item[item]
  }

  prove every at, item in items { 0 <= item < stand_ins.size and stand_ins[item] == at }
  var counts = List.filled(items.size, 0)
  for done, stand_in in stand_ins {
    invariant every at, count in counts { count == stand_ins[..done].count(each => each == at) }

    counts[stand_in] += 1
  }

  Shortlist { items, weights: counts.map(count => Weight(count)), stand_ins }
}

fn position_in(items: [Int], item: Int) -> Int {
  claim if is_ascending(items) and items.has(item) {
    0 <= result < items.size and items[result] == item
  }

  items.partition_point(other => other < item)
}

pub spec fn representatives(representative_of_item: [Int]) -> [Int] {
  range_list(0, representative_of_item.size)
    .filter(item => representative_of_item.get(item) == item)
}
