// Chooses the slicings and the radius for a caller who gives none.

import random
import ./copies { without_copies }
import ./distances { Radius }
import ./scores { Scores }
import ./slicings { Slicing }

// A link needs an item in an overlap, so few items need few bands. Past a dozen or so, a figure's
// thickness starts to show as branches.
pub fn choose_slicings(item_count: Size) -> List<Slicing> {
  claim result.size == 5 and every at in 1..5 { result[at].bands == result[at - 1].bands + 1 }

  fewest = (item_count.isqrt() / 2).clamp(3, 8)
  List.filled_by(5, more => Slicing { bands: fewest + more })
}

// Enough to place the 90th percentile within a few points.
const random_sample_size = 400

// Taking every kth item could keep hitting one phase of a cycle. The seed is fixed so that the same
// input always gets the same answer.
fn random_sample(items: [Int]) -> List<Int> {
  var rng = random.new(0)
  rng.sample(items, random_sample_size)
}

// Returns the distance within which nine items in ten have √n others. That's wide enough to step
// over the chance gaps in a sample, and the stray tenth can't stretch it. Copies count once, or
// the one reading of a machine that's switched off could outvote all the rest.
pub fn choose_radius<E>(scores: Scores, distance: fn(Int, Int) -> F64 fails E) -> Radius fails E {
  items = without_copies(scores, distance)
  var reaches = random_sample(items).filter_map(item => reach(item, items, distance))
  if reaches.is_empty() { return 0.0 }
  reaches.sort_by(each => each)
  reaches[(reaches.size - 1) * 9 / 10]
}

// Returns how far it is to the item's √nth nearest, or to the farthest if there are fewer. A
// distance of 0 or infinity says nothing about the items' scale.
fn reach<E>(item: Int, items: [Int], distance: fn(Int, Int) -> F64 fails E) -> F64? fails E {
  wanted = items.size.isqrt()
  var nearest = Heap<F64>()
  for other in items {
    if other == item { continue }
    apart = distance(item, other)
    if apart == 0.0 or not apart.is_finite() { continue }
    if nearest.size < wanted {
      nearest.push(apart, is_farther)
    } else if nearest.peek() is some(farthest) and apart < farthest {
      nearest.replace_first(apart, is_farther)
    }
  }

  nearest.peek()
}

fn is_farther(a: F64, b: F64) -> Bool { a > b }
