// Chooses the slicings and the radius for a caller who gives none.

import random
import ./clusters { Radius }
import ./cover { Slicing }

// A link needs an item in an overlap, so few items need few bands. Past a dozen or so, a figure's
// thickness starts to show as branches.
pub fn choose_slicings(item_count: Size) -> List<Slicing> {
  claim result.size == 5 and every at in 1..5 { result[at].bands == result[at - 1].bands + 1 }

  fewest = (item_count.isqrt() / 2).clamp(3, 8)
  List.filled_by(5, more => Slicing { bands: fewest + more })
}

// Enough to place the 90th percentile within a few points.
const sample_size = 400

// Returns the distance within which nine items in ten have √n others. That's wide enough to step
// over the chance gaps in a sample, and the stray tenth can't stretch it.
pub fn choose_radius<E>(item_count: Size, distance: fn(Int, Int) -> F64 fails E) -> Radius fails E {
  // Taking every kth item could keep hitting one phase of a cycle. The seed is fixed so that the
  // same input always gets the same answer.
  var rng = random.new(0)
  sample = rng.sample(List.filled_by(item_count, item => item), sample_size)
  var reaches = sample.filter_map(item => reach(item, item_count, distance))
  if reaches.is_empty() { return 0.0 }
  reaches.sort_by(each => each)
  reaches[(reaches.size - 1) * 9 / 10]
}

// Returns how far it is to the item's √nth nearest, or to the farthest if there are fewer. Its
// duplicates don't count, or a machine that mostly idles would get a radius of 0.
fn reach<E>(item: Int, item_count: Size, distance: fn(Int, Int) -> F64 fails E) -> F64? fails E {
  wanted = item_count.isqrt()
  var nearest = Heap<F64>()
  for other in 0..item_count {
    if other == item { continue }
    apart = distance(item, other)
    if apart == 0.0 or not apart.is_finite() { continue }
    if nearest.size < wanted {
      nearest.push(apart, is_farther)
    } else if nearest.peek() is some(farthest) and apart < farthest {
      nearest.replace_first(apart, is_farther)
    }
  }

  nearest.peek()
}

fn is_farther(a: F64, b: F64) -> Bool { a > b }
