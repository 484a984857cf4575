// Finds the items that are copies of earlier ones, by their distances alone.
//
// A copy is within rounding of its original, and the two are exactly as far from every other
// item. Being near isn't enough. In very small units all items are, and without the triangle
// inequality one item can be 0 from all the rest.

// How far from 0, either way, rounding may leave the distance between two equal items.
pub const rounding_error = 1e-9

// Returns the items that count, in order. If all are copies of one, the first two count, since
// their distance is then the only scale that there is.
pub fn without_copies<E>(item_count: Size, distance: fn(Int, Int) -> F64 fails E) -> List<Int>
    fails E {
  parents = lookalike_tree(item_count, distance)
  var items = List.filled_by(item_count, item => item)

  // Going backward, copies at the end are gone before any other item is judged. So they can't sway
  // that, either by telling two items apart or by changing the sample that's asked.
  for item in reverse 1..item_count {
    if items.size > 2 and is_copy(item, items, parents, distance) { _ = items.swap_remove(item) }
  }

  items.sorted()
}

// A long run of copies would take quadratic time to go down, so this deep, items are just chained.
const max_depth = 50

// Returns each item's parent in a tree that has item 0 at its root. Items go down the same way from
// an earlier one if they're equally far from it, so a copy's original is one of its ancestors.
fn lookalike_tree<E>(item_count: Size, distance: fn(Int, Int) -> F64 fails E) -> List<Int> fails E {
  var parents = List.filled(item_count, 0), children = Map<(Int, u64), Int>()
  for item in 1..item_count {
    var parent = 0
    for depth in 1..=max_depth {
      way = (parent, distance(parent, item).abs().bits())  // Minus zero has bits of its own.
      child = children.get(way)
      if child is none or depth == max_depth { children[way] = item }
      parent = child else break
    }

    parents[item] = parent
  }

  parents
}

fn any_ancestor<E>(item: Int, parents: [Int], is_wanted: fn(Int) -> Bool fails E) -> Bool fails E {
  var at = item
  while at > 0 {
    at = parents[at]
    if is_wanted(at) { return true }
  }

  false
}

fn is_copy<E>(
  item: Int,
  items: [Int],
  parents: [Int],
  distance: fn(Int, Int) -> F64 fails E,
) -> Bool fails E {
  var sample = List<Int>()
  any_ancestor(item, parents, original => {
    apart = distance(original, item)
    if apart > rounding_error { return false }
    if sample.is_empty() { sample = spread_over(items) }
    if sample.find_where(other => tells_apart(other, original, item, distance)) is some(at) {
      sample.swap(0, at)  // It's likely to rule out the next ancestor too.
      return false
    }

    // To ask every item about each of many copies would take quadratic time. So the sample is
    // enough for a distance of exactly 0, or where a third item is just as near to both.
    apart == 0.0
      or any_ancestor(original, parents, third => {
        distance(third, original) == apart and distance(third, item) == apart
      })
      or not items.any(other => tells_apart(other, original, item, distance))
  })
}

const sample_size = 400

fn spread_over(items: [Int]) -> List<Int> {
  count = min(items.size, sample_size)
  List.filled_by(count, at => items[at * items.size / count])
}

// The distance is never asked about an item and itself, so neither of the two has a say.
fn tells_apart<E>(other: Int, a: Int, b: Int, distance: fn(Int, Int) -> F64 fails E) -> Bool
    fails E {
  other != a and other != b and distance(other, a) != distance(other, b)
}
