// Finds the items that are copies of earlier ones.
//
// A copy is within rounding of its original, and the two are exactly as far from every other
// item. Being near isn't enough. In very small units all items are, and without the triangle
// inequality one item can be 0 from all the rest.

import ./distances { rounding_error }
import ./scores { Scores }

// Returns the items that count, in order. If all are copies of one, the first two count, since
// their distance is then the only scale that there is.
pub fn without_copies<E>(scores: Scores, distance: fn(Int, Int) -> F64 fails E) -> List<Int>
    fails E {
  tree = lookalike_tree(scores, distance)
  var items = List.filled_by(scores.item_count(), item => item), budget: Int? = none

  // Going backward, copies at the end are gone before any other item is judged. So they can't sway
  // that, either by telling two items apart or by changing the sample that's asked.
  for item in reverse 1..scores.item_count() {
    if items.size <= 2 { break }
    var work = 0, is_found = is_copy(item, items, tree.parents_by_scores, edit work, distance)
    if not is_found and tree.is_chained[item] {
      left = budget else budget_for(item)
      work = 0
      is_found = left > 0 and is_copy(item, items, tree.parents, edit work, distance)
      budget = left - work
    }

    if is_found { _ = items.swap_remove(item) }
  }

  items.sorted()
}

// Where most pairs are equally far apart, one chain has most of the list, and to search it for each
// item would take quadratic time. So those searches share a budget, and once that's spent, an item
// is only compared with those of its chain that have the same scores.
//
// The searches for all of one item's copies add up to one pass, so this is enough for 200 different
// items, or for a list of 1,000. `last` is the last item that needs a search. A copy with the same
// scores never does, so adding one changes nothing.
fn budget_for(last: Int) -> Int { max(200 * last, 500_000) }

// A long run of copies would take quadratic time to go down, so this deep, items are just chained.
const max_depth = 50

// Each item's parent in a tree that has item 0 at its root. Items go down the same way from an
// earlier one if they're equally far from it, so a copy's original is one of its ancestors.
data Tree {
  parents: List<Int>,
  parents_by_scores: List<Int>,  // The same, but only items with the same scores share a chain.
  is_chained: List<Bool>,
}

// A parent, and the bits of a distance from it.
type Way = (Int, u64)

// Two items have the same key exactly when they have the same scores.
type ScoreKey = (u64, u64)

fn key_of(scores: Scores, item: Int) -> ScoreKey {
  second = if scores.second is some(all) { all[item] } else { 0.0 }
  ((scores.first[item] + 0.0).bits(), (second + 0.0).bits())  // Adding 0 turns minus zero into 0.
}

fn lookalike_tree<E>(scores: Scores, distance: fn(Int, Int) -> F64 fails E) -> Tree fails E {
  count = scores.item_count()
  var parents = List.filled(count, 0), parents_by_scores = List.filled(count, 0)
  var is_chained = List.filled(count, false)
  var children = Map<Way, Int>(), last_with = Map<(Way, ScoreKey), Int>()
  for item in 1..count {
    var parent = 0
    for depth in 1..=max_depth {
      way = (parent, distance(parent, item).abs().bits())  // Minus zero has bits of its own.
      child = children.get(way)
      if child is none or depth == max_depth { children[way] = item }
      if depth == max_depth {
        is_chained[item] = true
        edit last = last_with.get_or_insert((way, key_of(scores, item)), parent)
        parents_by_scores[item] = replace(edit last, item)
      }

      parent = child else break
    }

    parents[item] = parent
    if not is_chained[item] { parents_by_scores[item] = parent }
  }

  Tree { parents, parents_by_scores, is_chained }
}

fn any_ancestor<E>(item: Int, parents: [Int], is_wanted: fn(Int) -> Bool fails E) -> Bool fails E {
  var at = item
  while at > 0 {
    at = parents[at]
    if is_wanted(at) { return true }
  }

  false
}

// Adds 1 to `work` for each ancestor that it tries, and the length of any search to rule one out.
fn is_copy<E>(
  item: Int,
  items: [Int],
  parents: [Int],
  edit work: Int,
  distance: fn(Int, Int) -> F64 fails E,
) -> Bool fails E {
  var sample = List<Int>()
  any_ancestor(item, parents, original => {
    work += 1
    apart = distance(original, item)
    if apart > rounding_error { return false }
    if sample.is_empty() { sample = spread_over(items) }
    if sample.find_where(other => tells_apart(other, original, item, distance)) is some(at) {
      sample.swap(0, at)  // It's likely to rule out the next ancestor too.
      work += at
      return false
    }

    // To ask every item about each of many copies would take quadratic time. So the sample is
    // enough for a distance of exactly 0, or where a third item is just as near to both.
    is_same = apart == 0.0
      or any_ancestor(original, parents, third => {
        distance(third, original) == apart and distance(third, item) == apart
      })
      or not items.any(other => tells_apart(other, original, item, distance))
    if not is_same { work += items.size }
    is_same
  })
}

const sample_size = 400

fn spread_over(items: [Int]) -> List<Int> {
  count = min(items.size, sample_size)
  List.filled_by(count, at => items[at * items.size / count])
}

// The distance is never asked about an item and itself, so neither of the two has a say.
fn tells_apart<E>(other: Int, a: Int, b: Int, distance: fn(Int, Int) -> F64 fails E) -> Bool
    fails E {
  other != a and other != b and distance(other, a) != distance(other, b)
}
