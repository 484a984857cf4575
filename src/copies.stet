// Finds the items that are copies of earlier ones.
//
// A copy is within rounding of its original, and the two are exactly as far from every other
// item. Being near isn't enough. In very small units all items are, and without the triangle
// inequality one item can be 0 from all the rest.

import ./distances { rounding_error }
import ./scores { Scores }

// Returns the items that count, in order. If all are copies of one, the first two count, since
// their distance is then the only scale that there is.
pub fn without_copies<E>(scores: Scores, distance: fn(Int, Int) -> F64 fails E) -> List<Int>
    fails E {
  tree = lookalike_tree(scores, distance)
  var items = List.filled_by(scores.item_count(), item => item), budget = Budget {}

  // Going backward, copies at the end are gone before any other item is judged. So they can't sway
  // that, either by telling two items apart or by changing the sample that's asked.
  for item in reverse 1..scores.item_count() {
    if items.size <= 2 { break }
    if is_copy(item, items, tree, edit budget, distance) { _ = items.swap_remove(item) }
  }

  items.sorted()
}

// Where most pairs are equally far apart, one chain has most of the list, and to search it for each
// item would take quadratic time. So an item is first compared with those of its chain that have
// the same scores, and with the whole chain only while the budget lasts.
fn is_copy<E>(
  item: Int,
  items: [Int],
  tree: [Entry],
  edit budget: Budget,
  distance: fn(Int, Int) -> F64 fails E,
) -> Bool fails E {
  if search(item, items, tree, :same_scores, distance).is_copy { return true }
  if not tree[item].is_chained() or not budget.allows(item) { return false }
  found = search(item, items, tree, :whole_chain, distance)
  budget.spent += found.work
  found.is_copy
}

// The work that all the searches of whole chains share.
data Budget { limit: Int = 500_000, spent: Int = 0 }

// The searches for all of one item's copies add up to one pass, so the limit is enough for 200
// different items, or for a list of 1,000. It's set by the latest item in the list that asks. A
// copy with the same scores never does, so adding one changes nothing.
fn Budget.allows(edit self, item: Int) -> Bool {
  @limit = max(@limit, 200 * item)
  @spent < @limit
}

// An item's place in a tree that has item 0 at its root. Items go down the same way from an earlier
// one if they're equally far from it, so a copy's original is one of its ancestors.
//
// Those that are still together at `max_depth` form a chain, in which each has two parents: the
// item before it that has the same scores, and the item before it whatever its scores. If there's
// no such item, that parent is the one that the chain hangs from.
data Entry { parent: Int, parent_in_whole_chain: Int? = none }

// A long run of copies would take quadratic time to go down, so this deep, items are just chained.
const max_depth = 50

fn Entry.is_chained(self) -> Bool { @parent_in_whole_chain is not none }

// Which of its two parents a search follows from an item in a chain.
type Route = same_scores | whole_chain

fn Entry.parent_on(self, route: Route) -> Int {
  match route {
    :same_scores => @parent
    :whole_chain => @parent_in_whole_chain else @parent
  }
}

// A parent, and the bits of a distance from it.
type Way = (Int, u64)

// Two items have the same key exactly when they have the same scores.
type ScoreKey = (u64, u64)

fn key_of(scores: Scores, item: Int) -> ScoreKey {
  second = if scores.second is some(all) { all[item] } else { 0.0 }
  ((scores.first[item] + 0.0).bits(), (second + 0.0).bits())  // Adding 0 turns minus zero into 0.
}

// The claim on `radius_for` is proved through all of this module's loops, with little to spare. It
// wasn't proved with the inner one here as a function of its own, or the outer one as `filled_by`.
fn lookalike_tree<E>(scores: Scores, distance: fn(Int, Int) -> F64 fails E) -> List<Entry> fails E {
  var tree = List.filled(scores.item_count(), Entry { parent: 0 })
  var children = Map<Way, Int>(), last_with = Map<(Way, ScoreKey), Int>()
  for item in 1..tree.size {
    var parent = 0
    for depth in 1..=max_depth {
      way = (parent, distance(parent, item).abs().bits())  // Minus zero has bits of its own.
      if depth == max_depth {
        // The item goes on the end of a chain.
        edit last = children.get_or_insert(way, parent)
        edit last_alike = last_with.get_or_insert((way, key_of(scores, item)), parent)
        tree[item] = Entry {
          parent: replace(edit last_alike, item),
          parent_in_whole_chain: replace(edit last, item),
        }

        break
      }

      parent = children.get(way) else {
        children[way] = item
        tree[item] = Entry { parent }
        break
      }
    }
  }

  tree
}

inline fn any_ancestor<E>(
  item: Int,
  tree: [Entry],
  route: Route,
  is_wanted: fn(Int) -> Bool fails E,
) -> Bool fails E {
  var at = item
  while at > 0 {
    at = tree[at].parent_on(route)
    if is_wanted(at) { return true }
  }

  false
}

// The work is 1 for each ancestor that was tried, and the length of any search to rule one out.
data Finding { is_copy: Bool, work: Int }

// Looks for the item's original among its ancestors. This and `any_ancestor` are inline so that the
// route is settled outside their loops, which takes 5% off a call where most pairs tie.
inline fn search<E>(
  item: Int,
  items: [Int],
  tree: [Entry],
  route: Route,
  distance: fn(Int, Int) -> F64 fails E,
) -> Finding fails E {
  var sample = List<Int>(), work = 0
  is_found = any_ancestor(item, tree, route, original => {
    work += 1
    apart = distance(original, item)
    if apart > rounding_error { return false }
    if sample.is_empty() { sample = even_sample(items) }
    if sample.find_where(other => tells_apart(other, original, item, distance)) is some(at) {
      sample.swap(0, at)  // It's likely to rule out the next ancestor too.
      work += at
      return false
    }

    // To ask every item about each of many copies would take quadratic time. So the sample is
    // enough for a distance of exactly 0, or where a third item is just as near to both.
    is_same = apart == 0.0
      or any_ancestor(original, tree, route, third => {
        distance(third, original) == apart and distance(third, item) == apart
      })
      or not items.any(other => tells_apart(other, original, item, distance))
    if not is_same { work += items.size }
    is_same
  })

  Finding { is_copy: is_found, work }
}

// How many items are asked to tell two near ones apart. NOTES.md gives this number, and it needn't
// be the size of the radius's sample in scale.stet.
const even_sample_size = 400

// This is taken afresh for each item that may be a copy, so it has to be cheap. And unlike the
// radius's sample, it needn't be typical of the list, since one item that tells is enough.
fn even_sample(items: [Int]) -> List<Int> {
  count = min(items.size, even_sample_size)
  List.filled_by(count, at => items[at * items.size / count])
}

// The distance is never asked about an item and itself, so neither of the two has a say.
fn tells_apart<E>(other: Int, a: Int, b: Int, distance: fn(Int, Int) -> F64 fails E) -> Bool
    fails E {
  other != a and other != b and distance(other, a) != distance(other, b)
}
