// Pairs the features of two slicings by their members. A group here lists each of its items once.

import ./ties { ranks_of }

// Of the items that are in either of two groups, the share that has to be in both (Jaccard's
// index).
pub type Percent = Int where 1 <= it <= 100

pub spec fn are_alike(a: [Int], b: [Int], percent: Int) -> Bool {
  in_both = a.count(item => b.has(item))
  in_both > 0 and in_both * 100 >= percent * (a.size + b.size - in_both)
}

// Returns the position of each of our groups' partner among theirs. The most alike are paired
// first, and no group has two partners, so where one slicing has two loops and another has one in
// their place, only one of the two has persisted. A tie goes to the group whose members come first.
pub fn pair_up(ours: [List<Int>], theirs: [List<Int>], percent: Percent) -> List<Int?> {
  claim result.size == ours.size
  claim every at, partner in result {
    if partner is some(other) {
      0 <= other < theirs.size and are_alike(ours[at], theirs[other], percent)
    }
  }

  claim every b in 0..result.size {
    every a in 0..b { result[a] is none or result[a] != result[b] }
  }

  // Two groups that are alike are never both left without a partner.
  claim every at, our in ours {
    every other, their in theirs {
      if are_alike(our, their, percent) { result[at] is not none or result.has(other) }
    }
  }

  var partners: List<Int?> = List.filled(ours.size, none), taken = Set<Int>()
  pairs = most_alike_first(ours, theirs, percent)
  for done, (at, other) in pairs {
    invariant every each in taken { partners.has(each) }
    invariant every pair in pairs[..done] {
      0 <= pair.0 < ours.size
        and if 0 <= pair.1 < theirs.size and are_alike(ours[pair.0], theirs[pair.1], percent) {
          partners[pair.0] is not none or taken.has(pair.1)
        }
    }

    invariant every partner in partners {
      if partner is some(each) { taken.has(each) }
    }

    // The counts behind `pairs` are only proved not to be too low, so a pair is compared in full.
    if partners[at] is none and not taken.has(other) and alike(ours[at], theirs[other], percent) {
      partners[at] = other
      taken.add(other)
    }
  }

  partners
}

fn alike(a: [Int], b: [Int], percent: Percent) -> Bool {
  claim result == are_alike(a, b, percent)

  in_b = Set.of(b)
  in_both = a.count(item => in_b.has(item))
  in_both > 0 and in_both * 100 >= percent * (a.size + b.size - in_both)
}

// Lists only the pairs that are alike, since a fine slicing can have thousands of features.
fn most_alike_first(ours: [List<Int>], theirs: [List<Int>], percent: Percent) -> List<(Int, Int)> {
  claim every at, our in ours {
    every other, their in theirs {
      if are_alike(our, their, percent) { result.has((at, other)) }
    }
  }

  holders = holders_of_items(theirs)
  proxy_for = proxies(holders)
  var pairs = List<(F64, Int, Int)>()
  for at, group in ours {
    invariant every done in 0..at {
      every other, their in theirs {
        if are_alike(ours[done], their, percent) {
          any pair in pairs { pair.1 == done and pair.2 == other }
        }
      }
    }

    shared = shared_counts(group.map(item => proxy_for.get(item) else item), holders)
    prove every other, their in theirs {
      (shared.get(other) else 0) >= group.count(item => their.has(item))
    } by {
      prove every item in group {
        if their.has(item) { is_held(proxy_for.get(item) else item, other, holders) }
      }

      prove group.count(item => is_held(proxy_for.get(item) else item, other, holders))
        >= group.count(item => their.has(item))
    }

    pairs.append(
      likenesses(group, theirs, shared, percent).map(((other, likeness)) => (likeness, at, other))
    )
  }

  (our_ranks, their_ranks) = (ranks_of(ours), ranks_of(theirs))
  pairs.sort_by(pair => (-pair.0, our_ranks[pair.1], their_ranks[pair.2]))
  pairs.map(pair => (pair.1, pair.2))
}

// Returns the positions of their groups that share enough with ours, and how alike each is.
fn likenesses(
  our: [Int],
  theirs: [List<Int>],
  shared: Map<Int, Int>,
  percent: Percent,
) -> List<(Int, F64)> {
  claim every other, their in theirs {
    if are_alike(our, their, percent)
        and (shared.get(other) else 0) >= our.count(item => their.has(item)) {
      any found in result { found.0 == other }
    }
  }

  shared.filter_map((other, in_both) => {
    in_either = our.size + theirs[other].size - in_both
    if in_both * 100 < percent * in_either { return none }
    (other, F64(in_both) / F64(in_either))
  })
}

// Maps each item to the groups that have it.
fn holders_of_items(groups: [List<Int>]) -> Map<Int, List<Int>> {
  claim every at, group in groups {
    every item in group { result.has(item) and result[item].has(at) }
  }

  var holders = Map<Int, List<Int>>()
  holders.reserve(groups.map(group => group.size).max() else 0)
  for at, group in groups {
    for item in group { holders.get_or_insert(item, []).push(at) }
  }

  holders
}

// Maps each item to its proxy, which is the first item that has the same holders. Many loops can
// pass through one large node, and this lets its items be counted together.
fn proxies(holders: Map<Int, List<Int>>) -> Map<Int, Int> {
  claim every item, proxy in result { holders.get(proxy) == holders.get(item) }

  var first_with = Map<List<Int>, Int>(), proxy_for = Map<Int, Int>()
  proxy_for.reserve(holders.size)
  for item, groups in holders {
    invariant every same, first in first_with { holders.get(first) == same }

    proxy_for[item] = first_with.get_or_insert(groups, item)
  }

  proxy_for
}

spec fn is_held(item: Int, holder: Int, holders: Map<Int, List<Int>>) -> Bool {
  holders.get(item) is some(groups) and groups.has(holder)
}

// Counts how many of these items each holder has. An item that repeats counts each time.
fn shared_counts(items: [Int], holders: Map<Int, List<Int>>) -> Map<Int, Int> {
  claim every other: Int {
    (result.get(other) else 0) >= items.count(item => is_held(item, other, holders))
  }

  counts = tally(items)
  different = counts.keys()
  var shared = Map<Int, Int>()
  for at, item in different {
    invariant every other: Int {
      (shared.get(other) else 0) >= held_count(items, different[..at], other, holders)
    }

    prove every other: Int {
      held_count(items, different[..at + 1], other, holders)
        <= held_count(items, different[..at], other, holders)
          + if is_held(item, other, holders) { counts[item] } else { 0 }
    } by {
      one_more(items, different, at, other, holders)
    }

    if holders.get(item) is some(others) { add_to_each(edit shared, others, counts[item]) }
  }

  prove every other: Int {
    held_count(items, different, other, holders)
      == items.count(item => is_held(item, other, holders))
  }

  shared
}

spec fn held_count(items: [Int], done: [Int], holder: Int, holders: Map<Int, List<Int>>) -> Int {
  items.count(item => done.has(item) and is_held(item, holder, holders))
}

proof fn one_more(
  items: [Int],
  different: [Int],
  at: Int,
  holder: Int,
  holders: Map<Int, List<Int>>,
) {
  require 0 <= at < different.size
  claim held_count(items, different[..at + 1], holder, holders)
    <= held_count(items, different[..at], holder, holders)
      + if is_held(different[at], holder, holders) {
        items.count(item => item == different[at])
      } else {
        0
      }
}

fn tally(items: [Int]) -> Map<Int, Int> {
  claim every item in items { result.has(item) }
  claim every item, count in result { count == items.count(each => each == item) }

  var counts = Map<Int, Int>()
  for at, item in items {
    invariant every each: Int {
      (counts.get(each) else 0) == items[..at].count(other => other == each)
    }

    counts.increment(item)
  }

  counts
}

fn add_to_each(edit counts: Map<Int, Int>, keys: [Int], amount: Int) {
  claim every key: Int {
    if amount >= 0 {
      (counts.get(key) else 0)
        >= ((old counts).get(key) else 0) + if keys.has(key) { amount } else { 0 }
    }
  }

  for key in keys { counts.get_or_insert(key, 0) += amount }
}
