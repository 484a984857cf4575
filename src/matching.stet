// Pairs the features of two slicings by their members. A group here lists each of its items once.

// Of the items that are in either of two groups, the share that has to be in both (Jaccard's
// index).
pub type Percent = Int where 1 <= it <= 100

pub spec fn are_alike(a: [Int], b: [Int], percent: Int) -> Bool {
  in_both = a.count(item => b.has(item))
  in_both > 0 and in_both * 100 >= percent * (a.size + b.size - in_both)
}

// Returns the position of each of our groups' partner among theirs. The most alike are paired
// first, and no group has two partners, so where one slicing has two loops and another has one in
// their place, only one of the two has persisted.
pub fn pair_up(ours: [List<Int>], theirs: [List<Int>], percent: Percent) -> List<Int?> {
  claim result.size == ours.size
  claim every at, partner in result {
    if partner is some(other) {
      0 <= other < theirs.size and are_alike(ours[at], theirs[other], percent)
    }
  }

  claim every b in 0..result.size {
    every a in 0..b { result[a] is none or result[a] != result[b] }
  }

  // Two groups that are alike are never both left without a partner.
  claim every at, our in ours {
    every other, their in theirs {
      if are_alike(our, their, percent) { result[at] is not none or result.has(other) }
    }
  }

  var partners: List<Int?> = List.filled(ours.size, none), taken = Set<Int>()
  pairs = most_alike_first(ours, theirs)
  for done, (at, other) in pairs {
    invariant every each in taken { partners.has(each) }
    invariant every pair in pairs[..done] {
      0 <= pair.0 < ours.size
        and if 0 <= pair.1 < theirs.size and are_alike(ours[pair.0], theirs[pair.1], percent) {
          partners[pair.0] is not none or taken.has(pair.1)
        }
    }

    invariant every partner in partners {
      if partner is some(each) { taken.has(each) }
    }

    if partners[at] is none and not taken.has(other) and alike(ours[at], theirs[other], percent) {
      partners[at] = other
      taken.add(other)
    }
  }

  partners
}

fn alike(a: [Int], b: [Int], percent: Percent) -> Bool {
  claim result == are_alike(a, b, percent)

  in_b = Set.of(b)
  in_both = a.count(item => in_b.has(item))
  in_both > 0 and in_both * 100 >= percent * (a.size + b.size - in_both)
}

// Lists only the pairs that share an item, since a fine slicing can have thousands of features.
fn most_alike_first(ours: [List<Int>], theirs: [List<Int>]) -> List<(Int, Int)> {
  claim every at, our in ours {
    every other, their in theirs {
      if our.any(item => their.has(item)) { result.has((at, other)) }
    }
  }

  holders = holders_of_items(theirs)
  var pairs = List<(F64, Int, Int)>()
  for at, group in ours {
    invariant every done in 0..at {
      every other, their in theirs {
        if ours[done].any(item => their.has(item)) {
          any pair in pairs { pair.1 == done and pair.2 == other }
        }
      }
    }

    pairs.append(shared_counts(group, holders).map((other, in_both) => {
      (F64(in_both) / F64(group.size + theirs[other].size - in_both), at, other)
    }))
  }

  pairs.sort_by(pair => (-pair.0, pair.1, pair.2))
  pairs.map(pair => (pair.1, pair.2))
}

// Maps each item to the groups that have it.
fn holders_of_items(groups: [List<Int>]) -> Map<Int, List<Int>> {
  claim every at, group in groups {
    every item in group { result.has(item) and result[item].has(at) }
  }

  var holders = Map<Int, List<Int>>()
  for at, group in groups {
    for item in group { holders.get_or_insert(item, []).push(at) }
  }

  holders
}

// Counts how many of these items each holder has.
fn shared_counts(items: [Int], holders: Map<Int, List<Int>>) -> Map<Int, Int> {
  claim every item in items {
    if holders.get(item) is some(others) {
      every other in others { result.has(other) }
    }
  }

  var shared = Map<Int, Int>()
  for item in items {
    others = holders.get(item) else continue
    for other in others { shared.increment(other) }
  }

  shared
}
