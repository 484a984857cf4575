// Terms for claims about lists, which several stages share. None of this runs.

// Whether each is greater than all before it, so that none comes twice.
pub spec fn is_ascending(items: [Int]) -> Bool {
  every b in 0..items.size {
    every a in 0..b { items[a] < items[b] }
  }
}

// Whether nothing is in both.
pub spec fn are_apart(a: [Int], b: [Int]) -> Bool {
  every each in a { not b.has(each) }
}

pub spec fn are_disjoint(groups: [List<Int>]) -> Bool {
  every b in 0..groups.size {
    every a in 0..b { are_apart(groups[a], groups[b]) }
  }
}

pub spec fn are_finite(scores: [F64]) -> Bool {
  every score in scores { score.is_finite() }
}
