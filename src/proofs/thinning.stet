// What holds of each item's nearest representative while more are being added.

part of thinning

spec fn are_own(nearest: [Nearest]) -> Bool {
  every each in nearest {
    0 <= each.representative < nearest.size
      and nearest[each.representative].representative == each.representative
  }
}

spec fn is_within(nearest: [Nearest], spread: F64) -> Bool {
  every item, own in nearest { own.representative == item or own.apart <= spread }
}

spec fn are_nearest(nearest: [Nearest], matrix: Matrix) -> Bool {
  every item, own in nearest {
    own.representative == item
      or (own.apart == between(item, own.representative, matrix) and every other, its in nearest {
        its.representative != other
          or (between(item, other, matrix) >= own.apart
            and not is_better(other, between(item, other, matrix), own.representative, own.apart))
      })
  }
}

spec fn keep_apart(nearest: [Nearest], spread: F64, spacing: F64, matrix: Matrix) -> Bool {
  every a, first in nearest {
    every b, second in nearest {
      if a != b and first.representative == a and second.representative == b {
        between(a, b, matrix) >= spread and between(a, b, matrix) > spacing
      }
    }
  }
}

// Whether an item has gone to the representative that was added, just if that's better than its
// own.
spec fn has_chosen(now: Nearest, before: Nearest, added: Int, apart: F64) -> Bool {
  apart >= 0.0
    and if is_better(added, apart, before.representative, before.apart) {
      now.representative == added and identical(now.apart, apart)
    } else {
      identical(now, before)
    }
}
