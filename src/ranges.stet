// The ranges that a caller may give the scores, and the check that they fit.

import ./bands { Range }
import ./problem { Problem }
import ./scores { Scores }

// The bands of a score that has no range run from its lowest value to its highest.
pub data Ranges { first: Range? = none, second: Range? = none }

pub fn check_ranges(scores: Scores, ranges: Ranges) fails Problem {
  claim succeeds == ranges_fit(scores, ranges)

  if ranges.first is some(range) { check_range(scores, range) }
  if ranges.second is some(range) {
    if scores.second is none { fail :range_without_score }
    check_range(scores, range)
  }
}

fn check_range(scores: Scores, range: Range) fails Problem {
  if scores.are_ranked { fail :range_for_ranks }
  if not (range.low.is_finite() and range.high.is_finite() and range.low < range.high) {
    fail :bad_range(range.low, range.high)
  }
}

pub spec fn ranges_fit(scores: Scores, ranges: Ranges) -> Bool {
  (ranges.second is none or scores.second is not none)
    and every given in [ranges.first, ranges.second] {
      if given is some(range) {
        not scores.are_ranked and -F64.infinity() < range.low < range.high < F64.infinity()
      }
    }
}
