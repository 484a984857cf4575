// The caller's scores, which are checked once, as they come in.

// The later stages are imported only for the claim on `scores_among`. That has to be here, since no
// other module can make a Scores.
import ./cover { is_covered }
import ./lists { are_finite }
import ./problem { Problem }
import ./ranges { Ranges, ranges_fit }
import ./ranks { are_ranks, ranks }
import ./slicings { Slicing }

// One or two finite scores for each item.
pub type Scores {
  internal readonly first: List<F64>,
  internal readonly second: List<F64>?,
  internal readonly are_ranked: Bool = false,
} where second is none or second?.size == first.size
  claim are_finite(@first)
  claim if @second is some(scores) { are_finite(scores) }

pub fn Scores.one(scores: [F64]) -> Scores fails Problem {
  claim fails == scores.any(score => not score.is_finite())

  check_finite(scores)
  Scores { first: scores, second: none }
}

pub fn Scores.two(first: [F64], second: [F64]) -> Scores fails Problem {
  claim succeeds
    == (first.size == second.size
      and first.all(score => score.is_finite())
      and second.all(score => score.is_finite()))

  if second.size != first.size { fail :wrong_score_count(first.size, second.size) }
  check_finite(first)
  check_finite(second)
  Scores { first, second: second.list() }
}

fn check_finite(scores: [F64]) fails Problem {
  if scores.find_where(score => not score.is_finite()) is some(item) {
    fail :score_not_finite(item)
  }
}

// Replaces each score with its rank, so that bands hold about as many items as each other. Without
// that, one wild score can squeeze all the rest into a single band.
pub fn Scores.ranked(self) -> Scores {
  claim result.item_count() == @item_count()
  claim are_ranks(result.first, @first)
  claim if @second is some(scores) {
    result.second is some(found) and are_ranks(found, scores)
  } else {
    result.second is none
  }

  Scores { first: ranks(@first), second: @second.map(scores => ranks(scores)), are_ranked: true }
}

pub fn Scores.item_count(self) -> Size { @first.size }

// Returns the scores that these items would have as a list of their own. Ranks keep the order and
// the ties of the scores that they replaced, so they can be ranked again in their place.
pub fn scores_among(scores: Scores, items: [Int]) -> Scores {
  claim result.item_count() == items.size
  claim every slicing: Slicing, ranges: Ranges {
    if ranges_fit(scores, ranges) {
      every at, item in items {
        is_covered(at, result, slicing, ranges) == is_covered(item, scores, slicing, ranges)
      }
    }
  }

  chosen = Scores {
    first: items.map(item => scores.first[item]),
    second: scores.second.map(second => items.map(item => second[item])),
  }

  if scores.are_ranked { chosen.ranked() } else { chosen }
}
