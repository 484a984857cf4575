// Ranks a list of scores, from 0.

import ./lists { are_finite }

pub spec fn are_ranks(found: [F64], scores: [F64]) -> Bool {
  found.size == scores.size and every item, score in scores {
    lowest = scores.count(other => other < score)
    highest = scores.count(other => other <= score) - 1
    identical(found[item], F64(lowest + highest) / 2.0)
  }
}

// Equal scores all get the middle of their ranks, so that the items' order doesn't part them.
pub fn ranks(scores: [F64]) -> List<F64> {
  claim result.size == scores.size
  claim are_finite(result)
  claim if are_finite(scores) { are_ranks(result, scores) }

  sorted = scores.sorted_by(score => score)
  prove every score in scores {
    sorted.count(other => other < score) == scores.count(other => other < score)
  }

  prove every score in scores {
    sorted.count(other => other <= score) == scores.count(other => other <= score)
  }

  prove if are_finite(scores) {
    are_finite(sorted) and every b in 0..sorted.size {
      every a in 0..b { sorted[a] <= sorted[b] }
    }
  }

  scores.map(score => F64(doubled_rank(score, sorted)) / 2.0)
}

fn doubled_rank(score: F64, sorted: [F64]) -> Int {
  claim if are_finite(sorted) and score.is_finite() and every b in 0..sorted.size {
    every a in 0..b { sorted[a] <= sorted[b] }
  } {
    result == sorted.count(other => other < score) + sorted.count(other => other <= score) - 1
  }

  below = sorted.partition_point(other => other < score)
  below + sorted.partition_point(other => other <= score) - 1
}
