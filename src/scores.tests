test "ranked scores fill their bands evenly, and keep ties together" {
  scores = Scores.two([1e9, 1.0, 2.0, 2.0, 3.0], [0.0, -0.0, 5.0, 4.0, -1.0]).ranked()
  expect scores.first == [4.0, 0.0, 1.5, 1.5, 3.0]
  expect scores.second == [1.5, 1.5, 4.0, 3.0, 0.0]
}

test "bad scores are refused" {
  bad = each(0.0 / 0.0, F64.infinity(), -F64.infinity())
  expect Scores.one([1.0, bad]) fails :score_not_finite(1)
  expect Scores.two([1.0, 2.0], [bad, 2.0]) fails :score_not_finite(0)
  expect Scores.two([1.0, 2.0], [1.0]) fails :wrong_score_count(2, 1)
}

// The ranks that the item could have, were its ties broken, are all in a row.
fn plain_ranks(scores: [F64]) -> List<F64> {
  scores.map(score => {
    lowest = scores.count(other => other < score)
    highest = scores.size - 1 - scores.count(other => other > score)
    F64(lowest + highest) / 2.0
  })
}

const odd_scores = [-F64.max_value(), -1.0, -0.0, 0.0, F64.from_bits(1), 1.0, F64.max_value()]
type Pick = Int where 0 <= it < 7

test "tied scores share the middle of their ranks" (rows: List<(Pick, F64)>) {
  first = rows.map(row => odd_scores[row.0])
  second = rows.map(row => if row.1.is_finite() { row.1 } else { 0.0 })
  ranked = Scores.two(first, second).ranked()
  expect ranked.first == plain_ranks(first) and ranked.second == plain_ranks(second)
  expect Scores.one(first).ranked() == Scores { ..Scores.one(plain_ranks(first)), are_ranked: true }
}

test "some of the items have the scores that they'd have alone, ranked or not" (
  rows: List<(Pick, Pick, Bool)>,
  has_two_scores: Bool,
  are_ranked: Bool,
) {
  [all, few] = [rows, rows.filter(row => row.2)].map(listed => {
    (first, second) = (listed.map(row => odd_scores[row.0]), listed.map(row => odd_scores[row.1]))
    scores = if has_two_scores { Scores.two(first, second) } else { Scores.one(first) }
    if are_ranked { scores.ranked() } else { scores }
  }) else panic("there are two")

  expect scores_among(all, List.filled_by(rows.size, item => item).filter(item => rows[item].2))
    == few
}
