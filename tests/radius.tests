// Checks that the default radius is quick to choose when most pairs are equally far apart.

import mapper { Options, Shape }
import random
import ./clouds { Point, apart, five_slicings, places, ring_of }
import ./helpers { stable }

// Returns the shape, and how many distances it took.
fn counted<T: Any>(
  items: [T],
  scores: mapper.Scores,
  options: Options,
  distance: fn(T, T) -> F64,
) -> (Shape, Int) {
  var calls = 0
  shape = mapper.summarize(items, scores, (a, b) => {
    calls += 1
    distance(a, b)
  }, options)

  (shape, calls)
}

test "60,000 sets take under 100 million of Jaccard's distances" {
  // Each set is named by the first of its ten numbers.
  count = 60_000
  sets = List.filled_by(count, first => first)
  (shape, calls) = counted(sets, places(ring_of(count)), Options {}, (a, b) => {
    in_both = max(10 - min(b - a, count - (b - a)), 0)
    1.0 - F64(in_both) / F64(20 - in_both)
  })

  expect shape.radius == 1.0
  expect shape.views.all(view => stable(view.loops).size == 1)
  expect calls < 100_000_000
}

fn capped(a: Point, b: Point) -> F64 { min(apart(a, b), 0.02) }

test "a cap on the distance keeps a ring's radius, and at most doubles its distances" {
  points = ring_of(60_000)
  options = Options { slicings: five_slicings(100, 0.4) }
  (plain, plain_calls) = counted(points, places(points), options, apart)
  (shape, calls) = counted(points, places(points), options, capped)
  expect shape.radius == plain.radius and shape.radius.to_fixed(6) == "0.012776"
  expect calls <= 2 * plain_calls

  more = points + List.filled_by(10_000, at => points[6 * at])
  expect mapper.summarize(more, places(more), capped, options).radius == plain.radius
}

// Items in a line, whose distance grows for `reach` steps and is then the same for all the rest.
fn leveled(steps: Int, reach: Int, level: F64) -> F64 {
  if steps >= reach { level } else { min(level, 1.0) * F64(steps) / F64(reach) }
}

test "however distances tie, 20,000 items take under 3,000 each" {
  (reach, level) = (each(1, 5, 18), each(1.0, 1e-12, F64.infinity()))
  var items = List.filled_by(20_000, at => at), rng = random.new(0)
  if each(false, true) { rng.shuffle(edit items) }

  // With no item in the range, there's nothing to cluster.
  options = Options { range: mapper.Range { low: -2.0, high: -1.0 } }
  scores = mapper.Scores.one(items.map(item => F64(item)))
  (_, calls) = counted(items, scores, options, (a, b) => leveled((a - b).abs(), reach, level))
  expect calls < 3000 * items.size
}

test "so do a list's copies, if their scores are no help in finding them" {
  items = List.filled_by(40_000, at => at % 20_000)
  options = Options { range: mapper.Range { low: -2.0, high: -1.0 } }
  scores = mapper.Scores.one(List.filled_by(items.size, at => F64(at)))
  (_, calls) = counted(items, scores, options, (a, b) => leveled((a - b).abs(), 5, 1.0))
  expect calls < 3000 * items.size
}
