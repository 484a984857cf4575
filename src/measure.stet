// Asks the caller's distance, and checks each answer.

part of mapper

import ./distances { rounding_error }
import ./scale { choose_radius }
import ./thinning { thin }

// Every distance comes through here. Asking in one order makes a lopsided distance symmetric.
fn measure<T: Any, E>(items: [T], a: Int, b: Int, distance: fn(T, T) -> F64 fails E) -> F64
    fails Problem | E {
  claim if succeeds { result >= 0.0 }
  claim if 0 <= a < items.size
      and 0 <= b < items.size
      and distance(items[min(a, b)], items[max(a, b)]) returns given {
    if given >= -1e-9 {
      succeeds and identical(result, counted(given))
    } else {
      fails Problem.bad_distance(_, _)
    }
  }

  (earlier, later) = (min(a, b), max(a, b))
  apart = distance(items[earlier], items[later])
  if apart.is_nan() or apart < -rounding_error { fail Problem.bad_distance(earlier, later) }
  if apart < 0.0 { 0.0 } else { apart }
}

// The rest are wrappers that exist only for the prover. Each has claims that spare its caller's
// proof from looking inside. Without them, those searches outgrow their limits in an importer's
// release, which has none of the saved proofs. slow/claims.sh checks for that.

// This is inline because the prover would otherwise ask for proof that `position` can't panic.
inline fn measure_at<T: Any, E>(
  items: [T],
  position: fn(Int) -> Int,
  a: Int,
  b: Int,
  distance: fn(T, T) -> F64 fails E,
) -> F64 fails Problem | E {
  claim succeeds == (measure never failed)

  measure(items, position(a), position(b), distance)
}

fn thinning_for<T: Any, E>(
  items: [T],
  options: Options,
  distance: fn(T, T) -> F64 fails E,
) -> Thinning fails Problem | E {
  claim succeeds == (measure never failed)
  claim if succeeds {
    result.representative_of_item.size == items.size and result.spread.is_finite()
  }

  claim every matrix: Matrix {
    if succeeds and is_matrix_for(items, items.size, at => at, distance, matrix) {
      is_thinning(result.representative_of_item, result.spread, matrix)
        and are_spread_out(
          result.representative_of_item,
          result.spread,
          options.spacing else 0.0,
          matrix,
        )
    }
  }

  thin(
    items.size,
    options.max_representatives,
    options.spacing else 0.0,
    (a, b) => measure(items, a, b, distance),
  )
}

fn radius_for<T: Any, E>(
  items: [T],
  position: fn(Int) -> Int,
  scores: Scores,
  distance: fn(T, T) -> F64 fails E,
) -> Radius fails Problem | E {
  claim succeeds == (measure never failed)

  choose_radius(scores, (a, b) => measure_at(items, position, a, b, distance))
}
