// What the stages share about distances, and the terms that claims use for them.

pub type Distance = F64 where it >= 0.0

// Two items are neighbors if they're at most this far apart.
pub type Radius = F64 where it >= 0.0 and it.is_finite()

// How far from 0, either way, rounding may leave the distance between two equal items.
pub const rounding_error = 1e-9

// The distance from item a to a later item b is at [a][b]. Claims are about any such matrix that
// agrees with the caller's function, since that may fail on a pair that's never asked for.
pub type Matrix = List<List<F64>>

pub spec fn between(a: Int, b: Int, matrix: Matrix) -> F64 {
  matrix.get(min(a, b))?.get(max(a, b)) else F64.infinity()
}

// Whether the matrix has a row for each of these items, and has all that the distance returns.
pub spec fn agree<E>(distance: fn(Int, Int) -> F64 fails E, matrix: Matrix, items: [Int]) -> Bool {
  (every item in items { 0 <= item < matrix.size }) and is_matrix_of(distance, matrix)
}

pub spec fn is_matrix_of<E>(distance: fn(Int, Int) -> F64 fails E, matrix: Matrix) -> Bool {
  every a in 0..matrix.size {
    every b in 0..matrix.size {
      if distance(a, b) returns apart { identical(apart, between(a, b, matrix)) }
    }
  }
}
