// Arithmetic with twice a float's precision. Among millions of bands, one float can't place a score
// to within the tolerance of a band's ends.

// The number is the sum of the fields.
pub data Precise { rounded: F64, error: F64 }

// This is exact (Knuth's two-sum).
fn difference(a: F64, b: F64) -> Precise {
  rounded = a - b
  subtracted = a - rounded
  Precise { rounded, error: (a - (rounded + subtracted)) + (subtracted - b) }
}

// Says how far a score is along the way from `start` to `end`, which are at 0 and 1.
pub inline fn position(score: F64, start: F64, end: F64) -> Precise {
  // Scaled to below 1 by a power of two, no range is too wide or too narrow for a float.
  (_, exponent) = max(start.abs(), end.abs()).frexp()
  part = difference(score.ldexp(-exponent), start.ldexp(-exponent))
  range = difference(end.ldexp(-exponent), start.ldexp(-exponent))

  share = part.rounded / range.rounded
  remainder = share.mul_add(-range.rounded, part.rounded) + part.error - share * range.error
  Precise { rounded: share, error: remainder / range.rounded }
}
