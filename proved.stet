// This file is only here for its proofs, and the package's users can't import it.

import ./mapper { Options, Scores, Shape }

pub data Fault { code: Int }

// A generic function's claims are proved for the types and closures that it's given, so this gives
// `summarize` any distance at all. An Int can stand for any item, since only the distance reads
// one.
pub fn summarize_any(
  items: [Int],
  scores: Scores,
  distance: fn(Int, Int) -> F64 fails Fault,
  options: Options,
) -> Shape {
  mapper.summarize(items, scores, distance, options)
}
