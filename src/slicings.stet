// How the caller asks for scores to be sliced, and the check that no slicing repeats another.

import ./bands { BandCount, Overlap }
import ./problem { Problem }
import ./scores { Scores }

// Bands of equal width. A second score gets as many as the first, unless `second_bands` says
// otherwise.
pub data Slicing { bands: BandCount, overlap: Overlap = 0.4, second_bands: BandCount? = none }

internal fn Slicing.bands_of_second(self) -> BandCount {
  // Claims call this too, so without one of its own, a slip here would change them with the code.
  claim result == if @second_bands is some(given) { given } else { @bands }

  @second_bands else @bands
}

// A slicing that came twice would match itself, and make any accident look stable.
pub fn check_slicings(scores: Scores, slicings: [Slicing]) fails Problem {
  claim succeeds == (slicings.size >= 1 and all_differ(scores, slicings))

  if slicings.is_empty() { fail :no_slicings }
  for at, slicing in slicings {
    if slicings[..at].any(earlier => slice_alike(scores, earlier, slicing)) {
      fail :repeated_slicing(at)
    }
  }
}

pub spec fn all_differ(scores: Scores, slicings: [Slicing]) -> Bool {
  every b in 0..slicings.size {
    every a in 0..b { not slice_alike(scores, slicings[a], slicings[b]) }
  }
}

// No band parts the items by a score that never varies, even if it has a range. So beside one that
// does, its number of bands makes no difference to the clusters. If neither varies, there's nothing
// to call stable, and no reason to refuse the call.
fn slice_alike(scores: Scores, a: Slicing, b: Slicing) -> Bool {
  if a.overlap != b.overlap { return false }
  second = scores.second else return a.bands == b.bands
  (a.bands == b.bands or (not varies(scores.first) and varies(second)))
    and (a.bands_of_second() == b.bands_of_second()
      or (not varies(second) and varies(scores.first)))
}

fn varies(scores: [F64]) -> Bool { scores.any(score => score != scores[0]) }
