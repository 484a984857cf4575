// Lays overlapping bands along one score, and finds those that each of its values is in.

import ./precise { Precise, position }

pub type BandCount = Int where it >= 1

// The share of a band's width that the next band covers too.
pub type Overlap = F64 where 0.0 < it < 1.0

// Where a score's first band begins and its last one ends.
pub data Range { low: F64, high: F64 }

// The bands that a score is in, which are all in a row.
pub data Span { lowest: Int, highest: Int }

pub const only_band = Span { lowest: 0, highest: 0 }
const no_band = Span { lowest: 0, highest: -1 }

pub fn spans(scores: [F64], range: Range?, bands: BandCount, overlap: Overlap) -> List<Span> {
  // However the arithmetic rounds, no score falls between two bands, and none falls off either end
  // unless it's outside the range.
  claim result.size == scores.size
  claim every item, span in result {
    if range is some(given) and not given.has(scores[item], bands, overlap) {
      span == no_band
    } else {
      0 <= span.lowest <= span.highest < bands
    }
  }

  claim if range is some(given) {
    every item, span in result { span == given.span_of(scores[item], bands, overlap) }
  }

  if range is some(given) {
    return scores.map(score => given.span_of(score, bands, overlap))
  }

  low = scores.min_by(score => score) else return []
  high = scores.max_by(score => score) else return []

  // Bands of no width would all hold every item, and the graph would show copies of each cluster.
  if low == high { return List.filled(scores.size, only_band) }
  scores.map(score => span_at(position(score, low, high), bands, overlap))
}

internal fn Range.span_of(self, score: F64, bands: BandCount, overlap: Overlap) -> Span {
  if not @has(score, bands, overlap) { return no_band }
  span_at(position(score, @low, @high), bands, overlap)
}

// The range's ends are those of its first and last bands, so they have the same tolerance.
internal fn Range.has(self, score: F64, bands: BandCount, overlap: Overlap) -> Bool {
  claim if @low <= score <= @high { result }

  if @low <= score <= @high { return true }

  // Measured from the nearer end, a tiny excess isn't lost to rounding. A huge one may be infinite.
  share = if score < @low { position(score, @low, @high) } else { position(score, @high, @low) }
  band_widths = 1.0 + F64(bands - 1) * (1.0 - overlap)
  share.rounded.abs() * band_widths <= end_tolerance
}

// A score that's within this share of a band's width of an end is on it. Numbers such as 0.1 and
// 0.4 can't be given exactly, so one that's meant to be on an end may come out just past it.
const end_tolerance = 1e-9

fn span_at(share: Precise, bands: BandCount, overlap: Overlap) -> Span {
  // The unit here is the step from one band to the next, so band k runs from k to k + width.
  width = 1.0 / (1.0 - overlap)
  slack = width * end_tolerance

  // The score is at share * (bands - 1 + width). That's measured from a band `near` it, so that
  // `at` stays small enough to keep its fraction. Any Int that's a multiple of 1024 is exact as a
  // float.
  few_steps = (bands - 1) % 1024
  many_steps = F64(bands - 1 - few_steps)
  near = (share.rounded * many_steps).to_int_clamped(0, bands - 1)
  at = share.rounded.mul_add(many_steps, -F64(near))
    + share.error * many_steps
    + share.rounded * (F64(few_steps) + width)

  // Near either end, some of the bands that would hold this place don't exist.
  highest = near + (at + slack).floor().to_int_clamped(-near, bands - 1 - near)
  lowest = near + (at - width - slack).ceil().to_int_clamped(-near, highest - near)
  Span { lowest, highest }
}
