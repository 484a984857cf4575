// Figures whose shapes are known, and the ways that tests score and summarize their points.

import mapper { BandCount, Options, Overlap, Scores, Shape, Slicing }
import math { tau }
import random

pub data Point { x: F64, y: F64, stroke: Int = 0 }

pub type Stroke = line(F64, F64, F64, F64) | circle(F64, F64, F64)

pub const ring: List<Stroke> = [:circle(0.0, 0.0, 1.0)]
pub const bar: List<Stroke> = [:line(0.0, 0.0, 1.0, 2.0)]

pub const fork: List<Stroke> = [
  :line(0.0, 0.0, 0.0, -1.0),
  :line(0.0, 0.0, -0.8, 1.0),
  :line(0.0, 0.0, 0.8, 1.0),
]

pub const lollipop: List<Stroke> = [:circle(0.0, 0.0, 1.0), :line(0.0, -1.0, 0.0, -3.0)]
pub const eight: List<Stroke> = [:circle(0.0, 1.0, 1.0), :circle(0.0, -1.0, 1.0)]
pub const theta: List<Stroke> = [:circle(0.0, 0.0, 1.0), :line(0.0, -1.0, 0.0, 1.0)]

// A trunk that runs `half` each way from the origin, and forks at both ends.
pub fn double_fork(half: F64) -> List<Stroke> {
  [
    :line(0.0, -half, 0.0, half),
    :line(0.0, half, -1.0, half + 1.3),
    :line(0.0, half, 1.0, half + 1.3),
    :line(0.0, -half, -1.0, -half - 1.3),
    :line(0.0, -half, 1.0, -half - 1.3),
  ]
}

pub const forked_lollipop: List<Stroke> = [
  :circle(0.0, 0.0, 1.0),
  :line(0.0, -1.0, 0.0, -3.0),
  :line(0.0, -3.0, -1.5, -4.5),
  :line(0.0, -3.0, 1.5, -4.5),
]

pub fn sample(strokes: [Stroke], count: Size, blur: F64, seed: Int) -> List<Point> {
  var rng = random.new(seed)
  lengths = strokes.map(stroke => match stroke {
    :line(x0, y0, x1, y1) => (x1 - x0).hypot(y1 - y0)
    :circle(_, _, radius) => tau * radius
  })

  List.filled_by(count, _ => {
    stroke = rng.weighted(lengths) else panic("a figure has strokes")
    t = rng.float()
    (x, y) = match strokes[stroke] {
      :line(x0, y0, x1, y1) => (x0 + t * (x1 - x0), y0 + t * (y1 - y0))
      :circle(cx, cy, radius) => (cx + radius * (t * tau).cos(), cy + radius * (t * tau).sin())
    }

    Point { x: x + blur * rng.normal(), y: y + blur * rng.normal(), stroke }
  })
}

pub fn apart(a: Point, b: Point) -> F64 { ((a.x - b.x).powi(2) + (a.y - b.y).powi(2)).sqrt() }

// Evenly spaced points on a circle of radius 1.
pub fn ring_of(count: Size) -> List<Point> {
  List.filled_by(count, at => {
    angle = tau * F64(at) / F64(count)
    Point { x: angle.cos(), y: angle.sin() }
  })
}

// The whole-number points that are wanted in a square, in order of x and then y.
pub fn grid(low: Int, high: Int, is_wanted: fn(Int, Int) -> Bool) -> List<Point> {
  var points = List<Point>()
  for x in low..high {
    for y in low..high {
      if is_wanted(x, y) { points.push(Point { x: F64(x), y: F64(y) }) }
    }
  }

  points
}

pub fn turned(points: [Point], degrees: Int) -> List<Point> {
  (cos, sin) = (F64(degrees).to_radians().cos(), F64(degrees).to_radians().sin())
  points.map(point => Point { x: point.x * cos - point.y * sin, y: point.x * sin + point.y * cos })
}

// A sign of -1 negates that coordinate, which leaves every distance exactly as it was.
pub fn mirrored(points: [Point], x_sign: F64, y_sign: F64) -> List<Point> {
  points.map(point => Point { ..point, x: x_sign * point.x, y: y_sign * point.y })
}

pub fn heights(points: [Point]) -> Scores { Scores.one(points.map(point => point.y)) }

pub fn places(points: [Point]) -> Scores {
  Scores.two(points.map(point => point.x), points.map(point => point.y))
}

pub fn scores_of(points: [Point], has_two_scores: Bool) -> Scores {
  if has_two_scores { places(points) } else { heights(points) }
}

pub fn by_height(points: [Point], options: Options = Options {}) -> Shape {
  mapper.summarize(points, heights(points), apart, options)
}

pub fn by_place(points: [Point], options: Options = Options {}) -> Shape {
  mapper.summarize(points, places(points), apart, options)
}

pub fn five_slicings(fewest: BandCount, overlap: Overlap) -> List<Slicing> {
  List.filled_by(5, more => Slicing { bands: fewest + more, overlap })
}

// A Y of plain lines from the origin, whose ends are items 100, 200 and 300.
pub const wye: List<Point> = [Point { x: 0.0, y: 0.0 }]
  + [(0.0, -1.0), (-1.0, 1.0), (1.0, 1.0)].flat_map(((x, y)) => {
    List.filled_by(100, at => Point { x: x * F64(at + 1) / 100.0, y: y * F64(at + 1) / 100.0 })
  })
