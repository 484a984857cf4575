// Thins a million readings of a machine that idles nine tenths of the time.

import mapper { Options, Scores }
import math { tau }
import random

data Point { x: F64, y: F64 }

const count = 1_000_000
const limit = 300

fn apart(a: Point, b: Point) -> F64 { ((a.x - b.x).powi(2) + (a.y - b.y).powi(2)).sqrt() }

fn main() {
  var rng = random.new(1)
  points = List.filled_by(count, _ => {
    t = rng.float()
    (x, y) = match rng.below(40) {
      0..=2 => ((t * tau).cos(), (t * tau).sin())
      3 => (0.0, -1.0 - 2.0 * t)
      else => (0.0, -3.0)
    }

    Point { x: x + 0.01 * rng.normal(), y: y + 0.01 * rng.normal() }
  })

  scores = Scores.one(points.map(point => point.y))
  shape = mapper.summarize(points, scores, apart, Options { max_representatives: limit })
  if Set.of(shape.representative_of_item).size != limit { panic("the limit wasn't met") }
  for view in shape.views {
    if not view.graph.noise.is_empty() { panic("a reading is noise") }
    if view.loops.count(each => each.is_stable) != 1 { panic("the cycle isn't one stable loop") }
    if not view.branches.any(each => each.is_stable and each.members.size > count * 9 / 10) {
      panic("no stable branch has the idle readings")
    }
  }
}
