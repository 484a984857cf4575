// Gives the package distances that rounding leaves a little way from 0, as cosine distance does.

import mapper { Options, Problem, Scores, Shape }
import math { tau }
import ./helpers { stable }

type Reading = List<F64>

fn dot(a: [F64], b: [F64]) -> F64 {
  var total = 0.0
  for at in 0..a.size { total += a[at] * b[at] }
  total
}

fn cosine(a: Reading, b: Reading) -> F64 { 1.0 - dot(a, b) / (dot(a, a).sqrt() * dot(b, b).sqrt()) }

test "copies of one reading make one node, whichever way their distance rounds" {
  readings = List.filled(5, List.filled(each(3, 2), 1.0))
  expect cosine(readings[0], readings[1]) != 0.0
  for view in mapper.summarize(readings, Scores.one([0.0; 5]), cosine).views {
    expect view.graph.nodes.map(node => node.members) == [[0, 1, 2, 3, 4]]
    expect view.graph.noise == []
  }
}

fn shape_of_two(apart: F64) -> Shape {
  options = Options { radius: 0.0, min_neighbors: 0 }
  mapper.summarize([0, 1], Scores.one([0.0, 0.0]), (_, _) => apart, options)
}

test "a distance counts as 0 down to -1e-9, and a positive one is used as it's given" {
  expect shape_of_two(-1e-9).views.all(view => view.graph.nodes.size == 1)
  expect shape_of_two(-2e-9) fails Problem.bad_distance(0, 1)
  expect shape_of_two(1e-12).views.all(view => view.graph.nodes.size == 2)
}

const cycle: List<Reading> = List.filled_by(100, k => {
  angle = tau * F64(k) / 100.0
  [angle.cos(), angle.sin(), 2.0]
})

fn shape_by(readings: [Reading], distance: fn(Reading, Reading) -> F64) -> Shape {
  mapper.summarize(readings, Scores.one(readings.map(reading => reading[1])), distance)
}

fn stable_loop_sizes(shape: Shape) -> List<Int> {
  stable(shape.clearest().loops).map(each => each.members.size)
}

test "a cycle that's gone round 120 times has the radius and the loop of one round" {
  once = shape_by(cycle, cosine)
  expect once.radius.to_fixed(6) == "0.009789"
  expect stable_loop_sizes(once) == [100]

  repeated = shape_by(List.filled(120, cycle).flatten(), cosine)
  expect repeated.radius == once.radius
  expect stable_loop_sizes(repeated) == [12_000]
}

test "with thinning too, more rounds of a cycle don't change its radius" {
  options = Options { max_representatives: each(60, 100, 130, 400) }
  [once, repeated] = [cycle, List.filled(12, cycle).flatten()].map(readings => {
    mapper.summarize(readings, Scores.one(readings.map(reading => reading[1])), cosine, options)
  }) else panic("there are two")

  expect repeated.radius == once.radius
  expect stable_loop_sizes(repeated) == [1200]
}

test "readings in very small units aren't taken for copies" {
  tiny = cycle.map(reading => reading.map(number => number * 1e-12))
  shape = shape_by(tiny, (a, b) => (a[0] - b[0]).hypot(a[1] - b[1]).hypot(a[2] - b[2]))
  expect (shape.radius * 1e13).to_fixed(3) == "3.129"
  expect stable_loop_sizes(shape) == [100]
}
