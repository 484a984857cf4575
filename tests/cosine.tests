// Gives the package distances that rounding leaves a little way from 0, as cosine distance does.

import mapper { Options, Problem, Scores, Shape }

type Reading = List<F64>

fn dot(a: [F64], b: [F64]) -> F64 { List.filled_by(a.size, at => a[at] * b[at]).sum() }

fn cosine(a: Reading, b: Reading) -> F64 { 1.0 - dot(a, b) / (dot(a, a).sqrt() * dot(b, b).sqrt()) }

test "copies of one reading make one node, whichever way their distance rounds" {
  readings = List.filled(5, List.filled(each(3, 2), 1.0))
  expect cosine(readings[0], readings[1]) != 0.0
  for view in mapper.summarize(readings, Scores.one([0.0; 5]), cosine).views {
    expect view.graph.nodes.map(node => node.members) == [[0, 1, 2, 3, 4]]
    expect view.graph.noise == []
  }
}

fn shape_of_two(apart: F64) -> Shape {
  options = Options { radius: 0.0, min_neighbors: 0 }
  mapper.summarize([0, 1], Scores.one([0.0, 0.0]), (_, _) => apart, options)
}

test "a distance counts as 0 down to -1e-9, and a positive one is used as it's given" {
  expect shape_of_two(-1e-9).views.all(view => view.graph.nodes.size == 1)
  expect shape_of_two(-2e-9) fails Problem.bad_distance(0, 1)
  expect shape_of_two(1e-12).views.all(view => view.graph.nodes.size == 2)
}
