// Helpers for tests whose items are plain numbers, and for reading any shape. Those for points are
// in clouds.tests.

import mapper { Feature, Options, Scores, Shape, Slicing, View }

pub fn whole_numbers(highest: Size) -> List<F64> { List.filled_by(highest + 1, n => F64(n)) }

pub fn difference(a: F64, b: F64) -> F64 { (a - b).abs() }

// Each number is its own score.
pub fn shape_of(numbers: [F64], options: Options = Options {}) -> Shape {
  mapper.summarize(numbers, Scores.one(numbers), difference, options)
}

// Gives one view, in which items that are 1 apart are neighbors, and no band leaves an item out.
pub fn only(slicing: Slicing) -> Options {
  Options { slicings: [slicing], radius: 1.0, min_neighbors: 0 }
}

// Both ends are included.
pub fn positions(from: Int, to: Int) -> List<Int> { List.filled_by(to - from + 1, at => from + at) }

pub fn members(view: View) -> List<List<Int>> { view.graph.nodes.map(node => node.members) }

pub fn stable(features: [Feature]) -> List<Feature> { features.filter(each => each.is_stable) }
