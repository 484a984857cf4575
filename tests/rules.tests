// Checks the rules in NOTES.md on whole results, from outside the package.

import mapper { Feature, Graph, Options, Scores, Shape, Slicing }
import ./clouds { Point, apart, scores_of }
import ./helpers { shape_of }

type Coordinate = Int where 0 <= it <= 9
type Places = List<(Coordinate, Coordinate)> where it.size <= 60
type Few = Int where 1 <= it <= 3

fn expect_sound_graph(graph: Graph, item_count: Size) {
  for item in 0..item_count {
    expect graph.noise.has(item) != graph.nodes.any(node => node.members.has(item))
  }

  for b, second in graph.nodes {
    expect not second.members.is_empty()
    for a, first in graph.nodes[..b] {
      expect graph.links.has((a, b)) == first.members.any(item => second.members.has(item))
    }
  }
}

fn expect_closed(ring: [Int], graph: Graph) {
  expect ring.size >= 3 and Set.of(ring).size == ring.size
  for at, node in ring {
    next = ring[(at + 1) % ring.size]
    expect graph.links.has((min(node, next), max(node, next)))
  }
}

fn expect_earned(views: [List<Feature>], required: Int) {
  for own, features in views {
    for feature in features {
      ours = Set.of(feature.members)
      var agreeing = 0
      for other, candidates in views {
        is_matched = candidates
          .map(each => Set.of(each.members))
          .any(theirs => 2 * ours.intersection(theirs).size >= ours.union(theirs).size)
        if other != own and is_matched { agreeing += 1 }
      }

      if feature.is_stable { expect agreeing >= required }
    }
  }
}

fn shape_on_a_grid(
  places: [(Coordinate, Coordinate)],
  has_two_scores: Bool,
  options: Options,
) -> Shape {
  points = places.map(place => Point { x: F64(place.0), y: F64(place.1) })
  mapper.summarize(points, scores_of(points, has_two_scores), apart, options)
}

test "the rules hold for points on a grid, with their many ties" (
  places: Places,
  has_two_scores: Bool,
  reach: Few,
  required: Few,
) {
  options = Options {
    slicings: [(4, 0.5), (5, 0.4), (6, 0.5), (6, 0.7)].map(((bands, overlap)) => Slicing {
      bands,
      overlap,
    }),
    radius: F64(reach) + 0.5,
    min_neighbors: 1,
    min_branch_length: 1,
    required_matches: required,
  }

  shape = shape_on_a_grid(places, has_two_scores, options)
  expect_earned(shape.views.map(view => view.branches), required)
  expect_earned(shape.views.map(view => view.loops), required)
  for view in shape.views {
    expect_sound_graph(view.graph, places.size)
    for found in view.loops { expect_closed(found.nodes, view.graph) }
  }
}

test "any finite scores give a sound graph, with the default options" (places: Places, scale: F64) {
  raw = places.map(place => (F64(place.0) - 4.5) * scale)
  if not raw.all(score => score.is_finite()) {
    expect Scores.one(raw) fails _
    return
  }

  shape = shape_of(raw)
  for view in shape.views { expect_sound_graph(view.graph, places.size) }
}
