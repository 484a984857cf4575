// Defines the terms of the claims on Shape and `summarize`. None of this runs.

part of mapper

import ./distances { between }
import ./lists { are_apart }
import ./loops { is_closed }
import ./nerve { are_members, is_one_piece }
import ./slicings { all_differ }

// Whether each item is in exactly the nodes that its representative is in, or is noise with it.
spec fn keeps_together(graph: Graph, owns: [Int]) -> Bool {
  graph.nodes_of_item.size == owns.size and every item, own in owns {
    graph.noise.has(item) == graph.noise.has(own)
      and every node in graph.nodes { node.members.has(item) == node.members.has(own) }
  }
}

spec fn is_sound(view: View) -> Bool {
  have_their_members(view.branches, view.graph)
    and have_their_members(view.loops, view.graph)
    and are_rings(view.loops, view.graph)
    and are_branches(view.branches, view.loops)
    and are_unbroken(view.branches, view.graph)
}

spec fn have_their_members(features: [Feature], graph: Graph) -> Bool {
  every feature in features { are_members(feature.members, feature.nodes, graph.nodes) }
}

spec fn are_rings(loops: [Feature], graph: Graph) -> Bool {
  every found in loops { is_closed(found.nodes, graph.links) }
}

spec fn are_unbroken(features: [Feature], graph: Graph) -> Bool {
  every branch in features { is_one_piece(branch.nodes, graph.links) }
}

// Whether no node is in two branches, or in a branch and a stable loop, and each tip is the last of
// its branch's nodes.
spec fn are_branches(features: [Feature], loops: [Feature]) -> Bool {
  every at, branch in features {
    (branch.tip is none or branch.tip == branch.nodes.last())
      and (every earlier in 0..at { are_apart(features[earlier].nodes, branch.nodes) })
      and every found in loops { not found.is_stable or are_apart(branch.nodes, found.nodes) }
  }
}

// Whether each item has a score, no slicing repeats, and there are enough of them: at least one,
// and as many others as have to match.
spec fn is_valid(item_count: Int, scores: Scores, options: Options) -> Bool {
  others = (options.slicings?.size else 5) - 1
  scores.item_count() == item_count
    and (options.required_matches else 0) <= others
    and if options.slicings is some(slicings) { all_differ(scores, slicings) }
}

// Whether the shape has the radius and the slicings that were given, and its stability is judged by
// the caller's rule, over slicings that all differ.
spec fn follows(shape: Shape, options: Options) -> Bool {
  (if options.radius is some(given) { shape.radius == given })
    and (if options.slicings is some(given) {
      identical(shape.views.map(view => view.slicing), given)
    })
    and shape.stability.min_shared_percent == options.min_shared_percent
    and shape.stability.required_matches
      == (options.required_matches else ((shape.views.size + 1) / 2))
    and every b in 0..shape.views.size {
      every a in 0..b { shape.views[a].slicing != shape.views[b].slicing }
    }
}

// What a distance that the caller gives counts as.
spec fn counted(given: F64) -> F64 {
  if -1e-9 <= given < 0.0 { 0.0 } else { given }
}

// Whether the matrix has what the distance from each item to each later one counts as. It's for
// `count` of the items, and `position` says where each of those is in the whole list.
spec fn is_matrix_for<T: Exact, E>(
  items: [T],
  count: Int,
  position: fn(Int) -> Int,
  distance: fn(T, T) -> F64 fails E,
  matrix: Matrix,
) -> Bool {
  matrix.size == count and every b in 0..count {
    every a in 0..b + 1 {
      0 <= position(a) <= position(b) < items.size
        and if distance(items[position(a)], items[position(b)]) returns apart {
          identical(counted(apart), between(a, b, matrix))
        }
    }
  }
}

// Whether the view's nodes are the clusters of these cells of representatives, with the items that
// they stand for.
spec fn has_clusters_of(
  view: View,
  short: Shortlist,
  cells: [cover.Cell],
  density: Density,
  matrix: Matrix,
) -> Bool {
  any nodes: List<Node> {
    are_nodes(nodes, cells, density, matrix)
      and are_expanded(view.graph.nodes, nodes, short.stand_ins)
  }
}

// Whether each item whose representative has a score outside its range is noise, and no other is if
// no neighbors are needed.
spec fn has_due_noise(
  graph: Graph,
  owns: [Int],
  scores: Scores,
  slicing: Slicing,
  ranges: Ranges,
  min_neighbors: Int,
) -> Bool {
  graph.nodes_of_item.size == owns.size and every item, own in owns {
    if cover.is_covered(own, scores, slicing, ranges) {
      min_neighbors > 0 or not graph.noise.has(item)
    } else {
      graph.noise.has(item)
    }
  }
}
