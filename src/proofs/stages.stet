// What each step in stages.stet promises the next.

part of mapper

import ../persistence { all_items_count, are_fully_matched, are_judged, are_within }

spec fn is_made_of(
  shape: Shape,
  slicings: [Slicing],
  graphs: [Graph],
  radius: F64,
  stability: Stability,
) -> Bool {
  graphs.size == slicings.size
    and graphs.size == shape.views.size
    and graphs.size >= 1
    and shape.stability == stability
    and shape.radius == radius
    and shape.spread == 0.0
    and shape.representative_of_item == range_list(0, graphs[0].nodes_of_item.size)
    and every at, view in shape.views {
      identical(view.slicing, slicings[at]) and identical(view.graph, graphs[at])
    }
}

spec fn are_loops_of(all_loops: [List<Feature>], graphs: [Graph], stability: Stability) -> Bool {
  opaque
  all_loops.size == graphs.size
    and (every at, graph in graphs {
      have_their_members(all_loops[at], graph) and are_rings(all_loops[at], graph)
    })
    and are_judged(all_loops, stability)
    and are_fully_matched(all_loops, stability.min_shared_percent)
}

spec fn are_branches_of(features: [Feature], loops: [Feature], graph: Graph) -> Bool {
  opaque
  have_their_members(features, graph)
    and are_branches(features, loops)
    and are_unbroken(features, graph)
}

proof fn members_are_items(features: [Feature], graph: Graph) {
  require have_their_members(features, graph)
  claim are_within(features, graph.nodes_of_item.size)
}
