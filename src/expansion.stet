// Puts the other items back into a shape that was worked out from the representatives.

part of mapper

import ./persistence { differ_only_in_members, expansion_keeps_matches, have_grown }
import ./thinning { Shortlist, Thinning }

// Turns the shape of the representatives into that of the whole list.
fn expanded_shape(shape: Shape, thinned: Thinning, short: Shortlist) -> Shape {
  proved require is_shortlist(short, thinned.representative_of_item) and thinned.spread.is_finite()
  proved require shape.representative_of_item == range_list(0, short.items.size)
  claim result.radius == shape.radius and result.stability == shape.stability
  claim result.representative_of_item == thinned.representative_of_item
    and identical(result.spread, thinned.spread)
  claim result.views.size == shape.views.size
    and every at, view in result.views { is_expanded(view, shape.views[at], short.stand_ins) }

  views = shape.views.map(view => expanded_view(view, short.stand_ins, short.items))
  prove every item, own in thinned.representative_of_item {
    0 <= own < short.stand_ins.size and short.stand_ins[own] == short.stand_ins[item]
  }

  prove every view in views { keeps_together(view.graph, thinned.representative_of_item) }
  prove representatives(shape.representative_of_item) == range_list(0, short.items.size)
  proof expansion_keeps_matches(
    views.map(view => view.branches),
    shape.views.map(view => view.branches),
    short.items,
    short.stand_ins,
    shape.stability,
  )
  proof expansion_keeps_matches(
    views.map(view => view.loops),
    shape.views.map(view => view.loops),
    short.items,
    short.stand_ins,
    shape.stability,
  )
  Shape {
    ..shape,
    views,
    representative_of_item: thinned.representative_of_item,
    spread: thinned.spread,
  }
}

spec fn is_expanded(view: View, before: View, stand_ins: [Int]) -> Bool {
  identical(view.slicing, before.slicing)
    and view.graph.nodes_of_item.size == stand_ins.size
    and are_expanded(view.graph.nodes, before.graph.nodes, stand_ins)
    and every item, stand_in in stand_ins {
      view.graph.noise.has(item) == before.graph.noise.has(stand_in)
    }
}

fn expanded_view(view: View, stand_ins: [Int], positions: [Int]) -> View {
  proved require is_sound(view)
  claim is_expanded(result, view, stand_ins) and is_sound(result)
  claim have_grown(result.branches, view.branches, stand_ins)
    and have_grown(result.loops, view.loops, stand_ins)

  graph = nerve.expanded(view.graph, stand_ins, positions)
  branches = with_members_in(graph, view.branches)
  loops = with_members_in(graph, view.loops)

  // Each node has gained the items that its members stand in for, and so has each feature.
  proof members_follow_nodes(branches, view.branches, graph, view.graph, stand_ins)

  // The same goes for loops.
  proof members_follow_nodes(loops, view.loops, graph, view.graph, stand_ins)
  View { slicing: view.slicing, graph, branches, loops }
}

fn with_members_in(graph: Graph, features: [Feature]) -> List<Feature> {
  claim have_their_members(result, graph) and differ_only_in_members(result, features)

  features.map(each => Feature { ..each, members: graph.members_of(each.nodes) })
}

proof fn members_follow_nodes(
  features: [Feature],
  before: [Feature],
  graph: Graph,
  thinned: Graph,
  stand_ins: [Int],
) {
  require are_expanded(graph.nodes, thinned.nodes, stand_ins)
    and differ_only_in_members(features, before)
  require have_their_members(features, graph) and have_their_members(before, thinned)
  require stand_ins.size <= Size.max_items()
  claim have_grown(features, before, stand_ins)
}
