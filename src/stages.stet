// Joins the stages, from the choice of a radius to the judging of features.
//
// The stages number their items from 0, as the scores do. `position` says where each of those is in
// the caller's `items`, and `distance` is the caller's own. The three are handed on together, and
// only become one closure where a stage is called, for these reasons:
// - A record can't hold a closure, and `position` is one so that it costs nothing without thinning.
// - A function that claims something of `measure`'s calls can't be handed a closure that calls it.
// - The prover won't use a claim about a closure that indexes `items`, unless it's told that each
//   position is in range. `is_matrix_for` needs all three to say so.

part of mapper

import ./branches { find_branches }
import ./loops { find_loops }
import ./nerve { graph_of }
import ./nodes { no_item_is_added, no_item_is_left_out, nodes_in }
import ./persistence { judge }
import ./scale { choose_slicings }
import ./slicings { check_slicings }

// Finds the shape of some of the items as if they were the whole list.
fn run_stages<T: Any, E>(
  items: [T],
  position: fn(Int) -> Int,
  scores: Scores,
  weights: List<Weight>,
  options: Options,
  distance: fn(T, T) -> F64 fails E,
) -> Shape fails Problem | E {
  claim succeeds == (is_valid(scores.item_count(), scores, options) and measure never failed)
  claim if succeeds {
    result.representative_of_item == range_list(0, scores.item_count()) and result.spread == 0.0
  }

  claim every matrix: Matrix {
    if succeeds and is_matrix_for(items, scores.item_count(), position, distance, matrix) {
      every view in result.views {
        are_nodes(
          view.graph.nodes,
          cover.cells(scores, view.slicing, options.ranges()),
          Density { radius: result.radius, min_neighbors: options.min_neighbors, weights },
          matrix,
        )
          and has_due_noise(
            view.graph,
            range_list(0, scores.item_count()),
            scores,
            view.slicing,
            options.ranges(),
            options.min_neighbors,
          )
      }
    }
  }

  claim if succeeds { follows(result, options) }

  slicings = options.slicings else choose_slicings(scores.item_count())
  check_slicings(scores, slicings)
  stability = stability_of(options, slicings.size - 1)

  radius = options.radius else radius_for(items, position, scores, distance)
  density = Density { radius, min_neighbors: options.min_neighbors, weights }
  graphs = slicings.map(
    slicing => graph_for(items, position, scores, slicing, options.ranges(), density, distance)
  )
  prove every matrix: Matrix {
    if is_matrix_for(items, scores.item_count(), position, distance, matrix) {
      every at, graph in graphs {
        are_nodes(graph.nodes, cover.cells(scores, slicings[at], options.ranges()), density, matrix)
      }
    }
  }

  shape = run_feature_stages(
    items, position, slicings, graphs, options.min_branch_length, radius, stability, distance,
  )
  prove every matrix: Matrix {
    if is_matrix_for(items, scores.item_count(), position, distance, matrix) {
      every view in shape.views {
        are_nodes(
          view.graph.nodes,
          cover.cells(scores, view.slicing, options.ranges()),
          density,
          matrix,
        )
      }
    }
  }

  shape
}

fn stability_of(options: Options, others: Size) -> Stability fails Problem {
  if options.required_matches is some(required) and required > others {
    fail :too_few_slicings(required, others)
  }

  Stability {
    required_matches: options.required_matches else (others / 2 + 1),
    min_shared_percent: options.min_shared_percent,
  }
}

// Slices the items, clusters each cell and links the clusters.
fn graph_for<T: Any, E>(
  items: [T],
  position: fn(Int) -> Int,
  scores: Scores,
  slicing: Slicing,
  ranges: Ranges,
  density: Density,
  distance: fn(T, T) -> F64 fails E,
) -> Graph fails Problem | E {
  claim succeeds == (measure never failed)
  claim if succeeds { result.nodes_of_item.size == scores.item_count() }
  claim every matrix: Matrix {
    if succeeds and is_matrix_for(items, scores.item_count(), position, distance, matrix) {
      are_nodes(result.nodes, cover.cells(scores, slicing, ranges), density, matrix)
    }
  }

  claim every matrix: Matrix {
    if succeeds and is_matrix_for(items, scores.item_count(), position, distance, matrix) {
      has_due_noise(
        result,
        range_list(0, scores.item_count()),
        scores,
        slicing,
        ranges,
        density.min_neighbors,
      )
    }
  }

  cells = cover.cells(scores, slicing, ranges)
  nodes = nodes_in(cells, density, (a, b) => measure_at(items, position, a, b, distance))
  graph = graph_of(scores.item_count(), nodes)
  prove every matrix: Matrix {
    if is_matrix_for(items, scores.item_count(), position, distance, matrix) {
      has_due_noise(
        graph,
        range_list(0, scores.item_count()),
        scores,
        slicing,
        ranges,
        density.min_neighbors,
      )
    }
  } by {
    prove are_nodes(graph.nodes, cells, density, matrix)
    no_item_is_added(graph.nodes, cells, density, matrix)
    if density.min_neighbors == 0 { no_item_is_left_out(graph.nodes, cells, density, matrix) }
  }

  graph
}

// Finds the graphs' loops and branches, and returns the shape that they make. This is apart from
// `run_stages` only to keep that one's proof short enough for an importer's release.
fn run_feature_stages<T: Any, E>(
  items: [T],
  position: fn(Int) -> Int,
  slicings: [Slicing],
  graphs: [Graph],
  min_length: BranchLength,
  radius: Radius,
  stability: Stability,
  distance: fn(T, T) -> F64 fails E,
) -> Shape fails Problem | E {
  proved require every graph in graphs { graph.nodes_of_item.size == graphs[0].nodes_of_item.size }
  claim succeeds == (measure never failed)
  claim if succeeds { is_made_of(result, slicings, graphs, radius, stability) }

  loops = judged_loops(graphs, stability)
  branches = List.filled_by(graphs.size, at => {
    branches_in(items, position, graphs[at], loops[at], min_length, distance)
  })

  assemble_shape(slicings, graphs, loops, branches, radius, stability)
}

fn judged_loops(graphs: [Graph], stability: Stability) -> List<List<Feature>> {
  claim result.size == graphs.size and are_loops_of(result, graphs, stability)

  judge(graphs.map(graph => loops_in(graph)), stability)
}

fn loops_in(graph: Graph) -> List<Feature> {
  claim have_their_members(result, graph) and are_rings(result, graph)

  find_loops(graph).map(nodes => Feature { nodes, members: graph.members_of(nodes) })
}

// Only a stable loop ends a branch. If an accident of one slicing did, it would cut the branch into
// pieces that no other slicing matches.
fn branches_in<T: Any, E>(
  items: [T],
  position: fn(Int) -> Int,
  graph: Graph,
  loops: [Feature],
  min_length: BranchLength,
  distance: fn(T, T) -> F64 fails E,
) -> List<Feature> fails Problem | E {
  claim succeeds == (measure never failed)
  claim if succeeds { are_branches_of(result, loops, graph) }

  loop_nodes = Set.of(loops.filter(each => each.is_stable).flat_map(each => each.nodes))
  branches = find_branches(graph, loop_nodes, min_length, (a, b) => {
    measure_at(items, position, a, b, distance)
  })

  branches.map(branch => {
    Feature { nodes: branch.nodes, members: graph.members_of(branch.nodes), tip: branch.tip }
  })
}

// Judges the branches, and puts the views together. This takes no distance, so that its long proof
// isn't made again for each of an importer's.
fn assemble_shape(
  slicings: [Slicing],
  graphs: [Graph],
  all_loops: [List<Feature>],
  found_branches: [List<Feature>],
  radius: Radius,
  stability: Stability,
) -> Shape {
  require graphs.size == slicings.size, graphs.size >= 1
  proved require every graph in graphs { graph.nodes_of_item.size == graphs[0].nodes_of_item.size }
  proved require all_loops.size == graphs.size and are_loops_of(all_loops, graphs, stability)
  proved require found_branches.size == graphs.size
    and every at, graph in graphs { are_branches_of(found_branches[at], all_loops[at], graph) }
  claim is_made_of(result, slicings, graphs, radius, stability)

  all_branches = judge(found_branches, stability)
  prove every at, graph in graphs { are_branches_of(all_branches[at], all_loops[at], graph) }

  views = List.filled_by(graphs.size, at => View {
    slicing: slicings[at],
    graph: graphs[at],
    branches: all_branches[at],
    loops: all_loops[at],
  })

  representative_of_item = List.filled_by(graphs[0].nodes_of_item.size, item => item)
  prove representatives(representative_of_item) == range_list(0, representative_of_item.size)
  prove identical(views.map(view => view.branches), all_branches)
  prove identical(views.map(view => view.loops), all_loops)
  prove every at in 0..graphs.size {
    have_their_members(all_branches[at], graphs[at])
      and have_their_members(all_loops[at], graphs[at])
  }

  prove every at in 0..graphs.size {
    are_within(all_branches[at], representative_of_item.size)
      and are_within(all_loops[at], representative_of_item.size)
  } by {
    members_are_items(all_branches[at], graphs[at])

    // The same goes for loops.
    members_are_items(all_loops[at], graphs[at])
  }

  proof all_items_count(all_branches, representative_of_item.size, stability)
  proof all_items_count(all_loops, representative_of_item.size, stability)
  Shape { views, radius, stability, representative_of_item, spread: 0.0 }
}
