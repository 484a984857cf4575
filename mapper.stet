// Summarizes items as a small graph of overlapping local clusters, by the Mapper method, and finds
// the branches and loops that persist when the slicing changes.
//
// An item is named by its position in the caller's list, and a node by its position in its graph.

pub module

part src/expansion, src/terms

import ./src/bands
import ./src/branches { find_branches }
import ./src/clusters { Density }
import ./src/cover
import ./src/distances { Matrix, between, rounding_error }
import ./src/lists { are_apart }
import ./src/loops { find_loops, is_closed }
import ./src/matching
import ./src/nerve { are_expanded, are_members, graph_of, is_one_piece }
import ./src/nodes { are_nodes, no_item_is_added, no_item_is_left_out, nodes_in }
import ./src/persistence {
  all_items_count, are_fully_matched, are_judged, are_matched, are_within, judge,
}
import ./src/problem
import ./src/ranges { Ranges, check_ranges, ranges_fit }
import ./src/scale { choose_radius, choose_slicings }
import ./src/scores { scores_among }
import ./src/slicings { all_differ, check_slicings }
import ./src/thinning {
  Shortlist, Thinning, Weight, are_spread_out, is_shortlist, is_thinning, representatives,
  shortlist_of, thin,
}

pub type Scores = scores.Scores
pub type Slicing = slicings.Slicing
pub type BandCount = bands.BandCount
pub type Overlap = bands.Overlap
pub type Range = bands.Range
pub type Radius = distances.Radius
pub type Graph = nerve.Graph
pub type Node = nerve.Node
pub type BranchLength = branches.BranchLength
pub type Percent = matching.Percent
pub type Feature = persistence.Feature
pub type Match = persistence.Match
pub type MatchCount = persistence.MatchCount
pub type Stability = persistence.Stability
pub type RepresentativeCount = thinning.RepresentativeCount
pub type Spacing = thinning.Spacing
pub type Problem = problem.Problem

pub data Options {
  // Each gives a view of its own, and no two may be the same. By default, there are five, whose
  // numbers of bands suit the number of items.
  slicings: List<Slicing>? = none,

  // Items that are at most this far apart are neighbors. By default, it's chosen from the items.
  radius: Radius? = none,

  // A cluster grows from each item that has this many neighbors in its band.
  min_neighbors: Size = 3,

  // A dead end of fewer nodes is a twig of the branch that it's on.
  min_branch_length: BranchLength = 2,

  // How many other slicings have to match a stable feature. By default, more than half of them.
  required_matches: MatchCount? = none,

  // Two features match if this share of the items that are in either is in both.
  min_shared_percent: Percent = 50,

  // Either of these turns thinning on, so that the shape is worked out from a few representatives.
  // They're added until there are this many, or no item is farther than the spacing from one. But
  // an item that's infinitely far from them all always leads to another.
  max_representatives: RepresentativeCount? = none,
  spacing: Spacing? = none,

  // The bands of the first score, and of the second, cover these, and an item outside one is noise.
  // By default, a score's bands run from its lowest value to its highest.
  range: Range? = none,
  second_range: Range? = none,
}

fn Options.ranges(self) -> Ranges { Ranges { first: @range, second: @second_range } }

fn Options.asks_for_thinning(self) -> Bool {
  @max_representatives is not none or @spacing is not none
}

// What one slicing shows.
pub data View { slicing: Slicing, graph: Graph, branches: List<Feature>, loops: List<Feature> }

// The views are in the order of their slicings.
pub type Shape {
  pub readonly views: List<View>,
  pub readonly radius: Radius,
  pub readonly stability: Stability,
  pub readonly representative_of_item: List<Int>,  // Without thinning, each item is its own.
  pub readonly spread: F64,  // The greatest distance from an item to its representative.
}
  claim @views.size >= 1

  // Only representatives count toward a match.
  claim are_matched(
    @views.map(view => view.branches),
    representatives(@representative_of_item),
    @stability,
  )
  claim are_matched(
    @views.map(view => view.loops),
    representatives(@representative_of_item),
    @stability,
  )
  claim every view in @views { is_sound(view) }
  claim every view in @views { keeps_together(view.graph, @representative_of_item) }
  claim @spread.is_finite()

// Returns the view with the most stable features. Of those that tie, it's the one with the fewest
// unstable features, and then the earliest.
pub fn Shape.clearest(self) -> read View {
  @views.min_by(view => {
    stable = view.branches.count(each => each.is_stable) + view.loops.count(each => each.is_stable)
    (-stable, view.branches.size + view.loops.size)
  }) else panic("a shape has a view")
}

// Finds the shape of the items. `distance` is always given the earlier of two different items
// first. It may return infinity for two that can't be compared, and a failure of its own passes
// through. A distance from -1e-9 up to 0 counts as 0, and one that's lower or NaN is refused.
pub fn summarize<T: Any, E>(
  items: [T],
  scores: Scores,
  distance: fn(T, T) -> F64 fails E,
  options: Options = Options {},
) -> Shape fails Problem | E {
  // A call is refused exactly when its scores, its ranges or its slicings don't fit, or a distance
  // that it asks for is bad. So a bad one is never passed over, and nothing else is refused.
  claim if not options.asks_for_thinning() {
    succeeds
      == (is_valid(items.size, scores, options)
        and ranges_fit(scores, options.ranges())
        and measure never failed)
  }

  claim if options.asks_for_thinning() {
    succeeds
      == (scores.item_count() == items.size
        and ranges_fit(scores, options.ranges())
        and measure never failed
        and every shortlist_of(_) returned short {
          is_valid(short.items.size, scores_among(scores, short.items), options)
        })
  }

  // Each graph accounts for all of the caller's items.
  claim if succeeds {
    every view in result.views { view.graph.nodes_of_item.size == items.size }
  }

  claim if succeeds and not options.asks_for_thinning() {
    result.representative_of_item == range_list(0, items.size) and result.spread == 0.0
  }

  // No representative is nearer to an item than its own, and no two are nearer than the spread.
  claim every matrix: Matrix {
    if succeeds
        and options.asks_for_thinning()
        and is_matrix_for(items, items.size, at => at, distance, matrix) {
      is_thinning(result.representative_of_item, result.spread, matrix)
        and are_spread_out(
          result.representative_of_item,
          result.spread,
          options.spacing else 0.0,
          matrix,
        )
    }
  }

  // Without thinning, each view's nodes are the clusters of its cells, by the caller's distance and
  // options.
  claim every matrix: Matrix {
    if succeeds
        and not options.asks_for_thinning()
        and is_matrix_for(items, items.size, at => at, distance, matrix) {
      every view in result.views {
        are_nodes(
          view.graph.nodes,
          cover.cells(scores, view.slicing, options.ranges()),
          Density {
            radius: result.radius,
            min_neighbors: options.min_neighbors,
            weights: List.filled(items.size, Weight(1)),
          },
          matrix,
        )
      }
    }
  }

  // An item outside a range is noise. A caller who asks for no other noise gets none, whatever the
  // scores and the distances are.
  claim every matrix: Matrix {
    if succeeds
        and not options.asks_for_thinning()
        and is_matrix_for(items, items.size, at => at, distance, matrix) {
      every view in result.views {
        has_due_noise(
          view.graph,
          result.representative_of_item,
          scores,
          view.slicing,
          options.ranges(),
          options.min_neighbors,
        )
      }
    }
  }

  // With thinning, both of those hold for the representatives as a list of their own, and each item
  // is then wherever its representative is.
  claim every matrix: Matrix {
    if succeeds
        and options.asks_for_thinning()
        and shortlist_of(result.representative_of_item) returns short {
      is_shortlist(short, result.representative_of_item)
        and if is_matrix_for(items, short.items.size, at => short.items[at], distance, matrix) {
          every view in result.views {
            has_clusters_of(
              view,
              short,
              cover.cells(scores_among(scores, short.items), view.slicing, options.ranges()),
              Density {
                radius: result.radius,
                min_neighbors: options.min_neighbors,
                weights: short.weights,
              },
              matrix,
            )
              and has_due_noise(
                view.graph,
                result.representative_of_item,
                scores,
                view.slicing,
                options.ranges(),
                options.min_neighbors,
              )
          }
        }
    }
  }

  claim if succeeds { follows(result, options) }

  if scores.item_count() != items.size {
    fail Problem.wrong_score_count(items.size, scores.item_count())
  }

  check_ranges(scores, options.ranges())
  if not options.asks_for_thinning() {
    weights = List.filled(items.size, Weight(1))
    return shape_for(items, at => at, scores, weights, options, distance)
  }

  thinned = thinning_for(items, options, distance)
  short = shortlist_of(thinned.representative_of_item)
  short_scores = scores_among(scores, short.items)
  shape = shape_for(items, at => short.items[at], short_scores, short.weights, options, distance)
  whole = expanded_shape(shape, thinned, short)
  spec density = Density {
    radius: whole.radius,
    min_neighbors: options.min_neighbors,
    weights: short.weights,
  }

  // A view's nodes are those of the representatives' view, expanded.
  prove every matrix: Matrix {
    if is_matrix_for(items, short.items.size, at => short.items[at], distance, matrix) {
      every view in whole.views {
        has_clusters_of(
          view,
          short,
          cover.cells(short_scores, view.slicing, options.ranges()),
          density,
          matrix,
        )
      }
    }
  } by {
    prove every at, view in whole.views {
      are_nodes(
        shape.views[at].graph.nodes,
        cover.cells(short_scores, view.slicing, options.ranges()),
        density,
        matrix,
      ) and are_expanded(view.graph.nodes, shape.views[at].graph.nodes, short.stand_ins)
    }
  }

  whole
}

// Finds the shape of some of the items as if they were the whole list. They're numbered as their
// scores are, and `position` says where each is in `items`. That's a closure so that it costs
// nothing without thinning.
fn shape_for<T: Any, E>(
  items: [T],
  position: fn(Int) -> Int,
  scores: Scores,
  weights: List<Weight>,
  options: Options,
  distance: fn(T, T) -> F64 fails E,
) -> Shape fails Problem | E {
  claim succeeds == (is_valid(scores.item_count(), scores, options) and measure never failed)
  claim if succeeds {
    result.representative_of_item == range_list(0, scores.item_count()) and result.spread == 0.0
  }

  claim every matrix: Matrix {
    if succeeds and is_matrix_for(items, scores.item_count(), position, distance, matrix) {
      every view in result.views {
        are_nodes(
          view.graph.nodes,
          cover.cells(scores, view.slicing, options.ranges()),
          Density { radius: result.radius, min_neighbors: options.min_neighbors, weights },
          matrix,
        )
          and has_due_noise(
            view.graph,
            range_list(0, scores.item_count()),
            scores,
            view.slicing,
            options.ranges(),
            options.min_neighbors,
          )
      }
    }
  }

  claim if succeeds { follows(result, options) }

  slicings = options.slicings else choose_slicings(scores.item_count())
  check_slicings(scores, slicings)
  stability = stability_of(options, slicings.size - 1)

  radius = options.radius else radius_for(items, position, scores, distance)
  density = Density { radius, min_neighbors: options.min_neighbors, weights }
  graphs = slicings.map(
    slicing => graph_for(items, position, scores, slicing, options.ranges(), density, distance)
  )
  prove every matrix: Matrix {
    if is_matrix_for(items, scores.item_count(), position, distance, matrix) {
      every at, graph in graphs {
        are_nodes(graph.nodes, cover.cells(scores, slicings[at], options.ranges()), density, matrix)
      }
    }
  }

  shape = shape_of_graphs(
    items, position, slicings, graphs, options.min_branch_length, radius, stability, distance,
  )
  prove every matrix: Matrix {
    if is_matrix_for(items, scores.item_count(), position, distance, matrix) {
      every view in shape.views {
        are_nodes(
          view.graph.nodes,
          cover.cells(scores, view.slicing, options.ranges()),
          density,
          matrix,
        )
      }
    }
  }

  shape
}

fn stability_of(options: Options, others: Size) -> Stability fails Problem {
  if options.required_matches is some(required) and required > others {
    fail :too_few_slicings(required, others)
  }

  Stability {
    required_matches: options.required_matches else (others / 2 + 1),
    min_shared_percent: options.min_shared_percent,
  }
}

// Every distance comes through here. Asking in one order makes a lopsided distance symmetric.
fn measure<T: Any, E>(items: [T], a: Int, b: Int, distance: fn(T, T) -> F64 fails E) -> F64
    fails Problem | E {
  claim if succeeds { result >= 0.0 }
  claim if 0 <= a < items.size
      and 0 <= b < items.size
      and distance(items[min(a, b)], items[max(a, b)]) returns given {
    if given >= -1e-9 {
      succeeds and identical(result, counted(given))
    } else {
      fails Problem.bad_distance(_, _)
    }
  }

  (earlier, later) = (min(a, b), max(a, b))
  apart = distance(items[earlier], items[later])
  if apart.is_nan() or apart < -rounding_error { fail Problem.bad_distance(earlier, later) }
  if apart < 0.0 { 0.0 } else { apart }
}

fn thinning_for<T: Any, E>(
  items: [T],
  options: Options,
  distance: fn(T, T) -> F64 fails E,
) -> Thinning fails Problem | E {
  claim succeeds == (measure never failed)
  claim if succeeds {
    result.representative_of_item.size == items.size and result.spread.is_finite()
  }

  claim every matrix: Matrix {
    if succeeds and is_matrix_for(items, items.size, at => at, distance, matrix) {
      is_thinning(result.representative_of_item, result.spread, matrix)
        and are_spread_out(
          result.representative_of_item,
          result.spread,
          options.spacing else 0.0,
          matrix,
        )
    }
  }

  thin(
    items.size,
    options.max_representatives,
    options.spacing else 0.0,
    (a, b) => measure(items, a, b, distance),
  )
}

fn radius_for<T: Any, E>(
  items: [T],
  position: fn(Int) -> Int,
  scores: Scores,
  distance: fn(T, T) -> F64 fails E,
) -> Radius fails Problem | E {
  claim succeeds == (measure never failed)

  choose_radius(scores, (a, b) => measure_at(items, position, a, b, distance))
}

// With this claim, a proof about a caller's many loops needn't look inside `measure`.
fn measure_at<T: Any, E>(
  items: [T],
  position: fn(Int) -> Int,
  a: Int,
  b: Int,
  distance: fn(T, T) -> F64 fails E,
) -> F64 fails Problem | E {
  claim succeeds == (measure never failed)

  measure(items, position(a), position(b), distance)
}

fn graph_for<T: Any, E>(
  items: [T],
  position: fn(Int) -> Int,
  scores: Scores,
  slicing: Slicing,
  ranges: Ranges,
  density: Density,
  distance: fn(T, T) -> F64 fails E,
) -> Graph fails Problem | E {
  claim succeeds == (measure never failed)
  claim if succeeds { result.nodes_of_item.size == scores.item_count() }
  claim every matrix: Matrix {
    if succeeds and is_matrix_for(items, scores.item_count(), position, distance, matrix) {
      are_nodes(result.nodes, cover.cells(scores, slicing, ranges), density, matrix)
    }
  }

  claim every matrix: Matrix {
    if succeeds and is_matrix_for(items, scores.item_count(), position, distance, matrix) {
      has_due_noise(
        result,
        range_list(0, scores.item_count()),
        scores,
        slicing,
        ranges,
        density.min_neighbors,
      )
    }
  }

  cells = cover.cells(scores, slicing, ranges)
  nodes = nodes_in(cells, density, (a, b) => measure(items, position(a), position(b), distance))
  graph = graph_of(scores.item_count(), nodes)
  prove every matrix: Matrix {
    if is_matrix_for(items, scores.item_count(), position, distance, matrix) {
      has_due_noise(
        graph,
        range_list(0, scores.item_count()),
        scores,
        slicing,
        ranges,
        density.min_neighbors,
      )
    }
  } by {
    prove are_nodes(graph.nodes, cells, density, matrix)
    no_item_is_added(graph.nodes, cells, density, matrix)
    if density.min_neighbors == 0 { no_item_is_left_out(graph.nodes, cells, density, matrix) }
  }

  graph
}

fn shape_of_graphs<T: Any, E>(
  items: [T],
  position: fn(Int) -> Int,
  slicings: [Slicing],
  graphs: [Graph],
  min_length: BranchLength,
  radius: Radius,
  stability: Stability,
  distance: fn(T, T) -> F64 fails E,
) -> Shape fails Problem | E {
  proved require every graph in graphs { graph.nodes_of_item.size == graphs[0].nodes_of_item.size }
  claim succeeds == (measure never failed)
  claim if succeeds { is_made_of(result, slicings, graphs, radius, stability) }

  loops = judged_loops(graphs, stability)
  branches = List.filled_by(graphs.size, at => {
    branches_in(items, position, graphs[at], loops[at], min_length, distance)
  })

  shape_of(slicings, graphs, loops, branches, radius, stability)
}

spec fn is_made_of(
  shape: Shape,
  slicings: [Slicing],
  graphs: [Graph],
  radius: F64,
  stability: Stability,
) -> Bool {
  graphs.size == slicings.size
    and graphs.size == shape.views.size
    and graphs.size >= 1
    and shape.stability == stability
    and shape.radius == radius
    and shape.spread == 0.0
    and shape.representative_of_item == range_list(0, graphs[0].nodes_of_item.size)
    and every at, view in shape.views {
      identical(view.slicing, slicings[at]) and identical(view.graph, graphs[at])
    }
}

fn shape_of(
  slicings: [Slicing],
  graphs: [Graph],
  all_loops: [List<Feature>],
  found_branches: [List<Feature>],
  radius: Radius,
  stability: Stability,
) -> Shape {
  require graphs.size == slicings.size, graphs.size >= 1
  proved require every graph in graphs { graph.nodes_of_item.size == graphs[0].nodes_of_item.size }
  proved require all_loops.size == graphs.size and are_loops_of(all_loops, graphs, stability)
  proved require found_branches.size == graphs.size
    and every at, graph in graphs { are_branches_of(found_branches[at], all_loops[at], graph) }
  claim is_made_of(result, slicings, graphs, radius, stability)

  all_branches = judge(found_branches, stability)
  prove every at, graph in graphs { are_branches_of(all_branches[at], all_loops[at], graph) }

  views = List.filled_by(graphs.size, at => View {
    slicing: slicings[at],
    graph: graphs[at],
    branches: all_branches[at],
    loops: all_loops[at],
  })

  representative_of_item = List.filled_by(graphs[0].nodes_of_item.size, item => item)
  prove representatives(representative_of_item) == range_list(0, representative_of_item.size)
  prove identical(views.map(view => view.branches), all_branches)
  prove identical(views.map(view => view.loops), all_loops)
  prove every at in 0..graphs.size {
    have_their_members(all_branches[at], graphs[at])
      and have_their_members(all_loops[at], graphs[at])
  }

  prove every at in 0..graphs.size {
    are_within(all_branches[at], representative_of_item.size)
      and are_within(all_loops[at], representative_of_item.size)
  } by {
    members_are_items(all_branches[at], graphs[at])

    // The same goes for loops.
    members_are_items(all_loops[at], graphs[at])
  }

  proof all_items_count(all_branches, representative_of_item.size, stability)
  proof all_items_count(all_loops, representative_of_item.size, stability)
  Shape { views, radius, stability, representative_of_item, spread: 0.0 }
}

proof fn members_are_items(features: [Feature], graph: Graph) {
  require have_their_members(features, graph)
  claim are_within(features, graph.nodes_of_item.size)
}

spec fn are_loops_of(all_loops: [List<Feature>], graphs: [Graph], stability: Stability) -> Bool {
  opaque
  all_loops.size == graphs.size
    and (every at, graph in graphs {
      have_their_members(all_loops[at], graph) and are_rings(all_loops[at], graph)
    })
    and are_judged(all_loops, stability)
    and are_fully_matched(all_loops, stability.min_shared_percent)
}

fn judged_loops(graphs: [Graph], stability: Stability) -> List<List<Feature>> {
  claim result.size == graphs.size and are_loops_of(result, graphs, stability)

  judge(graphs.map(graph => loops_in(graph)), stability)
}

fn loops_in(graph: Graph) -> List<Feature> {
  claim have_their_members(result, graph) and are_rings(result, graph)

  find_loops(graph).map(nodes => Feature { nodes, members: graph.members_of(nodes) })
}

spec fn are_branches_of(features: [Feature], loops: [Feature], graph: Graph) -> Bool {
  opaque
  have_their_members(features, graph)
    and are_branches(features, loops)
    and are_unbroken(features, graph)
}

// Only a stable loop ends a branch. If an accident of one slicing did, it would cut the branch into
// pieces that no other slicing matches.
fn branches_in<T: Any, E>(
  items: [T],
  position: fn(Int) -> Int,
  graph: Graph,
  loops: [Feature],
  min_length: BranchLength,
  distance: fn(T, T) -> F64 fails E,
) -> List<Feature> fails Problem | E {
  claim succeeds == (measure never failed)
  claim if succeeds { are_branches_of(result, loops, graph) }

  loop_nodes = Set.of(loops.filter(each => each.is_stable).flat_map(each => each.nodes))
  branches = find_branches(graph, loop_nodes, min_length, (a, b) => {
    measure_at(items, position, a, b, distance)
  })

  branches.map(branch => {
    Feature { nodes: branch.nodes, members: graph.members_of(branch.nodes), tip: branch.tip }
  })
}
