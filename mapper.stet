// Summarizes items as a small graph of overlapping local clusters, by the Mapper method, and finds
// the branches and loops that persist when the slicing changes.
//
// An item is named by its position in the caller's list, and a node by its position in its graph.

pub module

// Callers need only this file. The parts have what's behind `summarize`, and the claims' terms.
part src/stages, src/measure, src/expansion, src/terms, src/proofs/stages

import ./src/bands
import ./src/branches
import ./src/clusters { Density }
import ./src/cover
import ./src/distances { Matrix }
import ./src/matching
import ./src/nerve { are_expanded }
import ./src/nodes { are_nodes }
import ./src/persistence { are_matched }
import ./src/problem
import ./src/ranges { Ranges, check_ranges, ranges_fit }
import ./src/scores { scores_among }
import ./src/slicings
import ./src/thinning {
  Weight, are_spread_out, is_shortlist, is_thinning, representatives, shortlist_of,
}

pub type Scores = scores.Scores
pub type Slicing = slicings.Slicing
pub type BandCount = bands.BandCount
pub type Overlap = bands.Overlap
pub type Range = bands.Range
pub type Radius = distances.Radius
pub type Graph = nerve.Graph
pub type Node = nerve.Node
pub type BranchLength = branches.BranchLength
pub type Percent = matching.Percent
pub type Feature = persistence.Feature
pub type Match = persistence.Match
pub type MatchCount = persistence.MatchCount
pub type Stability = persistence.Stability
pub type RepresentativeCount = thinning.RepresentativeCount
pub type Spacing = thinning.Spacing
pub type Problem = problem.Problem

pub data Options {
  // Each gives a view of its own, and no two may be the same. By default, there are five, whose
  // numbers of bands suit the number of items.
  slicings: List<Slicing>? = none,

  // Items that are at most this far apart are neighbors. By default, it's chosen from the items.
  radius: Radius? = none,

  // A cluster grows from each item that has this many neighbors in its band.
  min_neighbors: Size = 3,

  // A dead end of fewer nodes is a twig of the branch that it's on.
  min_branch_length: BranchLength = 2,

  // How many other slicings have to match a stable feature. By default, more than half of them.
  required_matches: MatchCount? = none,

  // Two features match if this share of the items that are in either is in both.
  min_shared_percent: Percent = 50,

  // Either of these turns thinning on, so that the shape is worked out from a few representatives.
  // They're added until there are this many, or no item is farther than the spacing from one. But
  // an item that's infinitely far from them all always leads to another.
  max_representatives: RepresentativeCount? = none,
  spacing: Spacing? = none,

  // The bands of the first score, and of the second, cover these, and an item outside one is noise.
  // By default, a score's bands run from its lowest value to its highest.
  range: Range? = none,
  second_range: Range? = none,
}

fn Options.ranges(self) -> Ranges { Ranges { first: @range, second: @second_range } }

fn Options.asks_for_thinning(self) -> Bool {
  @max_representatives is not none or @spacing is not none
}

// What one slicing shows.
pub data View { slicing: Slicing, graph: Graph, branches: List<Feature>, loops: List<Feature> }

// The views are in the order of their slicings.
pub type Shape {
  pub readonly views: List<View>,
  pub readonly radius: Radius,
  pub readonly stability: Stability,
  pub readonly representative_of_item: List<Int>,  // Without thinning, each item is its own.
  pub readonly spread: F64,  // The greatest distance from an item to its representative.
}
  claim @views.size >= 1

  // Only representatives count toward a match.
  claim are_matched(
    @views.map(view => view.branches),
    representatives(@representative_of_item),
    @stability,
  )
  claim are_matched(
    @views.map(view => view.loops),
    representatives(@representative_of_item),
    @stability,
  )
  claim every view in @views { is_sound(view) }
  claim every view in @views { keeps_together(view.graph, @representative_of_item) }
  claim @spread.is_finite()

// Returns the view with the most stable features. Of those that tie, it's the one with the fewest
// unstable features, and then the earliest.
pub fn Shape.clearest(self) -> read View {
  @views.min_by(view => {
    stable = view.branches.count(each => each.is_stable) + view.loops.count(each => each.is_stable)
    (-stable, view.branches.size + view.loops.size)
  }) else panic("a shape has a view")
}

// Finds the shape of the items. `distance` is always given the earlier of two different items
// first. It may return infinity for two that can't be compared, and a failure of its own passes
// through. A distance from -1e-9 up to 0 counts as 0, and one that's lower or NaN is refused.
pub fn summarize<T: Any, E>(
  items: [T],
  scores: Scores,
  distance: fn(T, T) -> F64 fails E,
  options: Options = Options {},
) -> Shape fails Problem | E {
  // A call is refused exactly when its scores, its ranges or its slicings don't fit, or a distance
  // that it asks for is bad. So a bad one is never passed over, and nothing else is refused.
  claim if not options.asks_for_thinning() {
    succeeds
      == (is_valid(items.size, scores, options)
        and ranges_fit(scores, options.ranges())
        and measure never failed)
  }

  claim if options.asks_for_thinning() {
    succeeds
      == (scores.item_count() == items.size
        and ranges_fit(scores, options.ranges())
        and measure never failed
        and every shortlist_of(_) returned short {
          is_valid(short.items.size, scores_among(scores, short.items), options)
        })
  }

  // Each graph accounts for all of the caller's items.
  claim if succeeds {
    every view in result.views { view.graph.nodes_of_item.size == items.size }
  }

  claim if succeeds and not options.asks_for_thinning() {
    result.representative_of_item == range_list(0, items.size) and result.spread == 0.0
  }

  // No representative is nearer to an item than its own, and no two are nearer than the spread.
  claim every matrix: Matrix {
    if succeeds
        and options.asks_for_thinning()
        and is_matrix_for(items, items.size, at => at, distance, matrix) {
      is_thinning(result.representative_of_item, result.spread, matrix)
        and are_spread_out(
          result.representative_of_item,
          result.spread,
          options.spacing else 0.0,
          matrix,
        )
    }
  }

  // Without thinning, each view's nodes are the clusters of its cells, by the caller's distance and
  // options.
  claim every matrix: Matrix {
    if succeeds
        and not options.asks_for_thinning()
        and is_matrix_for(items, items.size, at => at, distance, matrix) {
      every view in result.views {
        are_nodes(
          view.graph.nodes,
          cover.cells(scores, view.slicing, options.ranges()),
          Density {
            radius: result.radius,
            min_neighbors: options.min_neighbors,
            weights: List.filled(items.size, Weight(1)),
          },
          matrix,
        )
      }
    }
  }

  // An item outside a range is noise. A caller who asks for no other noise gets none, whatever the
  // scores and the distances are.
  claim every matrix: Matrix {
    if succeeds
        and not options.asks_for_thinning()
        and is_matrix_for(items, items.size, at => at, distance, matrix) {
      every view in result.views {
        has_due_noise(
          view.graph,
          result.representative_of_item,
          scores,
          view.slicing,
          options.ranges(),
          options.min_neighbors,
        )
      }
    }
  }

  // With thinning, both of those hold for the representatives as a list of their own, and each item
  // is then wherever its representative is.
  claim every matrix: Matrix {
    if succeeds
        and options.asks_for_thinning()
        and shortlist_of(result.representative_of_item) returns short {
      is_shortlist(short, result.representative_of_item)
        and if is_matrix_for(items, short.items.size, at => short.items[at], distance, matrix) {
          every view in result.views {
            has_clusters_of(
              view,
              short,
              cover.cells(scores_among(scores, short.items), view.slicing, options.ranges()),
              Density {
                radius: result.radius,
                min_neighbors: options.min_neighbors,
                weights: short.weights,
              },
              matrix,
            )
              and has_due_noise(
                view.graph,
                result.representative_of_item,
                scores,
                view.slicing,
                options.ranges(),
                options.min_neighbors,
              )
          }
        }
    }
  }

  claim if succeeds { follows(result, options) }

  if scores.item_count() != items.size {
    fail Problem.wrong_score_count(items.size, scores.item_count())
  }

  check_ranges(scores, options.ranges())
  if not options.asks_for_thinning() {
    weights = List.filled(items.size, Weight(1))
    return run_stages(items, at => at, scores, weights, options, distance)
  }

  thinned = thinning_for(items, options, distance)
  short = shortlist_of(thinned.representative_of_item)
  short_scores = scores_among(scores, short.items)
  shape = run_stages(items, at => short.items[at], short_scores, short.weights, options, distance)
  whole = expanded_shape(shape, thinned, short)
  spec density = Density {
    radius: whole.radius,
    min_neighbors: options.min_neighbors,
    weights: short.weights,
  }

  // A view's nodes are those of the representatives' view, expanded.
  prove every matrix: Matrix {
    if is_matrix_for(items, short.items.size, at => short.items[at], distance, matrix) {
      every view in whole.views {
        has_clusters_of(
          view,
          short,
          cover.cells(short_scores, view.slicing, options.ranges()),
          density,
          matrix,
        )
      }
    }
  } by {
    prove every at, view in whole.views {
      are_nodes(
        shape.views[at].graph.nodes,
        cover.cells(short_scores, view.slicing, options.ranges()),
        density,
        matrix,
      ) and are_expanded(view.graph.nodes, shape.views[at].graph.nodes, short.stand_ins)
    }
  }

  whole
}
