// Compares each view's nodes with the clusters of its bands, from outside the package.

import mapper { Node, Options, Problem, Range, Scores, Slicing }
import ./bands { Model }
import ./helpers { positions }

type Coordinate = Int where 0 <= it <= 7
type Few = Int where 0 <= it <= 4
type FewBands = Int where 1 <= it <= 5
type OverlapPercent = Int where 1 <= it <= 90

data Place { x: Coordinate, y: Coordinate, is_apart: Bool }
type Places = List<Place> where it.size <= 40

// This breaks the triangle inequality, has many ties, and can be 0 or infinite. It's lopsided too,
// so the answer changes if the later item is ever given first.
fn lopsided(earlier: Place, later: Place) -> F64 {
  if earlier.is_apart and later.is_apart { return F64.infinity() }
  F64((earlier.x - later.x).pow(2) + (earlier.y - later.y).pow(2) + Int(earlier.is_apart))
}

fn items_of(places: [Place]) -> List<Int> { positions(0, places.size - 1) }

type Low = Int where -3 <= it <= 8
type Length = Int where 1 <= it <= 12

data WholeRange { low: Low, length: Length }

fn WholeRange.range(self) -> Range { Range { low: F64(@low), high: F64(@low + @length) } }

// The items in each band of one score.
fn plain_bands(scores: [Int], range: WholeRange?, bands: Int, percent: Int) -> List<List<Int>> {
  items = List.filled_by(scores.size, item => item)
  low: Int = if range is some(given) { given.low } else { scores.min() else 0 }
  high = if range is some(given) { low + given.length } else { scores.max() else 0 }
  model = Model { highest: high - low, bands, percent }
  if model.highest == 0 { return [items] }
  List.filled_by(bands, band => items.filter(item => model.holds(band, scores[item] - low)))
}

// `stood_for` has each place's position once for every item that it stands for.
fn plain_clusters(
  places: [Place],
  stood_for: [Int],
  items: [Int],
  radius: F64,
  needed: Int,
) -> List<List<Int>> {
  apart = List.filled_by(places.size, a => {
    List.filled_by(places.size, b => if a == b {
      0.0
    } else {
      lopsided(places[min(a, b)], places[max(a, b)])
    })
  })

  cores =
    items.filter(a => stood_for.count(b => items.has(b) and apart[a][b] <= radius) - 1 >= needed)
  var groups = List<List<Int>>()
  for core in cores {
    touched = groups.filter(group => group.any(other => apart[core][other] <= radius))
    groups = groups.filter(group => not touched.has(group)) + [touched.flatten() + [core]]
  }

  groups
    .map(group => items.filter(item => {
      near = cores.filter(core => apart[item][core] <= radius)
      near.min_by(core => (core != item, apart[item][core], core)) is some(core) and group.has(core)
    }))
    .sorted()
}

// The representatives are sliced and clustered, and then each item goes wherever its own is.
fn plain_nodes(
  all: [Place],
  representative_of_item: [Int],
  has_two_scores: Bool,
  slicing: Slicing,
  radius: F64,
  needed: Int,
  range: WholeRange? = none,
  second_range: WholeRange? = none,
) -> List<Node> {
  everyone = items_of(all)
  chosen = everyone.filter(item => representative_of_item[item] == item)
  places = chosen.map(item => all[item])
  stood_for = representative_of_item.map(own => chosen.find(own) else panic("it stands for itself"))
  percent = (slicing.overlap * 100.0).round().to_int() else panic("an overlap is below 1")
  seconds = places.map(place => if has_two_scores { Int(place.y) } else { 0 })
  var nodes = List<Node>()
  for band, in_first in plain_bands(
    places.map(place => Int(place.x)),
    range,
    slicing.bands,
    percent,
  ) {
    for second_band, in_second in plain_bands(
      seconds,
      second_range,
      slicing.second_bands else slicing.bands,
      percent,
    ) {
      items = in_first.filter(item => in_second.has(item))
      for cluster in plain_clusters(places, stood_for, items, radius, needed) {
        members = everyone.filter(item => cluster.has(stood_for[item]))
        nodes.push(Node { band, second_band, members })
      }
    }
  }

  nodes
}

// A place's one score is x, so that it has the same first score either way.
fn scores_at(places: [Place], has_two_scores: Bool) -> Scores {
  xs = places.map(place => F64(place.x))
  if has_two_scores { Scores.two(xs, places.map(place => F64(place.y))) } else { Scores.one(xs) }
}

test "a view's nodes are the clusters of its bands, for the caller's options" (
  places: Places,
  has_two_scores: Bool,
  bands: FewBands,
  second_bands: FewBands?,
  percent: OverlapPercent,
  reach: Few,
  min_neighbors: Few,
) {
  slicings: List<Slicing> = [
    Slicing { bands: bands + 1 },
    Slicing {
      bands,
      overlap: F64(percent) / 100.0,
      second_bands: second_bands.map(n => mapper.BandCount(n)),
    },
  ]

  radius = F64(reach * reach)
  options = Options { slicings, radius, min_neighbors }
  is_second_alone = has_two_scores
    and places.all(place => place.x == places[0].x)
    and places.any(place => place.y != places[0].y)
  if is_second_alone and second_bands == bands + 1 and percent == 40 {
    scores = scores_at(places, has_two_scores)
    expect mapper.summarize(places, scores, lopsided, options) fails Problem.repeated_slicing(1)
    return
  }

  shape = mapper.summarize(places, scores_at(places, has_two_scores), lopsided, options)
  expect shape.radius == radius
  expect shape.views.map(view => view.slicing) == slicings
  for view in shape.views {
    expect view.graph.nodes
      == plain_nodes(places, items_of(places), has_two_scores, view.slicing, radius, min_neighbors)
  }
}

test "by default, the nodes are the clusters for the radius that's reported, and three neighbors" (
  places: Places,
  has_two_scores: Bool,
) {
  shape = mapper.summarize(places, scores_at(places, has_two_scores), lopsided)
  for view in shape.views {
    expect view.graph.nodes
      == plain_nodes(places, items_of(places), has_two_scores, view.slicing, shape.radius, 3)
  }
}

fn lopsided_at(places: [Place], a: Int, b: Int) -> F64 {
  lopsided(places[min(a, b)], places[max(a, b)])
}

type Limit = Int where 1 <= it <= 20
type Many = Int where 0 <= it <= 12

test "with thinning, a node has the items of a cluster of the nearest representatives" (
  places: Places,
  has_two_scores: Bool,
  limit: Limit,
  spacing: Few,
  reach: Few?,
  min_neighbors: Many,
) {
  shape = mapper.summarize(places, scores_at(places, has_two_scores), lopsided, Options {
    radius: reach.map(each => mapper.Radius(F64(each * each))),
    min_neighbors,
    max_representatives: limit,
    spacing: F64(spacing),
  })

  owns = shape.representative_of_item
  away = items_of(places)
    .map(item => if owns[item] == item { 0.0 } else { lopsided_at(places, item, owns[item]) })
  expect shape.spread == (away.max_by(each => each) else 0.0) and shape.spread.is_finite()
  for item, own in owns {
    for other in Set.of(owns) {
      if other == item { continue }
      expect lopsided_at(places, item, other) >= if own == item { shape.spread } else { away[item] }
    }
  }

  for view in shape.views {
    expect view.graph.nodes
      == plain_nodes(places, owns, has_two_scores, view.slicing, shape.radius, min_neighbors)
    expect view.graph.noise == items_of(places).filter(item => view.graph.noise.has(owns[item]))
  }
}

test "with ranges, the nodes are the clusters of their bands, and the defaults are as without" (
  places: Places,
  has_two_scores: Bool,
  range: WholeRange?,
  drawn_range: WholeRange?,
  limit: Limit?,
  min_neighbors: Few,
) {
  scores = scores_at(places, has_two_scores)
  second_range = if has_two_scores { drawn_range } else { none }
  options = Options {
    min_neighbors,
    max_representatives: limit.map(each => mapper.RepresentativeCount(each)),
  }

  shape = mapper.summarize(places, scores, lopsided, Options {
    ..options,
    range: range.map(each => each.range()),
    second_range: second_range.map(each => each.range()),
  })

  without = mapper.summarize(places, scores, lopsided, options)
  owns = without.representative_of_item
  expect shape.radius == without.radius and shape.representative_of_item == owns
  expect shape.views.map(view => view.slicing) == without.views.map(view => view.slicing)
  for view in shape.views {
    expect view.graph.nodes == plain_nodes(
      places, owns, has_two_scores, view.slicing, shape.radius, min_neighbors, range, second_range,
    )
  }
}

// Whether two items are some way apart, and no third tells them apart unless it's a later one that
// may be a copy itself. In very small units, they look just like copies whose distance was rounded.
fn has_twins(places: [Place]) -> Bool {
  items = items_of(places)
  is_new = items.map(item => items[..item].all(earlier => lopsided_at(places, earlier, item) > 0.0))
  places.size > 2 and items.any(b => items[..b].any(a => {
    thirds = items.filter(c => c != a and (c < b or (c > b and is_new[c])))
    0.0 < lopsided_at(places, a, b) < F64.infinity()
      and thirds.all(c => lopsided_at(places, c, a) == lopsided_at(places, c, b))
  }))
}

test "the default radius follows a change of unit, so the nodes stay as they are" (places: Places) {
  scores = scores_at(places, false)
  scale = F64(1).ldexp(each(-900, 900))
  if scale < 1.0 and has_twins(places) { return }
  shape = mapper.summarize(places, scores, lopsided)
  scaled = mapper.summarize(places, scores, (a, b) => lopsided(a, b) * scale)
  expect scaled.radius == shape.radius * scale
  expect scaled.views.map(view => view.graph.nodes) == shape.views.map(view => view.graph.nodes)
}

const next_to_zero = [-1e-9, -2.2e-16, -F64.from_bits(1), -0.0, 0.0]

test "distances from -1e-9 up to 0 give the same shape as 0 does" (
  places: Places,
  reach: Few?,
  min_neighbors: Few,
  seed: u8,
  limit: Limit,
) {
  scores = scores_at(places, false)
  options = Options {
    radius: reach.map(each => mapper.Radius(F64(each))),
    min_neighbors,
    max_representatives: each(none, mapper.RepresentativeCount(limit)),
  }

  // Places that are side by side are 0 apart too, so they can tie for an item's nearest.
  shape = mapper.summarize(places, scores, (a, b) => max(lopsided(a, b) - 1.0, 0.0), options)
  var calls = Int(seed)
  rounded = mapper.summarize(places, scores, (a, b) => {
    calls += 1
    if lopsided(a, b) > 1.0 {
      lopsided(a, b) - 1.0
    } else {
      next_to_zero[calls % next_to_zero.size]
    }
  }, options)

  expect rounded.radius == shape.radius
  expect rounded.views == shape.views
  expect rounded.representative_of_item == shape.representative_of_item
  expect rounded.spread.bits() == shape.spread.bits()
}
