// Gives the package bad and odd input.

import mapper { Options, Problem, Scores, Shape, Slicing }
import ./helpers { difference, shape_of, whole_numbers }

const options = Options { radius: 1.0 }
const few: List<F64> = [0.0, 0.0, 0.0, 0.0, 1.0]

test "no items make an empty graph, and too few are all noise" {
  items = few[..each(0..=3)]
  for view in shape_of(items, options).views {
    expect view.graph.nodes == [] and view.branches == [] and view.loops == []
    expect view.graph.noise == List.filled_by(items.size, item => item)
  }
}

const thinning = Options { ..options, max_representatives: 1 }

test "each item needs a score" {
  expect mapper.summarize(
    few,
    Scores.one([1.0]),
    difference,
    each(options, thinning),
  ) fails Problem.wrong_score_count(5, 1)
}

test "a distance that's well below 0 or isn't a number is refused" {
  bad = each(-1.0, 0.0 / 0.0)
  expect mapper.summarize(few, Scores.one(few), (_, _) => bad, options) fails Problem.bad_distance(
    0,
    1,
  )
}

test "items that are infinitely far apart are never neighbors" {
  shape = mapper.summarize(few, Scores.one(few), (_, _) => F64.infinity(), options)
  expect shape.clearest().graph.noise.size == 5
}

data Offline {}

test "the distance's own failure passes through" {
  chosen = each(options, thinning)
  expect mapper.summarize(few, Scores.one(few), (_, _) => fail Offline {}, chosen) fails Offline {}
}

test "the distance is given the earlier item first" {
  _ = mapper.summarize([0, 1, 2, 3, 4], Scores.one(few), (a, b) => {
    expect a < b
    1.0
  }, options)
}

test "slicings that can't show persistence are refused" {
  (three, four) = (Slicing { bands: 3 }, Slicing { bands: 4 })
  expect shape_of(few, Options { ..options, slicings: [] }) fails Problem.no_slicings
  expect shape_of(few, Options {
    ..options,
    slicings: [three, four, three],
  }) fails Problem.repeated_slicing(2)

  expect shape_of(few, Options {
    ..options,
    slicings: [three, four],
    required_matches: 2,
  }) fails Problem.too_few_slicings(2, 1)
}

test "a slicing is a repeat if it makes the same bands, however it's written" {
  plain = Slicing { bands: 3 }
  square = Options { ..options, slicings: [plain, Slicing { bands: 3, second_bands: 3 }] }
  oblong = Options { ..options, slicings: [plain, Slicing { bands: 3, second_bands: 4 }] }
  expect shape_of(few, oblong) fails Problem.repeated_slicing(1)
  expect mapper.summarize(
    few,
    Scores.two(few, few),
    difference,
    square,
  ) fails Problem.repeated_slicing(1)
  expect mapper.summarize(few, Scores.two(few, few), difference, oblong).views.size == 2
}

test "slicings are repeats if they differ only for a score that never varies" {
  stuck = List.filled(few.size, 7.0)
  square = Slicing { bands: 3, second_bands: 3 }
  (scores, other) = each(
    (Scores.two(few, stuck), Slicing { bands: 3, second_bands: 4 }),
    (Scores.two(stuck, few), Slicing { bands: 4, second_bands: 3 }),
  )

  chosen = Options { ..options, slicings: [square, other] }
  expect mapper.summarize(few, scores, difference, chosen) fails Problem.repeated_slicing(1)
}

type Column = varied | stuck

const line = whole_numbers(60)

fn Column.scores(self) -> List<F64> {
  line.map(score => if self == :varied { score } else { 7.0 })
}

type FewBands = Int where 1 <= it <= 3

data Cut { bands: FewBands, second_bands: FewBands?, is_deep: Bool }

fn Cut.slicing(self) -> Slicing {
  Slicing {
    bands: @bands,
    overlap: if @is_deep { 0.5 } else { 0.25 },
    second_bands: @second_bands.map(count => mapper.BandCount(count)),
  }
}

fn shape_of_line(scores: Scores, slicings: [Slicing]) -> Shape {
  mapper.summarize(line, scores, difference, Options {
    ..options,
    slicings: slicings.list(),
    min_neighbors: 0,
  })
}

test "two slicings are refused just when they'd cut the items into the same nodes" (
  first: Column,
  second: Column?,
  cuts: (Cut, Cut),
) {
  scores = if second is some(column) {
    Scores.two(first.scores(), column.scores())
  } else {
    Scores.one(first.scores())
  }

  slicings = [cuts.0.slicing(), cuts.1.slicing()]
  graphs = slicings.map(slicing => shape_of_line(scores, [slicing]).views[0].graph)

  // A graph with no links has nothing to call stable, so a repeat of it does no harm.
  if graphs[0].nodes != graphs[1].nodes {
    expect shape_of_line(scores, slicings).views.size == 2
  } else if not graphs[0].links.is_empty() {
    expect shape_of_line(scores, slicings) fails Problem.repeated_slicing(1)
  }
}

test "the default slicings are never refused, even if no score varies" {
  scores = Scores.two(each(Column.all).scores(), each(Column.all).scores())
  expect mapper.summarize(line, scores, difference).views.size == 5
}

test "by default, more than half of the other slicings have to match" {
  required = [1, 2, 3, 4, 5].map(count => {
    slicings = List.filled_by(count, at => Slicing { bands: at + 1 })
    Int(shape_of(few, Options { ..options, slicings }).stability.required_matches)
  })

  expect required == [1, 1, 2, 2, 3]
}

test "by default, two features match if they share half of their items" {
  expect shape_of(few, options).stability.min_shared_percent == 50
}

type Spot = Int where 0 <= it <= 9
type Spots = List<Spot> where it.size <= 8
type Few = Int where 0 <= it <= 3

const bad_distances = [-1.0, -F64.from_bits(F64(1e-9).bits() + 1), -F64.infinity(), 0.0 / 0.0]

test "a bad distance is refused whenever it's asked for, and the first one is named" (
  spots: Spots,
  radius: Few?,
  min_neighbors: Few,
  pick: Few,
  spacing: Few,
) {
  items = List.filled_by(spots.size, item => item)
  places = spots.map(spot => F64(spot))
  scores = Scores.one(places)
  chosen = Options {
    slicings: [Slicing { bands: 1 }, Slicing { bands: 2 }],
    radius: radius.map(each => mapper.Radius(F64(each))),
    min_neighbors,
    spacing: each(none, mapper.Spacing(F64(spacing))),
  }

  var asked = List<(Int, Int)>()
  _ = mapper.summarize(items, scores, (a, b) => {
    asked.push((a, b))
    difference(places[a], places[b])
  }, chosen)

  // The distance goes bad from each of its calls in turn, so every stage gets to meet that first.
  for good_calls, (earlier, later) in asked {
    expect earlier < later
    var calls = 0
    _ = mapper.summarize(items, scores, (a, b) => {
      calls += 1
      if calls > good_calls { bad_distances[pick] } else { difference(places[a], places[b]) }
    }, chosen) catch problem {
      expect problem == Problem.bad_distance(earlier, later) and calls == good_calls + 1
      continue
    }

    panic("call {good_calls} gave a bad distance, which wasn't refused")
  }
}

test "a distance of minus zero is as good as zero" {
  shape = mapper.summarize(few, Scores.one(few), (_, _) => -0.0, options)
  expect shape.views.all(view => view.graph.noise == [4])
}

test "the radius has no tolerance" {
  shape = mapper.summarize([0.3, 0.4], Scores.one([0.0, 0.0]), difference, Options {
    radius: 0.1,
    min_neighbors: 0,
  })

  expect shape.views.all(view => view.graph.nodes.size == 2)
}

// Returns what the call's refusal says.
fn refusal_of(call: fn() -> Shape fails Problem) -> Text {
  _ = call() catch problem { return "{problem}" }
  panic("the call wasn't refused")
}

const trio = whole_numbers(2)

fn slicings_of(band_counts: [Int]) -> Options {
  Options { slicings: band_counts.map(bands => Slicing { bands }) }
}

fn with_negative_distance(chosen: Options) -> Shape {
  mapper.summarize(trio, Scores.one(trio), (_, _) => -1.0, chosen)
}

test "each refusal says what's wrong" {
  expect refusal_of(() => mapper.summarize(trio, Scores.one([0.0, 1.0]), difference))
    == "3 items need a score each, but 2 have one"
  expect refusal_of(() => mapper.summarize(trio, Scores.one([0.0, 0.0 / 0.0, 2.0]), difference))
    == "item 1 has a score that isn't finite"
  expect refusal_of(() => shape_of(trio, slicings_of([]))) == "there has to be at least one slicing"
  expect refusal_of(() => shape_of(trio, slicings_of([2, 3, 2])))
    == "slicing 2 is the same as an earlier one"
  expect refusal_of(() => shape_of(trio, Options { ..slicings_of([2]), required_matches: 1 }))
    == "required_matches is 1, but a feature can have at most 0, one in each other slicing"
  expect refusal_of(() => with_negative_distance(Options {}))
    == "the distance between items 0 and 1 is negative or isn't a number"
}

test "a repeated slicing is refused before a bad distance, unless thinning meets that first" {
  repeated = slicings_of([2, 2])
  expect with_negative_distance(repeated) fails Problem.repeated_slicing(1)

  thinned = Options { ..repeated, max_representatives: 2 }
  expect with_negative_distance(thinned) fails Problem.bad_distance(0, 1)
}

test "an option's type takes only the values within its limits" {
  nan = 0.0 / 0.0
  expect [0.0, 1.0, nan].all(x => mapper.Overlap.of(x) is none) and mapper.Overlap.of(0.5) == 0.5
  expect [-1.0, F64.infinity(), nan].all(x => mapper.Radius.of(x) is none)
  expect mapper.Radius.of(0.0) == 0.0
  expect mapper.Percent.of(0) is none and mapper.Percent.of(101) is none
  expect mapper.Percent.of(1) == 1 and mapper.Percent.of(100) == 100
  expect mapper.BandCount.of(0) is none and mapper.BandCount.of(1) == 1
  expect mapper.BranchLength.of(0) is none and mapper.BranchLength.of(1) == 1
  expect mapper.MatchCount.of(0) is none and mapper.MatchCount.of(1) == 1
}
