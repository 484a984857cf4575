// Compares each feature's matches with a plain pairing, from outside the package.

import mapper { Feature, Match, Options, Percent, Shape, Slicing }
import ./clouds { apart, by_height, sample, scores_of }

// The numbers of items that are in both features, and in either.
data Likeness { in_both: Int, in_either: Int }

fn likeness(a: Feature, b: Feature) -> Likeness {
  (ours, theirs) = (Set.of(a.members), Set.of(b.members))
  Likeness { in_both: ours.intersection(theirs).size, in_either: ours.union(theirs).size }
}

fn in_order_of_members(features: [Feature]) -> List<Int> {
  List.filled_by(features.size, at => at).sorted_by(at => features[at].members[..])
}

// Takes the most alike pair of those that are left, until none is alike enough.
fn plain_pairs(ours: [Feature], theirs: [Feature], percent: Int) -> Map<Int, Int> {
  likenesses = ours.map(our => theirs.map(their => likeness(our, their)))
  var pairs = Map<Int, Int>()
  loop {
    var best: (Int, Int, Likeness)? = none
    for a in in_order_of_members(ours) {
      for b in in_order_of_members(theirs) {
        here = likenesses[a][b]
        if pairs.has(a) or pairs.values().has(b) { continue }
        if here.in_both * 100 < percent * here.in_either { continue }
        if best is some((_, _, top))
            and here.in_both * top.in_either <= top.in_both * here.in_either {
          continue
        }

        best = (a, b, here)
      }
    }

    (a, b, _) = best else return pairs
    pairs[a] = b
  }
}

fn expect_matched(views: [List<Feature>], required: Int, percent: Int) {
  for own, features in views {
    var expected = List.filled(features.size, List<Match>())
    for view, theirs in views {
      if view == own { continue }
      for at, feature in plain_pairs(features, theirs, percent) {
        expected[at].push(Match { view, feature })

        // A match is returned, so the two views agree on it.
        expect theirs[feature].matches.has(Match { view: own, feature: at })
      }
    }

    expect features.map(each => each.matches) == expected
    expect features.map(each => each.is_stable) == expected.map(found => found.size >= required)
  }
}

fn expect_all_matched(shape: Shape, required: Int, percent: Int) {
  expect_matched(shape.views.map(view => view.branches), required, percent)
  expect_matched(shape.views.map(view => view.loops), required, percent)
}

type Few = Int where 1 <= it <= 3

test "every match is found, by the caller's rule" (
  seed: u32,
  has_two_scores: Bool,
  required: Few,
  percent: Percent,
) {
  // So few items leave chance gaps, and so many small features that vie for partners.
  points = sample(clouds.eight, 120, 0.15, seed)
  scores = scores_of(points, has_two_scores)
  options = Options {
    slicings: [7, 8, 10, 12].map(bands => Slicing { bands }),
    radius: 0.35,
    min_neighbors: 1,
    min_branch_length: 1,
    required_matches: required,
    min_shared_percent: percent,
  }

  expect_all_matched(mapper.summarize(points, scores, apart, options), required, percent)
}

test "by default, a feature is stable if three of the four other views share half of it" (
  seed: u32,
) {
  points = sample(clouds.lollipop + clouds.fork, 150, 0.05, seed)
  shape = by_height(points)
  expect_all_matched(shape, 3, 50)
}

test "the clearest view has the most stable features, then the fewest others, and is the first" (
  seed: u32,
) {
  points = sample(clouds.lollipop + clouds.fork, 150, 0.05, seed)
  shape = by_height(points)
  ranking = List.filled_by(shape.views.size, at => {
    features = shape.views[at].branches + shape.views[at].loops
    (-features.count(each => each.is_stable), features.count(each => not each.is_stable), at)
  })

  expect shape.clearest().slicing == shape.views[ranking.sorted()[0].2].slicing
}
