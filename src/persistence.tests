fn judged(views: [List<List<Int>>], required_matches: MatchCount) -> List<List<Feature>> {
  features = views.map(groups => groups.map(members => Feature { nodes: [], members }))
  judge(features, Stability { required_matches, min_shared_percent: 50 })
}

test "a feature is stable with just the required number of matches, and not with fewer" {
  views: List<List<List<Int>>> = [[[1, 2, 3], [7, 8]], [[7, 8], [1, 2]], [], [[1, 2, 3, 4]]]
  [first, second] = judged(views, 2)[0] else panic("the view has two features")
  expect first.is_stable
  expect first.matches == [Match { view: 1, feature: 1 }, Match { view: 3, feature: 0 }]
  expect not second.is_stable
  expect second.matches == [Match { view: 1, feature: 0 }]
  expect judged(views, 3).flatten().all(feature => not feature.is_stable)
}

test "a feature isn't matched by its own slicing" {
  expect judged([[[1, 2], [1, 2]]], 1).flatten().all(feature => feature.matches.is_empty())
}

test "two likenesses in one slicing count once" {
  expect not judged([[[1, 2]], [[1, 2], [1, 2, 3]], []], 2)[0][0].is_stable
}

test "a feature that drifts from one slicing to the next isn't matched by the far end" {
  views = judged([[[1, 2, 3]], [[2, 3, 4]], [[3, 4, 5]]], 2)
  expect views.map(features => features[0].is_stable) == [false, true, false]
}
