// Checks that a branch's nodes run from its fork out to its free end.

import mapper { Feature, Options, View }
import ./clouds { Point, apart, five_slicings, heights, places, turned, wye }

// Returns which of these items each branch's tip holds.
fn held_by_tips(view: View, ends: [Int]) -> List<List<Int>> {
  view.branches.filter_map(branch => {
    tip = try branch.tip
    ends.filter(end => view.graph.nodes[tip].members.has(end))
  })
}

fn expect_three_ends(view: View) {
  expect view.branches.size == 3
  expect held_by_tips(view, [100, 200, 300]).sorted() == [[100], [200], [300]]
}

fn expect_bands_in_order(branch: Feature, view: View) {
  bands = branch.nodes.map(node => view.graph.nodes[node].band)
  expect bands.is_sorted() or bands.reversed().is_sorted()
}

test "by two scores, a Y's tips hold its three ends" {
  for view in mapper.summarize(wye, places(wye), apart).views {
    expect_three_ends(view)
    expect view.branches.all(branch => branch.is_stable)
  }
}

test "they still do however it's turned" {
  points = turned(wye, 3 * each(0..120))
  shape = mapper.summarize(points, places(points), apart)
  expect_three_ends(shape.clearest())
  expect shape.clearest().branches.all(branch => branch.is_stable)
}

test "by one score with a wide overlap, each branch's bands only rise or only fall" {
  options = Options { slicings: five_slicings(20, 0.6) }
  for view in mapper.summarize(wye, heights(wye), apart, options).views {
    expect_three_ends(view)
    for branch in view.branches { expect_bands_in_order(branch, view) }
  }
}
