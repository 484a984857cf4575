fn radius_for(places: [F64]) -> Radius {
  choose_radius(places.size, (a, b) => (places[a] - places[b]).abs())
}

fn evenly(count: Size, step: F64) -> List<F64> { List.filled_by(count, at => F64(at) * step) }

test "there are five slicings, which are coarser for fewer items" {
  bands = [0, 150, 1_000_000].map(count => choose_slicings(count).map(each => Int(each.bands)))
  expect bands == [[3, 4, 5, 6, 7], [6, 7, 8, 9, 10], [8, 9, 10, 11, 12]]
}

test "the radius reaches √n neighbors, in any unit" {
  expect radius_for(evenly(100, 1.0)) == 5.0
  expect radius_for(evenly(100, 0.25)) == 1.25
  expect radius_for(evenly(2500, 1.0)) == 25.0
}

test "a few strays don't stretch it" { expect radius_for(evenly(200, 1.0) + [1e6, -1e9]) == 7.0 }

test "duplicates don't shrink it to nothing" {
  expect radius_for(List.filled(380, -1.0) + evenly(20, 1.0)) == 20.0
}

test "it's 0 if no two items are a finite way apart" {
  expect radius_for([]) == 0.0
  expect radius_for([3.0, 3.0]) == 0.0
  expect choose_radius(5, (_, _) => F64.infinity()) == 0.0
}
