fn on_a_line(places: [Int], radius: Radius, min_neighbors: Size) -> List<List<Int>> {
  items = List.filled_by(places.size, i => i)
  density = Density { radius, min_neighbors, weights: List.filled(places.size, Weight(1)) }
  clusters(items, density, (a, b) => F64((places[a] - places[b]).abs()))
}

test "chains of neighbors make clusters, and a lone item is left out" {
  expect on_a_line([0, 10, 1, 11, 2, 12, 50], 1.0, 2) == [[0, 2, 4], [1, 3, 5]]
  expect on_a_line([], 1.0, 2) == []
}

test "with no neighbors needed, a lone item is a cluster" {
  expect on_a_line([0, 1, 50], 1.0, 0) == [[0, 1], [2]]
}

test "an item between two clusters joins the nearer, and doesn't merge them" {
  expect on_a_line([0, 0, 0, 2, 6, 9, 12, 12, 12], 4.0, 3) == [[0, 1, 2, 3], [4, 5, 6, 7, 8]]
  expect on_a_line([0, 0, 0, 2, 6, 10, 12, 12, 12], 4.0, 3) == [[0, 1, 2, 3, 4], [5, 6, 7, 8]]
}

test "an item's neighbors are all the others that it and those near it stand for" {
  places = [0, 1, 50, 99]
  density = Density { radius: 1.0, min_neighbors: 3, weights: [2, 2, 3, 4] }
  expect clusters([0, 1, 2, 3], density, (a, b) => F64((places[a] - places[b]).abs()))
    == [[0, 1], [3]]
}

type Coordinate = Int where 0 <= it <= 7
type Few = Int where 0 <= it <= 4

test "clusters match the definition" (
  points: List<(Coordinate, Coordinate)>,
  reach: Few,
  needed: Few,
  drawn: List<Few>,
) {
  heavy = each(List<Few>(), drawn)
  items = List.filled_by(points.size, i => i)

  // An item is listed here once for each that it stands for.
  stood_for = items + items.flat_map(item => List.filled(heavy.get(item) else 0, item))

  // A squared distance breaks the triangle inequality.
  apart = points.map(p => points.map(q => (p.0 - q.0).pow(2) + (p.1 - q.1).pow(2)))
  cores = items.filter(a => stood_for.count(b => apart[a][b] <= reach) - 1 >= needed)
  var label = copy items
  for _ in cores {
    for a in cores {
      for b in cores.filter(core => apart[a][core] <= reach) { label[a] = min(label[a], label[b]) }
    }
  }

  var members = Map<Int, List<Int>>()
  for item in items {
    near = cores.filter(core => apart[item][core] <= reach)
    core = near.min_by(each => (apart[item][each], each)) else continue
    members.get_or_insert(label[core], []).push(item)
  }

  weights = items.map(item => Weight(stood_for.count(each => each == item)))
  density = Density { radius: F64(reach), min_neighbors: needed, weights }
  expect clusters(items, density, (a, b) => F64(apart[a][b])) == members.values()
}
