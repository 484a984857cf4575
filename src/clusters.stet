// Clusters the items of one cell by density (DBSCAN). It keeps no table of distances, and doesn't
// assume the triangle inequality, which many useful distances break.

// Two items are neighbors if they're at most this far apart.
pub type Radius = F64 where it >= 0.0 and it.is_finite()

// An item with at least `min_neighbors` neighbors, not counting itself, is a core item.
pub data Density { radius: Radius, min_neighbors: Size }

// Core items that are neighbors are in the same cluster. Any other item joins the cluster of its
// nearest core neighbor, or is left out if it has none. Given items in ascending order, the
// clusters and their members are in ascending order too.
pub fn clusters<E>(
  items: [Int],
  density: Density,
  distance: fn(Int, Int) -> F64 fails E,
) -> List<List<Int>> fails E {
  var cores = List<Int>(), others = List<Int>()
  for at, item in items {
    if is_core(items, at, density, distance) { cores.push(item) } else { others.push(item) }
  }

  var found = linked_groups(cores, density.radius, distance)
  var cluster_of = Map<Int, Int>()
  for cluster, members in found {
    for core in members { cluster_of[core] = cluster }
  }

  for item in others {
    core = nearest(item, cores, density.radius, distance) else continue
    found[cluster_of.get(core) else panic("every core item has a cluster")].push(item)
  }

  for edit members in found { members.sort() }
  found.sort()
  found
}

fn is_core<E>(
  items: [Int],
  at: Size,
  density: Density,
  distance: fn(Int, Int) -> F64 fails E,
) -> Bool fails E {
  var missing = density.min_neighbors

  // Readings that were taken in turn tend to be alike, so the search starts just after this one.
  for step in 1..items.size {
    if missing == 0 { break }
    other = if at + step < items.size { at + step } else { at + step - items.size }
    if distance(items[at], items[other]) <= density.radius { missing -= 1 }
  }

  missing == 0
}

// Groups the items that are joined by chains of neighbors.
fn linked_groups<E>(
  items: [Int],
  radius: Radius,
  distance: fn(Int, Int) -> F64 fails E,
) -> List<List<Int>> fails E {
  var groups = List<List<Int>>(), unreached = items.list()
  while unreached.pop() is some(seed) {
    // Going depth first reaches new ground sooner, which leaves fewer items for each later scan.
    var group = List<Int>(), pending: List<Int> = [seed]
    while pending.pop() is some(item) {
      group.push(item)
      unreached.retain(other => {
        is_neighbor = distance(item, other) <= radius
        if is_neighbor { pending.push(other) }
        not is_neighbor
      })
    }

    groups.push(group)
  }

  groups
}

// Returns the nearest candidate within the radius. Of two that tie, it's the earlier.
fn nearest<E>(
  item: Int,
  candidates: [Int],
  radius: Radius,
  distance: fn(Int, Int) -> F64 fails E,
) -> Int? fails E {
  var best: Int? = none, least = F64.infinity()
  for candidate in candidates {
    apart = distance(item, candidate)
    if apart <= radius and apart < least { (best, least) = (candidate, apart) }
  }

  best
}
