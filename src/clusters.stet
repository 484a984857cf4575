// Clusters the items of one cell by density (DBSCAN). It keeps no table of distances, and doesn't
// assume the triangle inequality, which many useful distances break.

part dbscan, proofs/clusters

import ./distances { Matrix, Radius, agree, between }
import ./lists { are_apart, are_disjoint, is_ascending }
import ./thinning { Weight }

// An item with at least `min_neighbors` neighbors is a core item. For that, its neighbors are all
// the other items that it and those near it stand for.
pub data Density { radius: Radius, min_neighbors: Size, weights: List<Weight> }

// Core items that are neighbors are in the same cluster. Any other item joins the cluster of its
// nearest core neighbor, or is left out if it has none. Given items in ascending order, the
// clusters and their members are in ascending order too.
pub fn clusters<E>(
  items: [Int],
  density: Density,
  distance: fn(Int, Int) -> F64 fails E,
) -> List<List<Int>> fails E {
  claim every matrix: Matrix {
    if succeeds and is_ascending(items) and agree(distance, matrix, items) {
      are_clusters(result, items, density, matrix)
    }
  }

  var cores = List<Int>(), others = List<Int>()
  for at, item in items {
    invariant if is_ascending(items) {
      is_ascending(cores) and is_ascending(others) and are_apart(others, cores)
    }

    invariant every each: Int {
      items[..at].has(each) == (cores.has(each) or others.has(each))
    }

    invariant every matrix: Matrix {
      if is_ascending(items) and agree(distance, matrix, items) {
        (every core in cores { is_dense(core, items, density, matrix) })
          and every other in others { not is_dense(other, items, density, matrix) }
      }
    }

    if is_core(items, at, density, distance) { cores.push(item) } else { others.push(item) }
  }

  var found = linked_groups(cores, density.radius, distance)
  spec groups = found
  add_to_nearest(edit found, cores, others, density.radius, distance)

  spec grown = found
  for at in 0..found.size {
    invariant found.size == grown.size
      and every each, members in found { have_same_members(members, grown[each]) }

    found[at].sort()
  }

  spec unsorted = found
  found.sort()
  prove every matrix: Matrix {
    if is_ascending(items) and agree(distance, matrix, items) {
      are_clusters(found, items, density, matrix)
    }
  } by {
    prove every each: Int { items.has(each) == (cores.has(each) or others.has(each)) }
    prove agree(distance, matrix, cores)
    prove agree(distance, matrix, cores + others)
    prove are_linked_groups(groups, cores, density.radius, matrix)
    prove are_disjoint(groups)
    prove every group in groups { are_apart(others, group) }
    prove are_grown(grown, groups, cores, others, density.radius, matrix)
    grown_groups_are_clusters(grown, groups, items, cores, others, density.radius, matrix)
    order_is_ignored(grown, unsorted, items, cores, density.radius, matrix)
    prove are_cores(cores, items, density, matrix)
    prove are_clusters_around(found, items, cores, density.radius, matrix)
  }

  found
}

fn is_core<E>(
  items: [Int],
  at: Size,
  density: Density,
  distance: fn(Int, Int) -> F64 fails E,
) -> Bool fails E {
  require at < items.size
  claim every matrix: Matrix {
    if succeeds and is_ascending(items) and agree(distance, matrix, items) {
      result == is_dense(items[at], items, density, matrix)
    }
  }

  var missing = density.min_neighbors - (density.weights[items[at]] - 1)

  // Readings that were taken in turn tend to be alike, so the search starts just after this one.
  for step in 1..items.size {
    invariant every matrix: Matrix {
      if is_ascending(items) and agree(distance, matrix, items) {
        density.min_neighbors - missing
          == weight_of(items[at], density)
            - 1
            + weight_near(items[at], items[at + 1..min(at + step, items.size)], density, matrix)
            + weight_near(items[at], items[..max(at + step - items.size, 0)], density, matrix)
      }
    }

    if missing <= 0 { break }
    other = if at + step < items.size { at + step } else { at + step - items.size }

    // Reading this before the test lets that compile without a branch, which is hard to predict.
    weight = density.weights[items[other]]
    if distance(items[at], items[other]) <= density.radius { missing -= weight }
  }

  missing <= 0
}

// Groups the items that are joined by chains of neighbors.
fn linked_groups<E>(
  items: [Int],
  radius: Radius,
  distance: fn(Int, Int) -> F64 fails E,
) -> List<List<Int>> fails E {
  claim every matrix: Matrix {
    if succeeds and is_ascending(items) and agree(distance, matrix, items) {
      are_linked_groups(result, items, radius, matrix)
    }
  }

  var groups = List<List<Int>>(), unreached = items.list()
  while not unreached.is_empty() {
    invariant every matrix: Matrix {
      if is_ascending(items) and agree(distance, matrix, items) {
        are_grouped_but(unreached, groups, items, radius, matrix)
      }
    }

    groups.push(take_group(edit unreached, radius, distance))
  }

  groups
}

// Takes out the last item, and all that are joined to it.
fn take_group<E>(
  edit unreached: List<Int>,
  radius: Radius,
  distance: fn(Int, Int) -> F64 fails E,
) -> List<Int> fails E {
  require not unreached.is_empty()
  claim every matrix: Matrix {
    if succeeds and is_ascending(old unreached) and agree(distance, matrix, old unreached) {
      is_chained(result, radius, matrix)
        and is_growing(result, [], unreached, old unreached, radius, matrix)
    }
  }

  // Going depth first reaches new ground sooner, which leaves fewer items for each later scan.
  var group = List<Int>(), pending: List<Int> = [unreached.remove(unreached.size - 1)]
  while pending.pop() is some(item) {
    invariant every matrix: Matrix {
      if is_ascending(old unreached) and agree(distance, matrix, old unreached) {
        is_growing(group, pending, unreached, old unreached, radius, matrix)
          and can_chain(group, pending, radius, matrix)
      }
    }

    group.push(item)
    move_neighbors(item, edit unreached, edit pending, radius, distance)
  }

  group
}

fn move_neighbors<E>(
  item: Int,
  edit from: List<Int>,
  edit to: List<Int>,
  radius: Radius,
  distance: fn(Int, Int) -> F64 fails E,
) fails E {
  claim every matrix: Matrix {
    if succeeds and agree(distance, matrix, old from + [item]) {
      (not is_ascending(old from) or is_ascending(from)) and every other: Int {
        if (old from).has(other) and between(item, other, matrix) <= radius {
          to.has(other) and not from.has(other)
        } else {
          to.has(other) == (old to).has(other) and from.has(other) == (old from).has(other)
        }
      }
    }
  }

  var kept: Size = 0
  for at in 0..from.size {
    invariant kept <= at and from.size == (old from).size and from[at..] == (old from)[at..]
    invariant every matrix: Matrix {
      if agree(distance, matrix, old from + [item]) {
        from[..kept]
            == (old from)[..at].filter(other => not (between(item, other, matrix) <= radius))
          and to
            == old to + (old from)[..at].filter(other => between(item, other, matrix) <= radius)
      }
    }

    other = from[at]
    if distance(item, other) <= radius {
      to.push(other)
    } else {
      from[kept] = other
      kept += 1
    }
  }

  from.truncate(kept)
}

// Adds each of the others to the group of its nearest core, if that's a neighbor.
fn add_to_nearest<E>(
  edit groups: List<List<Int>>,
  cores: [Int],
  others: [Int],
  radius: Radius,
  distance: fn(Int, Int) -> F64 fails E,
) fails E {
  spec are_new = are_disjoint(old groups)
    and is_ascending(others)
    and are_apart(others, cores)
    and every group in old groups { are_apart(others, group) }
  claim every matrix: Matrix {
    if succeeds and are_new and agree(distance, matrix, cores + others) {
      are_grown(groups, old groups, cores, others, radius, matrix)
    }
  }

  var group_of = Map<Int, Int>()
  for at, members in groups {
    invariant every core, group in group_of { 0 <= group < groups.size and groups[group].has(core) }

    for core in members { group_of[core] = at }
  }

  for done, item in others {
    invariant every matrix: Matrix {
      if are_new and agree(distance, matrix, cores + others) {
        are_grown(groups, old groups, cores, others[..done], radius, matrix)
      }
    }

    core = nearest(item, cores, radius, distance) else continue
    groups[group_of.get(core) else panic("every core item has a cluster")].push(item)
  }
}

// Returns the nearest candidate within the radius. Of two that tie, it's the earlier.
fn nearest<E>(
  item: Int,
  candidates: [Int],
  radius: Radius,
  distance: fn(Int, Int) -> F64 fails E,
) -> Int? fails E {
  claim every matrix: Matrix {
    if succeeds and not candidates.has(item) and agree(distance, matrix, candidates + [item]) {
      if result is some(core) {
        is_nearest(core, item, candidates, radius, matrix)
      } else {
        every other in candidates { not are_near(item, other, radius, matrix) }
      }
    }
  }

  var best: Int? = none, least = F64.infinity()
  for done, candidate in candidates {
    invariant if best is some(found) {
      candidates.has(found) and least <= radius
    } else {
      least == F64.infinity()
    }

    invariant every matrix: Matrix {
      if agree(distance, matrix, candidates + [item]) and best is some(found) {
        identical(least, between(item, found, matrix))
      }
    }

    invariant every matrix: Matrix {
      if agree(distance, matrix, candidates + [item]) {
        every other in candidates[..done] {
          not (between(item, other, matrix) <= radius and between(item, other, matrix) < least)
        }
      }
    }

    apart = distance(item, candidate)
    if apart <= radius and apart < least { (best, least) = (candidate, apart) }
  }

  best
}
