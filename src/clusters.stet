// Clusters the items of one cell by density (DBSCAN). It keeps no table of distances, and doesn't
// assume the triangle inequality, which many useful distances break.

part dbscan, proofs/clusters

import ./cover { is_ascending }
import ./skeleton { are_apart }

// Two items are neighbors if they're at most this far apart.
pub type Radius = F64 where it >= 0.0 and it.is_finite()

// An item with at least `min_neighbors` neighbors, not counting itself, is a core item.
pub data Density { radius: Radius, min_neighbors: Size }

// Core items that are neighbors are in the same cluster. Any other item joins the cluster of its
// nearest core neighbor, or is left out if it has none. Given items in ascending order, the
// clusters and their members are in ascending order too.
pub fn clusters<E>(
  items: [Int],
  density: Density,
  distance: fn(Int, Int) -> F64 fails E,
) -> List<List<Int>> fails E {
  spec applies = is_ascending(items) and is_symmetric(items, distance)
  claim if succeeds and applies { are_clusters(result, items, density, distance) }

  var cores = List<Int>(), others = List<Int>()
  for at, item in items {
    invariant if applies {
      cores == items[..at].filter(each => is_dense(each, items, density, distance))
        and others == items[..at].filter(each => not is_dense(each, items, density, distance))
    }

    if is_core(items, at, density, distance) { cores.push(item) } else { others.push(item) }
  }

  prove if applies { are_cores(cores, items, density, distance) }
  prove if applies {
    is_ascending(cores) and is_ascending(others) and are_apart(others, cores)
  }

  var found = linked_groups(cores, density.radius, distance)
  spec groups = found
  add_to_nearest(edit found, cores, others, density.radius, distance)

  spec grown = found
  for at in 0..found.size {
    invariant found.size == grown.size
      and every each, members in found { have_same_members(members, grown[each]) }

    found[at].sort()
  }

  prove if applies {
    are_clusters_around(found, items, cores, density.radius, distance)
  } by {
    grown_groups_are_clusters(grown, groups, items, cores, others, density.radius, distance)
    order_is_ignored(grown, found, items, cores, density.radius, distance)
  }

  found.sort()
  prove if applies {
    are_clusters_around(found, items, cores, density.radius, distance)
  }

  found
}

fn is_core<E>(
  items: [Int],
  at: Size,
  density: Density,
  distance: fn(Int, Int) -> F64 fails E,
) -> Bool fails E {
  require at < items.size
  claim if succeeds and is_ascending(items) {
    result == is_dense(items[at], items, density, distance)
  }

  var missing = density.min_neighbors

  // Readings that were taken in turn tend to be alike, so the search starts just after this one.
  for step in 1..items.size {
    invariant if is_ascending(items) {
      density.min_neighbors - missing
        == items[at + 1..min(at + step, items.size)].count(
          other => are_near(items[at], other, density.radius, distance)
        )
          + items[..max(at + step - items.size, 0)].count(
            other => are_near(items[at], other, density.radius, distance)
          )
    }

    if missing == 0 { break }
    other = if at + step < items.size { at + step } else { at + step - items.size }
    if distance(items[at], items[other]) <= density.radius { missing -= 1 }
  }

  missing == 0
}

// Groups the items that are joined by chains of neighbors.
fn linked_groups<E>(
  items: [Int],
  radius: Radius,
  distance: fn(Int, Int) -> F64 fails E,
) -> List<List<Int>> fails E {
  claim if succeeds and is_ascending(items) { are_linked_groups(result, items, radius, distance) }

  var groups = List<List<Int>>(), unreached = items.list()
  while not unreached.is_empty() {
    invariant if is_ascending(items) {
      is_ascending(unreached)
        and (every item: Int {
          items.has(item) == (unreached.has(item) or any group in groups { group.has(item) })
        })
        and (every group in groups {
          is_chained(group, radius, distance) and are_far(group, unreached, radius, distance)
        })
        and every b in 0..groups.size {
          every a in 0..b { are_far(groups[a], groups[b], radius, distance) }
        }
    }

    groups.push(take_group(edit unreached, radius, distance))
  }

  groups
}

// Takes out the last item, and all that are joined to it.
fn take_group<E>(
  edit unreached: List<Int>,
  radius: Radius,
  distance: fn(Int, Int) -> F64 fails E,
) -> List<Int> fails E {
  require not unreached.is_empty()
  claim if succeeds and is_ascending(old unreached) {
    is_ascending(unreached)
      and is_chained(result, radius, distance)
      and are_far(result, unreached, radius, distance)
      and every item: Int {
        (old unreached).has(item) == (unreached.has(item) or result.has(item))
      }
  }

  // Going depth first reaches new ground sooner, which leaves fewer items for each later scan.
  var group = List<Int>(), pending: List<Int> = [unreached.remove(unreached.size - 1)]
  while pending.pop() is some(item) {
    invariant if is_ascending(old unreached) {
      is_ascending(unreached)
        and are_far(group, unreached, radius, distance)
        and (every each in pending { not unreached.has(each) })
        and every each: Int {
          (old unreached).has(each) == (unreached.has(each) or group.has(each) or pending.has(each))
        }
    }

    invariant if group.is_empty() {
      pending.size == 1
    } else {
      is_chained(group, radius, distance) and every each in pending {
        any done in group { gap(done, each, distance) <= radius }
      }
    }

    group.push(item)
    move_neighbors(item, edit unreached, edit pending, radius, distance)
  }

  group
}

fn move_neighbors<E>(
  item: Int,
  edit from: List<Int>,
  edit to: List<Int>,
  radius: Radius,
  distance: fn(Int, Int) -> F64 fails E,
) fails E {
  claim if succeeds and is_ascending(old from) { is_ascending(from) }
  claim if succeeds {
    every other: Int {
      if (old from).has(other) and gap(item, other, distance) <= radius {
        to.has(other) and not from.has(other)
      } else {
        to.has(other) == (old to).has(other) and from.has(other) == (old from).has(other)
      }
    }
  }

  var kept: Size = 0
  for at in 0..from.size {
    invariant kept <= at and from.size == (old from).size and from[at..] == (old from)[at..]
    invariant from[..kept]
      == (old from)[..at].filter(other => not (gap(item, other, distance) <= radius))
    invariant to == old to + (old from)[..at].filter(other => gap(item, other, distance) <= radius)

    other = from[at]
    if distance(item, other) <= radius {
      to.push(other)
    } else {
      from[kept] = other
      kept += 1
    }
  }

  from.truncate(kept)
}

fn add_to_nearest<E>(
  edit groups: List<List<Int>>,
  cores: [Int],
  others: [Int],
  radius: Radius,
  distance: fn(Int, Int) -> F64 fails E,
) fails E {
  spec applies = are_disjoint(old groups)
    and is_ascending(others)
    and are_apart(others, cores)
    and every group in old groups { are_apart(others, group) }
  claim if succeeds and applies {
    are_grown(groups, old groups, cores, others, radius, distance)
  }

  var group_of = Map<Int, Int>()
  for at, members in groups {
    invariant every core, group in group_of { 0 <= group < groups.size and groups[group].has(core) }

    for core in members { group_of[core] = at }
  }

  for done, item in others {
    invariant if applies {
      are_grown(groups, old groups, cores, others[..done], radius, distance)
    }

    core = nearest(item, cores, radius, distance) else continue
    groups[group_of.get(core) else panic("every core item has a cluster")].push(item)
  }
}

// Returns the nearest candidate within the radius. Of two that tie, it's the earlier.
fn nearest<E>(
  item: Int,
  candidates: [Int],
  radius: Radius,
  distance: fn(Int, Int) -> F64 fails E,
) -> Int? fails E {
  claim if succeeds and not candidates.has(item) {
    if result is some(core) {
      is_nearest(core, item, candidates, radius, distance)
    } else {
      every other in candidates { not are_near(item, other, radius, distance) }
    }
  }

  var best: Int? = none, least = F64.infinity()
  for done, candidate in candidates {
    invariant if best is some(found) {
      candidates.has(found) and least <= radius and identical(least, gap(item, found, distance))
    } else {
      least == F64.infinity()
    }

    invariant every other in candidates[..done] {
      not (gap(item, other, distance) <= radius and gap(item, other, distance) < least)
    }

    apart = distance(item, candidate)
    if apart <= radius and apart < least { (best, least) = (candidate, apart) }
  }

  best
}
