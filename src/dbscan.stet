// Defines the clusters, for claims. None of this runs.

part of clusters

// Whether `found` has the clusters of these items, in any order.
pub spec fn are_clusters<E>(
  found: [List<Int>],
  items: [Int],
  density: Density,
  distance: fn(Int, Int) -> F64 fails E,
) -> Bool {
  any cores: List<Int> {
    are_cores(cores, items, density, distance)
      and are_clusters_around(found, items, cores, density.radius, distance)
  }
}

spec fn are_cores<E>(
  cores: [Int],
  items: [Int],
  density: Density,
  distance: fn(Int, Int) -> F64 fails E,
) -> Bool {
  every item: Int {
    cores.has(item) == (items.has(item) and is_dense(item, items, density, distance))
  }
}

spec fn is_dense<E>(
  item: Int,
  items: [Int],
  density: Density,
  distance: fn(Int, Int) -> F64 fails E,
) -> Bool {
  items.count(other => are_near(item, other, density.radius, distance)) >= density.min_neighbors
}

spec fn are_clusters_around<E>(
  found: [List<Int>],
  items: [Int],
  cores: [Int],
  radius: F64,
  distance: fn(Int, Int) -> F64 fails E,
) -> Bool {
  (every cluster in found { is_cluster(cluster, items, cores, radius, distance) })
    and are_disjoint(found)
    and leave_out_none(found, items, cores, radius, distance)
}

// Whether these are a core item, all the cores that chains of neighbors join to it, and some other
// items whose nearest core is one of those.
spec fn is_cluster<E>(
  members: [Int],
  items: [Int],
  cores: [Int],
  radius: F64,
  distance: fn(Int, Int) -> F64 fails E,
) -> Bool {
  opaque
  (any member in members { cores.has(member) })
    and (every member in members {
      items.has(member)
        and if cores.has(member) {
          every core in cores {
            not are_near(member, core, radius, distance) or members.has(core)
          }
        } else {
          any core in members { is_nearest(core, member, cores, radius, distance) }
        }
    })
    and is_connected(members, cores, radius, distance)
}

// Whether, however the cores among these members are split in two, the two sides have neighbors.
spec fn is_connected<E>(
  members: [Int],
  cores: [Int],
  radius: F64,
  distance: fn(Int, Int) -> F64 fails E,
) -> Bool {
  opaque
  every side: List<Int> { not is_gap(side, members, cores, radius, distance) }
}

spec fn is_gap<E>(
  side: [Int],
  members: [Int],
  cores: [Int],
  radius: F64,
  distance: fn(Int, Int) -> F64 fails E,
) -> Bool {
  opaque
  (any a in cores { members.has(a) and side.has(a) })
    and (any b in cores { members.has(b) and not side.has(b) })
    and every a in cores {
      every b in cores {
        if members.has(a) and members.has(b) and are_near(a, b, radius, distance) {
          side.has(a) == side.has(b)
        }
      }
    }
}

spec fn is_nearest<E>(
  core: Int,
  item: Int,
  cores: [Int],
  radius: F64,
  distance: fn(Int, Int) -> F64 fails E,
) -> Bool {
  cores.has(core)
    and are_near(item, core, radius, distance)
    and every other in cores { not (gap(item, other, distance) < gap(item, core, distance)) }
}

// Whether each core item, and each neighbor of one, is in a cluster.
spec fn leave_out_none<E>(
  found: [List<Int>],
  items: [Int],
  cores: [Int],
  radius: F64,
  distance: fn(Int, Int) -> F64 fails E,
) -> Bool {
  every item in items {
    if cores.has(item) or cores.any(core => are_near(item, core, radius, distance)) {
      any cluster in found { cluster.has(item) }
    }
  }
}

spec fn are_disjoint(groups: [List<Int>]) -> Bool {
  every b in 0..groups.size {
    every a in 0..b { are_apart(groups[a], groups[b]) }
  }
}

spec fn are_near<E>(a: Int, b: Int, radius: F64, distance: fn(Int, Int) -> F64 fails E) -> Bool {
  a != b and gap(a, b, distance) <= radius
}

spec fn is_symmetric<E>(items: [Int], distance: fn(Int, Int) -> F64 fails E) -> Bool {
  every a in items {
    every b in items {
      a == b or identical(gap(a, b, distance), gap(b, a, distance))
    }
  }
}

// A distance that fails counts as infinite. If it's asked for, there are no clusters to speak of.
spec fn gap<E>(a: Int, b: Int, distance: fn(Int, Int) -> F64 fails E) -> F64 {
  distance(a, b) catch _ { F64.infinity() }
}
