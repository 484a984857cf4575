// Defines the clusters, for claims. None of this runs.

part of clusters

// Whether `found` has the clusters of these items, in any order.
pub spec fn are_clusters(found: [List<Int>], items: [Int], density: Density, gaps: Gaps) -> Bool {
  opaque
  any cores: List<Int> {
    are_cores(cores, items, density, gaps)
      and are_clusters_around(found, items, cores, density.radius, gaps)
  }
}

spec fn are_cores(cores: [Int], items: [Int], density: Density, gaps: Gaps) -> Bool {
  every item: Int {
    cores.has(item) == (items.has(item) and is_dense(item, items, density, gaps))
  }
}

spec fn is_dense(item: Int, items: [Int], density: Density, gaps: Gaps) -> Bool {
  weight_of(item, density) - 1 + weight_near(item, items, density, gaps) >= density.min_neighbors
}

spec fn weight_near(item: Int, items: [Int], density: Density, gaps: Gaps) -> Int {
  items.sum(other => if are_near(item, other, density.radius, gaps) {
    weight_of(other, density)
  } else {
    0
  })
}

spec fn weight_of(item: Int, density: Density) -> Int { density.weights.get(item) else 1 }

spec fn are_clusters_around(
  found: [List<Int>],
  items: [Int],
  cores: [Int],
  radius: F64,
  gaps: Gaps,
) -> Bool {
  (every cluster in found { is_cluster(cluster, items, cores, radius, gaps) })
    and are_disjoint(found)
    and leave_out_none(found, items, cores, radius, gaps)
}

// Whether these are a core item, all the cores that chains of neighbors join to it, and some other
// items whose nearest core is one of those.
spec fn is_cluster(members: [Int], items: [Int], cores: [Int], radius: F64, gaps: Gaps) -> Bool {
  opaque
  (any member in members { cores.has(member) })
    and (every member in members {
      items.has(member)
        and if cores.has(member) {
          every core in cores {
            not are_near(member, core, radius, gaps) or members.has(core)
          }
        } else {
          any core in members { is_nearest(core, member, cores, radius, gaps) }
        }
    })
    and is_connected(members, cores, radius, gaps)
}

// Whether, however the cores among these members are split in two, the two sides have neighbors.
spec fn is_connected(members: [Int], cores: [Int], radius: F64, gaps: Gaps) -> Bool {
  opaque
  every side: List<Int> { not is_split(side, members, cores, radius, gaps) }
}

spec fn is_split(side: [Int], members: [Int], cores: [Int], radius: F64, gaps: Gaps) -> Bool {
  opaque
  (any a in cores { members.has(a) and side.has(a) })
    and (any b in cores { members.has(b) and not side.has(b) })
    and every a in cores {
      every b in cores {
        if members.has(a) and members.has(b) and are_near(a, b, radius, gaps) {
          side.has(a) == side.has(b)
        }
      }
    }
}

spec fn is_nearest(core: Int, item: Int, cores: [Int], radius: F64, gaps: Gaps) -> Bool {
  cores.has(core)
    and are_near(item, core, radius, gaps)
    and every other in cores { not (gap(item, other, gaps) < gap(item, core, gaps)) }
}

// Whether each core item, and each neighbor of one, is in a cluster.
spec fn leave_out_none(
  found: [List<Int>],
  items: [Int],
  cores: [Int],
  radius: F64,
  gaps: Gaps,
) -> Bool {
  every item in items {
    if cores.has(item) or cores.any(core => are_near(item, core, radius, gaps)) {
      any cluster in found { cluster.has(item) }
    }
  }
}

spec fn are_near(a: Int, b: Int, radius: F64, gaps: Gaps) -> Bool {
  a != b and gap(a, b, gaps) <= radius
}

// The distance from item a to a later item b is at [a][b]. Claims are about any such table that
// agrees with the caller's function, since that may fail on a pair that's never asked for.
pub type Gaps = List<List<F64>>

pub spec fn gap(a: Int, b: Int, gaps: Gaps) -> F64 {
  gaps.get(min(a, b))?.get(max(a, b)) else F64.infinity()
}

// Whether the table has a row for each of these items, and has all that the distance returns.
pub spec fn agree<E>(distance: fn(Int, Int) -> F64 fails E, gaps: Gaps, items: [Int]) -> Bool {
  (every item in items { 0 <= item < gaps.size }) and is_table_of(distance, gaps)
}

pub spec fn is_table_of<E>(distance: fn(Int, Int) -> F64 fails E, gaps: Gaps) -> Bool {
  every a in 0..gaps.size {
    every b in 0..gaps.size {
      if distance(a, b) returns apart { identical(apart, gap(a, b, gaps)) }
    }
  }
}
