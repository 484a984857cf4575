// Defines the clusters, for claims. None of this runs.

part of clusters

// Whether `found` has the clusters of these items, in any order.
pub spec fn are_clusters(
  found: [List<Int>],
  items: [Int],
  density: Density,
  matrix: Matrix,
) -> Bool {
  opaque
  any cores: List<Int> {
    are_cores(cores, items, density, matrix)
      and are_clusters_around(found, items, cores, density.radius, matrix)
  }
}

spec fn are_cores(cores: [Int], items: [Int], density: Density, matrix: Matrix) -> Bool {
  every item: Int {
    cores.has(item) == (items.has(item) and is_dense(item, items, density, matrix))
  }
}

spec fn is_dense(item: Int, items: [Int], density: Density, matrix: Matrix) -> Bool {
  weight_of(item, density) - 1 + weight_near(item, items, density, matrix) >= density.min_neighbors
}

spec fn weight_near(item: Int, items: [Int], density: Density, matrix: Matrix) -> Int {
  items.sum(other => if are_near(item, other, density.radius, matrix) {
    weight_of(other, density)
  } else {
    0
  })
}

spec fn weight_of(item: Int, density: Density) -> Int { density.weights.get(item) else 1 }

spec fn are_clusters_around(
  found: [List<Int>],
  items: [Int],
  cores: [Int],
  radius: F64,
  matrix: Matrix,
) -> Bool {
  (every cluster in found { is_cluster(cluster, items, cores, radius, matrix) })
    and are_disjoint(found)
    and leave_out_none(found, items, cores, radius, matrix)
}

// Whether these are a core item, all the cores that chains of neighbors join to it, and some other
// items whose nearest core is one of those.
spec fn is_cluster(
  members: [Int],
  items: [Int],
  cores: [Int],
  radius: F64,
  matrix: Matrix,
) -> Bool {
  opaque
  (any member in members { cores.has(member) })
    and (every member in members {
      items.has(member)
        and if cores.has(member) {
          every core in cores {
            not are_near(member, core, radius, matrix) or members.has(core)
          }
        } else {
          any core in members { is_nearest(core, member, cores, radius, matrix) }
        }
    })
    and is_connected(members, cores, radius, matrix)
}

// Whether, however the cores among these members are split in two, the two sides have neighbors.
spec fn is_connected(members: [Int], cores: [Int], radius: F64, matrix: Matrix) -> Bool {
  opaque
  every side: List<Int> { not is_split(side, members, cores, radius, matrix) }
}

spec fn is_split(side: [Int], members: [Int], cores: [Int], radius: F64, matrix: Matrix) -> Bool {
  opaque
  (any a in cores { members.has(a) and side.has(a) })
    and (any b in cores { members.has(b) and not side.has(b) })
    and every a in cores {
      every b in cores {
        if members.has(a) and members.has(b) and are_near(a, b, radius, matrix) {
          side.has(a) == side.has(b)
        }
      }
    }
}

spec fn is_nearest(core: Int, item: Int, cores: [Int], radius: F64, matrix: Matrix) -> Bool {
  cores.has(core) and are_near(item, core, radius, matrix) and every other in cores {
    not (between(item, other, matrix) < between(item, core, matrix))
  }
}

// Whether each core item, and each neighbor of one, is in a cluster.
spec fn leave_out_none(
  found: [List<Int>],
  items: [Int],
  cores: [Int],
  radius: F64,
  matrix: Matrix,
) -> Bool {
  every item in items {
    if cores.has(item) or cores.any(core => are_near(item, core, radius, matrix)) {
      any cluster in found { cluster.has(item) }
    }
  }
}

spec fn are_near(a: Int, b: Int, radius: F64, matrix: Matrix) -> Bool {
  a != b and between(a, b, matrix) <= radius
}
