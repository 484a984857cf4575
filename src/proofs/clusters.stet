// Why the groups that the code builds are the clusters that dbscan.stet defines.

part of clusters

spec fn have_same_members(a: [Int], b: [Int]) -> Bool {
  (every item in a { b.has(item) }) and every item in b { a.has(item) }
}

// A lemma's numbers have no limit, but `every item: Int` only covers those that fit in an Int.
spec fn fit(items: [Int]) -> Bool {
  every item in items { Int.min_value() <= item <= Int.max_value() }
}

// Whether each item but the first is a neighbor of an earlier one.
spec fn is_chained(group: [Int], radius: F64, matrix: Matrix) -> Bool {
  group.size >= 1 and every at in 1..group.size {
    any earlier in 0..at { between(group[earlier], group[at], matrix) <= radius }
  }
}

spec fn are_far(ours: [Int], theirs: [Int], radius: F64, matrix: Matrix) -> Bool {
  every a in ours {
    every b in theirs { a != b and not (between(a, b, matrix) <= radius) }
  }
}

// Whether each pending item can be added to the chain.
spec fn can_chain(group: [Int], pending: [Int], radius: F64, matrix: Matrix) -> Bool {
  if group.is_empty() { return pending.size == 1 }
  is_chained(group, radius, matrix) and every each in pending {
    any done in group { between(done, each, matrix) <= radius }
  }
}

// Whether every item is in the group, pending or unreached, and the group has no unreached
// neighbor.
spec fn is_growing(
  group: [Int],
  pending: [Int],
  unreached: [Int],
  items: [Int],
  radius: F64,
  matrix: Matrix,
) -> Bool {
  is_ascending(unreached)
    and are_far(group, unreached, radius, matrix)
    and are_apart(pending, unreached)
    and every item: Int {
      items.has(item) == (unreached.has(item) or group.has(item) or pending.has(item))
    }
}

spec fn are_grouped_but(
  unreached: [Int],
  groups: [List<Int>],
  items: [Int],
  radius: F64,
  matrix: Matrix,
) -> Bool {
  is_ascending(unreached)
    and (every item: Int {
      items.has(item) == (unreached.has(item) or any group in groups { group.has(item) })
    })
    and (every group in groups {
      is_chained(group, radius, matrix) and are_far(group, unreached, radius, matrix)
    })
    and every b in 0..groups.size {
      every a in 0..b { are_far(groups[a], groups[b], radius, matrix) }
    }
}

spec fn are_linked_groups(groups: [List<Int>], items: [Int], radius: F64, matrix: Matrix) -> Bool {
  are_grouped_but([], groups, items, radius, matrix)
}

// Whether the groups have gained just those of the others that are near a core, each beside its
// nearest.
spec fn are_grown(
  grown: [List<Int>],
  groups: [List<Int>],
  cores: [Int],
  others: [Int],
  radius: F64,
  matrix: Matrix,
) -> Bool {
  grown.size == groups.size
    and are_disjoint(grown)
    and (every at, members in grown {
      (every core in groups[at] { members.has(core) }) and every item in members {
        groups[at].has(item)
          or (others.has(item)
            and any core in groups[at] { is_nearest(core, item, cores, radius, matrix) })
      }
    })
    and every item in others {
      if cores.any(core => are_near(item, core, radius, matrix)) {
        any members in grown { members.has(item) }
      }
    }
}

proof fn grown_groups_are_clusters(
  found: [List<Int>],
  groups: [List<Int>],
  items: [Int],
  cores: [Int],
  others: [Int],
  radius: F64,
  matrix: Matrix,
) {
  require fit(items) and fit(cores) and fit(others) and every group in groups { fit(group) }
  require are_apart(others, cores)
  require every item: Int { items.has(item) == (cores.has(item) or others.has(item)) }
  require are_linked_groups(groups, cores, radius, matrix)
  require are_grown(found, groups, cores, others, radius, matrix)
  claim are_clusters_around(found, items, cores, radius, matrix)

  prove every at in 0..found.size { is_cluster(found[at], items, cores, radius, matrix) } by {
    prove every item: Int {
      groups[at].has(item) == (found[at].has(item) and cores.has(item))
    }

    chain_is_connected(groups[at], found[at], cores, radius, matrix)
    prove found[at].has(groups[at][0])
    prove every a in groups[at] {
      every b in cores { not are_near(a, b, radius, matrix) or groups[at].has(b) }
    } by {
      // The core is in some group, and any other is far from this one.
      prove any other in 0..groups.size { groups[other].has(b) }
      prove every other in 0..groups.size {
        other == at or not groups[other].has(b) or not are_near(a, b, radius, matrix)
      }
    }
  }
}

proof fn chain_is_connected(
  group: [Int],
  members: [Int],
  cores: [Int],
  radius: F64,
  matrix: Matrix,
) {
  require is_chained(group, radius, matrix) and fit(group) and fit(cores)
  require every item: Int { group.has(item) == (members.has(item) and cores.has(item)) }
  claim is_connected(members, cores, radius, matrix)

  prove every side: List<Int> { not is_split(side, members, cores, radius, matrix) } by {
    chain_has_no_split(side, group, members, cores, radius, matrix)
  }
}

proof fn chain_has_no_split(
  side: [Int],
  group: [Int],
  members: [Int],
  cores: [Int],
  radius: F64,
  matrix: Matrix,
) {
  require is_chained(group, radius, matrix) and fit(group) and fit(cores)
  require every item: Int { group.has(item) == (members.has(item) and cores.has(item)) }
  claim not is_split(side, members, cores, radius, matrix)

  if is_split(side, members, cores, radius, matrix) {
    chain_is_on_one_side(side, group, group.size, radius, matrix)
  }
}

proof fn chain_is_on_one_side(side: [Int], group: [Int], count: Int, radius: F64, matrix: Matrix) {
  require is_chained(group, radius, matrix) and 0 <= count <= group.size
  require every a in group {
    every b in group {
      if between(a, b, matrix) <= radius { side.has(a) == side.has(b) }
    }
  }

  decreases count
  claim every at in 0..count { side.has(group[at]) == side.has(group[0]) }

  if count > 0 { chain_is_on_one_side(side, group, count - 1, radius, matrix) }
}

proof fn order_is_ignored(
  a: [List<Int>],
  b: [List<Int>],
  items: [Int],
  cores: [Int],
  radius: F64,
  matrix: Matrix,
) {
  require a.size == b.size and every at, members in b { have_same_members(members, a[at]) }
  require are_clusters_around(a, items, cores, radius, matrix)
  claim are_clusters_around(b, items, cores, radius, matrix)

  prove every at in 0..b.size { is_cluster(b[at], items, cores, radius, matrix) } by {
    cluster_ignores_order(a[at], b[at], items, cores, radius, matrix)
  }
}

proof fn cluster_ignores_order(
  a: [Int],
  b: [Int],
  items: [Int],
  cores: [Int],
  radius: F64,
  matrix: Matrix,
) {
  require have_same_members(b, a) and is_cluster(a, items, cores, radius, matrix)
  claim is_cluster(b, items, cores, radius, matrix)

  prove is_connected(b, cores, radius, matrix)
}
