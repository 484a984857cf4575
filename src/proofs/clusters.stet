// Why the groups that the code builds are the clusters that dbscan.stet defines.

part of clusters

spec fn have_same_members(a: [Int], b: [Int]) -> Bool {
  every item: Int { a.has(item) == b.has(item) }
}

// Whether each item but the first is a neighbor of an earlier one.
spec fn is_chained<E>(group: [Int], radius: F64, distance: fn(Int, Int) -> F64 fails E) -> Bool {
  group.size >= 1 and every at in 1..group.size {
    any earlier in 0..at { gap(group[earlier], group[at], distance) <= radius }
  }
}

spec fn are_far<E>(
  ours: [Int],
  theirs: [Int],
  radius: F64,
  distance: fn(Int, Int) -> F64 fails E,
) -> Bool {
  every a in ours {
    every b in theirs { a != b and not (gap(a, b, distance) <= radius) }
  }
}

spec fn are_linked_groups<E>(
  groups: [List<Int>],
  items: [Int],
  radius: F64,
  distance: fn(Int, Int) -> F64 fails E,
) -> Bool {
  (every item: Int {
    items.has(item) == any group in groups { group.has(item) }
  })
    and (every group in groups { is_chained(group, radius, distance) })
    and every b in 0..groups.size {
      every a in 0..b { are_far(groups[a], groups[b], radius, distance) }
    }
}

// Whether the groups have gained just those of the others that are near a core, each beside its
// nearest.
spec fn are_grown<E>(
  grown: [List<Int>],
  groups: [List<Int>],
  cores: [Int],
  others: [Int],
  radius: F64,
  distance: fn(Int, Int) -> F64 fails E,
) -> Bool {
  grown.size == groups.size
    and are_disjoint(grown)
    and (every at, members in grown {
      (every core in groups[at] { members.has(core) }) and every item in members {
        groups[at].has(item)
          or (others.has(item)
            and any core in groups[at] { is_nearest(core, item, cores, radius, distance) })
      }
    })
    and every item in others {
      if cores.any(core => are_near(item, core, radius, distance)) {
        any members in grown { members.has(item) }
      }
    }
}

proof fn grown_groups_are_clusters<E>(
  found: [List<Int>],
  groups: [List<Int>],
  items: [Int],
  cores: [Int],
  others: [Int],
  radius: F64,
  distance: fn(Int, Int) -> F64 fails E,
) {
  require is_symmetric(items, distance) and are_apart(others, cores)
  require every item: Int { items.has(item) == (cores.has(item) or others.has(item)) }
  require are_linked_groups(groups, cores, radius, distance)
  require are_grown(found, groups, cores, others, radius, distance)
  claim are_clusters_around(found, items, cores, radius, distance)

  prove every at in 0..found.size { is_cluster(found[at], items, cores, radius, distance) } by {
    prove every item: Int {
      groups[at].has(item) == (found[at].has(item) and cores.has(item))
    }

    chain_is_connected(groups[at], found[at], cores, radius, distance)
    prove found[at].has(groups[at][0])
    prove every a in groups[at] {
      every b in cores { not are_near(a, b, radius, distance) or groups[at].has(b) }
    }
  }
}

proof fn chain_is_connected<E>(
  group: [Int],
  members: [Int],
  cores: [Int],
  radius: F64,
  distance: fn(Int, Int) -> F64 fails E,
) {
  require is_chained(group, radius, distance)
  require every item: Int { group.has(item) == (members.has(item) and cores.has(item)) }
  claim is_connected(members, cores, radius, distance)

  prove every side: List<Int> { not is_gap(side, members, cores, radius, distance) } by {
    chain_has_no_gap(side, group, members, cores, radius, distance)
  }
}

proof fn chain_has_no_gap<E>(
  side: [Int],
  group: [Int],
  members: [Int],
  cores: [Int],
  radius: F64,
  distance: fn(Int, Int) -> F64 fails E,
) {
  require is_chained(group, radius, distance)
  require every item: Int { group.has(item) == (members.has(item) and cores.has(item)) }
  claim not is_gap(side, members, cores, radius, distance)

  if is_gap(side, members, cores, radius, distance) {
    prove every a in group {
      every b in group {
        if gap(a, b, distance) <= radius { side.has(a) == side.has(b) }
      }
    }

    chain_is_on_one_side(side, group, group.size, radius, distance)
  }
}

proof fn chain_is_on_one_side<E>(
  side: [Int],
  group: [Int],
  count: Int,
  radius: F64,
  distance: fn(Int, Int) -> F64 fails E,
) {
  require is_chained(group, radius, distance) and 0 <= count <= group.size
  require every a in group {
    every b in group {
      if gap(a, b, distance) <= radius { side.has(a) == side.has(b) }
    }
  }

  decreases count
  claim every at in 0..count { side.has(group[at]) == side.has(group[0]) }

  if count > 0 {
    chain_is_on_one_side(side, group, count - 1, radius, distance)
  }
}

proof fn order_is_ignored<E>(
  a: [List<Int>],
  b: [List<Int>],
  items: [Int],
  cores: [Int],
  radius: F64,
  distance: fn(Int, Int) -> F64 fails E,
) {
  require a.size == b.size and every at, members in b { have_same_members(members, a[at]) }
  require are_clusters_around(a, items, cores, radius, distance)
  claim are_clusters_around(b, items, cores, radius, distance)

  prove every at, members in a {
    every item: Int { members.has(item) == b[at].has(item) }
  }

  prove are_disjoint(b)
  prove leave_out_none(b, items, cores, radius, distance)
  prove every at in 0..b.size { is_cluster(b[at], items, cores, radius, distance) } by {
    cluster_ignores_order(a[at], b[at], items, cores, radius, distance)
  }
}

proof fn cluster_ignores_order<E>(
  a: [Int],
  b: [Int],
  items: [Int],
  cores: [Int],
  radius: F64,
  distance: fn(Int, Int) -> F64 fails E,
) {
  require have_same_members(b, a) and is_cluster(a, items, cores, radius, distance)
  claim is_cluster(b, items, cores, radius, distance)

  prove every side: List<Int> { not is_gap(side, b, cores, radius, distance) } by {
    prove is_connected(a, cores, radius, distance)
    prove not is_gap(side, a, cores, radius, distance)
    if is_gap(side, b, cores, radius, distance) {
      gap_ignores_order(side, a, b, cores, radius, distance)
    }
  }

  prove is_connected(b, cores, radius, distance)
}

proof fn gap_ignores_order<E>(
  side: [Int],
  a: [Int],
  b: [Int],
  cores: [Int],
  radius: F64,
  distance: fn(Int, Int) -> F64 fails E,
) {
  require have_same_members(b, a) and is_gap(side, b, cores, radius, distance)
  claim is_gap(side, a, cores, radius, distance)
}
