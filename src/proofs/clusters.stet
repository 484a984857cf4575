// Why the groups that the code builds are the clusters that dbscan.stet defines.

part of clusters

spec fn have_same_members(a: [Int], b: [Int]) -> Bool {
  (every item in a { b.has(item) }) and every item in b { a.has(item) }
}

// A lemma's numbers have no limit, but `every item: Int` only covers those that fit in an Int.
spec fn fit(items: [Int]) -> Bool {
  every item in items { Int.min_value() <= item <= Int.max_value() }
}

// Whether each item but the first is a neighbor of an earlier one.
spec fn is_chained(group: [Int], radius: F64, gaps: Gaps) -> Bool {
  group.size >= 1 and every at in 1..group.size {
    any earlier in 0..at { gap(group[earlier], group[at], gaps) <= radius }
  }
}

spec fn are_far(ours: [Int], theirs: [Int], radius: F64, gaps: Gaps) -> Bool {
  every a in ours {
    every b in theirs { a != b and not (gap(a, b, gaps) <= radius) }
  }
}

// Whether each pending item can be added to the chain.
spec fn can_chain(group: [Int], pending: [Int], radius: F64, gaps: Gaps) -> Bool {
  if group.is_empty() { return pending.size == 1 }
  is_chained(group, radius, gaps) and every each in pending {
    any done in group { gap(done, each, gaps) <= radius }
  }
}

// Whether every item is in the group, pending or unreached, and the group has no unreached
// neighbor.
spec fn is_growing(
  group: [Int],
  pending: [Int],
  unreached: [Int],
  items: [Int],
  radius: F64,
  gaps: Gaps,
) -> Bool {
  is_ascending(unreached)
    and are_far(group, unreached, radius, gaps)
    and are_apart(pending, unreached)
    and every item: Int {
      items.has(item) == (unreached.has(item) or group.has(item) or pending.has(item))
    }
}

spec fn are_grouped_but(
  unreached: [Int],
  groups: [List<Int>],
  items: [Int],
  radius: F64,
  gaps: Gaps,
) -> Bool {
  is_ascending(unreached)
    and (every item: Int {
      items.has(item) == (unreached.has(item) or any group in groups { group.has(item) })
    })
    and (every group in groups {
      is_chained(group, radius, gaps) and are_far(group, unreached, radius, gaps)
    })
    and every b in 0..groups.size {
      every a in 0..b { are_far(groups[a], groups[b], radius, gaps) }
    }
}

spec fn are_linked_groups(groups: [List<Int>], items: [Int], radius: F64, gaps: Gaps) -> Bool {
  are_grouped_but([], groups, items, radius, gaps)
}

// Whether the groups have gained just those of the others that are near a core, each beside its
// nearest.
spec fn are_grown(
  grown: [List<Int>],
  groups: [List<Int>],
  cores: [Int],
  others: [Int],
  radius: F64,
  gaps: Gaps,
) -> Bool {
  grown.size == groups.size
    and are_disjoint(grown)
    and (every at, members in grown {
      (every core in groups[at] { members.has(core) }) and every item in members {
        groups[at].has(item)
          or (others.has(item)
            and any core in groups[at] { is_nearest(core, item, cores, radius, gaps) })
      }
    })
    and every item in others {
      if cores.any(core => are_near(item, core, radius, gaps)) {
        any members in grown { members.has(item) }
      }
    }
}

proof fn grown_groups_are_clusters(
  found: [List<Int>],
  groups: [List<Int>],
  items: [Int],
  cores: [Int],
  others: [Int],
  radius: F64,
  gaps: Gaps,
) {
  require fit(items) and fit(cores) and fit(others) and every group in groups { fit(group) }
  require are_apart(others, cores)
  require every item: Int { items.has(item) == (cores.has(item) or others.has(item)) }
  require are_linked_groups(groups, cores, radius, gaps)
  require are_grown(found, groups, cores, others, radius, gaps)
  claim are_clusters_around(found, items, cores, radius, gaps)

  prove every at in 0..found.size { is_cluster(found[at], items, cores, radius, gaps) } by {
    prove every item: Int {
      groups[at].has(item) == (found[at].has(item) and cores.has(item))
    }

    chain_is_connected(groups[at], found[at], cores, radius, gaps)
    prove found[at].has(groups[at][0])
    prove every a in groups[at] {
      every b in cores { not are_near(a, b, radius, gaps) or groups[at].has(b) }
    } by {
      // The core is in some group, and any other is far from this one.
      prove any other in 0..groups.size { groups[other].has(b) }
      prove every other in 0..groups.size {
        other == at or not groups[other].has(b) or not are_near(a, b, radius, gaps)
      }
    }
  }
}

proof fn chain_is_connected(group: [Int], members: [Int], cores: [Int], radius: F64, gaps: Gaps) {
  require is_chained(group, radius, gaps) and fit(group) and fit(cores)
  require every item: Int { group.has(item) == (members.has(item) and cores.has(item)) }
  claim is_connected(members, cores, radius, gaps)

  prove every side: List<Int> { not is_split(side, members, cores, radius, gaps) } by {
    chain_has_no_split(side, group, members, cores, radius, gaps)
  }
}

proof fn chain_has_no_split(
  side: [Int],
  group: [Int],
  members: [Int],
  cores: [Int],
  radius: F64,
  gaps: Gaps,
) {
  require is_chained(group, radius, gaps) and fit(group) and fit(cores)
  require every item: Int { group.has(item) == (members.has(item) and cores.has(item)) }
  claim not is_split(side, members, cores, radius, gaps)

  if is_split(side, members, cores, radius, gaps) {
    chain_is_on_one_side(side, group, group.size, radius, gaps)
  }
}

proof fn chain_is_on_one_side(side: [Int], group: [Int], count: Int, radius: F64, gaps: Gaps) {
  require is_chained(group, radius, gaps) and 0 <= count <= group.size
  require every a in group {
    every b in group {
      if gap(a, b, gaps) <= radius { side.has(a) == side.has(b) }
    }
  }

  decreases count
  claim every at in 0..count { side.has(group[at]) == side.has(group[0]) }

  if count > 0 { chain_is_on_one_side(side, group, count - 1, radius, gaps) }
}

proof fn order_is_ignored(
  a: [List<Int>],
  b: [List<Int>],
  items: [Int],
  cores: [Int],
  radius: F64,
  gaps: Gaps,
) {
  require a.size == b.size and every at, members in b { have_same_members(members, a[at]) }
  require are_clusters_around(a, items, cores, radius, gaps)
  claim are_clusters_around(b, items, cores, radius, gaps)

  prove every at in 0..b.size { is_cluster(b[at], items, cores, radius, gaps) } by {
    cluster_ignores_order(a[at], b[at], items, cores, radius, gaps)
  }
}

proof fn cluster_ignores_order(
  a: [Int],
  b: [Int],
  items: [Int],
  cores: [Int],
  radius: F64,
  gaps: Gaps,
) {
  require have_same_members(b, a) and is_cluster(a, items, cores, radius, gaps)
  claim is_cluster(b, items, cores, radius, gaps)

  prove is_connected(b, cores, radius, gaps)
}
