// Why the matches that were found for the representatives are still right for the whole list.

part of persistence

pub spec fn are_within(features: [Feature], item_count: Int) -> Bool {
  every each in features {
    is_ascending(each.members) and every item in each.members { 0 <= item < item_count }
  }
}

pub proof fn all_items_count(views: [List<Feature>], item_count: Int, rule: Stability) {
  require 0 <= item_count <= Size.max_items()
  require are_judged(views, rule) and are_fully_matched(views, rule.min_shared_percent)
  require every features in views { are_within(features, item_count) }
  claim are_matched(views, range_list(0, item_count), rule)

  spec all = range_list(0, item_count)
  prove every own in 0..views.size { identical(cut_down(views, all)[own], views[own]) } by {
    prove every each in views[own] { among(each.members, all) == each.members } by {
      all_are_among(each.members, item_count)
    }
  }
}

proof fn all_are_among(members: [Int], item_count: Int) {
  require is_ascending(members) and every item in members { 0 <= item < item_count }
  claim among(members, range_list(0, item_count)) == members

  spec found = among(members, range_list(0, item_count))
  prove every item in members { found.has(item) } by {
    prove range_list(0, item_count)[item] == item
  }

  same_members_sorted(found, members, (a, b) => a < b)
}

pub spec fn differ_only_in_members(features: [Feature], before: [Feature]) -> Bool {
  features.size == before.size and every at, each in features {
    identical(each, Feature { ..before[at], members: each.members })
  }
}

// Whether these are the same features, with the items that their members stand in for.
pub spec fn have_grown(features: [Feature], before: [Feature], stand_ins: [Int]) -> Bool {
  differ_only_in_members(features, before) and every at, each in features {
    every item, stand_in in stand_ins { each.members.has(item) == before[at].members.has(stand_in) }
  }
}

proof fn are_among_alike(ours: [Int], our_items: [Int], theirs: [Int], their_items: [Int]) {
  require our_items.size == their_items.size
    and every at, item in our_items { ours.has(item) == theirs.has(their_items[at]) }
  claim among(ours, our_items) == among(theirs, their_items)
}

pub proof fn expansion_keeps_matches(
  views: [List<Feature>],
  before: [List<Feature>],
  counted: [Int],
  stand_ins: [Int],
  rule: Stability,
) {
  require are_matched(before, range_list(0, counted.size), rule)
  require views.size == before.size
    and every own, features in views { have_grown(features, before[own], stand_ins) }
  require every at, item in counted { 0 <= item < stand_ins.size and stand_ins[item] == at }
  claim are_matched(views, counted, rule)

  spec all = range_list(0, counted.size)
  prove every own in 0..views.size {
    identical(cut_down(views, counted)[own], cut_down(before, all)[own])
  } by {
    prove every at in 0..views[own].size {
      among(views[own][at].members, counted) == among(before[own][at].members, all)
    } by {
      are_among_alike(views[own][at].members, counted, before[own][at].members, all)
    }
  }
}
