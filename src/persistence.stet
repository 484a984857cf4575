// Decides which features persist when the slicing changes.

part proofs/persistence

import ./lists { is_ascending }
import ./matching { Percent, are_alike, pair_up }

pub type MatchCount = Int where it >= 1

// What it takes to be stable. A feature's own slicing doesn't count as a match.
pub data Stability { required_matches: MatchCount, min_shared_percent: Percent }

// The same feature in another slicing's view, by its position among that view's branches or loops.
pub data Match { view: Int, feature: Int }

// A branch or a loop.
pub data Feature {
  nodes: List<Int>,    // In order along the branch, or around the loop.
  members: List<Int>,  // The items of those nodes, in ascending order.
  tip: Int? = none,    // The node at a branch's free end, if it has one.
  matches: List<Match> = [],
  is_stable: Bool = false,
}

// Whether a feature of view `own` is called stable exactly when it has enough matches, and whether
// those are real: each is in a different view from it and from the rest, and has members like its
// own.
pub spec fn is_judged(feature: Feature, own: Int, views: [List<Feature>], rule: Stability) -> Bool {
  feature.is_stable == (feature.matches.size >= rule.required_matches)
    and (every found in feature.matches { is_match(found, feature.members, own, views, rule) })
    and every b in 0..feature.matches.size {
      every a in 0..b { feature.matches[a].view < feature.matches[b].view }
    }
}

spec fn is_match(
  found: Match,
  members: [Int],
  own: Int,
  views: [List<Feature>],
  rule: Stability,
) -> Bool {
  found.view != own
    and 0 <= found.view < views.size
    and 0 <= found.feature < views[found.view].size
    and are_alike(members, views[found.view][found.feature].members, rule.min_shared_percent)
}

// Whether no match is overlooked. If two features of different views are alike, then the first has
// a match in the second's view, or the second has gone to another feature of the first's.
pub spec fn are_fully_matched(views: [List<Feature>], percent: Int) -> Bool {
  every own, ours in views {
    every view, theirs in views { view == own or overlook_none(ours, view, theirs, percent) }
  }
}

spec fn overlook_none(ours: [Feature], view: Int, theirs: [Feature], percent: Int) -> Bool {
  every our in ours {
    every at, their in theirs {
      if are_alike(our.members, their.members, percent) {
        (any found in our.matches { found.view == view }) or any rival in ours {
          any found in rival.matches { found.view == view and found.feature == at }
        }
      }
    }
  }
}

pub spec fn are_judged(views: [List<Feature>], rule: Stability) -> Bool {
  every own, features in views {
    every feature in features { is_judged(feature, own, views, rule) }
  }
}

// Whether the features are rightly judged and fully matched, if only these items count as members.
pub spec fn are_matched(views: [List<Feature>], counted: [Int], rule: Stability) -> Bool {
  opaque
  counted.size <= Size.max_items()
    and are_judged(cut_down(views, counted), rule)
    and are_fully_matched(cut_down(views, counted), rule.min_shared_percent)
}

spec fn cut_down(views: [List<Feature>], counted: [Int]) -> [List<Feature>] {
  require counted.size <= Size.max_items()

  views.map(features => features.map(each => Feature {
    ..each,
    members: among(each.members, counted),
  }))
}

// The members that are among these items, by their positions there.
spec fn among(members: [Int], items: [Int]) -> [Int] {
  claim result.size <= items.size and every at in result { 0 <= at < items.size }

  range_list(0, items.size).filter(at => items.get(at) is some(item) and members.has(item))
}

// Whether these are the same features, however they've been judged.
pub spec fn are_same(a: [Feature], b: [Feature]) -> Bool {
  a.size == b.size and every at, feature in a {
    feature.nodes == b[at].nodes and feature.members == b[at].members and feature.tip == b[at].tip
  }
}

// Takes each view's branches, or each view's loops, and fills in `matches` and `is_stable`.
pub fn judge(views: [List<Feature>], rule: Stability) -> List<List<Feature>> {
  claim result.size == views.size
    and every own, features in result { are_same(features, views[own]) }
  claim are_judged(result, rule)
  claim are_fully_matched(result, rule.min_shared_percent)

  List.filled_by(views.size, own => judge_view(views, own, rule))
}

fn judge_view(views: [List<Feature>], own: Size, rule: Stability) -> List<Feature> {
  require own < views.size
  claim are_same(result, views[own])
  claim every feature in result { is_judged(feature, own, views, rule) }
  claim every view, theirs in views {
    view == own or overlook_none(result, view, theirs, rule.min_shared_percent)
  }

  partners = List.filled_by(views.size, view => {
    if view == own { return [] }
    partners_among(views[own], views[view], rule.min_shared_percent)
  })

  List.filled_by(views[own].size, at => {
    matches = matches_of(partners, own, at)
    Feature { ..views[own][at], is_stable: matches.size >= rule.required_matches, matches }
  })
}

fn partners_among(ours: [Feature], theirs: [Feature], percent: Percent) -> List<Int?> {
  claim result.size == ours.size
  claim every at, partner in result {
    if partner is some(other) {
      0 <= other < theirs.size and are_alike(ours[at].members, theirs[other].members, percent)
    }
  }

  claim every at, our in ours {
    every other, their in theirs {
      if are_alike(our.members, their.members, percent) {
        result[at] is not none or result.has(other)
      }
    }
  }

  pair_up(ours.map(feature => feature.members), theirs.map(feature => feature.members), percent)
}

fn matches_of(partners: [List<Int?>], own: Int, at: Int) -> List<Match> {
  claim every found in result {
    found.view != own
      and 0 <= found.view < partners.size
      and partners[found.view].get(at) is some(partner)
      and partner == found.feature
  }

  claim every b in 0..result.size {
    every a in 0..b { result[a].view < result[b].view }
  }

  claim every view, in_view in partners {
    if view != own and in_view.get(at) is some(partner) and partner is some(feature) {
      any found in result { found.view == view and found.feature == feature }
    }
  }

  var matches = List<Match>()
  for view, in_view in partners {
    if view != own and in_view[at] is some(feature) { matches.push(Match { view, feature }) }
  }

  matches
}
