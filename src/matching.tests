import ./sketches { Item }

test "groups are paired if they share at least the required part of their items" {
  expect pair_up([[1, 2, 3]], [[7], [2, 3, 4]], 50) == [1]
  expect pair_up([[1, 2, 3]], [[7], [2, 3, 4]], 51) == [none]
}

test "a small group doesn't match a large one that contains it" {
  expect pair_up([[1]], [[1, 2, 3]], 50) == [none]
  expect pair_up([[1, 2, 3]], [[1]], 50) == [none]
}

test "of two groups that want one partner, the more alike gets it, and then the lower items" {
  expect pair_up([[1, 2, 3], [1, 2, 3, 4]], [[1, 2, 3, 4]], 50) == [none, 0]
  expect pair_up([[1, 2, 3], [2, 3, 4]], [[1, 2, 3, 4]], 50) == [0, none]
  expect pair_up([[2, 3, 4], [1, 2, 3]], [[1, 2, 3, 4]], 50) == [none, 0]
}

test "empty groups match nothing" {
  expect pair_up([[]], [[]], 1) == [none]
  expect pair_up([[1]], [], 1) == [none]
}

fn likeness(a: Set<Item>, b: Set<Item>) -> F64 {
  100.0 * F64(a.intersection(b).size) / F64(max(a.union(b).size, 1))
}

type Groups = List<Set<Item>> where it.size <= 20

test "two groups that are alike stay apart only if one has as good a partner" (
  ours: Groups,
  theirs: Groups,
  percent: Percent,
) {
  partners = pair_up(
    ours.map(group => group.map(item => Int(item))),
    theirs.map(group => group.map(item => Int(item))),
    percent,
  )

  for a, our in ours {
    for b, their in theirs {
      here = likeness(our, their)
      if here < F64(percent) {
        expect partners[a] != b
      } else {
        expect (partners[a] is some(other) and likeness(our, theirs[other]) >= here)
          or (partners.find(b) is some(rival) and likeness(ours[rival], their) >= here)
      }
    }
  }
}

// Each group has all the items of the hub, and ten of its own.
fn petals(count: Size, hub_size: Size) -> List<List<Int>> {
  List.filled_by(count, at => List.filled_by(hub_size + 10, place => {
    if place < hub_size { place } else { place + 10 * at }
  }))
}

test "a thousand loops through one large node are paired in seconds" {
  loops = petals(1000, 3000)
  expect pair_up(loops, loops, 50) == List.filled_by(1000, at => some(at))
}

test "shared items don't slow pairing, however they're shared and whether or not anything matches" {
  (hub_count, percent) = (each(1, 8), each(50, 100))

  // With several hubs, whose items take turns, each group skips one of them.
  var ours = petals(1000, 3000)
  if hub_count > 1 {
    for at in 0..ours.size {
      ours[at].retain(item => item >= 3000 or (item + at) % hub_count != 0)
    }
  }

  theirs = ours.map(group => group[..group.size - 1].list())
  expect pair_up(ours, theirs, percent)
    == List.filled_by(1000, at => if percent < 100 { some(at) } else { none })
}
