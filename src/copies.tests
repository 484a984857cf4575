import random
import ./sketches { numbered }

type Kinds = Int where 401 <= it <= 600
type Rarity = Int where 1 <= it <= 3000

// Nearly all kinds are equally near, so whether two look alike depends on which others are asked.
data Haze { kinds: Kinds, rarity: Rarity, is_usually_zero: Bool }

fn Haze.distance(self, a: Int, b: Int) -> F64 {
  if a == b { return [0.0, 1e-12, 1e-9][a % 3] }
  if (a * b + a + b) % (@rarity + @kinds) == 7 { return 1.0 }
  if @is_usually_zero { 0.0 } else { 1e-12 }
}

test "copies at the end don't change which items count, even if only a sample is asked" (
  haze: Haze,
  seed: u32,
) {
  var rng = random.new(seed)
  kinds = List.filled_by(haze.kinds, kind => kind)
    + List.filled_by(1 + rng.below(300), _ => Int(rng.below(haze.kinds)))
  expect without_copies(numbered(kinds.size), (a, b) => haze.distance(kinds[a], kinds[b]))
    == without_copies(numbered(haze.kinds), (a, b) => haze.distance(a, b))
}

test "one item among thousands is enough to tell two near ones apart" {
  (a, b, teller) = (500, 1500, each(1, 777, 1999))
  places = List.filled_by(2000, item => F64(if item == b { a } else { item }))
  for is_told in [false, true] {
    counted = without_copies(numbered(places.size), (x, y) => {
      is_telling = is_told and (min(x, y), max(x, y)) == (min(b, teller), max(b, teller))
      (places[x] - places[y]).abs() + if is_telling { 0.5 } else { 1e-12 }
    })

    expect counted.size == if is_told { 2000 } else { 1999 }
  }
}

test "many copies of a few items take a steady number of distances each" {
  (kinds, rounding) = (each(1, 2, 100), each(0.0, 2.2e-16))
  var calls = 0
  counted = without_copies(numbered(10_000), (a, b) => {
    calls += 1
    if a % kinds == b % kinds { rounding } else { 1.0 }
  })

  expect counted == List.filled_by(max(kinds, 2), item => item)
  expect calls < 1500 * 10_000
}

// All kinds are equally far apart.
fn counted_kinds(kinds: [Int], scores: Scores, rounding: F64) -> List<Int> {
  without_copies(scores, (a, b) => if kinds[a] == kinds[b] { rounding } else { 1.0 })
}

test "among 200 items that all tie, or in a list of 1,000, copies are found whatever their scores" {
  (count, length) = each((200, 20_000), (990, 1000))
  var kinds = List.filled_by(length, item => item % count), rng = random.new(0)
  rng.shuffle(edit kinds)
  expect counted_kinds(kinds, numbered(length), 0.0).map(item => kinds[item])
    == Set.of(kinds).keys()
}

type Many = Int where 1200 <= it <= 1500
type Levels = Int where 1 <= it <= 2000

test "among more, a copy with the same scores is found wherever it comes" (
  count: Many,
  levels: Levels,
  is_rounded: Bool,
  seed: u32,
) {
  var rng = random.new(seed)
  var kinds = List.filled_by(count, kind => kind) + List.filled_by(200, _ => Int(rng.below(count)))
  rng.shuffle(edit kinds)

  // Several kinds may have the same scores, and a score of 0 has either sign.
  zeros = kinds.map(_ => if rng.below(2) == 0 { 0.0 } else { -0.0 })
  scores = Scores.two(kinds.map(kind => F64(kind % levels)), zeros)
  expect counted_kinds(kinds, scores, if is_rounded { 2.2e-16 } else { 0.0 })
      .map(item => kinds[item])
    == Set.of(kinds).keys()
}

test "a crowd of copies doesn't hide those of a different item that's 0 from it" {
  (idle, other) = (-1, -2)
  crowd = List.filled(2000, idle)
  kinds = List.filled_by(2000, kind => kind) + crowd + [other] + crowd + [other] + crowd + [other]
  counted = without_copies(numbered(kinds.size), (a, b) => {
    if kinds[a] < 0 and kinds[b] < 0 { return 0.0 }

    // Only the first hundred can't tell the two apart, which puts them in one chain.
    (low, high) = (min(kinds[a], kinds[b]), max(kinds[a], kinds[b]))
    F64(high - if low == other and high < 100 { idle } else { low })
  })

  expect counted.map(item => kinds[item]) == Set.of(kinds).keys()
}
