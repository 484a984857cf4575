import random

type Kinds = Int where 401 <= it <= 600
type Rarity = Int where 1 <= it <= 3000

// Nearly all kinds are equally near, so whether two look alike depends on which others are asked.
data Haze { kinds: Kinds, rarity: Rarity, is_usually_zero: Bool }

fn Haze.gap(self, a: Int, b: Int) -> F64 {
  if a == b { return [0.0, 1e-12, 1e-9][a % 3] }
  if (a * b + a + b) % (@rarity + @kinds) == 7 { return 1.0 }
  if @is_usually_zero { 0.0 } else { 1e-12 }
}

test "copies at the end don't change which items count, even if only a sample is asked" (
  haze: Haze,
  seed: u32,
) {
  var rng = random.new(seed)
  kinds = List.filled_by(haze.kinds, kind => kind)
    + List.filled_by(1 + rng.below(300), _ => Int(rng.below(haze.kinds)))
  expect without_copies(kinds.size, (a, b) => haze.gap(kinds[a], kinds[b]))
    == without_copies(haze.kinds, (a, b) => haze.gap(a, b))
}

test "one item among thousands is enough to tell two near ones apart" {
  (a, b, teller) = (500, 1500, each(1, 777, 1999))
  places = List.filled_by(2000, item => F64(if item == b { a } else { item }))
  for is_told in [false, true] {
    counted = without_copies(places.size, (x, y) => {
      is_telling = is_told and (min(x, y), max(x, y)) == (min(b, teller), max(b, teller))
      (places[x] - places[y]).abs() + if is_telling { 0.5 } else { 1e-12 }
    })

    expect counted.size == if is_told { 2000 } else { 1999 }
  }
}

test "many copies of a few items take a steady number of distances each" {
  (kinds, rounding) = (each(1, 2, 100), each(0.0, 2.2e-16))
  var calls = 0
  counted = without_copies(10_000, (a, b) => {
    calls += 1
    if a % kinds == b % kinds { rounding } else { 1.0 }
  })

  expect counted == List.filled_by(max(kinds, 2), item => item)
  expect calls < 1500 * 10_000
}
