import ./sketches { numbered }

fn radius_for(places: [F64]) -> Radius {
  choose_radius(numbered(places.size), (a, b) => (places[a] - places[b]).abs())
}

fn evenly(count: Size, step: F64) -> List<F64> { List.filled_by(count, at => F64(at) * step) }

test "there are five slicings, which are coarser for fewer items" {
  bands = [0, 150, 1_000_000].map(count => choose_slicings(count).map(each => Int(each.bands)))
  expect bands == [[3, 4, 5, 6, 7], [6, 7, 8, 9, 10], [8, 9, 10, 11, 12]]
}

test "the radius reaches √n neighbors, in any unit" {
  expect radius_for(evenly(100, 1.0)) == 5.0
  expect radius_for(evenly(100, 0.25)) == 1.25
  expect radius_for(evenly(2500, 1.0)) == 25.0
}

test "a few strays don't stretch it" { expect radius_for(evenly(200, 1.0) + [1e6, -1e9]) == 7.0 }

test "duplicates don't shrink it to nothing" {
  expect radius_for(List.filled(380, -1.0) + evenly(20, 1.0)) == 3.0
}

test "an item that's 0 from all the others doesn't make them its repeats" {
  zero = each(0.0, -0.0)
  expect choose_radius(numbered(101), (a, b) => if min(a, b) == 0 {
    zero
  } else {
    F64((a - b).abs())
  }) == 5.0
}

test "it's 0 if no two items are a finite way apart" {
  expect radius_for([]) == 0.0
  expect radius_for([3.0, 3.0]) == 0.0
  expect choose_radius(numbered(5), (_, _) => F64.infinity()) == 0.0
}

type Place = Int where 0 <= it <= 30

// 0 is no way from any item, and 30 can't be compared with any, even another 30.
fn odd_distance(a: Place, b: Place) -> F64 {
  if a == 30 or b == 30 { F64.infinity() } else { F64(min(a, b) * (a - b).abs()) / 8.0 }
}

// How far each item has to reach for √n others, or for all that it can be compared with, in
// ascending order.
fn plain_reaches<T: Any>(items: [T], distance: fn(T, T) -> F64) -> List<F64> {
  reaches = items.filter_map(item => {
    distances =
      items.map(other => distance(item, other)).filter(apart => 0.0 < apart < F64.infinity())
    distances.sorted_by(apart => apart).first_items(items.size.isqrt()).last()
  })

  reaches.sorted_by(each => each)
}

type Unsampled = List<Place> where it.size <= 400

test "the radius is the 90th percentile of how far the items have to reach" (places: Unsampled) {
  radius = choose_radius(numbered(places.size), (a, b) => odd_distance(places[a], places[b]))
  different =
    Set.of(places.filter(place => place != 30)).keys() + places.filter(place => place == 30)
  reaches = plain_reaches(different, odd_distance)
  expect radius == if reaches.is_empty() { 0.0 } else { reaches[(reaches.size - 1) * 9 / 10] }
}

type Period = Int where 2 <= it <= 30

test "a sample gives about the same radius, even if the items come in a cycle" (period: Period) {
  // Each phase drifts at a speed of its own, so that no item is a repeat.
  places = List.filled_by(401 + 20 * period, at => F64((at % period + 1) * (1_000_000 + at)))
  reaches = plain_reaches(places, (a, b) => (a - b).abs())
  expect reaches[reaches.size * 85 / 100] <= radius_for(places) <= reaches[reaches.size * 95 / 100]
}

type Spots = List<(i8, i8)> where it.size <= 40
type Copies = Int where 1 <= it <= 200
type Repeats = List<(u8, Copies)> where it.size <= 6

fn radius_on_a_grid(spots: [(i8, i8)]) -> Radius {
  choose_radius(numbered(spots.size), (a, b) => {
    (F64(spots[a].0) - F64(spots[b].0)).hypot(F64(spots[a].1) - F64(spots[b].1))
  })
}

test "repeats don't change the radius, however many there are and wherever they come" (
  spots: Spots,
  repeats: Repeats,
  seed: u32,
) {
  if spots.is_empty() { return }
  var all = spots
    + repeats.flat_map(((pick, copies)) => { List.filled(copies, spots[Int(pick) % spots.size]) })

  var rng = random.new(seed)
  rng.shuffle(edit all)
  expect radius_on_a_grid(all) == radius_on_a_grid(Set.of(spots).keys())
}

// On so small a grid, many spots are equally far from all the rest.
type Step = Int where 0 <= it <= 4
type Spot = (Step, Step)
type Crowd = List<Spot> where it.size <= 12

const roundings = [0.0, 2.2e-16, 1e-12, 1e-9]

// A distance in some unit, which rounds each spot's distance from its own copies in some way.
data Ruler { is_tiny: Bool, is_blunt: Bool, rounding: u8 }

fn Ruler.distance(self, a: Spot, b: Spot) -> F64 {
  if a == b { return roundings[(Int(@rounding) + a.0) % roundings.size] }

  // A blunt one puts spots that are side by side 0 apart, and those that are far at infinity.
  steps = F64(a.0 - b.0).hypot(F64(a.1 - b.1))
  if @is_blunt and steps == 1.0 { return 0.0 }
  if @is_blunt and steps > 4.0 { return F64.infinity() }
  if @is_tiny { steps * 1e-12 } else { steps }
}

fn Ruler.radius(self, spots: [Spot]) -> Radius {
  choose_radius(numbered(spots.size), (a, b) => @distance(spots[a], spots[b]))
}

fn copies_of(spots: [Spot], repeats: Repeats) -> List<Spot> {
  repeats.flat_map(((pick, copies)) => List.filled(copies, spots[Int(pick) % spots.size]))
}

test "copies at the end never change the radius, in any unit and however they round" (
  spots: Crowd,
  repeats: Repeats,
  ruler: Ruler,
) {
  if Set.of(spots).size < 2 { return }
  expect ruler.radius(spots + copies_of(spots, repeats)) == ruler.radius(spots)
}

test "copies count once wherever they come, and spots that a third tells apart each count" (
  spots: Crowd,
  repeats: Repeats,
  ruler: Ruler,
  seed: u32,
) {
  // With these among them, no two spots are equally far from all the others.
  different = Set.of(spots + [(0, 0), (4, 0), (0, 1), (3, 4)]).keys()
  sharp = Ruler { ..ruler, is_blunt: false }
  var all = different + copies_of(different, repeats), rng = random.new(seed)

  // A spot that's just as near to another as that one's copies are is only sure to be told from
  // them if the sample has every item.
  if different.any(
    a => different.any(b => a != b and sharp.distance(a, b) == sharp.distance(a, a))
  ) {
    all.truncate(400)
  }

  rng.shuffle(edit all)
  reaches = plain_reaches(different, (a, b) => if a == b { 0.0 } else { sharp.distance(a, b) })
  expect sharp.radius(all) == reaches[(reaches.size - 1) * 9 / 10]
}

test "items that are all copies of one are neighbors" (spot: Spot, more: Copies, ruler: Ruler) {
  expect ruler.radius(List.filled(1 + more, spot)) == ruler.distance(spot, spot)
}

test "items that are more than 1e-9 apart aren't copies" {
  apart = F64.from_bits(F64(1e-9).bits() + 1)
  expect choose_radius(numbered(100), (a, b) => if a % 2 == b % 2 { apart } else { 1.0 }) == apart
  expect choose_radius(numbered(100), (a, b) => if a % 2 == b % 2 { 1e-9 } else { 1.0 }) == 1.0
}

test "a crowd of copies doesn't keep small units from being told apart" {
  // The crowd is as far from each place as from its mirror image, or else from all of them.
  line = evenly(each(40, 500), 1e-12).flat_map(place => [place + 1e-12, -place - 1e-12].list())
  idle = each(0.0, 1e6)
  crowd = List.filled(20_000, idle)
  expect radius_for([idle] + line + crowd) == radius_for([idle] + line)
  expect radius_for(crowd + line) == radius_for([idle] + line)
}
