// Checks that a noisy stretch between two forks, or between a loop and a fork, is a stable branch.

import mapper { Options, Shape }
import random
import ./clouds {
  Point, Stroke, by_height, by_place, double_fork, five_slicings, forked_lollipop, mirrored,
  ring_of, sample, turned,
}
import ./helpers { stable }

// How many stable features of each kind the clearest view has. A bridge is a branch with no tip.
data Tally { loops: Int = 0, arms: Int, bridges: Int = 0 }

fn tally(shape: Shape) -> Tally {
  view = shape.clearest()
  Tally {
    loops: stable(view.loops).size,
    arms: view.branches.count(each => each.is_stable and each.tip is not none),
    bridges: view.branches.count(each => each.is_stable and each.tip is none),
  }
}

const seeds: List<Int> = List.filled_by(40, at => at + 1)

fn percent_with(expected: Tally, draw: fn(Int) -> Shape) -> Int {
  100 * seeds.count(seed => tally(draw(seed)) == expected) / seeds.size
}

test "the trunk of a double fork is stable in three draws of four" {
  (half, count) = each((0.7, 1500), (0.7, 3000), (1.0, 1500))
  percent = percent_with(Tally { arms: 4, bridges: 1 }, seed => {
    points = sample(double_fork(half), count, 0.04, seed)
    by_place(points)
  })

  expect percent >= 75
}

test "so it is with thinning" {
  percent = percent_with(Tally { arms: 4, bridges: 1 }, seed => {
    points = sample(double_fork(0.7), 3000, 0.04, seed)
    by_place(points, Options { max_representatives: 400 })
  })

  expect percent >= 75
}

test "so it is by one score" {
  percent = percent_with(Tally { arms: 4, bridges: 1 }, seed => {
    points = sample(double_fork(0.7), 3000, 0.04, seed)
    by_height(points)
  })

  expect percent >= 75
}

test "the stem from a ring to a fork is stable in three draws of four, by y or by -y" {
  sign = each(1.0, -1.0)
  percent = percent_with(Tally { loops: 1, arms: 2, bridges: 1 }, seed => {
    by_place(mirrored(sample(forked_lollipop, 1500, 0.04, seed), 1.0, sign))
  })

  expect percent >= 75
}

test "a single fork has its three arms in nine draws of ten, however it's turned" {
  percent = percent_with(Tally { arms: 3 }, seed => {
    points = turned(sample(clouds.fork, 1500, 0.05, seed), 9 * seed)
    by_place(points)
  })

  expect percent >= 90
}

fn draw_between(edit rng: random.Rng, low: F64, high: F64) -> F64 {
  low + (high - low) * rng.float()
}

// Two uneven arms from (0, y), which head up if `sign` is 1, and down if it's -1.
fn random_fork(edit rng: random.Rng, y: F64, sign: F64) -> List<Stroke> {
  [-1.0, 1.0].map(side => {
    (angle, length) =
      (draw_between(edit rng, 40.0, 60.0).to_radians(), draw_between(edit rng, 2.0, 2.5))
    Stroke.line(0.0, y, side * length * angle.sin(), y + sign * length * angle.cos())
  })
}

// The first stroke joins a fork to a ring or another fork. It's about as short as README.md says
// that such a stretch can be, for a figure that's 5 or 6 across.
fn random_figure(edit rng: random.Rng, has_ring: Bool) -> List<Stroke> {
  length = if has_ring {
    draw_between(edit rng, 1.8, 2.4)
  } else {
    draw_between(edit rng, 1.3, 1.9)
  }

  far_end: List<Stroke> = if has_ring {
    [:circle(0.0, length + 1.0, 1.0)]
  } else {
    random_fork(edit rng, length, 1.0)
  }

  [Stroke.line(0.0, 0.0, 0.0, length)] + random_fork(edit rng, 0.0, -1.0) + far_end
}

// Only a share of the draws is promised, so these tests draw their own, from a fixed seed.
test "any such figure, however it's turned, mostly has a stable branch with most of that stretch" {
  has_ring = each(false, true)
  var rng = random.new(1), found = 0
  for seed in 0..100 {
    upright = sample(random_figure(edit rng, has_ring), 1500, 0.04, seed)
    points = turned(upright, rng.below(360))
    shape = by_place(points)
    bridges = shape.clearest().branches.filter(each => each.is_stable and each.tip is none)
    [bridge] = bridges else continue

    held = bridge.members.count(item => upright[item].stroke == 0)
    if 2 * held > upright.count(point => point.stroke == 0) { found += 1 }
  }

  expect found >= 75
}

test "arms that all meet at one point have no stable branch between them" {
  (bands, overlap) = each((8, 0.4), (12, 0.4), (16, 0.5))
  var rng = random.new(1)
  for seed in seeds {
    strokes = random_fork(edit rng, 0.0, 1.0) + random_fork(edit rng, 0.0, -1.0)
    points = turned(sample(strokes, 1500, 0.04, seed), rng.below(360))
    options = Options { slicings: five_slicings(bands, overlap) }
    expect tally(by_place(points, options)).bridges == 0
  }
}

test "a line between two rings is a stable branch with no tip" {
  rings =
    [3.0, -3.0].flat_map(shift => ring_of(200).map(point => Point { ..point, y: point.y + shift }))
  line = List.filled_by(119, at => Point { x: 0.0, y: -2.0 + F64(at + 1) / 30.0 })
  view = by_place(rings + line).clearest()
  expect view.loops.map(each => each.is_stable) == [true, true]

  [branch] = view.branches else panic("there's one branch")
  expect branch.is_stable and branch.tip is none and branch.members.has(459)
}
