// Checks that a noisy stretch between two forks, or between a loop and a fork, is a stable branch.

import mapper { Options, Scores, Shape }
import ./clouds { apart, double_fork, forked_lollipop, heights, places, sample, turned }

// How many stable features of each kind the clearest view has. A bridge is a branch with no tip.
data Tally { loops: Int = 0, arms: Int, bridges: Int = 0 }

fn tally(shape: Shape) -> Tally {
  view = shape.clearest()
  Tally {
    loops: view.loops.count(each => each.is_stable),
    arms: view.branches.count(each => each.is_stable and each.tip is not none),
    bridges: view.branches.count(each => each.is_stable and each.tip is none),
  }
}

const seeds: List<Int> = List.filled_by(40, at => at + 1)

fn percent_with(expected: Tally, draw: fn(Int) -> Shape) -> Int {
  100 * seeds.count(seed => tally(draw(seed)) == expected) / seeds.size
}

test "the trunk of a double fork is stable in three draws of four" {
  (half, count) = each((0.7, 1500), (0.7, 3000), (1.0, 1500))
  percent = percent_with(Tally { arms: 4, bridges: 1 }, seed => {
    points = sample(double_fork(half), count, 0.04, seed)
    mapper.summarize(points, places(points), apart)
  })

  expect percent >= 75
}

test "so it is with thinning" {
  percent = percent_with(Tally { arms: 4, bridges: 1 }, seed => {
    points = sample(double_fork(0.7), 3000, 0.04, seed)
    mapper.summarize(points, places(points), apart, Options { max_representatives: 400 })
  })

  expect percent >= 75
}

test "so it is by one score" {
  percent = percent_with(Tally { arms: 4, bridges: 1 }, seed => {
    points = sample(double_fork(0.7), 3000, 0.04, seed)
    mapper.summarize(points, heights(points), apart)
  })

  expect percent >= 75
}

test "the stem from a ring to a fork is stable in three draws of four, by y or by -y" {
  sign = each(1.0, -1.0)
  percent = percent_with(Tally { loops: 1, arms: 2, bridges: 1 }, seed => {
    points = sample(forked_lollipop, 1500, 0.04, seed)
    scores = Scores.two(points.map(point => point.x), points.map(point => sign * point.y))
    mapper.summarize(points, scores, apart)
  })

  expect percent >= 75
}

test "a single fork has its three arms in nine draws of ten, however it's turned" {
  percent = percent_with(Tally { arms: 3 }, seed => {
    points = turned(sample(clouds.fork, 1500, 0.05, seed), 9 * seed)
    mapper.summarize(points, places(points), apart)
  })

  expect percent >= 90
}
