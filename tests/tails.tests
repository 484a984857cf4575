// Checks that a loop's tail is a branch however busy the loop is, and that its rim isn't.

import mapper { Options, View }
import ./clouds { Point, by_place, five_slicings, grid, ring_of }
import ./helpers { stable }

const tail: List<Point> = List.filled_by(150, at => Point { x: 0.0, y: 1.0 + F64(at + 1) / 50.0 })

fn expect_loop_and_tail(view: View) {
  expect stable(view.loops).size == 1
  expect view.branches.size == 1
  tip = view.branches[0].tip else panic("the tail is a dead end")
  expect view.graph.nodes[tip].members.has(view.graph.nodes_of_item.size - 1)
}

test "a long, thin tail is a branch of a ring of 2,000, and of 20,000" {
  points = ring_of(each(2000, 20_000)) + tail
  options = Options { slicings: five_slicings(20, 0.5), radius: 0.1 }
  for view in by_place(points, options).views { expect_loop_and_tail(view) }
}

test "the rim of a grid without its middle isn't a branch" {
  points = grid(0, 100, (x, y) => not (25 <= x < 75 and 25 <= y < 75))
  options = Options { slicings: five_slicings(20, 0.4), min_shared_percent: 20 }
  for view in by_place(points, options).views {
    expect stable(view.loops).size == 1
    expect view.branches == []
  }
}
