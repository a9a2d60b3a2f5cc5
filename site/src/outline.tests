// An L, which runs clockwise. It's 40 by 30, less a notch of 30 by 20 at the top right.
const corners = [(0.0, 0.0), (10.0, 0.0), (10.0, 20.0), (40.0, 20.0), (40.0, 30.0), (0.0, 30.0)]
const ell = Outline { points: corners.map(((x, y)) => Vector { x, y }) }

test "an outline's area is negative if it runs counterclockwise" {
  expect ell.area() == 600.0
  expect Outline { points: ell.points.reversed() }.area() == -600.0
}

test "a notch is outside, and a point that's level with a corner isn't miscounted" {
  expect not ell.contains(Vector { x: 20.0, y: 10.0 })
  expect ell.contains(Vector { x: 5.0, y: 20.0 })
  expect not ell.contains(Vector { x: -5.0, y: each(0.0, 20.0, 30.0) })
}

test "the nearest point may be a corner, or partway along any side, even the one that closes it" {
  expect ell.nearest_to(Vector { x: 50.0, y: 35.0 }) == Vector { x: 40.0, y: 30.0 }
  expect ell.nearest_to(Vector { x: 25.0, y: 15.0 }) == Vector { x: 25.0, y: 20.0 }
  expect ell.nearest_to(Vector { x: 2.0, y: 15.0 }) == Vector { y: 15.0 }
}
