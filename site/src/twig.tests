const sample = Twig { id: 0, length: 314, bend: 180, pose: Pose { x: 10, y: 20, heading: 0 } }

test "a twig points along its heading, and bows to its right" {
  expect sample.arc().point_at(0.0).distance_to(Vector { x: 10.0, y: 20.0 }) < 0.1
  expect sample.arc().tip().distance_to(Vector { x: 110.0, y: 120.0 }) < 0.1
}

test "a twig slides and turns" {
  expect sample.slid(Vector { x: -30.0, y: 4.6 }).pose == Pose { x: -20, y: 25, heading: 0 }
  expect sample.turned(-5).pose == Pose { x: 10, y: 20, heading: 355 }
}

test "a twig stops at the walls" {
  expect sample.slid(Vector { x: -900.0, y: 900.0 }).pose == Pose { x: -195, y: 185, heading: 0 }
}

test "no part of a twig leaves the mailbox" (length: Length, bend: Bend, to: Pose) {
  twig = Twig { ..sample, length, bend }.placed(to.middle(), to.heading)
  expect twig.pose.is_in_the_mailbox()
  line = twig.arc()
  for point in line.trace(-line.half_length, line.half_length) {
    expect -300.0 < point.x < 600.0 and point.y.abs() < 290.0
  }
}
