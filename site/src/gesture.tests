import ./samples { across, down, woven }
import ./twig { Pose }

test "a twig turns by its end even if there's a crossing there" {
  (nest, from) = (woven([across(0), down(180)]), Vector { x: 180.0 })
  target = target_at(nest, none, from, 17.0) else panic("the twigs cross here")
  expect target is :crossing(_)
  var press = Gesture { pointer: 1, target, twig: target.twig(nest, none), from, slack: 8.0 }
  press.follow(Vector { y: 180.0 })
  expect press.applied_to(nest).twigs[0].pose == Pose { x: 0, y: 0, heading: 90 }
}

test "the chosen twig can be taken from under another" {
  nest = woven([across(0), down(0), down(100)])
  target = target_at(nest, none, Vector {}, 17.0) else panic("the twigs cross here")
  expect target.twig(nest, 1) == 1 and target.twig(nest, 2) == 0
}
