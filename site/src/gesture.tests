import test_tabs
import ./player { board, has_tip_at, open_fresh }
import ./samples { across, down, woven }
import ./twig { Bend, Heading, Length, Pose }

test "a twig turns by its end even if there's a crossing there" {
  (nest, from) = (woven([across(0), down(180)]), Vector { x: 180.0 })
  target = target_at(nest, none, from, 17.0) else panic("the twigs cross here")
  expect target is :crossing(_)
  var press = Gesture { pointer: 1, target, twig: target.twig(nest, none), from, slack: 8.0 }
  press.follow(Vector { y: 180.0 })
  expect press.applied_to(nest).twigs[0].pose == Pose { x: 0, y: 0, heading: 90 }
}

test "the chosen twig can be taken from under another" {
  nest = woven([across(0), down(0), down(100)])
  target = target_at(nest, none, Vector {}, 17.0) else panic("the twigs cross here")
  expect target.twig(nest, 1) == 1 and target.twig(nest, 2) == 0
}

fn pose_after_drag(twig: Twig, from: Vector, to: Vector, reach: F64, chosen: Int? = none) -> Pose {
  nest = woven([twig])
  target = target_at(nest, chosen, from, reach) else panic("the twig is here")
  var press = Gesture { pointer: 1, target, twig: 0, from, slack: reach / 2.0 }
  press.follow(to)
  press.applied_to(nest).twigs[0].pose
}

test "a short twig has less at each end that turns it, and a long one has 40 units" {
  (length, from, to, pose) = each(
    (100, Vector { x: 25.0, y: 2.0 }, Vector { x: 25.0, y: 102.0 }, (0, 100, 0)),
    (100, Vector { x: 40.0 }, Vector { y: 40.0 }, (0, 0, 90)),
    (440, Vector { x: 170.0, y: 17.0 }, Vector { x: 170.0, y: 117.0 }, (0, 100, 0)),
    (440, Vector { x: 190.0, y: 21.0 }, Vector { x: -21.0, y: 190.0 }, (0, 0, 90)),
  )

  twig = Twig { ..across(0), length, bend: 30 }
  expect pose_after_drag(twig, from, to, each(17.0, 30.0))
    == Pose { x: pose.0, y: pose.1, heading: pose.2 }
}

test "any twig turns by 40 units or a fifth at each end, whichever is less, and slides by the rest" (
  length: Length,
  bend: Bend,
  heading: Heading,
) {
  twig = Twig { id: 0, length, bend, pose: Pose { x: 0, y: 0, heading } }
  (reach, chosen, side) = (each(17.0, 30.0), each(none, some(0)), each(-1.0, 1.0))
  sliding_half = max(F64(length) / 2.0 - 40.0, F64(length) * 0.3)
  for along in [
    0.0,
    sliding_half / 2.0,
    sliding_half - 0.5,
    sliding_half + 0.5,
    F64(length) / 2.0,
  ] {
    for aside in [-12.0, 0.0, 12.0] {
      from = twig.arc().point_at(side * along) + twig.arc().outward_at(side * along) * aside
      (to, moved) = if along < sliding_half {
        (from + Vector { x: 100.0 }, twig.slid(Vector { x: 100.0 }))
      } else {
        (from.turned_right(), twig.turned(90))
      }

      expect pose_after_drag(twig, from, to, reach, chosen) == moved.pose
    }
  }
}

test "any twig turns from anywhere within reach of a handle" (length: Length, bend: Bend) {
  twig = each(Twig { ..across(0), length, bend }, Twig { ..across(0), length: 100, bend: 200 })
  reach = each(17.0, 30.0)
  for handle in handles(twig) {
    for degrees in 0..360 by 10 {
      from = handle + Vector.at_angle(F64(degrees).to_radians()) * (reach - 0.1)
      expect pose_after_drag(twig, from, from.turned_right(), reach, 0) == twig.turned(90).pose
    }
  }
}

test "on a phone, a finger that lands 6 pixels from a short twig's middle slides it"
    with test_tabs {
  tab = open_fresh()
  tab.resize(390, 800)
  tab.click("Add a twig")
  tab.press_in("Length", "home")

  // The picture is turned, so the twig's middle is at (0, 562) in it, and a pixel is 1.9 units.
  aside = each(-11.5, 11.5)
  tab.finger_down(board(), aside, 562.0)
  tab.finger_move(board(), aside, 162.0)
  tab.finger_up()
  expect has_tip_at(tab, 6, 155.5, 49.4)
}
