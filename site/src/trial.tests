import ./crossing { Pair }
import ./samples { across, basket, down, heap, woven }
import ./twig { Pose }

test "a close basket lifts whole and carries an egg" {
  trial = Trial.of(basket([-60, 0, 60], [-60, 0, 60]), 50.0)
  expect trial.kept.size == 6 and trial.falls == []
  expect trial.egg_test.verdict == :safe
}

test "one wrong crossing loosens two twigs, and the rest slip after them" {
  var nest = basket([-60, 0, 60], [-60, 0, 60])
  nest.flip(Pair { first: 2, second: 5 })
  expect grips(nest) == [:slipping, :slipping, :loose, :slipping, :slipping, :loose]
  expect Trial.of(nest, 50.0).falls == [2, 3, 0, 1, 4, 5]
  expect Trial.of(nest, 50.0).egg_test.verdict == :no_mat
}

test "a twig across a wide hole only saves the egg once it's woven in" {
  var nest = basket([-100, 0, 100], [-110, -50, 50, 400])
  nest.move(6, Pose { x: 0, y: 0, heading: 90 })
  expect Trial.of(nest, 40.0).falls == [6]
  expect Trial.of(nest, 40.0).egg_test.verdict == :wide_holes(2)
  nest.flip(Pair { first: 1, second: 6 })
  expect Trial.of(nest, 40.0).egg_test.verdict == :safe
}

test "a lone twig falls if it's in the mailbox, but not if it's on the door" {
  nest = woven([across(0), down(400)])
  expect grips(nest) == [:loose, :spare]
  expect Trial.of(nest, 50.0).falls == [0]
}

test "a twig on the door isn't spare if it crosses anything, so it falls" {
  rungs = each(1..=3)
  nest = Nest([down(450)] + List.filled_by(rungs, at => across(50 * at, x: 450, length: 200)), [])
  expect spare_twigs(nest) == []
  expect Trial.of(nest, 50.0).falls == List.filled_by(rungs + 1, twig => twig)
}

test "a twig is on the door once its middle is past the hinge" {
  expect spare_twigs(woven([across(-50, x: 300), across(50, x: 301)])) == [1]
}

test "partway through a lift, a twig turns loose just when its help has fallen" {
  var nest = basket([-60, 0, 60], [-60, 0, 60])
  nest.flip(Pair { first: 2, second: 5 })
  expect grips_aloft(nest, nest.twigs) == grips(nest)
  expect grips_aloft(nest, nest.twigs.filter(twig => twig.id != 2))
    == [:slipping, :slipping, :loose, :loose, :loose, :loose]
}

test "the twigs that survive would survive a second lift by themselves" (seed: u32) {
  var nest = heap(seed)
  first = Trial.of(nest, 30.0)
  for twig in first.falls {
    nest.move(twig, Pose { x: 900, y: -900 + 150 * twig, heading: 0 })
  }

  second = Trial.of(nest, 30.0)
  expect second.kept == first.kept and second.egg_test == first.egg_test
}
