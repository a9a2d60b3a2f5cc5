import ./samples { basket, weave_among }

const starting = Twig { id: 0, length: 440, bend: 30, pose: Pose { x: 0, y: 0, heading: 0 } }

// Writes a twig's passes as "o3 u4", for over twig 3 and then under twig 4.
fn passes(nest: Nest, twig: Int) -> Text {
  nest.weave()[twig].map(pass => "{if pass.is_over { "o" } else { "u" }}{pass.other}").join(" ")
}

test "a twig meets its crossings in order along it, and not in the order that twigs were laid" {
  nest = basket([-50, 0, 50], [60, -60, 0])
  expect passes(nest, 0) == "u4 o5 o3"
  expect passes(nest, 3) == "u0 o1 u2"
}

test "a flip changes one crossing, as both of its twigs see it" {
  var nest = basket([-50, 0, 50], [-50, 0, 50])
  nest.flip(Pair { first: 0, second: 4 })
  expect passes(nest, 0) == "o3 o4 o5"
  expect passes(nest, 4) == "u0 u1 o2"
}

test "a twig that slides stays woven" {
  var nest = basket([-50, 0, 50], [-50, 0, 50])
  nest.move(4, Pose { x: 20, y: 30, heading: 95 })
  expect passes(nest, 4) == "o0 u1 o2"
}

test "a twig that's taken out and laid back lies on top" {
  twig = each(1, 4)
  var nest = basket([-50, 0, 50], [-50, 0, 50])
  home = nest.twigs[twig].pose
  nest.move(twig, Pose { x: 500, y: 0, heading: 90 })
  expect passes(nest, twig) == ""
  nest.move(twig, home)
  expect passes(nest, twig) == if twig == 1 { "o3 o4 o5" } else { "o0 o1 o2" }
}

test "two bowed twigs have two crossings, which flip separately" {
  bowed = Twig { id: 0, length: 400, bend: 120, pose: Pose { x: 0, y: -30, heading: 0 } }
  var nest = Nest([bowed, Twig { ..bowed, pose: Pose { x: 0, y: 30, heading: 180 } }], [])
  expect passes(nest, 0) == "o1 u1"
  nest.flip(Pair { first: 0, second: 1 })
  expect passes(nest, 0) == "o1 o1" and passes(nest, 1) == "u0 u0"
}

test "the twigs after one that's removed move down a number, and stay woven" {
  var nest = basket([-50, 0, 50], [-50, 0, 50])
  nest.remove(1)
  expect nest.twigs.map(twig => twig.pose.y) == [-50, 50, 0, 0, 0]
  expect passes(nest, 1) == "o2 u3 o4" and passes(nest, 3) == "o0 o1"
}

test "three twigs through one point meet in the same order once an earlier twig is removed" {
  spare = Twig { ..starting, pose: Pose { x: 450, y: 0, heading: 90 } }
  star = [0, 60, 120].map(heading => Twig { ..spare, pose: Pose { x: 0, y: 0, heading } })
  var nest = samples.woven(List.filled(each(1..18), spare) + star)
  before = weave_among(nest, nest.twigs[1..])
  nest.remove(0)
  expect weave_among(nest, nest.twigs) == before
}

test "removing any twig from a heap leaves the others woven as they were" (seed: u32) {
  nest = samples.heap(seed)
  for gone in nest.twigs {
    var after = copy nest
    after.remove(gone.id)
    expect weave_among(after, after.twigs)
      == weave_among(nest, nest.twigs.filter(twig => twig != gone))
  }
}

test "a twig that's bent across another lies on top at both crossings" {
  var nest = Nest([starting, Twig { ..starting, pose: Pose { x: 0, y: -60, heading: 0 } }], [])
  expect passes(nest, 1) == ""
  nest.reshape(1, 440, 150)
  expect passes(nest, 1) == "o0 o0" and nest.twigs[1].pose == Pose { x: 0, y: -60, heading: 0 }
}

test "a twig that grows into a wall is pushed in" {
  var nest = Nest([Twig { ..starting, pose: Pose { x: 0, y: 100, heading: 90 } }], [])
  nest.reshape(0, 560, 30)
  expect nest.twigs[0].pose == Pose { x: 0, y: 8, heading: 90 }
}

test "a twig that's shortened keeps the crossing that it still has, and grows back on top" {
  var nest = basket([-60, 0, 60], [-60, 0, 60])
  expect passes(nest, 0) == "o3 u4 o5" and passes(nest, 1) == "u3 o4 u5"
  for twig in [0, 1] { nest.reshape(twig, 100, 5) }
  expect passes(nest, 0) == "u4" and passes(nest, 1) == "o4"
  for twig in [0, 1] { nest.reshape(twig, 400, 5) }
  expect passes(nest, 0) == "o3 u4 o5" and passes(nest, 1) == "o3 o4 o5"
}

test "a new twig lies on top, even where one that was removed lay underneath" {
  var nest = basket([-50, 0, 50], [-50, 0, 50])
  last = nest.twigs[5]
  nest.remove(5)
  nest.add(last)
  expect passes(nest, 5) == "o0 o1 o2"
}

test "a new twig takes a grain that no other has" {
  var nest = basket([-50, 0], [-50, 0])
  nest.remove(1)
  for _ in 0..2 { nest.add(starting) }
  expect nest.twigs.map(twig => twig.grain) == [0, 2, 3, 1, 4]
}

test "adding to a heap, or reshaping any twig of it, leaves the others woven as they were" (
  seed: u32,
  length: Length,
  bend: Bend,
) {
  nest = samples.heap(seed)
  for twig in nest.twigs {
    others = nest.twigs.filter(other => other != twig)
    var reshaped = copy nest, larger = copy nest
    reshaped.reshape(twig.id, length, bend)
    expect weave_among(reshaped, others) == weave_among(nest, others)
    larger.add(Twig { ..twig, length, bend })
    expect weave_among(larger, nest.twigs) == weave_among(nest, nest.twigs)
  }
}
