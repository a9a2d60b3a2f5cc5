import random
import ./design { Design }
import ./layouts { starting_twig }
import ./row_landing { is_taken }
import ./row_places { row_of }
import ./samples { across, down, weave_among, woven }
import ./trial { grips }
import ./twig { Bend, Length, Pose }
import ./vector { Vector }

fn middles(nest: Nest) -> List<Int> { nest.twigs.map(twig => twig.pose.x) }

fn bowed(x: Int, y: Int = 0) -> Twig { Twig { ..down(x, y), bend: 120 } }

test "twigs that lie across one another's places all move at once" {
  var nest = woven([down(484), down(448)].map(twig => twig.turned(5)))
  line_up(edit nest)
  expect nest.twigs.map(twig => twig.pose) == [450, 482].map(x => Pose { x, y: 0, heading: 90 })
}

test "a spare twig stays if its place is across the nest, and that place is left empty" {
  var nest = woven([across(0, x: 240), down(560), down(575), down(590)])
  line_up(edit nest)
  expect middles(nest) == [240, 560, 466, 498] and nest.crossings().is_empty()
}

test "a spare twig stays if its place is across one that has to stay" {
  stuck = across(100, x: 480, length: 100)
  var nest = woven([across(0, x: 240), stuck, down(575), down(590, length: 100)])
  line_up(edit nest)
  expect middles(nest) == [240, 480, 575, 498] and nest.crossings().is_empty()
}

test "of two twigs that would cross in their places, the first takes its own" {
  var nest = woven([down(320), bowed(590)])
  line_up(edit nest)
  expect middles(nest) == [450, 590] and nest.crossings().is_empty()
}

test "a place is taken by a middle that's under 10 units from it, in any direction" {
  (x, y, lands_at) =
    each((476, 0, 466), (475, 0, 465), (460, 8, 466), (460, 7, 468), (466, -9, 471))
  var nest = woven([across(y, x: x), down(x + 40)])
  add_to_row(edit nest, starting_twig)
  expect nest.twigs[2].pose == Pose { x: lands_at, y: 0, heading: 90 }
}

test "twigs that were stacked already hold up no others" {
  var nest = woven([down(0), down(0), down(450), down(450)])
  line_up(edit nest)
  expect middles(nest) == [0, 0, 450, 482]
}

test "a twig that's in its place already gives the one beneath it no right of way" {
  var nest = woven([down(434), down(590), bowed(429)])
  line_up(edit nest)
  expect middles(nest) == [434, 466, 429]
}

test "curled twigs that tangle on the door spill past the hinge, each in a place of its own" {
  var nest = Nest([], [])
  for _ in 0..20 {
    add_to_row(edit nest, Twig { ..starting_twig, length: 421, bend: 187 })
  }

  expect middles(nest).has(296) and nest.twigs.all(twig => has_own_place(nest.twigs, twig.id))
}

test "a new twig takes its place even across spare twigs, and lies on top of them" {
  var nest = woven([down(320)])
  add_to_row(edit nest, bowed(0))
  expect middles(nest) == [450, 482]
  expect nest.weave()[1].map(pass => (pass.other, pass.is_over)) == [(0, true), (0, true)]
}

// Whether this twig's middle is at least 10 units from every other's.
fn has_own_place(twigs: [Twig], id: Int) -> Bool {
  middle = twigs[id].pose.middle()
  twigs.all(other => other.id == id or other.pose.middle().distance_to(middle) >= 10.0)
}

test "twenty twigs of any one shape each land in a place of their own, whatever is on the door" (
  seed: u32,
  length: Length,
  bend: Bend,
) {
  var nest = each(Nest([], []), woven([across(0, x: 400)]), untidy_door(seed))
  while nest.twigs.size < 20 {
    add_to_row(edit nest, Twig { ..starting_twig, length, bend })
    expect has_own_place(nest.twigs, nest.twigs.size - 1)
  }

  expect Design { nest, ring: 60 }.is_valid()
}

test "twenty twigs of any one shape stay within the walls, and make a row unless they curl back" (
  length: Length,
  bend: Bend,
) {
  var nest = Nest([], [])
  for added in 0..20 {
    add_to_row(edit nest, Twig { ..starting_twig, length, bend })

    // A twig lands past the hinge only if the door has no free place on its way there.
    expect nest.twigs[added].pose.x > 300
      or List.filled_by(166, at => 301 + at).all(x => is_taken(down(x).pose, nest.twigs[..added]))
  }

  if bend <= 180 {
    expect middles(nest) == row_of(20) and nest.crossings().is_empty()
  }

  expect Design { nest, ring: 60 }.is_valid()
  for twig in nest.twigs {
    (low, high) = twig.bounds()
    expect low.x > -300.0 and high.x < 600.0 and low.y > -290.0 and high.y < 290.0
    expect twig.length == length and twig.bend == bend
  }
}

// Up to seven twigs on or near the door, most of which are spare and in one another's way.
fn untidy_door(seed: u32) -> Nest {
  var rng = random.new(seed), twigs = List<Twig>()
  for _ in 0..rng.below(30) {
    shape = Twig { ..starting_twig, length: 100 + rng.below(300), bend: 5 + rng.below(196) }
    middle = Vector { x: F64(220 + rng.below(380)), y: F64(rng.below(500) - 250) }
    more = twigs + [shape.placed(middle, rng.below(360))]
    if more.size <= 7 and (Nest(more, []).crossings().is_empty() or rng.chance(0.05)) {
      twigs = more
    }
  }

  woven(twigs)
}

// Twigs that lie on or near one another's places, and one that may reach across the first few.
fn crowded_door(seed: u32) -> Nest {
  var rng = random.new(seed)
  var twigs = List.filled(1, across(0, x: 100 + rng.below(160)))
  for _ in 0..1 + rng.below(6) {
    x = 402 + 16 * rng.below(10)
    twig = if rng.chance(0.5) { down(x) } else { down(x + rng.below(9), rng.below(13) - 6) }
    twigs.push(if rng.chance(0.15) { Twig { ..twig, bend: 120 } } else { twig })
  }

  woven(twigs)
}

fn x_in_row(at: Int, count: Int) -> Int {
  apart = min(32.0, (260.0 / F64(count)).floor())
  (466.0 + apart * (F64(at) - F64(count - 1) / 2.0)).floor().to_int_clamped()
}

// Steps outward from the new twig's place, first to the right and then to the left.
fn by_stepping_aside(twigs: [Twig], count: Int) -> Pose {
  for step in 0..400 {
    for x in [step, -step].map(aside => x_in_row(count - 1, count) + aside) {
      new = Twig { ..down(x), id: twigs.size }
      if x <= 589 and has_own_place(twigs + [new], new.id) { return new.pose }
    }
  }

  panic("some place is free")
}

// Tries every choice of spare twigs to move. Of those that leave the weave alone and put no twig in
// a place that's taken, it takes the one that moves the first twig if any does, then the second,
// and so on.
fn by_trying_all(nest: Nest, newcomers: Int) -> List<Twig> {
  row = nest.twigs.filter(twig => grips(nest)[twig.id] == :spare)
  count = row.size + newcomers
  for choice in reverse 0..1 << row.size {
    var twigs = copy nest.twigs
    for at, twig in row {
      if (choice >> (row.size - 1 - at)) & 1 == 1 {
        twigs[twig.id].pose = Pose { x: x_in_row(at, count), y: 0, heading: 90 }
      }
    }

    if twigs.all(twig => twig == nest.twigs[twig.id] or has_own_place(twigs, twig.id))
        and Nest.with_grains(twigs, nest.raised.keys()).weave() == nest.weave() {
      return twigs
    }
  }

  panic("moving none leaves the weave alone")
}

test "lining up goes as far as trying every choice does, and changes no crossing" (seed: u32) {
  before = each(untidy_door(seed), crowded_door(seed))
  var lined = copy before, larger = copy before
  line_up(edit lined)
  expect lined.twigs == by_trying_all(before, 0) and lined.weave() == before.weave()
  add_to_row(edit larger, starting_twig)
  expect larger.twigs[..before.twigs.size] == by_trying_all(before, 1)
  expect larger.twigs[before.twigs.size].pose
    == by_stepping_aside(by_trying_all(before, 1), grips(before).count(grip => grip == :spare) + 1)
  expect weave_among(larger, before.twigs) == weave_among(before, before.twigs)
}
