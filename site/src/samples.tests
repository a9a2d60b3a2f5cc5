// Nests for the other tests to use.
import random
import ./crossing { Pair, crossings_along }
import ./design { Design, Ring }
import ./layouts { starting_nest, starting_twig }
import ./nest { Nest }
import ./trial { grips }
import ./twig { Length, Pose, Twig }
import ./vector { Vector }

// These twigs are all but straight.
pub fn across(y: Int, x: Int = 0, length: Length = 400) -> Twig {
  Twig { id: 0, length, bend: 5, pose: Pose { x, y, heading: 0 } }
}

pub fn down(x: Int, y: Int = 0, length: Length = 400) -> Twig {
  Twig { id: 0, length, bend: 5, pose: Pose { x, y, heading: 90 } }
}

// Rows and then columns, which go over and under one another in turn.
pub fn basket(rows: [Int], columns: [Int]) -> Nest {
  woven(rows.map(y => across(y)) + columns.map(x => down(x)))
}

// Twigs of the shape that a player's own nest starts with, at each x, y and heading.
pub fn starting_twigs(poses: [(Int, Int, Int)]) -> List<Twig> {
  poses.map(((x, y, heading)) => Twig { ..starting_twig, pose: Pose { x, y, heading } })
}

// Poses that are turned as the row's are, at each x.
pub fn upright(middles: [Int]) -> List<(Int, Int, Int)> { middles.map(x => (x, 0, 90)) }

pub const starting_row = upright([386, 418, 450, 482, 514, 546])

// A nest of one's own, in which those twigs are woven.
pub fn own_nest(poses: [(Int, Int, Int)], ring: Ring = 60) -> Design {
  Design { nest: woven(starting_twigs(poses)), ring }
}

pub const basket_poses: List<(Int, Int, Int)> = [
  (-60, 0, 90), (0, 0, 90), (60, 0, 90), (0, -60, 0), (0, 0, 0), (0, 60, 0),
]

// Twigs 1 and 3 go over twigs 4 and 6 and under twig 5, and twig 2 does the reverse.
pub fn own_basket(ring: Ring = 60) -> Design { own_nest(basket_poses, ring: ring) }

// Twig 1 is spare, and the other three run through one point.
pub fn own_star() -> Design { own_nest([(450, 0, 90), (0, 0, 0), (0, 0, 60), (0, 0, 120)]) }

// The lower-numbered twig is on top wherever the two numbers add up to an odd one.
pub fn woven(twigs: [Twig]) -> Nest {
  pairs = Nest(twigs, []).crossings().map(crossing => crossing.pair)
  Nest(twigs, pairs.filter(pair => {
    ((pair.first + pair.second) % 2 == 1) == (pair.first < pair.second)
  }))
}

// Twigs that are thrown down at random. They have few poses and shapes to choose from, so that
// many run through one point or lie along one another.
pub fn heap(seed: u32) -> Nest {
  var rng = random.new(seed), twigs = List<Twig>()
  for id in 0..3 + rng.below(8) {
    pose = Pose { x: 70 * rng.below(3) - 70, y: 70 * rng.below(3) - 70, heading: 45 * rng.below(8) }
    twigs.push(Twig { id, length: 280 + 140 * rng.below(2), bend: 20 + 60 * rng.below(3), pose })
  }

  woven_at_random(twigs, edit rng)
}

// Twigs of any shape, anywhere that a player could leave them, which includes the door.
pub fn scatter(seed: u32, count: Int) -> Nest {
  var rng = random.new(seed), twigs = List<Twig>()
  for _ in 0..count {
    shape = Twig { ..across(0), length: 100 + rng.below(461), bend: 5 + rng.below(196) }
    middle = Vector { x: F64(rng.below(901) - 300), y: F64(rng.below(581) - 290) }
    twigs.push(shape.placed(middle, rng.below(360)))
  }

  woven_at_random(twigs, edit rng)
}

fn woven_at_random(twigs: [Twig], edit rng: random.Rng) -> Nest {
  var raised = List<Pair>()
  for found in Nest(twigs, []).crossings() {
    if rng.chance(0.5) { raised.push(found.pair) }
  }

  Nest(twigs, raised)
}

// Four of the last level's twigs can hold one another if they're laid like this.
pub fn knot(x: Int) -> List<Pose> {
  [
    Pose { x, y: 10, heading: 260 },
    Pose { x, y: 10, heading: 110 },
    Pose { x: x + 30, y: 20, heading: 80 },
    Pose { x: x + 50, y: -20, heading: 70 },
  ]
}

// The last level's nest, with its first twigs laid and woven in, and the rest on the door.
pub fn last_nest(poses: [Pose]) -> Nest {
  var nest = starting_nest(:clutch)
  for twig, pose in poses { nest.move(twig, pose) }
  weave_in(edit nest)
  nest
}

// Flips the crossings of loose twigs at random until none is loose.
pub fn weave_in(edit nest: Nest) {
  var rng = random.new(1)
  for _ in 0..2000 {
    loose = grips(nest).find(:loose) else return
    found = rng.choice(crossings_along(nest.crossings(), loose)) else return
    nest.flip(found.pair)
  }
}

// How some of a nest's twigs meet one another, in order, with each named by its place among them.
pub fn weave_among(nest: Nest, some_twigs: [Twig]) -> List<List<(Int, Bool)>> {
  (weave, ids) = (nest.weave(), some_twigs.map(twig => twig.id))
  ids.map(id => weave[id].filter_map(pass => ids.find(pass.other).map(at => (at, pass.is_over))))
}
