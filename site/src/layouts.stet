// How each level's twigs lie at the start, and one way to earn its feather.
import ./crossing { Pair, crossings_along }
import ./level { Level }
import ./nest { Nest }
import ./row_places { place_in_row }
import ./twig { Pose, Twig, door_edge, hinge }

// A twig's x, y and heading, and whether it goes over or under at each crossing along it.
type Laid = (Int, Int, Int, Text)

fn laid_by_the_wren(level: Level) -> List<Laid> {
  match level {
    :crossing => [
      (-53, 6, 129, "uouu"),
      (105, -44, 67, "uouo"),
      (21, -49, 249, "uuuu"),
      (-14, 113, 187, "uoou"),
      (32, 43, 9, "oooo"),
      (-91, -69, 307, "ouoo"),
    ]
    :missing => [
      (-58, -27, 115, "oo"),
      (0, 0, 115, "uu"),
      (58, 27, 115, "oo"),
      (46, -100, 25, "uou"),
      (-46, 100, 25, "uou"),
    ]
    :dominoes => [
      (-166, 61, 256, "ouou"),
      (7, -33, 21, "uuuuoo"),
      (71, 80, 139, "uuuoou"),
      (30, -174, 16, "oouo"),
      (25, 23, 141, "oooouo"),
      (-105, 21, 259, "uuoouu"),
      (136, 113, 136, "ouoo"),
      (-32, 10, 261, "uuuouu"),
      (34, -101, 19, "ooouou"),
    ]
    :wreath => [
      (0, -105, 0, "ououou"),
      (67, -80, 40, "ououou"),
      (103, -18, 80, "ououou"),
      (91, 52, 120, "ououou"),
      (36, 99, 160, "ououou"),
      (-36, 99, 200, "ououou"),
      (-91, 53, 240, "ououou"),
      (-103, -18, 280, "ououou"),
      (-67, -80, 320, "ououou"),
    ]
    :gale => [
      (205, -55, 74, "ouuouo"),
      (-11, -6, 68, "uouuou"),
      (-29, 106, 331, "ouuuoo"),
      (55, 205, 164, "ooooou"),
      (6, -11, 158, "ouuoou"),
      (-106, -29, 61, "uuouuo"),
      (-205, 55, 254, "uouooo"),
      (11, 6, 248, "uuuooo"),
      (29, -106, 151, "ooouuu"),
      (-55, -205, 344, "uoouuu"),
      (-6, 11, 338, "ooooou"),
      (106, 29, 241, "uuuuou"),
    ]
    :scratch | :willow | :kindling | :clutch => []
  }
}

pub fn starting_nest(level: Level) -> Nest {
  laid = laid_by_the_wren(level)
  twigs = laid.map(((x, y, heading, _)) => cut_twig(level, Pose { x, y, heading }))
    + on_the_door(level, level.twigs - laid.size)

  var nest = Nest(twigs, [])
  crossings = nest.crossings()
  for twig, (_, _, _, letters) in laid {
    for at, found in crossings_along(crossings, twig) {
      if nest.pass(twig, found.pair).is_over != (letters[at] == 'o') { nest.flip(found.pair) }
    }
  }

  nest
}

pub fn cut_twig(level: Level, pose: Pose) -> Twig {
  Twig { id: 0, length: level.length, bend: level.bend, pose }
}

const upright = Pose { x: 0, y: 0, heading: 90 }

pub const starting_twig = Twig { id: 0, length: 440, bend: 30, pose: upright }

pub fn own_starting_nest() -> Nest {
  Nest(List.filled_by(6, at => Twig { ..starting_twig, pose: place_in_row(at, 6) }), [])
}

// A puzzle's spare twigs lie side by side, like spoons, in the middle of the door. This isn't the
// row that Add and Remove make, since it allows for how far the level's twigs bow. Its numbers
// can't change, because saved nests hold them, and a twig that isn't where it starts counts as
// moved.
fn on_the_door(level: Level, count: Int) -> List<Twig> {
  (corner, _) = cut_twig(level, upright).bounds()
  depth = (-corner.x).to_int_clamped()
  spacing = min(32, (door_edge - hinge - depth) / max(count, 1))
  first = (hinge + door_edge + depth - spacing * (count - 1)) / 2
  List.filled_by(count, at => cut_twig(level, Pose { ..upright, x: first + spacing * at }))
}

// Where to lay twigs from the door.
pub fn answer_poses(level: Level) -> List<Pose> {
  poses: List<(Int, Int, Int)> = match level {
    :missing => [(0, 0, 25)]
    :scratch => [(-18, -53, 91), (60, -83, 55), (-31, 112, 340), (-93, -34, 276), (-16, -77, 244)]
    :wreath => [(38, 0, 90), (-38, 0, 270)]
    :willow => [(16, -37, 6), (-3, -114, 359), (-16, 37, 186), (3, 114, 179)]
    :kindling => [
      (11, -48, 161), (-24, 34, 252), (105, -16, 78), (-21, -104, 352), (-11, 48, 341),
      (24, -34, 72), (-105, 16, 258), (21, 104, 172),
    ]
    :clutch => [
      (-227, 9, 263), (-77, -5, 260), (-18, 225, 187), (-32, 20, 108), (-151, 5, 262),
      (227, -9, 83), (77, 5, 80), (18, -225, 7), (32, -20, 288), (151, -5, 82),
    ]
    :crossing | :dominoes | :gale => []
  }

  poses.map(((x, y, heading)) => Pose { x, y, heading })
}

// Which crossings to flip, in a level that needs nothing else.
pub fn answer_flips(level: Level) -> List<Pair> {
  pairs: List<(Int, Int)> = match level {
    :crossing => [(2, 4)]
    :dominoes => [(5, 1)]
    :gale => [(7, 10), (3, 7), (0, 8)]
    else => []
  }

  pairs.map(((first, second)) => Pair { first, second })
}
