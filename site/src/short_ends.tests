import ./layouts { starting_nest }
import ./nest { Nest }
import ./samples { across, down, heap, scatter, woven }
import ./twig { Pose }
import ./vector { Vector }

fn marked(nest: Nest) -> List<(Int, Int)> {
  short_ends(nest.twigs).map(end => (end.twig.id, end.side)).sorted()
}

test "either end is marked from 10 units short of a center line until it crosses" {
  (side, (gap, is_marked)) = (each(-1, 1), each((-1, false), (1, true), (9, true), (11, false)))
  nest = woven([across(0), down(0, y: -(200 + gap) * side)])
  expect marked(nest) == if is_marked { [(1, side)] } else { [] }
}

test "an end is marked once, however many twigs it falls short of" {
  expect marked(woven([down(0), across(203), across(207), across(-205)])) == [(0, -1), (0, 1)]
}

test "two ends that would only cross if both ran on aren't marked" {
  expect marked(woven([across(0, x: -204), down(0, y: -208)])) == []
}

test "an end is marked for a second crossing with a twig that it already crosses" {
  bowed = Twig { id: 0, length: 400, bend: 120, pose: Pose { x: 0, y: 0, heading: 3 } }
  nest = woven([bowed, across(88, length: 560)])
  expect nest.crossings().size == 1 and marked(nest) == [(0, -1)]
}

test "the second level's last twig is marked only while it's just short" {
  var nest = starting_nest(:missing)
  expect marked(nest) == []
  (x, y, expected) = each((141, 66, 1), (136, 63, 0), (152, 71, 0))
  nest.move(5, Pose { x, y, heading: 25 })
  expect marked(nest) == List.filled(expected, (5, -1))
}

// How far a point is from a twig's whole circle, which is negative inside it.
fn height_over(line: Arc, point: Vector) -> F64 { point.distance_to(line.center) - line.radius }

// This creeps on from the end in tiny steps, and watches for one that goes across another twig.
fn creeps_across(line: Arc, side: Int, other: Arc) -> Bool {
  var from = line.point_at(F64(side) * line.half_length)
  if other.distance_to(from) > 11.0 { return false }
  for step in 1..=1000 {
    to = line.point_at(F64(side) * (line.half_length + F64(step) / 100.0))
    (before, after) = (height_over(other, from), height_over(other, to))
    if (before < 0.0) != (after < 0.0)
        and other.along(from + (to - from) * (before / (before - after))).abs()
          <= other.half_length {
      return true
    }

    from = to
  }

  false
}

test "an end is marked just if creeping on from it for 10 units crosses a twig" (seed: u32) {
  nest = each(heap(seed), scatter(seed, 14))
  var expected = List<(Int, Int)>()
  for twig in nest.twigs {
    for side in [-1, 1] {
      if nest.twigs.any(other => other != twig and creeps_across(twig.arc(), side, other.arc())) {
        expected.push((twig.id, side))
      }
    }
  }

  expect marked(nest) == expected
}
