import ./samples { across, down, scatter, woven }
import ./twig { Twig }

// A twig's center line, paced out from its middle in 50 short steps without the help of Arc.
fn paced_out(twig: Twig) -> List<Vector> {
  (stride, turn) = (F64(twig.length) / 50.0, F64(twig.bend).to_radians() / 50.0)
  heading = F64(twig.pose.heading).to_radians()
  var points: List<Vector> = [twig.pose.middle()]
  for step in 0..25 {
    turned = turn * (F64(step) + 0.5)
    points.push(points[points.size - 1] + Vector.at_angle(heading + turned) * stride)
    points.insert(0, points[0] - Vector.at_angle(heading - turned) * stride)
  }

  points
}

// Where `second` passes from the left of `first` to its right. Straight steps can't tell whether
// twigs cross if they only graze, or meet at their very ends, so this leaves those out.
fn clear_crossings(first: [Vector], second: [Vector]) -> List<Vector> {
  var points = List<Vector>()
  for at in 1..first.size - 2 {
    for other in 1..second.size - 2 {
      (ours, theirs) = (first[at + 1] - first[at], second[other + 1] - second[other])
      (gap, slant) = (second[other] - first[at], ours.cross(theirs))
      if 0.0 <= gap.cross(theirs) <= slant
          and 0.0 <= gap.cross(ours) <= slant
          and slant > 0.2 * ours.length() * theirs.length() {
        points.push(first[at] + ours * (gap.cross(theirs) / slant))
      }
    }
  }

  points
}

test "a crossing is found wherever two twigs' paths clearly cross" (seed: u32) {
  twigs = scatter(seed, 4).twigs
  crossings = find_crossings(twigs.map(twig => twig.arc()))
  for first in 0..twigs.size {
    for second in 0..twigs.size {
      for point in clear_crossings(paced_out(twigs[first]), paced_out(twigs[second])) {
        expect crossings.any(found => {
          found.pair == Pair { first, second } and found.point.distance_to(point) < 2.0
        })
      }
    }
  }
}

test "each crossing is on both of its twigs' paths, as far along them as it says" (seed: u32) {
  twigs = scatter(seed, 8).twigs
  for found in find_crossings(twigs.map(twig => twig.arc())) {
    for id in [found.pair.first, found.pair.second] {
      (path, steps) = (paced_out(twigs[id]), 25.0 + 50.0 * found.along(id) / F64(twigs[id].length))
      expect 0.0 <= steps <= 50.0
      at = steps.floor().to_int_clamped(0, 49)
      point = path[at] + (path[at + 1] - path[at]) * (steps - F64(at))
      expect point.distance_to(found.point) < 0.25
    }
  }
}

test "a twig crosses another as soon as either end is past that one's center line" {
  side = each(-1, 1)
  expect woven([across(0), down(0, y: 199 * side)]).crossings().size == 1
  expect woven([across(0), down(0, y: 201 * side)]).crossings().size == 0
}
