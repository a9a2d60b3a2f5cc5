import random
import ./twig { Heading, Length, Pose }

// Points along a path of one M and some As, found as the SVG standard tells a browser to.
fn as_a_browser_draws(path: Str) -> List<Vector> {
  numbers = path.split(' ').list().filter_map(word => word.to_float())
  var from = Vector { x: numbers[0], y: numbers[1] }, points = List<Vector>()
  for arc in numbers[2..].chunks(7) {
    [asked, _, _, long_way, clockwise, x, y] = arc else panic("an A has seven numbers")
    expect clockwise == 1.0
    to = Vector { x, y }
    half = (to - from) / 2.0
    radius = max(asked, half.length())
    depth = max(0.0, radius * radius - half.dot(half)).sqrt() * (1.0 - 2.0 * long_way)
    center = from + half + half.turned_right() * (depth / half.length())
    first = (from - center).degrees()
    turn = ((to - center).degrees() - first + 720.0) % 360.0
    points.extend(List.filled_by(21, step => {
      center + Vector.at_angle((first + turn * F64(step) / 20.0).to_radians()) * radius
    }))

    from = to
  }

  points
}

test "the shadow of a twig that's bent to a half circle lies under its bark" {
  line = Twig { id: 0, length: 560, bend: 180, pose: Pose { x: 0, y: 0, heading: 37 } }.arc()
  for point in as_a_browser_draws(center_line(line)) { expect line.distance_to(point) < 0.2 }
}

test "any stretch of any twig is drawn along its center line, from one end to the other" (
  length: Length,
  heading: Heading,
  seed: u32,
) {
  var rng = random.new(seed)
  for bend in 5..=200 {
    pose = Pose { x: rng.below(901) - 300, y: rng.below(581) - 290, heading }
    line = Twig { id: 0, length, bend, pose }.arc()
    cut = line.half_length * (rng.float() * 1.9 - 0.95)
    for (from, to) in [
      (-line.half_length, line.half_length),
      (-line.half_length, cut),
      (cut, line.half_length),
    ] {
      points = as_a_browser_draws(stretch(line, from, to))
      expect points.all(point => line.distance_to(point) < 0.2)
      expect points[0].distance_to(line.point_at(from)) < 0.1
      expect points[points.size - 1].distance_to(line.point_at(to)) < 0.1
    }
  }
}
