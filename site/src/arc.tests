import math { pi }

// Half of a circle of radius 5, whose middle faces left or right.
fn half_circle(x: F64, facing: F64) -> Arc {
  Arc { center: Vector { x }, radius: 5.0, outward: Vector { x: facing }, half_length: 2.5 * pi }
}

fn is_at(found: Vector?, x: F64, y: F64) -> Bool {
  found is some(point) and point.distance_to(Vector { x, y }) < 1e-9
}

test "an arc runs clockwise from butt to tip" {
  expect is_at(half_circle(0.0, 1.0).butt(), 0.0, -5.0)
  expect is_at(half_circle(0.0, 1.0).tip(), 0.0, 5.0)
}

test "arcs that face each other cross once in each direction" {
  (left, right) = (half_circle(0.0, 1.0), half_circle(6.0, -1.0))
  expect is_at(left.crossed_by(right), 3.0, 4.0)
  expect is_at(right.crossed_by(left), 3.0, -4.0)
}

test "arcs don't cross if only their circles do, or if they touch or coincide" {
  other = each(half_circle(6.0, 1.0), half_circle(10.0, -1.0), half_circle(0.0, 1.0))
  expect half_circle(0.0, 1.0).crossed_by(other) is none
  expect other.crossed_by(half_circle(0.0, 1.0)) is none
}

test "distance is measured to the side of an arc, or else to its nearer end" {
  expect half_circle(0.0, 1.0).distance_to(Vector { x: 6.0, y: 8.0 }).is_near(5.0, 1e-9)
  expect half_circle(0.0, 1.0).distance_to(Vector { x: 1.0 }).is_near(4.0, 1e-9)
  expect half_circle(0.0, 1.0).distance_to(Vector { x: -3.0, y: 9.0 }).is_near(5.0, 1e-9)
}
