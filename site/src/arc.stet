import ./vector { Vector }

// The center line of a bowed twig, which runs clockwise round a circle from butt to tip. A place on
// it is given as `along`, the distance from its middle, which is negative toward the butt.
pub data Arc {
  center: Vector,
  radius: F64,
  outward: Vector,  // This has length 1, and points from the center to the arc's middle.
  half_length: F64,
}

pub fn Arc.point_at(self, along: F64) -> Vector { @center + @outward_at(along) * @radius }
pub fn Arc.heading_at(self, along: F64) -> Vector { @outward_at(along).turned_right() }
pub fn Arc.butt(self) -> Vector { @point_at(-@half_length) }
pub fn Arc.tip(self) -> Vector { @point_at(@half_length) }

pub fn Arc.outward_at(self, along: F64) -> Vector {
  turn = along / @radius
  @outward * turn.cos() + @outward.turned_right() * turn.sin()
}

// The place on the whole circle that's nearest to a point, which may be past the arc's ends.
pub fn Arc.along(self, point: Vector) -> F64 {
  offset = point - @center
  @outward.cross(offset).atan2(@outward.dot(offset)) * @radius
}

pub fn Arc.distance_to(self, point: Vector) -> F64 {
  if @spans(point) { return (point.distance_to(@center) - @radius).abs() }
  min(point.distance_to(@butt()), point.distance_to(@tip()))
}

fn Arc.spans(self, point: Vector) -> Bool { @along(point).abs() <= @half_length }

// Points from one place to another, including both, that are close enough to join with lines.
pub fn Arc.trace(self, from: F64, to: F64) -> List<Vector> {
  claim result.size >= 2

  steps = ((to - from).abs() / 10.0).ceil().to_int_clamped(1, 1000)
  List.filled_by(steps + 1, step => @point_at(from + (to - from) * F64(step) / F64(steps)))
}

// Where `other` crosses this arc from its left to its right. Two arcs can cross twice, but then
// they do so in opposite directions, and the second is `other.crossed_by(self)`.
pub fn Arc.crossed_by(self, other: Arc) -> Vector? {
  gap = @center.distance_to(other.center)
  if gap == 0.0 { return none }

  ahead = (gap * gap + (@radius - other.radius) * (@radius + other.radius)) / (2.0 * gap)
  aside_squared = @radius * @radius - ahead * ahead
  if aside_squared <= 0.0 { return none }

  toward = (other.center - @center) / gap
  point = @center + toward * ahead + toward.turned_right() * aside_squared.sqrt()
  if @spans(point) and other.spans(point) { point } else { none }
}
