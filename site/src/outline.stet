import ./vector { Vector }

// A closed shape, whose last point is joined to its first.
pub data Outline { points: List<Vector> } where points.size > 0

// This is negative if the outline runs counterclockwise.
pub fn Outline.area(self) -> F64 {
  var twice = 0.0
  for at, point in @points { twice += point.cross(@after(at)) }
  twice / 2.0
}

// A point is inside if a ray from it crosses an odd number of sides.
pub fn Outline.contains(self, point: Vector) -> Bool {
  var is_inside = false
  for at, from in @points {
    to = @after(at)
    if (from.y > point.y) != (to.y > point.y)
        and point.x < from.x + (to.x - from.x) * (point.y - from.y) / (to.y - from.y) {
      is_inside = not is_inside
    }
  }

  is_inside
}

pub fn Outline.nearest_to(self, point: Vector) -> Vector {
  var nearest = @points[0]
  for at, from in @points {
    candidate = nearest_on_side(from, @after(at), point)
    if candidate.distance_to(point) < nearest.distance_to(point) { nearest = candidate }
  }

  nearest
}

pub fn Outline.middle(self) -> Vector {
  var total = Vector {}
  for point in @points { total += point }
  total / F64(@points.size)
}

// How far the outline's farthest point is from its middle.
pub fn Outline.reach(self) -> F64 {
  middle = @middle()
  var reach = 0.0
  for point in @points { reach = max(reach, point.distance_to(middle)) }
  reach
}

fn Outline.after(self, at: Int) -> Vector { @points[(at + 1) % @points.size] }

fn nearest_on_side(from: Vector, to: Vector, point: Vector) -> Vector {
  side = to - from
  if side.dot(side) == 0.0 { return from }
  from + side * ((point - from).dot(side) / side.dot(side)).clamp(0.0, 1.0)
}
