// A twig's shape, and where it lies.
import json { Json }
import ./arc { Arc }
import ./vector { Vector }

pub const thickness = 10.0

// Twigs lie on the mailbox's floor, or on its open door, which is to the right of the hinge.
pub const back_wall = -300
pub const side_wall = 290
pub const hinge = 300
pub const door_edge = 600

pub type Length = Int where 100 <= it <= 560
pub type Bend = Int where 5 <= it <= 200
pub type Heading = Int where 0 <= it < 360
pub type Coordinate = Int where -1000 <= it <= 1000

// Where a twig's middle is, and which way it points there, in degrees.
pub data Pose { x: Coordinate, y: Coordinate, heading: Heading }
pub Pose is Json

pub fn Pose.middle(self) -> Vector { Vector { x: F64(@x), y: F64(@y) } }

// The open door counts as part of the mailbox.
pub fn Pose.is_in_the_mailbox(self) -> Bool {
  back_wall <= @x <= door_edge and -side_wall <= @y <= side_wall
}

pub data Twig {
  key id: Int,
  length: Length,
  bend: Bend,  // It turns through this many degrees from butt to tip.
  pose: Pose,
  grain: Int = 0,  // This sets its knots and its offset, and stays when its number changes.
}

pub fn Twig.arc(self) -> Arc {
  radius = F64(@length) / F64(@bend).to_radians()
  outward = Vector.at_angle(F64(@pose.heading - 90).to_radians())
  middle = @pose.middle() + @offset()
  Arc { center: middle - outward * radius, radius, outward, half_length: F64(@length) / 2.0 }
}

// Poses are whole numbers, so a player can easily run three twigs through one point. Shifting each
// twig by its own invisible amount gives their crossings a definite order.
fn Twig.offset(self) -> Vector {
  Vector.at_angle(F64(@grain) * 2.4 + 1.0) * (0.01 * (F64(@grain) + 2.0).sqrt())
}

// The twig with its middle as near to `middle` as the walls allow.
pub fn Twig.placed(self, middle: Vector, heading: Int) -> Twig {
  claim identical(result, Twig { ..self, pose: result.pose })

  turned = Twig { ..self, pose: Pose { x: 0, y: 0, heading: heading.floor_mod(360) } }
  (low, high) = turned.bounds()
  x = middle.x.clamp(F64(back_wall) - low.x, F64(door_edge) - high.x)
  y = middle.y.clamp(F64(-side_wall) - low.y, F64(side_wall) - high.y)
  Twig { ..self, pose: Pose { ..turned.pose, x: coordinate(x), y: coordinate(y) } }
}

pub fn Twig.slid(self, by: Vector) -> Twig { @placed(@pose.middle() + by, @pose.heading) }

pub fn Twig.turned(self, degrees: Int) -> Twig {
  @placed(@pose.middle(), @pose.heading + degrees.floor_mod(360))
}

fn coordinate(value: F64) -> Coordinate { value.round().to_int_clamped(-1000, 1000) }

// The top left and bottom right corners of a box round the twig.
pub fn Twig.bounds(self) -> (Vector, Vector) {
  line = @arc()
  var low = line.butt(), high = line.butt()
  for point in line.trace(-line.half_length, line.half_length) {
    low = Vector { x: min(low.x, point.x), y: min(low.y, point.y) }
    high = Vector { x: max(high.x, point.x), y: max(high.y, point.y) }
  }

  (low - thickness / 2.0, high + thickness / 2.0)
}
