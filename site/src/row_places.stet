// Where the places in the row of spare twigs are, and how near a twig has to be to take one.
import ./twig { Pose, hinge }

// The x of the row's middle. Upright twigs bow toward the hinge, so the row only looks centered if
// this is a little past the door's own middle, at 450.
const center = 466

// Neighbors' middles are this far apart, until the row is too long for that and has to close up.
const widest_gap = 32

// How much of the door a long row's places share. The rest is left for the twigs' bow and bark.
const room = 260

// Two twigs whose middles are closer than this may look like one.
const least_gap = 10

// Places are counted from 0, at the hinge.
pub fn place_in_row(at: Int, count: Int) -> Pose {
  require 0 <= at < count
  claim result.x > hinge and result.is_in_the_mailbox()

  gap = min(widest_gap, room / count)
  Pose { x: (2 * center - gap * (count - 1)) / 2 + gap * at, y: 0, heading: 90 }
}

pub fn are_too_near(one: Pose, another: Pose) -> Bool {
  (x, y) = (one.x - another.x, one.y - another.y)
  x * x + y * y < least_gap * least_gap
}
