// How the floor maps onto the screen. On a phone the picture is turned a quarter turn clockwise,
// so that the door hangs downward and the floor gets the whole width.
import ./vector { Vector }

// The picture's size in the floor's units, before it's turned.
pub const long_side = 1000.0
pub const short_side = 700.0

// The floor's middle is this far from the picture's top and left edges.
pub const margin = 350.0

// The style sheets switch to one column at the same size.
const phone = "(max-width: 56rem) and (orientation: portrait)"

pub var is_upright = Window.matches_media(phone)

live width = if @is_upright { short_side } else { long_side }
live height = if @is_upright { long_side } else { short_side }
pub live view_box = "{-margin} {-margin} {@width} {@height}"

task follow_the_window {
  loop {
    await Window.wait_for(["resize"])
    @is_upright = Window.matches_media(phone)
  }
}

// The direction on the floor that looks like this one on the screen.
pub fn on_the_floor(direction: Vector) -> Vector {
  if @is_upright { -direction.turned_right() } else { direction }
}

pub fn point_of(event: PointerEvent) -> Vector {
  on_the_floor(Vector { x: event.x, y: event.y } * (@width / event.width) - margin)
}
