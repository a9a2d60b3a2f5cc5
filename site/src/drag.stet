// A drag that's under way, on the board or on a slider. There's only ever one.
import ./design { Design }
import ./gesture { Gesture }
import ./slider { Setting, Slider }

pub type Drag = on_board(Gesture) | on_slider(Setting)

// The pointer that's on the board, if that's where this drag is.
pub fn Drag.pointer(self) -> Int? {
  if self is :on_board(gesture) { gesture.pointer } else { none }
}

pub fn Drag.slider(self) -> Slider? {
  if self is :on_slider(setting) { setting.slider } else { none }
}

// The design as it would be if the drag were let go now.
pub fn Drag.applied_to(self, design: Design, chosen: Int?) -> Design {
  match self {
    :on_board(gesture) => Design { nest: gesture.applied_to(design.nest), ring: design.ring }
    :on_slider(setting) => setting.applied_to(design, chosen)
  }
}
