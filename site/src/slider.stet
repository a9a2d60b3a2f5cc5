// What the sliders measure, how one is worked, and what setting it does to a design.
import ./design { Design }

pub table Slider | label: Str | least: Int | most: Int {
  length         | "Length"   | 100        | 560
  bend           | "Bend"     | 5          | 200
  ring           | "Ring"     | 40         | 250
}

// This is none if the slider needs a twig, and none is chosen.
pub fn Slider.reading(self, design: Design, chosen: Int?) -> Int? {
  match self {
    :length => design.nest.twigs[try chosen].length
    :bend => design.nest.twigs[try chosen].bend
    :ring => design.ring
  }
}

// A pixel of a short track covers several values, so a drag could miss the one that it began at.
pub data Notch { start: Int, slack: Int }

pub fn Slider.notch(self, start: Int, track_pixels: F64) -> Notch {
  Notch { start, slack: (F64(@most - @least) / track_pixels).floor().to_int_clamped() }
}

// What's working a slider, which is neither of these for a screen reader. Only a pointer has a
// notch, so a key is never caught by one, even if the slider didn't hear the last drag end.
pub type Hand = neither | keys | pointer(Notch)

// The value that the slider takes when the browser gives it this one.
pub fn Hand.caught(self, value: Int) -> Int {
  if self is :pointer(notch) and (value - notch.start).abs() <= notch.slack {
    notch.start
  } else {
    value
  }
}

// Any other key, such as one that turns the twig, leaves a drag alone.
pub fn Hand.press_key(edit self, is_slider_key: Bool) {
  if is_slider_key { self = :keys } else if self == :keys { self = :neither }
}

pub fn Hand.lift_pointer(edit self) {
  if self is :pointer(_) { self = :neither }
}

pub data Setting { slider: Slider, value: Int } where slider.least <= value <= slider.most

// A drag always starts from the design as it was at the press, so a twig that's shortened and let
// out again without letting go is still woven in.
pub fn Setting.applied_to(self, take design: Design, chosen: Int?) -> Design {
  claim @slider.reading(result, chosen) == @slider.reading(old design, chosen).map(_ => @value)
  claim if @slider.reading(old design, chosen) == @value { identical(result, old design) }
  claim if @slider == :ring {
    identical(result.nest, (old design).nest)
  } else {
    result.ring == (old design).ring
  }

  claim if chosen is some(twig) { result.nest.differs_only_at((old design).nest, twig) }

  match (@slider, chosen) {
    (:length, some(id)) => design.nest.reshape(id, @value, design.nest.twigs[id].bend)
    (:bend, some(id)) => design.nest.reshape(id, design.nest.twigs[id].length, @value)
    (:ring, _) => design.ring = @value
    (_, none) => {}
  }

  design
}
