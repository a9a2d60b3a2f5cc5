// The tools for building a nest of one's own, which the puzzles don't have.
import icons { Icon }
import ./game
import ./slider { Hand, Setting, Slider }

// A slider that has the focus keeps these, which would otherwise slide the twig.
const slider_keys: List<Text> = [
  "ArrowLeft", "ArrowRight", "ArrowUp", "ArrowDown", "PageUp", "PageDown", "Home", "End",
]

pub view Tools() {
  <div class="tools" role="group" aria-label="Tools">
    <div class="count">
      <button class="small" disabled={not game.can_add} on.click={game.add_twig()}>
        <Icon name={icons.plus}/>"Add a twig"
      </button>
      <button class="small" disabled={game.chosen is none} on.click={remove()}>
        <Icon name={icons.minus}/>"Remove"
      </button>
    </div>
    for slider in Slider.all { <SliderField slider={slider}/> }
  </div>
}

// A browser sends `change` after each key, and at the end of a drag unless it's back at its start.
view SliderField(slider: Slider) {
  var hand = Hand.neither
  live reading = game.reading(slider)
  live position = @reading else slider.least

  <label class="slider sets-{slider.name}">
    <span>{slider.label}</span>
    <input
      type="range"
      aria-label={slider.label}
      min={slider.least}
      max={slider.most}
      disabled={@reading is none}
      value={@position}
      on.keydown={
        is_slider_key = slider_keys.has(event.key)
        if is_slider_key { event.stop_propagation() }
        @hand.press_key(is_slider_key)
      }
      on.pointerdown={@hand = :pointer(slider.notch(@position, event.width))}
      on.input={move_in_sight(Setting { slider, value: @hand.caught(value) })}
      on.change={game.release_slider(slider, is_by_key: @hand == :keys)}
      on.pointerup={
        @hand.lift_pointer()
        game.release_slider(slider)
      }
      on.pointercancel={
        @hand.lift_pointer()
        game.cancel_slider(slider)
      }
      on.blur={
        game.release_slider(slider)
        game.end_run_of_keys()
      }
    />
    <span class="reading">
      if @reading is some(number) { "{number}" } else { "–" }
    </span>
  </label>
}

// The page may be scrolled so that the slider shows and the twig doesn't.
fn move_in_sight(setting: Setting) {
  game.move_slider(setting)
  Window.scroll_into_view("bench")
}

// The button is about to be disabled, so the keyboard goes back to where twigs are chosen.
fn remove() {
  game.remove_twig()
  Window.focus("board")
}

// Tab would choose each later twig on its way here.
pub fn focus_tools() { Window.focus_match(".tools :enabled", 0) }
