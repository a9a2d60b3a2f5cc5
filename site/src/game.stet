// Where the player is, the nest that's there, and what they're doing to it.
import ./crossing { Pair }
import ./design { Design, most_twigs }
import ./draft { Draft }
import ./drag { Drag }
import ./gesture { Gesture, target_at }
import ./layouts { starting_twig }
import ./lifting
import ./place { Place }
import ./row { add_to_row, line_up }
import ./saving
import ./sharing
import ./slider { Setting, Slider }
import ./sound
import ./trial
import ./vector { Vector }

pub var place = saving.last_place()
pub var chosen: Int? = none
pub var shows_holes = false
pub var shows_hint = is_first_lesson()

// These are the crossings whose buttons in the side view have the pointer or the focus.
pub var pointed_out = Set<Pair>()

// A drag doesn't touch this until it's let go, so one that's interrupted leaves no trace. Each
// function that changes it claims to put down any lift, whose result would be out of date.
var draft = saving.draft_of(@place)
var history = @draft.history_behind()
live settled = @draft.design.nest

var dragging: Drag? = none

// Keys that follow one another on one twig, or on one slider, are undone as one step.
type Run = on_twig(Int) | on_slider(Slider)

// This is none unless a key made the latest change.
var run_of_keys: Run? = none

// A run ends when its twig is let go, as a drag does, so Undo can return to where it was left.
tested claim if @run_of_keys is some(:on_twig(twig)) { @chosen == twig }

// So whatever the tools make can be saved and shared.
tested claim if @place.has_tools() { @draft.design.is_valid() }

tested claim if @chosen is some(twig) { 0 <= twig < @settled.twigs.size }

live shown = @dragging?.applied_to(@draft.design, @chosen) else @draft.design
pub live nest = @shown.nest
pub live ring = @shown.ring
pub live is_dragging_a_twig = @dragging is some(:on_board(held)) and held.dragged_to is not none
pub live grips = trial.grips(@nest)
pub live can_undo = @history.can_undo()
pub live can_redo = @history.can_redo()
pub live can_add = @settled.twigs.size < most_twigs
pub live is_untouched = @draft.design == @place.start()

pub fn open(next: Place) {
  if next == @place { return }
  @place = next
  @shows_hint = is_first_lesson()
  saving.save_place(next)
  if next is not :shared(_) { sharing.forget_link() }
  load()
}

// This replaces the player's own nest just as Start over does.
pub fn keep_as_own() {
  kept = copy @draft.design
  open(:own)
  replace_with(kept)
}

// Another tab has saved something, which may be a change to this nest.
pub fn catch_up() {
  if @place is not :shared(_) and saving.draft_of(@place) != @draft { load() }
}

fn load() {
  claim lifting.put_down called

  lifting.put_down()
  let_go()
  @draft = saving.draft_of(@place)
  @history = @draft.history_behind()
}

pub fn show_holes(is_on: Bool) { @shows_holes = is_on }

pub fn show_hint(is_on: Bool) { @shows_hint = is_on }

// A newcomer is shown where to click.
fn is_first_lesson() -> Bool {
  @place == :puzzle(:crossing) and saving.best_award(:crossing) == :nothing
}

pub fn point_out(pair: Pair) { @pointed_out.add(pair) }

pub fn stop_pointing_out(pair: Pair) { @pointed_out.swap_remove(pair) }

pub fn flip(pair: Pair) {
  change(it => it.nest.flip(pair))
  sound.twang()
}

pub fn choose(twig: Int?) {
  if twig != @chosen {
    end_run_of_keys()
    if @dragging is some(:on_slider(_)) { @dragging = none }
  }

  @chosen = twig
}

// Afterward no twig is chosen, and no drag or run of keys is under way, even on the ring.
pub fn let_go() {
  @chosen = none
  @dragging = none
  @run_of_keys = none
}

pub fn nudge(by: Vector, degrees: Int) {
  twig = @chosen else return
  pose = @settled.twigs[twig].slid(by).turned(degrees).pose
  if pose == @settled.twigs[twig].pose { return }
  change(it => it.nest.move(twig, pose), run: :on_twig(twig))
}

pub fn add_twig() {
  if not @can_add { return }
  shape = if @chosen is some(id) { @settled.twigs[id] } else { starting_twig }
  change(it => add_to_row(edit it.nest, shape))
  added = @settled.twigs.size - 1
  choose(added)
  sound.clatter(added)
}

pub fn remove_twig() {
  twig = @chosen else return
  change(it => {
    it.nest.remove(twig)
    line_up(edit it.nest)
  })
}

pub fn reading(slider: Slider) -> Int? { slider.reading(@shown, @chosen) }

// This only shows the setting, until the slider is released. It takes over from a drag on the
// board, but a finger on a second slider is ignored.
pub fn move_slider(setting: Setting) {
  claim if @dragging != old @dragging { lifting.put_down called }

  if @dragging?.slider() is some(held) and held != setting.slider { return }
  lifting.put_down()
  @dragging = :on_slider(setting)
}

pub fn release_slider(slider: Slider, is_by_key: Bool = false) {
  if @dragging?.slider() != slider { return }
  next = copy @shown
  @dragging = none
  if next == @draft.design { return }
  change(it => it = next, run: if is_by_key { Run.on_slider(slider) } else { none })
}

pub fn cancel_slider(slider: Slider) {
  if @dragging?.slider() == slider { @dragging = none }
}

pub fn end_run_of_keys() { @run_of_keys = none }

pub fn start_over() { replace_with(@place.start()) }

fn replace_with(design: Design) { change(it => it = design, replaced: copy @draft.design) }

pub fn undo() {
  claim lifting.put_down called

  retrace(:back)
}

pub fn redo() {
  claim lifting.put_down called

  retrace(:forward)
}

type Way = back | forward

fn retrace(way: Way) {
  end_lift_drag_and_run()
  var next = copy @draft
  if way == :back { @history.undo(edit next) } else { @history.redo(edit next) }
  step_to(next)
}

// A second finger is ignored, whether the first is on the board or on a slider.
pub fn press_pointer(pointer: Int, point: Vector, reach: F64) {
  if @dragging is some(current) and current.pointer() != pointer { return }
  if target_at(@settled, @chosen, point, reach) is some(target) {
    twig = target.twig(@settled, @chosen)
    choose(twig)
    @dragging = :on_board(Gesture { pointer, target, twig, from: point, slack: reach / 2.0 })
  } else {
    choose(none)
    @dragging = none
  }
}

pub fn move_pointer(pointer: Int, point: Vector) {
  if edit @dragging is some(:on_board(held)) and held.pointer == pointer { held.follow(point) }
}

pub fn release_pointer(pointer: Int) {
  some(:on_board(ended)) = @dragging else return
  if ended.pointer != pointer { return }
  @dragging = none
  if ended.dragged_to is not none {
    change(it => it.nest = ended.applied_to(it.nest))
    sound.clatter(ended.twig)
  } else if ended.target is :crossing(found) {
    flip(found.pair)
  }
}

pub fn cancel_pointer(pointer: Int) {
  if @dragging?.pointer() == pointer { @dragging = none }
}

// This is a new step for Undo, unless it carries on the run of keys that's under way.
fn change(make_change: fn(edit Design), run: Run? = none, take replaced: Design? = none) {
  claim lifting.put_down called

  is_new_step = run is none or run != @run_of_keys
  end_lift_drag_and_run()
  var next = Draft { design: @draft.design, replaced }
  make_change(edit next.design)
  if next.design == @draft.design { return }
  if is_new_step { @history.record(@draft) }
  step_to(next)
  @run_of_keys = run
}

// Once twigs have come or gone, the chosen number may be another twig's, or nobody's.
fn step_to(take next: Draft) {
  if next.design.nest.twigs.size != @settled.twigs.size { choose(none) }
  @draft = next
  saving.save_draft(@place, @draft)
}

// The nest is about to change under them. The chosen twig stays chosen.
fn end_lift_drag_and_run() {
  lifting.put_down()
  @dragging = none
  @run_of_keys = none
}
