// Where the player is, the nest that's there, and what they're doing to it.
import extra/undo { History }
import ./crossing { Pair }
import ./design { Design, most_twigs }
import ./gesture { Gesture, target_at }
import ./layouts { starting_twig }
import ./lifting
import ./place { Place }
import ./progress { Draft }
import ./row { add_to_row, line_up }
import ./sharing
import ./slider { Setting, Slider }
import ./sound
import ./trial
import ./vector { Vector }

pub var place = progress.last_place()
pub var chosen: Int? = none
pub var gesture: Gesture? = none

// While a slider is being dragged, this is where it has got to.
var sliding: Setting? = none

pub var shows_holes = false
pub var shows_hint = is_first_lesson()

// These are the crossings whose buttons in the side view have the pointer or the focus.
pub var pointed_out = Set<Pair>()

// A drag doesn't touch this until it's let go, so one that's interrupted leaves no trace. Each
// function that changes it claims to put down any lift, whose result would be out of date.
var draft = progress.draft_of(@place)
var history = history_behind(@draft)
live settled = @draft.design.nest

// Keys that follow one another on one twig, or on one slider, are undone as one step.
type Run = on_twig(Int) | on_slider(Slider)

// This is none unless a key made the latest change.
var run_of_keys: Run? = none

// A run ends when its twig is let go, as a drag does, so Undo can return to where it was left.
tested claim if @run_of_keys is some(:on_twig(twig)) { @chosen == twig }

// So whatever the tools make can be saved and shared.
tested claim if @place.has_tools() { @draft.design.is_within_limits() }

tested claim if @chosen is some(twig) { 0 <= twig < @settled.twigs.size }

live adjusted = @sliding?.applied_to(@draft.design, @chosen) else @draft.design
pub live nest = @gesture?.applied_to(@settled) else @adjusted.nest
pub live ring = @adjusted.ring
pub live grips = trial.grips(@nest)
pub live can_undo = @history.can_undo()
pub live can_redo = @history.can_redo()
pub live can_add = @settled.twigs.size < most_twigs
pub live is_untouched = @draft.design == @place.start()

pub fn open(next: Place) {
  if next == @place { return }
  @place = next
  @shows_hint = is_first_lesson()
  progress.save_place(next)
  if next is not :shared(_) { sharing.forget_link() }
  load()
}

// This replaces the player's own nest just as Start over does.
pub fn keep_as_own() {
  kept = copy @draft.design
  open(:own)
  replace_with(kept)
}

// Another tab has saved something, which may be a change to this nest.
pub fn catch_up() {
  if @place is not :shared(_) and progress.draft_of(@place) != @draft { load() }
}

fn load() {
  claim lifting.put_down called

  interrupt()
  stop_working()
  @draft = progress.draft_of(@place)
  @history = history_behind(@draft)
}

// Only a step that replaced the whole nest outlasts a change of place or a reload.
fn history_behind(loaded: Draft) -> History<Draft> {
  var steps = History<Draft>.new()
  if loaded.replaced is some(earlier) { steps.record(Draft { design: earlier }) }
  steps
}

pub fn show_holes(is_on: Bool) { @shows_holes = is_on }

pub fn show_hint(is_on: Bool) { @shows_hint = is_on }

// A newcomer is shown where to click.
fn is_first_lesson() -> Bool {
  @place == :puzzle(:crossing) and progress.best_award(:crossing) == :nothing
}

pub fn point_out(pair: Pair) { @pointed_out.add(pair) }

pub fn stop_pointing_out(pair: Pair) { @pointed_out.swap_remove(pair) }

pub fn flip(pair: Pair) {
  change(it => it.nest.flip(pair))
  sound.twang()
}

pub fn choose(twig: Int?) {
  if twig != @chosen {
    end_run_of_keys()
    @sliding = none
  }

  @chosen = twig
}

pub fn nudge(by: Vector, degrees: Int) {
  twig = @chosen else return
  pose = @settled.twigs[twig].slid(by).turned(degrees).pose
  if pose == @settled.twigs[twig].pose { return }
  change(it => it.nest.move(twig, pose), run: :on_twig(twig))
}

pub fn add_twig() {
  if not @can_add { return }
  shape = if @chosen is some(id) { @settled.twigs[id] } else { starting_twig }
  change(it => add_to_row(edit it.nest, shape))
  added = @settled.twigs.size - 1
  choose(added)
  sound.clatter(added)
}

pub fn remove_twig() {
  twig = @chosen else return
  change(it => {
    it.nest.remove(twig)
    line_up(edit it.nest)
  })
}

pub fn reading(slider: Slider) -> Int? { slider.reading(@adjusted, @chosen) }

// This only shows the setting, until `settle`. A finger on a second slider is ignored.
pub fn slide(setting: Setting) {
  claim if @sliding != old @sliding { lifting.put_down called }

  if @sliding is some(current) and current.slider != setting.slider { return }
  lifting.put_down()
  @gesture = none
  @sliding = setting
}

pub fn settle(slider: Slider, is_by_key: Bool = false) {
  if @sliding?.slider != slider { return }
  next = copy @adjusted
  if next == @draft.design { return let_go() }
  change(it => it = next, run: if is_by_key { Run.on_slider(slider) } else { none })
}

pub fn cancel_slide(slider: Slider) {
  if @sliding?.slider == slider { let_go() }
}

pub fn end_run_of_keys() { @run_of_keys = none }

pub fn start_over() { replace_with(@place.start()) }

fn replace_with(design: Design) { change(it => it = design, replaced: copy @draft.design) }

pub fn undo() {
  claim lifting.put_down called

  interrupt()
  var earlier = copy @draft
  @history.undo(edit earlier)
  step_to(earlier)
}

pub fn redo() {
  claim lifting.put_down called

  interrupt()
  var later = copy @draft
  @history.redo(edit later)
  step_to(later)
}

// A second finger is ignored.
pub fn press(pointer: Int, point: Vector, reach: F64) {
  if @sliding is not none or (@gesture is some(current) and current.pointer != pointer) { return }
  let_go()
  if target_at(@settled, @chosen, point, reach) is some(target) {
    twig = target.twig(@settled, @chosen)
    choose(twig)
    @gesture = Gesture { pointer, target, twig, from: point, slack: reach / 2.0 }
  } else {
    choose(none)
  }
}

pub fn drag(pointer: Int, point: Vector) {
  if edit @gesture is some(current) and current.pointer == pointer { current.follow(point) }
}

pub fn release(pointer: Int) {
  ended = @gesture else return
  if ended.pointer != pointer { return }
  let_go()
  if ended.dragged_to is not none {
    change(it => it.nest = ended.applied_to(it.nest))
    sound.clatter(ended.twig)
  } else if ended.target is :crossing(found) {
    flip(found.pair)
  }
}

pub fn cancel(pointer: Int) {
  if @gesture?.pointer == pointer { let_go() }
}

fn let_go() {
  @gesture = none
  @sliding = none
}

pub fn stop_working() {
  let_go()
  end_run_of_keys()
  choose(none)
}

// This is a new step for Undo, unless it carries on the run of keys that's under way.
fn change(make_change: fn(edit Design), run: Run? = none, take replaced: Design? = none) {
  claim lifting.put_down called

  is_new_step = run is none or run != @run_of_keys
  interrupt()
  var next = Draft { design: @draft.design, replaced }
  make_change(edit next.design)
  if next.design == @draft.design { return }
  if is_new_step { @history.record(@draft) }
  step_to(next)
  @run_of_keys = run
}

// Once twigs have come or gone, the chosen number may be another twig's, or nobody's.
fn step_to(take next: Draft) {
  if next.design.nest.twigs.size != @settled.twigs.size { choose(none) }
  @draft = next
  progress.save_draft(@place, @draft)
}

// Ends any lift, drag or run of keys, since the nest is about to change under it.
fn interrupt() {
  lifting.put_down()
  let_go()
  end_run_of_keys()
}
