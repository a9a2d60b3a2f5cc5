import random
import test_tabs { css, open_tab }
import ./player {
  go_to_level, grips_drawn, has_tip_at, link_to, mend_first_nest, open_fresh, open_level,
  ring_drawn, tab_stop,
}
import ./samples { own_basket }

with test_tabs

test "Undo takes back a Start over after a change of level and a reload" {
  tab = open_level(1)
  mend_first_nest(tab)
  tab.click("Start over")
  go_to_level(tab, 2)
  tab.press_in("Twig 6, spare", "left")
  tab.reload()
  go_to_level(tab, 1)
  expect grips_drawn(tab)[0] == 0 and tab.is_enabled("Undo")
  tab.click("Undo")
  expect grips_drawn(tab)[0] == 6
  tab.reload()
  expect grips_drawn(tab)[0] == 6
}

test "the nest that Start over replaced is let go once the nest is changed again" {
  tab = open_level(1)
  mend_first_nest(tab)
  tab.click("Start over")
  tab.focus("Twig 2, slipping")
  tab.click(css(".passes button:first-child"))
  tab.reload()
  expect tab.is_visible("1 flipped so far") and grips_drawn(tab)[0] == 0 and tab.is_disabled("Undo")
}

data Version<T> { nest: T, is_start_over: Bool = false }

// The nests that Undo and Redo go between, and which of them is showing. T is as much as a test
// needs to tell one nest from another.
data Timeline<T> { versions: List<Version<T>>, now: Int = 0 }

fn timeline_from<T>(take nest: T) -> Timeline<T> { Timeline { versions: [Version { nest }] } }

fn Timeline.shown(self) -> read T { @versions[@now].nest }

fn Timeline.add(edit self, take nest: T, is_start_over: Bool = false) {
  @versions.truncate(@now + 1)
  @versions.push(Version { nest, is_start_over })
  @now += 1
}

// Only a Start over can still be undone when the player comes back.
fn Timeline.leave(edit self) {
  earliest = if @versions[@now].is_start_over { @now - 1 } else { @now }
  @versions.truncate(@now + 1)
  @versions.remove_range(0, earliest)
  @now -= earliest
}

type Step = left | right | start_over | undo | redo | lift | other_level | reload | other_tab

// Only the third level's first twig moves, so the x of its tip tells one nest from another.
const starting_tip = 347.0

test "whatever the player does, Undo and Redo agree with a plain list of nests" {
  set_time_limit(120s)
  var rng = random.new(each(1, 2, 3)), model = timeline_from(starting_tip)
  tab = open_level(3)
  for _ in 0..70 {
    step = Step.all[rng.below(Step.all.size)]
    match step {
      :left | :right => {
        tab.press_in(tab_stop(1), step.name)
        tab.press_in("Lift the nest", "escape")
        model.add(model.shown() + (if step == :left { -10.0 } else { 10.0 }))
      }
      :start_over => if model.shown() != starting_tip {
        tab.click("Start over")
        model.add(starting_tip, is_start_over: true)
      }
      :undo => {
        tab.press_in("Lift the nest", "ctrl+z")
        model.now = max(model.now - 1, 0)
      }
      :redo => {
        tab.press_in("Lift the nest", "ctrl+shift+z")
        model.now = min(model.now + 1, model.versions.size - 1)
      }
      :lift => for _ in 0..2 { tab.press_in(css(".actions button"), "l") }
      :other_level => {
        go_to_level(tab, 2)
        tab.press_in("Twig 6, spare", "left")
        tab.click("Start over")
        go_to_level(tab, 3)
        model.leave()
      }
      :reload => {
        tab.reload()
        model.leave()
      }
      :other_tab => if model.shown() != starting_tip {
        other = open_tab("/")
        other.click("Start over")
        other.close()
        model.add(starting_tip, is_start_over: true)
        model.leave()
      }
    }

    expect has_tip_at(tab, 0, model.shown(), 219.0)
    expect tab.is_enabled("Undo") == (model.now > 0)
    expect tab.is_enabled("Redo") == (model.now < model.versions.size - 1)
  }
}

type OwnStep =
  | add
  | remove
  | shorten
  | widen
  | start_over
  | undo
  | redo
  | reload
  | other_tab
  | browse
  | keep

// A nest of one's own is told by its twigs' lengths and its ring.
data OwnNest { lengths: List<Int> = [440, 440, 440, 440, 440, 440], ring: Int = 60 }

// Keeping a link counts as a Start over, and neither is a step if it changes nothing.
fn replace_nest(edit model: Timeline<OwnNest>, nest: OwnNest) {
  if nest != model.shown() { model.add(nest, is_start_over: true) }
}

test "Undo and Redo agree with a plain list of one's own nests too, whatever links are opened" {
  set_time_limit(120s)
  var rng = random.new(each(1, 2, 3)), model = timeline_from(OwnNest {})
  link = link_to(own_basket(ring: 70))
  tab = open_fresh()
  for _ in 0..40 {
    var next = copy model.shown()
    twig = rng.below(max(next.lengths.size, 1))
    match OwnStep.all[rng.below(OwnStep.all.size)] {
      :add | :remove | :shorten if next.lengths.is_empty() => {}
      :add => {
        player.choose(tab, twig + 1)
        tab.click("Add a twig")
        next.lengths.push(next.lengths[twig])
        model.add(next)
      }
      :remove => {
        player.choose(tab, twig + 1)
        tab.click("Remove")
        _ = next.lengths.remove(twig)
        model.add(next)
      }
      :shorten => {
        player.choose(tab, twig + 1)
        for _ in 0..2 { tab.press_in("Length", "left") }
        next.lengths[twig] -= 2
        model.add(next)
      }
      :widen => {
        for _ in 0..2 { tab.press_in("Ring", "right") }
        next.ring += 2
        model.add(next)
      }
      :start_over => {
        if tab.is_enabled("Start over") { tab.click("Start over") }
        replace_nest(edit model, OwnNest {})
      }
      :undo => {
        tab.press("ctrl+z")
        model.now = max(model.now - 1, 0)
      }
      :redo => {
        tab.press("ctrl+shift+z")
        model.now = min(model.now + 1, model.versions.size - 1)
      }
      :reload => {
        tab.reload()
        model.leave()
      }
      :other_tab => {
        other = open_tab("/")
        other.press_in("Ring", "right")
        other.close()
        next.ring += 1
        model = timeline_from(next)
      }
      :browse => {
        tab.visit(link)
        for button in ["Add a twig", "Back to my own"] { tab.click(button) }
        model.leave()
      }
      :keep => {
        tab.visit(link)
        tab.click("Keep as my own")
        model.leave()
        replace_nest(edit model, OwnNest { ring: 70 })
      }
    }

    tab.focus("Lift the nest")
    now = model.shown()
    expect grips_drawn(tab).sum() == now.lengths.size and ring_drawn(tab) == now.ring
    if now.lengths.get(twig) is some(length) {
      player.choose(tab, twig + 1)
      expect tab.value("Length") == "{length}"
    }

    expect tab.is_enabled("Undo") == (model.now > 0)
    expect tab.is_enabled("Redo") == (model.now < model.versions.size - 1)
  }
}

type Detour = undo_and_redo | idle_redo | idle_drag | change_and_undo

test "a Start over can still be undone after a detour that comes back to it" {
  tab = open_level(3)
  tab.press_in("Twig 1, spare", "left")
  tab.click("Start over")
  tab.reload()
  match each(Detour.all) {
    :undo_and_redo => for button in ["Undo", "Redo"] { tab.click(button) }
    :idle_redo => tab.press_in("Lift the nest", "ctrl+shift+z")
    :idle_drag => {
      player.press_at(tab, 366.0, 0.0)
      for x in [0.0, 366.0] { tab.point_at(player.board(), x, 0.0) }
      tab.pointer_up()
    }
    :change_and_undo => for key in ["up", "ctrl+z"] { tab.press_in("Twig 1, spare", key) }
  }

  tab.reload()
  expect has_tip_at(tab, 0, 347.0, 219.0)
  tab.click("Undo")
  expect has_tip_at(tab, 0, 337.0, 219.0) and tab.is_disabled("Undo")
}
