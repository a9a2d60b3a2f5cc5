import test_tabs { BrowserTab, css, open_tab }
import ./player {
  board, click_at, drag, grips_drawn, has_tip_at, mend_first_nest, open_level, press_at, report,
}

with test_tabs

test "keys slide and turn a twig, and a run of them is undone at once" {
  tab = open_level(3)
  tab.focus("Twig 1, spare")
  for key in ["left", "left", "up", "shift+down", "shift+down", "shift+down", "shift+down"] {
    tab.press(key)
  }

  expect has_tip_at(tab, 0, 327.0, 213.0)
  for _ in 0..9 { tab.press("e") }
  expect has_tip_at(tab, 0, 127.0, -25.0)
  tab.press("ctrl+z")
  expect has_tip_at(tab, 0, 347.0, 219.0) and tab.is_disabled("Undo")
  tab.press("ctrl+shift+z")
  expect has_tip_at(tab, 0, 127.0, -25.0)
}

test "a nudge after a lift is undone by itself, which brings back the nest that was lifted" {
  tab = open_level(3)
  tab.press_in("Twig 1, spare", "left")
  tab.click("Lift the nest")
  tab.click("Put it back")
  tab.press_in("Twig 1, spare", "up")
  tab.press("ctrl+z")
  expect has_tip_at(tab, 0, 337.0, 219.0)
}

type Parting = escape | lift_key | bare_floor | tab_to_another | click_on_another

test "however a twig is let go, the nudges before and after that are undone separately" {
  parting = each(Parting.all)
  tab = open_level(3)
  tab.press_in("Twig 1, spare", "left")
  match parting {
    :escape => tab.press("escape")
    :lift_key => for _ in 0..2 { tab.press("l") }
    :bare_floor => click_at(tab, 0.0, 0.0)
    :tab_to_another => tab.press("tab")
    :click_on_another => click_at(tab, 462.0, 0.0)
  }

  click_at(tab, 356.0, 0.0)
  for _ in 0..2 { tab.press("up") }
  expect has_tip_at(tab, 0, 337.0, 199.0)
  tab.press("ctrl+z")
  expect has_tip_at(tab, 0, 337.0, 219.0)
  tab.press("ctrl+z")
  expect has_tip_at(tab, 0, 347.0, 219.0) and tab.is_disabled("Undo")
}

test "a nest can be mended with no pointer" {
  tab = open_level(1)
  tab.press_in("Twig 3, loose", "enter")
  expect tab.is_focused("under twig 4")
  tab.press("tab")
  tab.press("enter")
  expect grips_drawn(tab) == [6, 0, 0, 0]
  tab.press("l")
  expect report(tab)[0] == "Lifting…"
}

test "a twig that's let go by Escape still shows that it has the focus" {
  tab = open_level(3)
  tab.press_in("Twig 2, spare", "escape")
  expect tab.is_focused("Twig 2, spare") and tab.count(css(".glow")) == 0
  expect tab.is_visible(css(".focus-rings"))
}

fn middles(tab: BrowserTab, selector: Str) -> List<Vector> {
  tab.bounding_boxes(css(selector))
    .map(box => Vector { x: box.x + box.width / 2.0, y: box.y + box.height / 2.0 })
}

type Distraction = nothing | escape | finger_on_another | other_tab

test "rings mark the ends of just the twig that has the focus, whichever twig is chosen" {
  distraction = each(Distraction.all)
  tab = open_level(3)
  tab.focus("Twig 2, spare")
  ends = middles(tab, ".handle circle")
  match distraction {
    :nothing => {}
    :escape => tab.press("escape")
    :finger_on_another => {
      tab.finger_down(board(), 462.0, 0.0)
      tab.finger_move(board(), 0.0, 0.0)
      tab.finger_up()
    }
    :other_tab => open_tab("/").press_in("Twig 1, spare", "left")
  }

  rings = middles(tab, ".focus-rings circle")
  expect tab.is_focused("Twig 2, spare") and rings.size == 2
  expect rings[0].distance_to(ends[0]) < 1.0 and rings[1].distance_to(ends[1]) < 1.0
  tab.focus("How to play")
  expect not tab.is_visible(css(".focus-rings"))
}

test "a key that interrupts a drag puts the twig back" {
  key = each("escape", "ctrl+z", "l")
  tab = open_level(3)
  press_at(tab, 366.0, 0.0)
  tab.point_at(board(), 0.0, 0.0)
  tab.press(key)
  tab.point_at(board(), 20.0, 0.0)
  tab.pointer_up()
  expect has_tip_at(tab, 0, 347.0, 219.0) and tab.is_disabled("Undo")
}

test "a drag keeps its twig when the keyboard chooses another" {
  tab = open_level(3)
  press_at(tab, 366.0, 0.0)
  tab.point_at(board(), 0.0, 0.0)
  tab.focus("Twig 3, spare")
  tab.point_at(board(), 20.0, 0.0)
  tab.pointer_up()
  expect has_tip_at(tab, 0, 1.0, 219.0) and tab.is_visible("Twig 3 is spare")
}

test "a drag is one step, and starting over can be undone" {
  tab = open_level(3)
  expect tab.is_disabled("Start over")
  drag(tab, (366.0, 0.0), (0.0, 0.0))
  tab.click("Start over")
  expect grips_drawn(tab) == [0, 0, 0, 7]
  tab.click("Undo")
  expect grips_drawn(tab) == [0, 0, 1, 6]
  tab.click("Undo")
  expect grips_drawn(tab) == [0, 0, 0, 7] and tab.is_disabled("Undo")
}

test "an undo during a lift puts the nest down first" {
  tab = open_level(1)
  mend_first_nest(tab)
  tab.click("Lift the nest")
  tab.click("Undo")
  test_tabs.wait(6s)
  expect report(tab)[0] == "One wrong crossing" and grips_drawn(tab) == [0, 4, 2, 0]
}

test "one level's steps can't be undone in another" {
  tab = open_level(1)
  mend_first_nest(tab)
  expect tab.is_enabled("Undo")
  player.go_to_level(tab, 2)
  expect tab.is_disabled("Undo")
}
