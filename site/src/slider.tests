import test_tabs { BrowserTab, css, open_tab }
import ./layouts { starting_twig }
import ./place { Place }
import ./player {
  board, choose, drag, expect_drawn, expect_twigs, grips_drawn, lift, open_fresh, open_own,
  passes_of, report, ring_drawn, shape_of, tally,
}
import ./samples { own_basket, starting_row }
import ./twig { Pose, Twig }

with test_tabs

fn readings(tab: BrowserTab) -> List<Int> {
  tab.texts(css(".reading")).filter_map(text => text.to_int())
}

// Where a slider's thumb is at this value, in pixels from its left edge.
fn thumb_at(tab: BrowserTab, slider: Slider, value: Int) -> F64 {
  fraction = F64(value - slider.least) / F64(slider.most - slider.least)
  8.0 + (tab.bounding_box(slider.label).width - 16.0) * fraction
}

fn point_to(tab: BrowserTab, slider: Slider, value: Int) {
  tab.point_at(slider.label, thumb_at(tab, slider, value), 16.0)
}

fn hold(tab: BrowserTab, slider: Slider) {
  point_to(tab, slider, tab.value(slider.label).to_int() else panic("it's a number"))
  tab.pointer_down()
}

fn drag_to(tab: BrowserTab, slider: Slider, value: Int) {
  hold(tab, slider)
  point_to(tab, slider, value)
  tab.pointer_up()
}

fn open_at_second_twig() -> BrowserTab {
  tab = open_own(own_basket())
  choose(tab, 2)
  tab
}

test "Length and Bend need a chosen twig, and show its numbers" {
  tab = open_own(own_basket())
  expect tab.is_disabled("Length") and tab.is_disabled("Bend") and tab.is_enabled("Ring")
  expect tab.texts(css(".reading")) == ["–", "–", "60"]
  choose(tab, 2)
  expect readings(tab) == [440, 30, 60]
}

test "each slider reaches both of its limits, which outlast a reload" {
  (key, limits) = each(("home", [100, 5, 40]), ("end", [560, 200, 250]))
  tab = open_at_second_twig()
  for slider in Slider.all { tab.press_in(slider.label, key) }
  tab.reload()
  choose(tab, 2)
  expect readings(tab) == limits
}

test "a twig that's shortened comes loose, and lies on top once it's dragged back" {
  tab = open_at_second_twig()
  drag_to(tab, :length, 110)
  expect readings(tab)[0] == 110 and grips_drawn(tab) == [0, 3, 3, 0]
  expect tab.count(css(".short-end")) == 2
  drag_to(tab, :length, 440)
  expect passes_of(tab, 2) == ["over twig 4", "over twig 5", "over twig 6"]
  expect readings(tab)[0] == 440 and grips_drawn(tab)[0] == 0
  tab.click("Undo")
  expect tab.value("Length") == "110"
  tab.click("Undo")
  expect grips_drawn(tab) == [6, 0, 0, 0] and tab.is_disabled("Undo")
}

test "the board and tally follow a drag, and one that returns to its start changes nothing" {
  tab = open_at_second_twig()
  hold(tab, :length)
  point_to(tab, :length, 110)
  expect tally(tab) == ["0 held", "3 slipping", "3 loose", "0 spare"]
  expect grips_drawn(tab) == [0, 3, 3, 0] and readings(tab)[0] == 110
  point_to(tab, :length, 440)
  tab.pointer_up()
  expect grips_drawn(tab) == [6, 0, 0, 0] and tab.is_disabled("Undo")
  player.click_at(tab, 0.0, 0.0)
  expect grips_drawn(tab)[0] == 0
}

test "a drag is one step, however far it wanders, by pointer or by finger" {
  (slider, is_finger) = (each(Slider.all), each(false, true))
  tab = open_at_second_twig()
  start = tab.value(slider.label).to_int() else panic("it's a number")
  if is_finger {
    tab.finger_down(slider.label, thumb_at(tab, slider, start), 16.0)
    for value in [200, 150] {
      tab.finger_move(slider.label, thumb_at(tab, slider, value), 16.0)
    }

    tab.finger_up()
  } else {
    hold(tab, slider)
    for value in [200, 150] { point_to(tab, slider, value) }
    tab.pointer_up()
  }

  expect readings(tab)[Int(slider)] == 150
  tab.click("Undo")
  expect readings(tab) == [440, 30, 60] and tab.is_disabled("Undo")
}

test "a drag that's interrupted leaves no trace" {
  tab = open_at_second_twig()
  slider = each(Slider.length, Slider.ring)
  tab.finger_down(slider.label, thumb_at(tab, slider, 200), 16.0)
  tab.finger_move(slider.label, thumb_at(tab, slider, 110), 16.0)
  expect readings(tab)[Int(slider)] == 110
  match each("call", "escape", "ctrl+z") {
    "call" => tab.cancel_touch()
    key => {
      tab.press(key)
      tab.finger_up()
    }
  }

  choose(tab, 2)
  expect [tab.value("Length"), tab.value("Ring")] == ["440", "60"]
  expect grips_drawn(tab) == [6, 0, 0, 0] and ring_drawn(tab) == 60 and tab.is_disabled("Undo")
}

test "a finger on the board doesn't take a slider's twig from it" {
  tab = open_at_second_twig()
  tab.finger_down("Length", thumb_at(tab, :length, 440), 16.0)
  tab.finger_move("Length", thumb_at(tab, :length, 300), 16.0)
  tab.finger_down(board(), 150.0, 13.0, finger: 2)
  tab.finger_up(finger: 2)
  tab.finger_up()
  expect tab.is_visible("Twig 2 is held") and readings(tab)[0] == 300
}

test "a slider's drag isn't carried over to another twig that the keyboard chooses" {
  tab = open_at_second_twig()
  tab.finger_down("Length", thumb_at(tab, :length, 440), 16.0)
  tab.finger_move("Length", thumb_at(tab, :length, 300), 16.0)
  tab.focus("Twig 3, held")
  expect tab.is_visible("Twig 3 is held") and readings(tab)[0] == 440
}

test "a finger on a second slider is ignored" {
  tab = open_at_second_twig()
  tab.finger_down("Length", thumb_at(tab, :length, 440), 16.0)
  tab.finger_move("Length", thumb_at(tab, :length, 300), 16.0)
  tab.finger_down("Ring", thumb_at(tab, :ring, 60), 16.0, finger: 2)
  tab.finger_move("Ring", thumb_at(tab, :ring, 150), 16.0, finger: 2)
  expect readings(tab) == [300, 30, 60]
  tab.finger_up(finger: 2)
  expect readings(tab) == [300, 30, 60]
  tab.finger_up()
  expect readings(tab) == [300, 30, 60]
  tab.click("Undo")
  expect readings(tab) == [440, 30, 60] and tab.is_disabled("Undo")
}

test "a finger on a slider ends another's drag of a twig" {
  tab = open_fresh()
  tab.finger_down(board(), 418.0, 0.0)
  tab.finger_move(board(), 0.0, 0.0)
  expect grips_drawn(tab) == [0, 0, 1, 5]
  tab.finger_down("Ring", thumb_at(tab, :ring, 60), 16.0, finger: 2)
  tab.finger_move("Ring", thumb_at(tab, :ring, 150), 16.0, finger: 2)
  expect_twigs(tab, starting_row)
  tab.finger_move(board(), 50.0, 0.0)
  expect_twigs(tab, starting_row)
  for finger in [1, 2] { tab.finger_up(finger: finger) }
  expect_twigs(tab, starting_row)
  expect ring_drawn(tab) == 150
  tab.click("Undo")
  expect ring_drawn(tab) == 60 and tab.is_disabled("Undo")
}

test "a run of keys on a slider is one step, and doesn't slide the twig" {
  tab = open_at_second_twig()
  before = shape_of(tab, 1)
  for key in ["right", "right", "up", "left"] { tab.press_in("Ring", key) }
  expect ring_drawn(tab) == 62 and shape_of(tab, 1) == before
  for _ in 0..3 { tab.press_in("Length", "left") }
  for _ in 0..2 { tab.press_in("Bend", "up") }
  for expected in [[437, 32, 62], [437, 30, 62], [440, 30, 62]] {
    expect readings(tab) == expected
      and Slider.all.filter_map(it => tab.value(it.label).to_int()) == expected
    tab.press("ctrl+z")
  }

  expect readings(tab) == [440, 30, 60] and tab.is_disabled("Undo")
}

test "keys on a slider and keys that turn its twig make separate runs" {
  tab = open_fresh()
  drag(tab, (418.0, 0.0), (0.0, 0.0))
  tab.focus("Length")
  for key in ["left", "left", "e", "e", "left", "left"] { tab.press(key) }
  for (length, heading) in [(436, 110), (438, 110), (438, 90), (440, 90)] {
    expect readings(tab)[0] == length
    expect_drawn(tab, 1, Twig { ..starting_twig, length, pose: Pose { x: 0, y: 0, heading } })
    tab.click("Undo")
  }

  expect_twigs(tab, starting_row)
  expect tab.is_disabled("Undo")
}

test "whatever comes between two runs of keys makes them two steps" {
  tab = open_at_second_twig()
  tab.press_in("Ring", "right")
  match each("focus", "lift", "escape", "drag") {
    "focus" => tab.focus("How to play")
    "lift" => tab.press("l")
    "escape" => tab.press("escape")
    else => drag_to(tab, :ring, 100)
  }

  between = ring_drawn(tab)
  for _ in 0..2 { tab.press_in("Ring", "right") }
  tab.press("ctrl+z")
  expect ring_drawn(tab) == between
}

test "setting the ring puts a lift down, and the next one uses it" {
  tab = open_own(own_basket())
  lift(tab)
  expect report(tab)[0] == "It holds!"
  hold(tab, :ring)
  point_to(tab, :ring, 70)
  expect report(tab)[0] == "Your own nest" and ring_drawn(tab) == 70
  tab.pointer_up()
  lift(tab)
  expect report(tab)[0] == "The egg rolled off"
  tab.reload()
  expect grips_drawn(tab) == [6, 0, 0, 0] and ring_drawn(tab) == 70
}

test "a new twig takes the chosen one's shape, or else the starting one" {
  tab = open_at_second_twig()
  tab.press_in("Length", "home")
  tab.press_in("Bend", "end")
  tab.click("Add a twig")
  expect tab.is_visible("Twig 7 is spare") and readings(tab) == [100, 200, 60]
  tab.press("escape")
  tab.click("Add a twig")
  expect readings(tab) == [440, 30, 60]
}

test "another tab sees a drag once it's let go" {
  tab = open_at_second_twig()
  other = open_tab("/")
  hold(tab, :ring)
  point_to(tab, :ring, 90)
  expect ring_drawn(other) == 60
  tab.pointer_up()
  expect ring_drawn(other) == 90 and other.value("Ring") == "90"
}

test "the whole mailbox is in the window whenever a slider is used, on a desk or a phone" {
  (width, height) = each((1366, 768), (360, 740), (320, 568), (844, 390))
  tab = open_at_second_twig()
  tab.resize(width, height)
  expect not tab.overflows_horizontally(css("html"))
  expect not tab.overflows_horizontally(css("[role=tablist]"))
  for label in ["Length", "Bend"] {
    tab.press_in(label, "left")
    (picture, slider) = (tab.bounding_box(board()), tab.bounding_box(label))
    expect picture.y > -1.0 and slider.y + slider.height <= F64(height)
    expect not picture.overlaps(slider) and not tab.bounding_box("Lift the nest").overlaps(slider)
  }
}

test "on a phone, a finger's drag brings the twig back into sight, and goes on" {
  tab = open_at_second_twig()
  tab.resize(360, 740)
  tab.scroll_by(css(".story"), 0.0, 600.0)
  test_tabs.wait(1s)
  expect tab.bounding_box(board()).y < -200.0
  tab.finger_down("Bend", thumb_at(tab, :bend, 30), 16.0)
  tab.finger_move("Bend", thumb_at(tab, :bend, 100), 16.0)
  expect tab.bounding_box(board()).y > -1.0
  tab.finger_move("Bend", thumb_at(tab, :bend, 150), 16.0)
  tab.finger_up()
  expect readings(tab) == [440, 150, 60]
}

test "on a phone, a drag that ends within a pixel of its start has returned to it" {
  tab = open_at_second_twig()
  tab.resize(360, 740)
  tab.focus("Length")
  tab.finger_down("Length", thumb_at(tab, :length, 440), 16.0)
  for value in [110, 441] {
    tab.finger_move("Length", thumb_at(tab, :length, value), 16.0)
  }

  tab.finger_up()
  expect tab.value("Length") == "440" and grips_drawn(tab)[0] == 6 and tab.is_disabled("Undo")
  tab.press_in("Length", "right")
  expect readings(tab)[0] == 441
}

// A screen reader sets a slider with no key and no pointer, as `type` does.
test "a value that's set after a drag isn't caught by where that drag began" {
  tab = open_at_second_twig()
  tab.resize(360, 740)
  tab.focus("Length")
  tab.finger_down("Length", thumb_at(tab, :length, 440), 16.0)
  tab.finger_move("Length", thumb_at(tab, :length, 300), 16.0)
  if each(false, true) { tab.cancel_touch() } else { tab.finger_up() }
  tab.type("Length", "441")
  expect readings(tab)[0] == 441
}

test "Length's keys work after Escape cancels a drag that's let go off the track" {
  (width, height) = each((1366, 650), (1280, 620))
  tab = open_own(Place.own.start())
  tab.resize(width, height)
  choose(tab, 1)
  hold(tab, :length)
  tab.point_at("Length", thumb_at(tab, :length, 300), -25.0)
  expect readings(tab)[0] < 440
  tab.press("escape")
  tab.pointer_up()
  choose(tab, 6)
  for _ in 0..5 { tab.press_in("Length", "right") }
  expect readings(tab)[0] == 445
  choose(tab, 1)
  expect readings(tab)[0] == 440
}

type Ending = let_go | escape | undo | lift | tab_away | other_tab | call

test "however a drag of any slider ends, each key moves every slider by one afterward" {
  set_time_limit(120s)
  (slider, is_finger) = (each(Slider.all), each(false, true))
  tab = open_own(own_basket())
  tab.resize(667, 375)
  for ending in Ending.all {
    // Undoing this lets go of the chosen twig.
    if ending == :undo { tab.click("Add a twig") }
    choose(tab, 2)
    tab.focus(slider.label)

    // The track is so short that a drag snaps to its start, which is where this one comes back to.
    start = readings(tab)[Int(slider)]
    expect slider.notch(start, tab.bounding_box(slider.label).width).slack > 0
    (home, away) = (thumb_at(tab, slider, start), thumb_at(tab, slider, 180))
    if is_finger {
      tab.finger_down(slider.label, home, 16.0)
      for x in [away, home] { tab.finger_move(slider.label, x, -25.0) }
    } else {
      hold(tab, slider)
      for x in [away, home] { tab.point_at(slider.label, x, -25.0) }
    }

    match ending {
      :let_go | :call => {}
      :escape => tab.press("escape")
      :undo => tab.press("ctrl+z")
      :lift => for _ in 0..2 { tab.press("l") }
      :tab_away => tab.press("tab")
      :other_tab => {
        other = open_tab("/")
        other.press_in("Ring", "right")
        other.close()
      }
    }

    if not is_finger {
      tab.pointer_up()
    } else if ending == :call {
      tab.cancel_touch()
    } else {
      tab.finger_up()
    }

    choose(tab, 2)
    before = readings(tab)
    for it in Slider.all { tab.press_in(it.label, "right") }
    expect readings(tab) == before.map(value => value + 1)
  }
}
