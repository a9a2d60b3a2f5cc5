import test_tabs { BrowserTab, css }
import ./player { board, click_at, grips_drawn, open_level, tab_stop }

test "the wave is above a twig that it passes over, and below one that it passes under" {
  expect wave([Pass { other: 1, is_over: true }, Pass { other: 2, is_over: false }])
    == "M 0 28 C 37.5 28 37.5 17 75 17 C 150 17 150 39 225 39 C 262.5 39 262.5 28 300 28"
}

test "the side view lists a twig's crossings in order, and flips them" with test_tabs {
  tab = open_level(4)
  click_at(tab, -220.0, -73.0)
  expect tab.is_visible("Twig 2 is loose")
  expect tab.texts(css(".passes button")) == ["under", "under", "under", "under", "over", "over"]
  tab.click("under twig 6")
  expect tab.texts(css(".passes button")) == ["under", "over", "under", "under", "over", "over"]
  expect tab.is_visible("Twig 2 is held") and grips_drawn(tab) == [9, 0, 0, 0]
  expect tab.is_focused("over twig 6") and tab.count(css(".halo")) == 1
}

test "each cut end has the color of its own twig" with test_tabs {
  tab = open_level(1)
  tab.focus("Twig 3, loose")
  expect tab.count(css(".cut-end.grip-slipping")) == 3
  expect tab.count(css(".cut-end.grip-loose:nth-child(2)")) == 1
}

test "a spare twig has nothing to flip" with test_tabs {
  tab = open_level(3)
  click_at(tab, 366.0, 0.0)
  expect tab.is_visible("Twig 1 is spare") and tab.is_visible("It crosses nothing yet.")
}

test "a crossing that was tapped in the side view loses its halo with its twig" with test_tabs {
  tab = open_level(4)
  click_at(tab, -220.0, -73.0)
  tab.tap("under twig 6")
  tab.finger_down(board(), -250.0, -250.0)
  tab.finger_up()
  expect tab.count(css(".passes button")) == 0 and tab.count(css(".halo")) == 0
}

test "the crossing that has the focus keeps its halo after the pointer passes by" with test_tabs {
  tab = open_level(1)
  tab.press_in("Twig 3, loose", "enter")
  halo = tab.attribute(css(".halo"), "transform")
  tab.hover(css(".passes button:last-child"))
  tab.hover("Lift the nest")
  expect tab.count(css(".halo")) == 1 and tab.attribute(css(".halo"), "transform") == halo
}

type Step = enter_crossings | hover_last | hover_away | choose_another | turn_away | tap_floor

fn take_step(tab: BrowserTab, step: Step) {
  match step {
    :enter_crossings => tab.press_in(tab_stop(4), "enter")
    :hover_last => tab.point_at(css(".passes"), 280.0, 40.0)
    :hover_away => tab.hover("How to play")
    :choose_another => tab.focus(tab_stop(1))
    :turn_away => for _ in 0..2 { tab.press("e") }
    :tap_floor => {
      tab.finger_down(board(), -250.0, -250.0)
      tab.finger_up()
    }
  }
}

test "there's a halo for just the buttons that have the pointer or the focus" with test_tabs {
  set_time_limit(120s)
  first = each(Step.all)
  tab = open_level(1)

  // This follows the mouse itself, since a tap takes :hover away from a mouse that hasn't moved.
  var pointed_at = ":focus"
  for step in Step.all.flat_map(second => [Step.enter_crossings, first, second]) {
    take_step(tab, step)
    if step == :hover_last { pointed_at = ":focus, :last-child" }
    if step == :hover_away { pointed_at = ":focus" }
    expect tab.count(css(".halo")) == tab.count(css(".passes button:is({pointed_at})"))
  }
}
