import test_tabs { css, open_tab }
import ./player {
  choose, click_at, drag, go_to_own, grips_drawn, lift, open_fresh, open_level, open_own, passes_of,
  report, shape_of,
}
import ./samples { own_basket, own_nest, own_star }

with test_tabs

test "the puzzles have no tools" {
  tab = open_level(3)
  expect tab.count(css(".tools")) == 0
  go_to_own(tab)
  expect tab.count(css(".tools")) == 1
}

test "a nest has from no twigs to twenty, and Start over gives six" {
  set_time_limit(120s)
  tab = open_fresh()
  expect tab.is_disabled("Remove")
  for _ in 0..14 { tab.click("Add a twig") }
  expect grips_drawn(tab) == [0, 0, 0, 20] and tab.is_disabled("Add a twig")
  expect tab.is_visible("Twig 20 is spare")
  landed = shape_of(tab, 19)
  tab.press("up")
  expect shape_of(tab, 19) != landed
  for _ in 0..20 {
    choose(tab, 1)
    tab.click("Remove")
  }

  tab.reload()
  expect grips_drawn(tab) == [0, 0, 0, 0] and tab.is_disabled("Remove")
  tab.click("Show holes")
  click_at(tab, 0.0, 0.0)
  lift(tab)
  expect report(tab)[0] == "Nothing held"
  tab.click("Start over")
  expect grips_drawn(tab) == [0, 0, 0, 6]
}

test "the basket slips once its first twig is removed, and Undo numbers it as before" {
  tab = open_own(own_basket())
  before = List.filled_by(6, twig => shape_of(tab, twig))
  choose(tab, 1)
  tab.click("Remove")
  expect tab.is_disabled("Remove") and tab.is_focused(player.board())
  for twig, grip in ["slipping", "slipping", "loose", "loose", "loose"] {
    expect tab.is_visible("Twig {twig + 1}, {grip}")
  }

  expect passes_of(tab, 1) == ["under twig 3", "over twig 4", "under twig 5"]
  expect passes_of(tab, 2) == ["over twig 3", "under twig 4", "over twig 5"]
  tab.click("Undo")
  expect grips_drawn(tab) == [6, 0, 0, 0]
    and List.filled_by(6, twig => shape_of(tab, twig)) == before
}

test "three twigs through one point stay in order when another is removed, and after a reload" {
  tab = open_own(own_star())
  renumbered = [2, 3, 4].map(twig => {
    passes_of(tab, twig).join(", ").replace("2", "1").replace("3", "2").replace("4", "3")
  })

  choose(tab, 1)
  tab.click("Remove")
  expect [1, 2, 3].map(twig => passes_of(tab, twig).join(", ")) == renumbered
  tab.reload()
  expect [1, 2, 3].map(twig => passes_of(tab, twig).join(", ")) == renumbered
}

test "a new twig lies on top of whatever is across the door" {
  tab = open_own(own_nest([(300, -50, 0), (300, 50, 0)]))
  tab.click("Add a twig")
  expect passes_of(tab, 3) == ["over twig 1", "over twig 2"]
}

test "whatever takes the chosen twig away lets go of it" {
  tab = open_fresh()
  tab.click("Add a twig")
  expect tab.is_visible("Twig 7 is spare")
  match each("Undo", "Start over", "Redo", "another tab") {
    "another tab" => open_tab("/").click("Start over")
    "Redo" => {
      for button in ["Remove", "Undo"] { tab.click(button) }
      choose(tab, 7)
      tab.click("Redo")
    }
    button => tab.click(button)
  }

  expect grips_drawn(tab) == [0, 0, 0, 6] and tab.is_disabled("Remove")
}

test "adding a twig puts a lift down" {
  tab = open_own(own_basket())
  tab.click("Lift the nest")
  tab.click("Add a twig")
  expect report(tab)[0] == "Your own nest" and grips_drawn(tab) == [6, 0, 0, 1]
}

test "the keyboard reaches the tools from any twig, which stays chosen" {
  tab = open_fresh()
  drag(tab, (450.0, 0.0), (0.0, 0.0))  // Off the door, it won't be lined up.
  third = shape_of(tab, 2)
  tab.press_in("Twig 2, spare", each("t", "enter"))
  expect tab.is_focused("Add a twig") and tab.is_visible("Twig 2 is spare")
  for key in ["tab", "enter"] { tab.press(key) }
  expect grips_drawn(tab) == [0, 0, 1, 4] and shape_of(tab, 1) == third
}
