import test_tabs { css }
import ./player { go_to_level, grips_drawn, mend_first_nest, open_level }

with test_tabs

test "Undo takes back a Start over after a change of level and a reload" {
  tab = open_level(1)
  mend_first_nest(tab)
  tab.click("Start over")
  go_to_level(tab, 2)
  tab.press_in("Twig 6, spare", "left")
  tab.reload()
  go_to_level(tab, 1)
  expect grips_drawn(tab)[0] == 0 and tab.is_enabled("Undo")
  tab.click("Undo")
  expect grips_drawn(tab)[0] == 6
  tab.reload()
  expect grips_drawn(tab)[0] == 6
}

test "the nest that Start over replaced is let go once the nest is changed again" {
  tab = open_level(1)
  mend_first_nest(tab)
  tab.click("Start over")
  tab.focus("Twig 2, slipping")
  tab.click(css(".passes button:first-child"))
  tab.reload()
  expect tab.is_visible("1 flipped so far") and grips_drawn(tab)[0] == 0 and tab.is_disabled("Undo")
}
