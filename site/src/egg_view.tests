import test_tabs { css }
import ./player { click_at, drag, lift, mend_first_nest, open_level, report }

with test_tabs

test "holes are only shown between twigs that are held" {
  tab = open_level(1)
  tab.click("Show holes")
  expect tab.count(css(".moss")) == 0
  mend_first_nest(tab)
  expect tab.count(css(".moss")) == 7 and tab.count(css(".wide-hole")) == 0
}

test "a safe mat is lined with moss, and gets its egg and its wren" {
  tab = open_level(1)
  mend_first_nest(tab)
  lift(tab)
  expect tab.count(css(".moss")) == 7 and tab.count(css(".laid .egg")) == 1
  expect tab.count(css("#board .wren")) == 1 and tab.count(css(".splat")) == 0
}

test "a larger nest gets as many eggs as its report says" {
  tab = open_level(4)
  tab.focus("Twig 2, loose")
  tab.click("under twig 6")
  lift(tab)
  expect report(tab)[1].ends_with("laid 3 eggs.") and tab.count(css(".laid .egg")) == 3
}

test "an egg breaks under a wide hole, which stays marked when the nest is put back" {
  tab = open_level(5)
  expect tab.count(css(".wide-hole")) == 0
  lift(tab)
  expect tab.count(css(".laid .egg")) == 0 and tab.count(css("#board .wren")) == 0
  expect tab.bounding_box(css(".splat")).overlaps(tab.bounding_box(css(".gauge")))
  click_at(tab, 0.0, 0.0)
  expect tab.is_visible("Lift the nest") and tab.is_checked("Show holes")
  expect tab.count(css(".wide-hole")) == 1 and tab.count(css(".moss")) == 18
}
