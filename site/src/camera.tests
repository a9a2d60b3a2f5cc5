import test_tabs { css }
import ./player { board, has_tip_at, open_level }

with test_tabs

test "on a phone the page fits, and fingers and arrows follow the turned picture" {
  tab = open_level(3)
  tab.resize(360, 740)
  expect not tab.overflows_horizontally(css("html"))
  expect not tab.overflows_horizontally(css("[role=tablist]"))
  button = tab.bounding_box("Lift the nest")
  expect button.y + button.height <= 740.0

  tab.finger_down(board(), 0.0, 366.0)
  tab.finger_move(board(), 40.0, 0.0)
  tab.finger_up()
  expect has_tip_at(tab, 0, -19.0, 179.0)
  tab.press("down")
  expect has_tip_at(tab, 0, -9.0, 179.0)
  drawn = tab.bounding_box(css("[data-twig='0']"))
  expect drawn.width > drawn.height
}
