import test_tabs { BrowserTab, css }
import ./layouts { starting_nest }
import ./player {
  board, click_at, drag, grips_drawn, has_tip_at, mend_first_nest, open_level, press_at, shape_of,
}
import ./twig { Pose }

with test_tabs

fn is_drawn_over(tab: BrowserTab, top: Int, bottom: Int) -> Bool {
  covers = tab.attribute(css("#under-{bottom} .solid"), "d") else ""
  covers.contains(shape_of(tab, top))
}

test "a click on a crossing swaps the twig that's drawn on top, and another swaps it back" {
  tab = open_level(1)
  expect is_drawn_over(tab, 4, 2) and not is_drawn_over(tab, 2, 4)
  mend_first_nest(tab)
  expect is_drawn_over(tab, 2, 4) and not is_drawn_over(tab, 4, 2)
  expect grips_drawn(tab) == [6, 0, 0, 0]
  mend_first_nest(tab)
  expect grips_drawn(tab) == [0, 4, 2, 0]
}

test "a shaky click flips the crossing and moves nothing" {
  tab = open_level(1)
  before = shape_of(tab, 4)
  drag(tab, (52.0, 46.0), (56.0, 49.0))
  expect grips_drawn(tab) == [6, 0, 0, 0] and shape_of(tab, 4) == before
}

test "a drag from a crossing moves its top twig and flips nothing" {
  tab = open_level(1)
  (top, bottom) = (shape_of(tab, 4), shape_of(tab, 2))
  drag(tab, (52.0, 46.0), (32.0, 44.0))
  expect shape_of(tab, 4) != top and shape_of(tab, 2) == bottom and is_drawn_over(tab, 4, 2)
}

// In level 3, twig 0 starts with its middle at (366, 0) and its tip at (347, 219).
test "a twig slides by its middle, and turns by its end or its handle" {
  tab = open_level(3)
  drag(tab, (366.0, 0.0), (0.0, 10.0))
  expect has_tip_at(tab, 0, -19.0, 229.0) and grips_drawn(tab) == [0, 0, 1, 6]
  drag(tab, (-16.0, 210.0), (200.0, 26.0))
  expect has_tip_at(tab, 0, 219.0, 29.0)
  drag(tab, (244.0, 34.0), (24.0, -234.0))
  expect has_tip_at(tab, 0, 19.0, -209.0)
}

test "a twig that's pulled out and brought back in one drag is still woven in" {
  tab = open_level(5)
  press_at(tab, 0.0, -105.0)
  tab.point_at(board(), 0.0, -340.0)
  expect grips_drawn(tab)[0] == 8
  tab.point_at(board(), 0.0, -105.0)
  tab.pointer_up()
  expect grips_drawn(tab) == [9, 0, 0, 3]
}

test "a second finger is ignored, and an interrupted touch puts the twig back" {
  tab = open_level(3)
  tab.finger_down(board(), 366.0, 0.0)
  tab.finger_move(board(), 0.0, 0.0)
  tab.finger_down(board(), 462.0, 0.0, finger: 2)
  tab.finger_move(board(), 200.0, 0.0, finger: 2)
  tab.finger_up(finger: 2)
  expect has_tip_at(tab, 0, -19.0, 219.0) and grips_drawn(tab) == [0, 0, 1, 6]
  tab.cancel_touch()
  expect has_tip_at(tab, 0, 347.0, 219.0)
}

test "a drag goes on when the browser cancels a palm that brushed the screen" {
  tab = open_level(3)
  press_at(tab, 366.0, 0.0)
  tab.point_at(board(), 0.0, 0.0)
  tab.finger_down(board(), 200.0, 200.0)
  tab.cancel_touch()
  tab.pointer_up()
  expect has_tip_at(tab, 0, -19.0, 219.0)
}

test "nothing that another pointer does on the board changes a drag" {
  // These are the bare floor, another twig, and the twig that's being dragged.
  ((x, y), is_canceled) = (each((200.0, 200.0), (462.0, 0.0), (0.0, 0.0)), each(false, true))
  tab = open_level(3)
  press_at(tab, 366.0, 0.0)
  tab.point_at(board(), 0.0, 0.0)
  tab.finger_down(board(), x, y)
  tab.finger_move(board(), x - 100.0, y)
  if is_canceled { tab.cancel_touch() } else { tab.finger_up() }
  expect has_tip_at(tab, 0, -19.0, 219.0) and tab.is_disabled("Undo")
  tab.point_at(board(), 50.0, 0.0)
  tab.pointer_up()
  expect has_tip_at(tab, 0, 31.0, 219.0) and grips_drawn(tab) == [0, 0, 1, 6]
}

test "a click on the bare floor puts the handles away" {
  tab = open_level(3)
  click_at(tab, 366.0, 0.0)
  expect tab.count(css(".handle")) == 2
  click_at(tab, 0.0, 0.0)
  expect tab.count(css(".handle")) == 0
}

// Twig 6's left end is near (-68, 0), which is 3 units short of twig 1.
fn open_with_a_short_end() -> BrowserTab {
  var nest = starting_nest(:missing)
  nest.move(5, Pose { x: 141, y: 66, heading: 25 })
  player.open_nest(:missing, nest)
}

fn has_one_mark_at(tab: BrowserTab, x: F64, y: F64) -> Bool {
  if tab.count(css(".short-end")) != 1 { return false }
  (mark, ring) = (tab.bounding_box(css(".short-end")), tab.bounding_box(css(".ring")))
  scale = ring.width / 124.0
  ((mark.x + mark.width / 2.0 - ring.x) / scale - 62.0).is_near(x, 3.0)
    and ((mark.y + mark.height / 2.0 - ring.y) / scale - 62.0).is_near(y, 3.0)
}

test "an end that falls short has a mark, which follows a drag and is hidden during a lift" {
  tab = open_with_a_short_end()
  expect has_one_mark_at(tab, -68.0, 0.0)
  press_at(tab, 141.0, 66.0)
  tab.point_at(board(), 152.0, 71.0)
  expect tab.count(css(".short-end")) == 0
  tab.point_at(board(), 136.0, 63.0)
  expect tab.count(css(".short-end")) == 0
  tab.point_at(board(), 131.0, 91.0)
  expect has_one_mark_at(tab, -78.0, 25.0)
  tab.pointer_up()

  tab.click("Lift the nest")
  expect tab.count(css(".short-end")) == 0
  tab.click("Put it back")
  expect has_one_mark_at(tab, -78.0, 25.0)
}

test "a click on a mark only chooses the twig under it" {
  tab = open_with_a_short_end()
  click_at(tab, -66.0, 0.0)
  expect tab.is_visible("Twig 6 is loose") and tab.is_disabled("Undo")
}
