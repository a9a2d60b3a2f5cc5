import test_tabs { css, open_tab, role }
import ./layouts { answer_poses }
import ./player {
  go_to_level, go_to_own, grips_drawn, lift, open_nest, open_own, report, ring_drawn, tally,
}
import ./samples { last_nest, own_basket }

with test_tabs

test "the tenth tab is open from the first visit, with six spare twigs and no hint or feather" {
  tab = open_tab("/")
  expect tab.count(role(:tab)) == 10 and tab.is_visible("Hint") and tab.count(css(".feather")) == 1
  tab.click(role(:tab, "Your own nest"))
  expect report(tab)[0] == "Your own nest" and ring_drawn(tab) == 60
  expect tally(tab) == ["0 held", "0 slipping", "0 loose", "6 spare"]
  expect not tab.is_visible("Hint") and tab.count(css(".feather, .beacon, .chalk")) == 0
  expect tab.is_disabled("Start over")
}

test "Next nest leads from the last puzzle to the player's own" {
  tab = open_nest(:clutch, last_nest(answer_poses(:clutch)))
  lift(tab)
  tab.click("Next nest")
  expect report(tab)[0] == "Your own nest"
}

test "a safe nest of one's own gets one egg, and no award" {
  tab = open_own(own_basket())
  expect grips_drawn(tab) == [6, 0, 0, 0]
  lift(tab)
  expect report(tab)
    == ["It holds!", "6 twigs lifted as one, without a drop of glue. The wren has laid 1 egg."]
  expect tab.count(css(".laid")) == 1 and tab.count(css(".arriving")) == 1
  expect tab.count(css(".level-egg.built")) == 0 and not tab.is_visible("Next nest")
  expect not tab.is_checked("Show holes")
}

test "a nest of one's own is lifted with its own ring" {
  tab = open_own(own_basket(ring: 70))
  lift(tab)
  expect report(tab)[0] == "The egg rolled off" and ring_drawn(tab) == 70
}

test "Undo brings back the twigs and ring that Start over replaced, even after a reload" {
  tab = open_own(own_basket(ring: 70))
  tab.click("Start over")
  go_to_level(tab, 2)
  tab.reload()
  expect report(tab)[0] == "The missing twig"
  go_to_own(tab)
  tab.reload()
  expect grips_drawn(tab) == [0, 0, 0, 6] and ring_drawn(tab) == 60
  tab.click("Undo")
  expect grips_drawn(tab) == [6, 0, 0, 0] and ring_drawn(tab) == 70
}

test "a second tab follows the player's own nest, and work on a puzzle doesn't disturb it" {
  (first, second) = (open_own(own_basket(ring: 70)), open_tab("/"))
  second.click("Start over")
  expect grips_drawn(first) == [0, 0, 0, 6] and ring_drawn(first) == 60
  for key in ["up", "escape"] { first.press_in("Twig 1, spare", key) }
  go_to_level(second, 3)
  second.press_in("Twig 1, spare", "left")
  for _ in 0..2 { first.click("Undo") }
  expect grips_drawn(first) == [6, 0, 0, 0]
}
