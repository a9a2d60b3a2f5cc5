import test_tabs { css, open_tab, wait }
import ./layouts { answer_poses }
import ./design { Design }
import ./player {
  drag, flip_needlessly, go_to_level, grips_drawn, mend_first_nest, open_level, open_nest, report,
  tally,
}
import ./samples { knot, last_nest }
import ./vector { Vector }
import ./twig { Pose }

with test_tabs

test "twigs fall one by one, a loose one first, and come back when the nest is put down" {
  tab = open_level(1)
  expect tally(tab)[..3] == ["0 held", "4 slipping", "2 loose"]
  tab.click("Lift the nest")
  wait(1250ms)
  expect tab.count(css(".fallen .grip-loose")) == 1 and tab.count(css(".aloft .twig")) == 5
  expect tab.count(css(".aloft .grip-loose")) > 1
  wait(500ms)
  expect report(tab) == ["Lifting…", "2 twigs have fallen."]
  wait(3s)
  expect report(tab)[0] == "Nothing held" and tab.count(css(".fallen")) == 6
  expect not tab.is_visible("Next nest")
  tab.click("Put it back")
  expect tab.count(css(".fallen")) == 0 and grips_drawn(tab) == [0, 4, 2, 0]
}

test "a mended nest lifts whole, and leads on to the next" {
  tab = open_level(1)
  mend_first_nest(tab)
  tab.click("Lift the nest")
  wait(1500ms)
  expect report(tab)[1] == "The 6 twigs that are left make 7 holes."
  wait(3s)
  expect report(tab)
    == ["It holds!", "6 twigs lifted as one, without a drop of glue. The wren has laid 1 egg."]
  tab.click("Next nest")
  expect report(tab)[0] == "The missing twig"
}

test "twigs that only lie across a hole fall before the egg is tried" {
  tab = open_level(5)
  drag(tab, (443.0, 0.0), (-30.0, 0.0))
  drag(tab, (475.0, 0.0), (40.0, 0.0))
  shadows = css(".cover[d*='{player.shape_of(tab, 9)}']")
  expect tab.count(shadows) > 0
  player.lift(tab)
  expect tab.count(shadows) == 0
  expect tab.count(css(".fallen")) == 2 and tab.count(css(".left-behind .twig")) == 1
  expect report(tab)[1] == "9 twigs held, but they leave 1 hole wider than an egg."
}

test "a nest can't be changed in the air" {
  tab = open_level(1)
  tab.click("Lift the nest")
  mend_first_nest(tab)
  expect report(tab)[0] == "Lifting…" and grips_drawn(tab) == [0, 4, 2, 0]
}

test "a lift that's cut short leaves nothing behind for the next one" {
  tab = open_level(7)
  tab.click("Lift the nest")
  wait(2s)
  go_to_level(tab, 5)
  expect report(tab)[0] == "All rim and no middle"
  player.lift(tab)
  expect report(tab)[0] == "The egg fell through" and tab.count(css(".fallen")) == 0
}

type Interruption = start_over | undo | redo | other_level | other_tab

test "whatever changes a lifted nest puts it down, and it earns nothing unless the egg was laid" {
  set_time_limit(120s)
  (interruption, is_laid) = (each(Interruption.all), each(false, true))
  tab = open_level(1)
  mend_first_nest(tab)
  flip_needlessly(tab)
  tab.click("Undo")
  tab.click("Lift the nest")
  wait(if is_laid { 5s } else { 500ms })
  expect report(tab)[0] == if is_laid { "It holds!" } else { "Lifting…" }

  match interruption {
    :start_over => tab.click("Start over")
    :undo => tab.click("Undo")
    :redo => tab.click("Redo")
    :other_level => go_to_level(tab, 2)
    :other_tab => open_tab("/").click("Start over")
  }

  expect tab.is_visible("Lift the nest") and tab.count(css(".aloft")) == 0
  wait(5s)
  expect tab.is_visible("Lift the nest")
  expect tab.texts(css(".level-egg.built")) == if is_laid { ["1"] } else { [] }
}

test "keys don't move a twig that was chosen before the lift" {
  tab = open_level(5)
  tab.focus("Twig 1, held")
  tab.click("Lift the nest")
  tab.press("left")
  expect report(tab)[0] == "Lifting…" and tab.is_disabled("Undo")
}

test "twigs that cross on the door count as used, and fall" {
  tab = open_level(3)
  tab.press_in("Twig 7, spare", "e")
  expect tab.is_visible("2 used so far")
  player.lift(tab)
  expect tab.count(css(".fallen")) == 2 and tab.count(css(".left-behind .twig")) == 5
  expect tab.count(css(".aloft .twig")) == 0
}

test "a sound mat earns nothing while there's a separate knot on the door" {
  tab = open_nest(:clutch, last_nest(answer_poses(:clutch) + knot(400)))
  expect tally(tab)[0] == "14 held"
  player.lift(tab)
  expect report(tab) == ["The nest came apart", "14 twigs held, but in 2 separate pieces."]
  expect tab.count(css(".level-egg.built")) == 0 and tab.count(css(".egg")) == 0

  sound = open_nest(:clutch, last_nest(answer_poses(:clutch)))
  player.lift(sound)
  expect report(sound)[0] == "It holds!" and sound.is_visible("You've earned a feather!")
}

test "a twig that lies across two knots only joins them once it's woven in" {
  var nest = last_nest(knot(-150) + knot(160))
  nest.move(8, Pose { x: 20, y: 0, heading: 0 })
  tab = open_nest(:clutch, nest)
  player.lift(tab)
  expect tab.count(css(".fallen")) == 1 and tab.count(css(".fallen [data-twig='8']")) == 1
  expect report(tab) == ["The nest came apart", "8 twigs held, but in 2 separate pieces."]
  expect tab.count(css(".egg, .moss, .bare")) == 0 and not tab.is_checked("Show holes")

  tab.click("Put it back")
  tab.focus("Twig 9, loose")
  tab.click("over twig 1")
  player.lift(tab)
  expect report(tab)
    == ["The egg rolled off", "9 twigs held, but their mat doesn't cover all of the dotted ring."]
  expect tab.count(css(".egg")) == 1 and tab.count(css(".bare")) == 1
}

test "separate pieces rise together, and then drift apart with their shadows" {
  tab = open_nest(:clutch, last_nest(knot(-150) + knot(160)))
  tab.set_reduced_motion(true)
  tab.click("Lift the nest")
  ends = css(".aloft :is([data-twig='0'], [data-twig='4'])")
  before = tab.bounding_boxes(ends)
  expect tab.count(css(".piece")) == 0
  wait(12s)
  after = tab.bounding_boxes(ends)
  expect after[0].x < before[0].x - 20.0 and after[1].x > before[1].x + 20.0
  expect tab.count(css(".aloft .piece .twig")) == 8 and tab.count(css(".cast-shadow .piece")) == 2
}

// The masks rely on this, and a piece lists its twigs in the order that they were found.
test "a piece that drifts apart is painted in number order" {
  rows = [-30, 0, 30].map(y => samples.across(y, x: -150, length: 120))
  columns = [-180, -150, -120].map(x => samples.down(x, length: 120))
  other = (rows + columns).map(twig => twig.slid(Vector { x: 300.0 }))
  tab = player.open_own(Design { nest: samples.woven(rows + columns + other), ring: 60 })
  player.lift(tab)
  expect report(tab)[0] == "The nest came apart"
  for id in 0..5 {
    expect tab.count(css(".piece #under-{id} + g + #under-{id + 1}")) == 1
  }
}
