// The row of spare twigs, as the page shows it.
import test_tabs { open_tab }
import ./design { Design }
import ./link
import ./player {
  choose, copy_link, drag, expect_drawn, expect_twigs, grips_drawn, lift, link_to, open_fresh,
  open_own, passes_of, tally,
}
import ./samples {
  basket_poses, own_basket, own_nest, starting_row, starting_twigs, upright, woven,
}
import ./twig { Pose, Twig }

with test_tabs

test "a new twig joins the end of the row, in one step for Undo and Redo" {
  tab = open_fresh()
  row_of_seven = upright([370, 402, 434, 466, 498, 530, 562])
  expect_twigs(tab, starting_row)
  tab.click("Add a twig")
  expect_twigs(tab, row_of_seven)
  expect tab.is_visible("Twig 7 is spare")
  tab.click("Undo")
  expect_twigs(tab, starting_row)
  expect tab.is_disabled("Undo")
  tab.click("Redo")
  expect_twigs(tab, row_of_seven)
}

test "a long row closes up, and is the same after a reload or in a link" {
  set_time_limit(120s)
  tab = open_fresh()
  for _ in 0..3 { tab.click("Add a twig") }
  expect_twigs(tab, upright([354, 382, 410, 438, 466, 494, 522, 550, 578]))
  for _ in 0..11 { tab.click("Add a twig") }
  row_of_twenty = upright(List.filled_by(20, at => 342 + 13 * at))
  expect_twigs(tab, row_of_twenty)
  expect grips_drawn(tab) == [0, 0, 0, 20]
  expect_twigs(open_tab(copy_link(tab), browser: "friend"), row_of_twenty)
  tab.reload()
  expect_twigs(tab, row_of_twenty)
}

test "Remove leaves no gap in the row" {
  tab = open_fresh()
  choose(tab, 3)
  tab.click("Remove")
  expect_twigs(tab, upright([402, 434, 466, 498, 530]))
  for _ in 0..4 {
    choose(tab, 1)
    tab.click("Remove")
  }

  expect_twigs(tab, upright([466]))
}

test "a drag leaves a gap, and the next Add closes it without the dragged twig" {
  tab = open_fresh()
  drag(tab, (418.0, 0.0), (0.0, 0.0))
  expect_twigs(tab, upright([386, 0, 450, 482, 514, 546]))
  tab.click("Add a twig")
  expect_twigs(tab, upright([386, 0, 418, 450, 482, 514, 546]))
}

test "a basket takes no part in the row" {
  tab = open_own(own_basket())
  for _ in 0..2 { tab.click("Add a twig") }
  expect_twigs(tab, basket_poses + upright([450, 482]))
  expect grips_drawn(tab) == [6, 0, 0, 2]
}

test "a link's twigs lie as they were sent until an Add, and Undo puts them back" {
  sent = [(520, 20, 90), (400, -30, 100)]
  tab = open_tab(link_to(own_nest(sent)))
  expect_twigs(tab, sent)
  tab.click("Add a twig")
  expect_twigs(tab, upright([434, 466, 498]))
  tab.click("Undo")
  expect_twigs(tab, sent)
}

test "a twig that Remove sets free joins the row, and one Undo weaves it back in" {
  sent = [(560, 20, 90), (360, 0, 90), (250, 0, 0)]
  tab = open_tab(link_to(own_nest(sent)))
  choose(tab, 3)
  tab.click("Remove")
  expect_twigs(tab, upright([450, 482]))
  tab.click("Undo")
  expect_twigs(tab, sent)
  expect passes_of(tab, 2) == ["over twig 3"] and tab.is_disabled("Undo")
}

test "a spare twig isn't lined up across a twig that reaches onto the door" {
  tab = open_tab(link_to(own_nest([(230, 0, 0), (560, 0, 90), (580, 0, 90)])))
  tab.click("Add a twig")
  expect_twigs(tab, [(230, 0, 0), (560, 0, 90), (466, 0, 90), (498, 0, 90)])
  expect grips_drawn(tab) == [0, 0, 1, 3]
}

test "keys, sliders, a lift, keeping a link and a reload line nothing up" {
  tab = open_tab(link_to(own_nest([(520, 20, 90), (400, -30, 100)])))
  tab.set_frame_rate(10)
  tab.press_in("Twig 1, spare", "right")
  for slider in ["Length", "Bend", "Ring"] {
    for key in ["left", "right"] { tab.press_in(slider, key) }
  }

  lift(tab)
  tab.click("Keep as my own")
  tab.reload()
  expect_twigs(tab, [(530, 20, 90), (400, -30, 100)])
}

// Each of eighteen spare twigs lies across the next one's place, and the first twig of all reaches
// over the first place, or stops just short of it.
fn logjam(reach: Int) -> Design {
  tilted = List.filled_by(18, at => samples.down(362 + 13 * at, length: 200).turned(2))
  Design { nest: woven([samples.across(0, x: reach - 50, length: 100)] + tilted), ring: 60 }
}

test "the longest chain of twigs in one another's way moves whole, or not at all" {
  is_jammed = each(true, false)
  design = logjam(if is_jammed { 350 } else { 345 })
  tab = open_own(design)
  tab.click("Add a twig")
  twigs = (link.design_in(copy_link(tab)[2..]) else panic("it's a link")).nest.twigs
  expect twigs[0] == design.nest.twigs[0]

  // Twigs that stay at 362 to 583 take every place from 353 to 589.
  expect twigs[19].pose.x == if is_jammed { 352 } else { 583 }
  for id in 1..19 {
    expect twigs[id].pose
      == if is_jammed {
        design.nest.twigs[id].pose
      } else {
        Pose { x: 336 + 13 * id, y: 0, heading: 90 }
      }
  }
}

test "twigs that are added across a twig on the door each land where they can be seen" {
  tab = open_fresh()
  choose(tab, 3)
  for _ in 0..9 { tab.press("e") }
  before = upright([386, 418]) + [(377, 0, 180)] + upright([482, 514, 546])
  expect_twigs(tab, before)
  for _ in 0..2 { tab.click("Add a twig") }
  expect_twigs(tab, before + upright([466, 456]))
}

test "a new twig whose place is taken goes to the nearest free one, and to the right in a tie" {
  tab = open_tab(link_to(own_nest([(290, 0, 0)])))
  for _ in 0..4 { tab.click("Add a twig") }
  expect_twigs(tab, [(290, 0, 0)] + upright([466, 476, 456, 486]))
  for number in 2..=5 { expect passes_of(tab, number) == ["over twig 1"] }
}

test "an Add doesn't line a spare twig up on one that has to stay" {
  before = [(186, 0, 0)] + upright([418, 450, 482, 514, 546])
  tab = open_tab(link_to(own_nest(before)))
  tab.click("Add a twig")
  expect_twigs(tab, before + upright([556]))
  expect grips_drawn(tab) == [0, 0, 1, 6] and tab.is_visible("6 spare")
}

test "a Remove doesn't line a spare twig up on one that has to stay" {
  rest = [(186, 0, 0)] + upright([418, 450, 482, 514, 546, 578])
  tab = open_tab(link_to(own_nest(rest + upright([-100]))))
  choose(tab, 8)
  tab.click("Remove")
  expect_twigs(tab, rest)
}

test "copies of a bent twig land across the straighter ones, which then stay where they are" {
  tab = open_fresh()
  choose(tab, 1)
  tab.type("Bend", "120")
  for spare in ["4 spare", "3 spare", "1 spare"] {
    tab.click("Add a twig")
    expect tally(tab)[3] == spare
  }

  expect grips_drawn(tab).sum() == 9
  for id, twig in starting_twigs(upright([418, 450, 434, 466, 498, 530, 562, 540, 514])) {
    expect_drawn(tab, id, Twig { ..twig, bend: if id is 1..=5 { 30 } else { 120 } })
  }
}
