import test_tabs { BrowserTab, css, open_tab }
import ./player { click_at, drag, grips_drawn, lift, open_level, report, tally }

with test_tabs

test "the first nest has two loose twigs, and four that rely on them" {
  tab = open_tab("/")
  expect tab.count(css("#board .grip-loose")) == 2
  expect tab.count(css("#board .grip-slipping")) == 4
}

test "another level has its own twigs and ring" {
  tab = open_tab("/")
  tab.click(css("[role=tab]", text: "5"))
  expect tab.count(css("#board .grip-held")) == 9 and tab.count(css("#board .grip-spare")) == 3
  expect tab.attribute(css(".ring"), "r") == "90"
}

test "each level's tally adds up to its twigs" {
  tab = open_tab("/")
  for level in Level.all {
    player.go_to_level(tab, level.number())
    expect tally(tab).sum(line => line.cut(' ').0.to_int() else panic("it starts with a number"))
      == level.twigs
  }

  expect tally(tab) == ["0 held", "0 slipping", "0 loose", "14 spare"]
}

test "a spare twig has its own line in the tally, and is loose once it's off the door" {
  tab = open_level(2)
  expect tally(tab) == ["0 held", "2 slipping", "3 loose", "1 spare"]
  expect tab.count(css("#board .grip-spare[data-twig='5']")) == 1
  drag(tab, (466.0, 0.0), (-200.0, 0.0))
  expect tally(tab) == ["0 held", "2 slipping", "4 loose", "0 spare"]
  expect tab.count(css("#board .grip-loose[data-twig='5']")) == 1
}

const styles: [u8] = embed "../style.css"

// A page test can't read the color that a shape is painted, so this reads the style sheet.
test "each grip has a color of its own" {
  colors = ["held", "slipping", "loose", "spare"].map(grip => {
    (_, rule) = styles.cut_bytes(".grip-{grip} \{\n  --bark: ")
    (rule else panic("{grip} twigs have no rule of their own"))[..7].utf8_lossy()
  })

  expect Set.of(colors).size == 4
}

test "the rules open and close, and keys don't reach the nest behind them" {
  tab = open_tab("/")
  tab.click("How to play")
  expect tab.has_text(css("dialog"), "Turn left")
  for topic in ["one piece", "arrowhead", "is spare"] { expect tab.has_text(css("dialog"), topic) }
  for tool in ["Add a twig", "line up on the door", "Copy link", "Keep as my own"] {
    expect tab.has_text(css("dialog"), tool)
  }

  tab.press("l")
  tab.press("escape")
  expect tab.count(css("dialog")) == 0 and tab.is_visible("Lift the nest")
}

test "sound stays off once it's switched off" {
  tab = open_tab("/")
  expect tab.is_checked("Sound")
  tab.click("Sound")
  tab.reload()
  expect not tab.is_checked("Sound")
}

// Lays three of level 3's twigs each way, 74 apart, and weaves them like a basket.
fn build_a_basket(tab: BrowserTab) {
  for twig in 0..3 {
    drag(tab, (366.0 + 32.0 * F64(twig), 0.0), (74.0 * F64(twig - 1), 0.0))
  }

  for twig in 3..6 {
    y = 74.0 * F64(twig - 4)
    drag(tab, (366.0 + 32.0 * F64(twig), 0.0), (0.0, y / 2.0))
    drag(tab, (-24.0, y / 2.0 + 244.0), (244.0, y / 2.0 + 24.0))
    drag(tab, (36.0, y / 2.0), (36.0, y))
  }

  for (x, y) in [(0.0, -74.0), (-74.0, 0.0), (74.0, 0.0), (0.0, 74.0)] { click_at(tab, x, y) }
}

test "three twigs each way will do, as the third level says" {
  tab = open_level(3)
  build_a_basket(tab)
  expect tally(tab) == ["6 held", "0 slipping", "0 loose", "1 spare"]
  lift(tab)
  expect report(tab)[0] == "It holds!" and tab.count(css(".moss")) == 4
  expect tab.is_visible("6 used so far") and tab.is_visible("For a feather, use only 5 twigs.")
}

test "an egg rolls off a basket that leaves some of the ring bare" {
  tab = open_level(3)
  build_a_basket(tab)
  drag(tab, (74.0, 36.0), (40.0, 36.0))
  lift(tab)
  expect report(tab)
    == ["The egg rolled off", "6 twigs held, but their mat doesn't cover all of the dotted ring."]
  expect tab.count(css(".splat")) == 1 and tab.count(css(".wide-hole")) == 0
}

test "a wide hole is marked where it is" {
  tab = open_level(3)
  build_a_basket(tab)
  drag(tab, (74.0, 36.0), (104.0, 36.0))
  drag(tab, (36.0, -74.0), (36.0, -104.0))
  tab.click("Show holes")
  (ring, gauge) = (tab.bounding_box(css(".ring")), tab.bounding_box(css(".gauge")))
  expect gauge.x > ring.x + ring.width / 2.0 and gauge.y + gauge.height < ring.y + ring.height / 2.0
}

test "the missing twig is dragged in, turned and woven" {
  tab = open_level(2)
  drag(tab, (466.0, 0.0), (10.0, 20.0))
  for _ in 0..6 { tab.press("q") }
  expect tab.texts(css(".passes button")) == ["over", "over", "over"]
  tab.click("over twig 2")
  lift(tab)
  expect tab.is_visible("You've earned a feather!") and tab.is_visible("1 moved so far")
}

test "lifting an empty mailbox does no harm" {
  tab = open_level(3)
  lift(tab)
  expect report(tab)[0] == "Nothing held" and grips_drawn(tab) == [0, 0, 0, 7]
}

test "random clicks and keys break nothing" {
  set_time_limit(120s)
  open_level(5).run_random_steps(60)
}
