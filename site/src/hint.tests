import test_tabs { BrowserTab, css }
import ./player { click_at, go_to_level, lift, mend_first_nest, open_level }

test "following the hints earns the feather, even after a wrong flip" {
  level = each(Level.crossing, Level.dominoes, Level.gale)
  var nest = starting_nest(level)
  nest.flip(nest.crossings()[0].pair)
  while crossing_to_flip(level, nest) is some(found) { nest.flip(found.pair) }
  expect award_for(level, nest, Trial.of(nest, F64(level.ring)).egg_test.verdict) == :feather
}

const known_answers: List<(Level, List<(Int, Int)>)> = [
  (:crossing, [(2, 4)]),
  (:dominoes, [(5, 1)]),
  (:gale, [(7, 10), (3, 7), (0, 8)]),
  (:gale, [(1, 8), (3, 7), (1, 10)]),
]

test "within a flip of any known answer, there's a hint just when there would be no feather" {
  (level, flips) = each(known_answers)
  var answer = starting_nest(level)
  pairs = answer.crossings().map(found => found.pair)
  for pair in pairs {
    if flips.any(((one, another)) => pair.has(one) and pair.has(another)) { answer.flip(pair) }
  }

  expect crossing_to_flip(level, answer) is none
  for pair in pairs {
    var nest = copy answer
    nest.flip(pair)
    award = award_for(level, nest, Trial.of(nest, F64(level.ring)).egg_test.verdict)
    expect (crossing_to_flip(level, nest) is none) == (award == :feather)
  }
}

test "only the first level gives its hint unasked" with test_tabs {
  tab = open_level(1)
  expect tab.count(css(".beacon")) == 1
  mend_first_nest(tab)
  expect tab.count(css(".beacon")) == 0
  go_to_level(tab, 3)
  expect tab.count(css(".chalk")) == 0
  tab.click("Hint")
  lines = tab.attribute(css(".chalk"), "d") else ""
  expect lines.bytes.count(letter => letter == 'M') == 5
}

// Twigs are numbered from 1 here, as they are on the page.
fn flip_in_the_gale(tab: BrowserTab, one: Int, another: Int) {
  found = starting_nest(:gale)
      .crossings()
      .first_where(it => it.pair.has(one - 1) and it.pair.has(another - 1))
    else panic("these two cross")
  click_at(tab, found.point.x, found.point.y)
}

test "the hint rings nothing once the nest earns its feather by another answer" with test_tabs {
  tab = open_level(7)
  tab.click("Hint")
  for (one, another) in [(2, 9), (4, 8)] { flip_in_the_gale(tab, one, another) }
  expect tab.count(css(".beacon")) == 1
  flip_in_the_gale(tab, 2, 11)
  expect tab.count(css(".beacon")) == 0
  tab.click("Undo")
  expect tab.count(css(".beacon")) == 1
  tab.click("Redo")
  lift(tab)
  expect tab.is_visible("You've earned a feather!")
}
