import test_tabs { css }
import ./award { award_for }
import ./player { go_to_level, mend_first_nest, open_level }
import ./trial { Trial }

test "following the hints earns the feather, even after a wrong flip" {
  level = each(Level.crossing, Level.dominoes, Level.gale)
  var nest = starting_nest(level)
  nest.flip(nest.crossings()[0].pair)
  while crossing_to_flip(level, nest) is some(found) { nest.flip(found.pair) }
  expect award_for(level, nest, Trial.of(nest, F64(level.ring)).egg_test.verdict) == :feather
}

test "only the first level gives its hint unasked" with test_tabs {
  tab = open_level(1)
  expect tab.count(css(".beacon")) == 1
  mend_first_nest(tab)
  expect tab.count(css(".beacon")) == 0
  go_to_level(tab, 3)
  expect tab.count(css(".chalk")) == 0
  tab.click("Hint")
  lines = tab.attribute(css(".chalk"), "d") else ""
  expect lines.bytes.count(letter => letter == 'M') == 5
}
