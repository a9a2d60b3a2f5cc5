// What a player does and sees, for the page tests. Points are the mailbox floor's own.
import json
import test_tabs { BrowserTab, css, open_blank_tab, open_tab, wait }
import ./design { Design }
import ./level { Level }
import ./link { fragment_for }
import ./nest { Nest }
import ./plan { Plan }
import ./samples { starting_twigs }
import ./twig { Twig }
import ./vector { Vector }

pub fn board() -> Text { css("#board") }

pub fn open_level(number: Int) -> BrowserTab {
  tab = open_tab("/")
  tab.set_frame_rate(10)
  go_to_level(tab, number)
  tab
}

// Your own nest, on a first visit.
pub fn open_fresh() -> BrowserTab {
  tab = open_level(1)
  go_to_own(tab)
  tab
}

pub fn open_with(saved_text: Str) -> BrowserTab {
  tab = open_blank_tab()
  tab.store(:local, "nest-without-glue", saved_text)
  tab.visit("/")
  tab
}

pub fn open_nest(level: Level, nest: Nest) -> BrowserTab {
  tab = open_with(
    json.fill(
      `{"level": ?, "nests": [[?, {"poses": ?, "raised": ?}]]}`,
      level,
      level,
      nest.twigs.map(twig => twig.pose),
      nest.raised.keys(),
    )
  )
  tab.set_frame_rate(10)
  tab
}

pub fn open_own(design: Design) -> BrowserTab {
  tab = open_with(json.fill(`{"is_at_own": true, "own": ?}`, Plan.of(design)))
  tab.set_frame_rate(10)
  tab
}

pub fn go_to_own(tab: BrowserTab) { tab.click(css("[role=tab]:last-child")) }

pub fn go_to_level(tab: BrowserTab, number: Int) { tab.click(css("[role=tab]", text: "{number}")) }

pub fn press_at(tab: BrowserTab, x: F64, y: F64) {
  tab.point_at(board(), x, y)
  tab.pointer_down()
}

pub fn click_at(tab: BrowserTab, x: F64, y: F64) {
  press_at(tab, x, y)
  tab.pointer_up()
}

pub fn drag(tab: BrowserTab, from: (F64, F64), to: (F64, F64)) {
  press_at(tab, from.0, from.1)
  tab.point_at(board(), to.0, to.1)
  tab.pointer_up()
}

// Flips the wrong crossing in the first level.
pub fn mend_first_nest(tab: BrowserTab) { click_at(tab, 52.0, 46.0) }

// Changes a crossing in the first level that makes no difference once it's mended.
pub fn flip_needlessly(tab: BrowserTab) {
  tab.focus("Twig 2, held")
  tab.click(css(".passes button:first-child"))
}

// Twigs are numbered from 1 here, as they are on the page.
pub fn tab_stop(number: Int) -> Text { css(".tab-stop[aria-label^='Twig {number},']") }

pub fn choose(tab: BrowserTab, number: Int) {
  tab.focus(board())
  tab.focus(tab_stop(number))
}

// A twig's crossings as the side view names them, such as "over twig 3".
pub fn passes_of(tab: BrowserTab, number: Int) -> List<Text> {
  choose(tab, number)
  List.filled_by(tab.count(css(".passes button")), at => {
    tab.name_of(css(".passes button:nth-child({at + 1})"))
  })
}

// How many twigs are drawn as held, slipping, loose and spare.
pub fn grips_drawn(tab: BrowserTab) -> List<Int> {
  ["held", "slipping", "loose", "spare"].map(grip => tab.count(css("#board .grip-{grip}")))
}

// The card's lines, such as "6 held".
pub fn tally(tab: BrowserTab) -> List<Text> { tab.texts(css(".tally strong")) }

pub fn ring_drawn(tab: BrowserTab) -> Int? { tab.attribute(css(".ring"), "r")?.to_int() }

// The center line that's drawn for a twig.
pub fn shape_of(tab: BrowserTab, twig: Int) -> Text {
  tab.attribute(css("#board [data-twig='{twig}'] .shine"), "d") else ""
}

// The points at which an SVG path starts and ends.
pub fn ends_of(path: Str) -> (Vector, Vector) {
  numbers = path.split(' ').list().filter_map(word => word.to_float())
  last = numbers.size - 1
  (Vector { x: numbers[0], y: numbers[1] }, Vector { x: numbers[last - 1], y: numbers[last] })
}

// Whether a twig's tip is drawn at a point, give or take the pointer's rounding.
pub fn has_tip_at(tab: BrowserTab, twig: Int, x: F64, y: F64) -> Bool {
  (_, tip) = ends_of(shape_of(tab, twig))
  tip.x.is_near(x, 3.0) and tip.y.is_near(y, 3.0)
}

// Just these twigs are drawn, in the starting shape. Their ends may be out by a twig's offset.
pub fn expect_twigs(tab: BrowserTab, poses: [(Int, Int, Int)]) {
  expect grips_drawn(tab).sum() == poses.size
  for id, twig in starting_twigs(poses) { expect_drawn(tab, id, twig) }
}

pub fn expect_drawn(tab: BrowserTab, id: Int, twig: Twig) {
  (butt, tip) = ends_of(shape_of(tab, id))
  for (drawn, end) in [(butt, twig.arc().butt()), (tip, twig.arc().tip())] {
    expect drawn.x.is_near(end.x, 0.2) and drawn.y.is_near(end.y, 0.2)
  }
}

// Lifts the nest, and waits for the longest that a lift can take.
pub fn lift(tab: BrowserTab) {
  tab.click("Lift the nest")
  wait(12s)
}

// The heading and the sentence on the card.
pub fn report(tab: BrowserTab) -> List<Text> { tab.texts(css(".story [role=status] > *")) }

pub fn link_to(design: Design) -> Text { "/#{fragment_for(design)}" }

// What's left of a link once its site is taken off.
pub fn address_in(link: Str) -> Text {
  link[link.find_bytes("/#") else panic("it has no fragment")..]
}

pub fn copy_link(tab: BrowserTab) -> Text {
  tab.click("Copy link")
  link = tab.copied() else panic("nothing was copied")
  expect link.starts_with("http") and tab.is_visible("Link copied.")
  address_in(link)
}

// The challenge on the card, and what has been spent of it.
pub fn feather_line(tab: BrowserTab) -> List<Text> { tab.texts(css(".feather :is(strong, small)")) }

// What the first puzzle's tab says of its award.
pub fn first_egg(tab: BrowserTab) -> Text { tab.name_of(css(".level-egg", text: "1")) }
