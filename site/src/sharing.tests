import test_tabs { BrowserTab, css, open_blank_tab, open_tab, role }
import ./design { Design }
import ./player {
  address_in, choose, copy_link, go_to_level, go_to_own, grips_drawn, lift, link_to,
  mend_first_nest, open_fresh, open_level, open_own, passes_of, report, ring_drawn,
}
import ./samples { own_basket, own_star, woven }
import ./twig { Twig }
import ./vector { Vector }

with test_tabs

const refusal = "That link doesn't hold a nest."

fn basket_link() -> Text { link_to(own_basket(ring: 70)) }
fn save_in(tab: BrowserTab) -> Text? { tab.stored(:local, "nest-without-glue") }

// The browser's own nest has seven spare twigs, and it was last on nest 4.
fn open_with_seven() -> BrowserTab {
  tab = open_fresh()
  tab.click("Add a twig")
  go_to_level(tab, 4)
  tab
}

// A link is loaded afresh, or else pasted over the address of a page that's already open.
fn follow(tab: BrowserTab, link: Str) {
  if each("loaded", "pasted") == "loaded" { tab.visit("/?elsewhere") }
  tab.visit(link)
}

test "a link opens a shared nest, which can be lifted and mended, and saves nothing" {
  tab = open_with_seven()
  before = save_in(tab)
  follow(tab, basket_link())
  expect report(tab)[0] == "A shared nest" and grips_drawn(tab) == [6, 0, 0, 0]
  expect tab.attribute(role(:tab, "A shared nest"), "aria-selected") == "true"
  lift(tab)
  expect report(tab)[0] == "The egg rolled off"
  for _ in 0..10 { tab.press_in("Ring", "left") }
  lift(tab)
  expect report(tab)[0] == "It holds!"
  for button in ["Add a twig", "Remove", "Undo", "Redo", "Start over"] { tab.click(button) }
  expect save_in(tab) == before
}

test "a first visit by a link stores nothing at all" {
  tab = open_tab(basket_link())
  tab.click("Add a twig")
  expect grips_drawn(tab) == [6, 0, 0, 1] and tab.stored_keys(:local).is_empty()
}

test "Start over or a reload gives the link's nest again" {
  tab = open_tab(basket_link())
  expect tab.is_disabled("Start over")
  tab.click("Add a twig")
  tab.press_in("Ring", "end")
  if each(false, true) { tab.reload() } else { tab.click("Start over") }
  expect report(tab)[0] == "A shared nest"
  expect grips_drawn(tab) == [6, 0, 0, 0] and ring_drawn(tab) == 70
}

test "going to the same link again without a reload leaves the changed nest" {
  tab = open_tab(link_to(own_basket()))
  choose(tab, 1)
  tab.click("Remove")
  tab.visit(link_to(own_basket()))
  expect grips_drawn(tab) == [0, 2, 3, 0] and tab.is_enabled("Undo")
  tab.reload()
  expect grips_drawn(tab) == [6, 0, 0, 0]
}

test "another tab's work doesn't disturb a shared nest, and is there afterward" {
  (tab, other) = (open_tab(basket_link()), open_level(1))
  tab.click("Add a twig")
  tab.click("Lift the nest")
  go_to_own(other)
  for _ in 0..2 { other.click("Add a twig") }
  expect report(tab)[0] == "Lifting…" and tab.is_enabled("Undo")
  tab.click("Put it back")
  expect grips_drawn(tab) == [6, 0, 0, 1]
  tab.click("Back to my own")
  expect grips_drawn(tab) == [0, 0, 0, 8]
}

test "going back to one's own nest or to a puzzle leaves the link, even after a reload" {
  tab = open_with_seven()
  follow(tab, basket_link())
  go_to_own(tab)
  expect report(tab)[0] == "A shared nest"
  title = each("Your own nest", "Dominoes")
  if title == "Dominoes" { go_to_level(tab, 4) } else { tab.click("Back to my own") }
  expect report(tab)[0] == title and tab.address() == "/"
  tab.reload()
  expect report(tab)[0] == title
  go_to_own(tab)
  expect grips_drawn(tab) == [0, 0, 0, 7] and tab.is_disabled("Undo")
}

test "a nest that's kept is one's own, and Undo brings back the old one even after a reload" {
  tab = open_with_seven()
  follow(tab, basket_link())
  tab.click("Keep as my own")
  if each(false, true) { tab.reload() }
  expect report(tab)[0] == "Your own nest" and tab.address() == "/"
  expect grips_drawn(tab) == [6, 0, 0, 0] and ring_drawn(tab) == 70
  tab.click("Undo")
  expect grips_drawn(tab) == [0, 0, 0, 7] and ring_drawn(tab) == 60 and tab.is_disabled("Undo")
}

test "a nest is kept as it now lies, in place of what another tab has just built" {
  (tab, other) = (open_tab(basket_link()), open_level(1))
  choose(tab, 1)
  tab.click("Remove")
  go_to_own(other)
  other.click("Add a twig")
  tab.click("Keep as my own")
  expect grips_drawn(tab) == [0, 2, 3, 0] and grips_drawn(other) == [0, 2, 3, 0]
  other.click("Undo")
  expect grips_drawn(tab) == [0, 0, 0, 7]
}

test "keeping the same link twice doesn't lose the nest that it first replaced" {
  tab = open_with_seven()
  for _ in 0..2 {
    tab.visit(basket_link())
    tab.click("Keep as my own")
  }

  tab.click("Undo")
  expect grips_drawn(tab) == [0, 0, 0, 7]
}

test "a nest can be kept for the visit when nothing can be saved" {
  tab = open_tab(basket_link())
  tab.set_storage_full(true)
  tab.click("Keep as my own")
  expect report(tab)[0] == "Your own nest" and grips_drawn(tab) == [6, 0, 0, 0]
}

test "a link that's cut short is refused, and the page opens as usual with all its nests" {
  tab = open_level(1)
  mend_first_nest(tab)
  lift(tab)
  go_to_level(tab, 4)
  before = save_in(tab)
  follow(tab, basket_link().first_bytes(basket_link().size - 1))
  expect report(tab)[0] == "Dominoes" and tab.is_visible(refusal)
  expect save_in(tab) == before and tab.texts(css(".level-egg.built")) == ["1"]
  tab.reload()
  expect not tab.is_visible(refusal)
}

test "so is anything else after the #" {
  tab = open_tab(each("/#x", "/#%", "/#%FF%00.nest", "/#.nest", "/?from=chat#<b>"))
  expect report(tab)[0] == "One wrong crossing" and tab.is_visible(refusal)
}

test "one link can follow another, and a bad one or Back leaves the shared nest" {
  tab = open_with_seven()
  before = save_in(tab)
  tab.visit(basket_link())
  tab.visit(link_to(own_basket(ring: 90)))
  expect ring_drawn(tab) == 90
  if each(false, true) {
    tab.visit("/#junk")
  } else {
    for _ in 0..2 { tab.back() }
  }

  expect report(tab)[0] == "Dominoes" and save_in(tab) == before
}

test "a copied link opens in another browser, whose visitor can send back their version" {
  (maker, visitor) = (open_own(own_basket(ring: 70)), open_blank_tab(browser: "friend"))
  visitor.visit(copy_link(maker))
  expect report(visitor)[0] == "A shared nest" and grips_drawn(visitor) == [6, 0, 0, 0]
  expect ring_drawn(visitor) == 70 and maker.address() == "/"
  for _ in 0..10 { visitor.press_in("Ring", "left") }
  maker.visit(copy_link(visitor))
  lift(maker)
  expect report(maker)[0] == "It holds!"
  visitor.reload()
  expect ring_drawn(visitor) == 70
}

test "three twigs through one point meet in the same order in a link" {
  tab = open_own(own_star())
  choose(tab, 1)
  tab.click("Remove")
  visitor = open_tab(copy_link(tab), browser: "friend")
  for twig in 1..=3 { expect passes_of(visitor, twig) == passes_of(tab, twig) }
}

test "copying a link doesn't put a lift down" {
  tab = open_own(own_basket(ring: 70))
  tab.click("Lift the nest")
  expect copy_link(tab) == basket_link() and report(tab)[0] == "Lifting…"
}

data StubbornCopier {}

StubbornCopier is Copier {
  fn write(self, _: Str) -> Copier.write { :refused }
}

test "if the browser won't copy, the link is shown" with Copier = StubbornCopier {} {
  tab = open_own(own_basket(ring: 70))
  tab.click("Copy link")
  expect address_in(tab.value(css("dialog textarea"))) == basket_link()
  expect tab.is_focused(css("dialog textarea")) and not tab.is_visible("Link copied.")
  tab.click("Done")
  expect tab.count(css("dialog")) == 0
}

test "a refusal waits for a tab that was opened in the background, and goes once it's answered" {
  tab = open_tab("/#x")
  tab.hide()
  test_tabs.wait(1m)
  tab.show()
  expect tab.is_visible(refusal)
  if each(false, true) { tab.click("OK") } else { tab.visit(basket_link()) }
  test_tabs.wait(1s)
  expect not tab.is_visible(refusal)
  tab.visit("/#y")
  expect tab.is_visible(refusal)
}

test "random clicks and keys break nothing in a shared nest" {
  set_time_limit(120s)
  tab = open_tab(basket_link())
  tab.set_frame_rate(10)
  tab.run_random_steps(60)
}

// Twenty long, bowed twigs that cross 280 times or more, and all stay 70 from the floor's middle.
fn thicket() -> Design {
  twigs = List.filled_by(20, at => {
    way = Vector.at_angle(F64(at * 18 - 90).to_radians())
    Twig { ..samples.across(0), length: 560, bend: 200 }.placed(way * 70.0, at * 18)
  })

  var nest = woven(twigs)
  samples.weave_in(edit nest)
  Design { nest, ring: 100 }
}

test "the largest nest goes through a link, a reshaping and a lift" {
  set_time_limit(120s)
  expect thicket().nest.crossings().size >= 280
  link = copy_link(open_own(thicket()))
  expect link.size < 2000
  tab = open_tab(link, browser: "friend")
  tab.set_frame_rate(10)
  tab.click("Show holes")
  choose(tab, 20)
  tab.press_in("Length", "left")
  tab.click("Keep as my own")
  lift(tab)
  expect grips_drawn(tab) == [20, 0, 0, 0]
  expect report(tab)[1] == "20 twigs held, but they leave 1 hole wider than an egg."
}

test "a shared nest's card fits a laptop, and a notice doesn't cover the lift on a phone" {
  tab = open_tab(basket_link())
  tab.resize(1366, 768)
  card = tab.bounding_box(css(".panel"))
  expect card.y + card.height <= 768.0
  tab.resize(360, 740)
  tab.visit("/#x")
  test_tabs.wait(1s)
  expect not tab.bounding_box(css(".toast")).overlaps(tab.bounding_box("Lift the nest"))
}
