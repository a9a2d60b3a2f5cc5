import test_tabs { BrowserTab, css, open_tab, wait }
import ./layouts { starting_nest }
import ./player {
  drag, flip_needlessly, go_to_level, grips_drawn, has_tip_at, lift, mend_first_nest, open_level,
  open_with, report,
}
import ./samples
import ./trial { Trial }

with test_tabs

fn feather_line(tab: BrowserTab) -> List<Text> { tab.texts(css(".feather :is(strong, small)")) }
fn first_egg(tab: BrowserTab) -> Text { tab.name_of(css(".level-egg", text: "1")) }

test "each level's nest outlasts a reload, which opens the same level" {
  tab = open_level(1)
  mend_first_nest(tab)
  go_to_level(tab, 3)
  drag(tab, (366.0, 0.0), (0.0, 10.0))
  drag(tab, (0.0, 10.0), (100.0, 10.0))
  tab.click("Undo")
  tab.reload()
  expect has_tip_at(tab, 0, -19.0, 229.0)
  expect feather_line(tab) == ["For a feather, use only 5 twigs.", "1 used so far"]
  go_to_level(tab, 1)
  expect grips_drawn(tab) == [6, 0, 0, 0]
}

test "a redo and a fresh start each outlast a reload" {
  tab = open_level(1)
  mend_first_nest(tab)
  tab.click("Undo")
  tab.click("Redo")
  tab.reload()
  expect grips_drawn(tab) == [6, 0, 0, 0]
  tab.click("Start over")
  tab.reload()
  expect grips_drawn(tab) == [0, 4, 2, 0]
}

test "a level keeps the best that it has earned" {
  tab = open_level(1)
  mend_first_nest(tab)
  flip_needlessly(tab)
  lift(tab)
  expect feather_line(tab) == ["For a feather, flip only 1 crossing.", "2 flipped so far"]
  expect first_egg(tab) == "One wrong crossing, built"

  tab.click("Undo")
  lift(tab)
  expect feather_line(tab)[0] == "You've earned a feather!"

  tab.click("Redo")
  lift(tab)
  tab.reload()
  expect first_egg(tab) == "One wrong crossing, built with a feather"
}

type Absence = stayed | reload | other_level | other_tab

test "however a twig came to be moved, the card names a button that puts it right" {
  absence = each(Absence.all)
  tab = open_level(1)
  mover = if absence == :other_tab { open_tab("/") } else { tab }
  mover.press_in("Twig 1, slipping", "left")
  if absence == :reload { tab.reload() }
  if absence == :other_level {
    for level in [2, 1] { go_to_level(tab, level) }
  }

  advice = feather_line(tab)[1]
  remedies = ["Undo", "Start over"].filter(button => advice.contains(button.lower_ascii()))
  expect remedies.any(button => tab.is_enabled(button))
  tab.click(remedies.filter(button => tab.is_enabled(button))[0])
  expect feather_line(tab)[1] == "0 flipped so far"
}

test "an award that was earned stays when its nest comes apart, here in three pieces" {
  nest = samples.last_nest([-190, 110, 410].flat_map(x => samples.knot(x)))
  var saving = Progress { level: :clutch }
  saving.nests[:clutch] = SavedNest.of(nest)
  saving.awards[:clutch] = :egg
  tab = open_with(json.encode(saving))
  tab.set_frame_rate(10)
  lift(tab)
  expect report(tab) == ["The nest came apart", "12 twigs held, but in 3 separate pieces."]
  tab.reload()
  expect tab.texts(css(".level-egg.built")) == ["9"]
}

test "a dropped egg earns nothing" {
  tab = open_level(5)
  lift(tab)
  expect tab.count(css(".level-egg.built")) == 0
}

test "a sound mat that would cover the first level's ring earns nothing in the last level" {
  (start, lines) = (starting_nest(:clutch), [-111, -37, 37, 111])
  poses =
    lines.map(y => Pose { x: 0, y, heading: 0 }) + lines.map(x => Pose { x, y: 0, heading: 90 })
  nest =
    samples.woven(start.twigs.map(twig => Twig { ..twig, pose: poses.get(twig.id) else twig.pose }))
  expect Trial.of(nest, F64(Level.crossing.ring)).egg_test.verdict == :safe

  var saving = Progress { level: :clutch }
  saving.nests[:clutch] = SavedNest.of(nest)
  tab = open_with(json.encode(saving))
  lift(tab)
  expect report(tab)[0] == "The egg rolled off" and tab.count(css(".level-egg.built")) == 0
}

test "the last nest to be built ends with a count of feathers" {
  others = Level.all[1..].map(level => {
    "[\"{level.name}\", \"{if level.number() <= 3 { "feather" } else { "egg" }}\"]"
  })

  tab = open_with("\{\"awards\": [{others.join(", ")}]}")
  mend_first_nest(tab)
  lift(tab)
  expect report(tab)[2] == "Every nest is built, with 3 of 9 feathers."
}

test "a second tab follows the first, and can't undo its work" {
  (first, second) = (open_tab("/"), open_tab("/"))
  mend_first_nest(second)
  expect grips_drawn(first) == [6, 0, 0, 0]
  flip_needlessly(first)
  expect feather_line(second)[1] == "2 flipped so far" and second.is_disabled("Undo")
}

test "two tabs that lift different nests at once each keep their award" {
  (first, second) = (open_level(1), open_level(4))
  mend_first_nest(first)
  first.click("Lift the nest")
  second.focus("Twig 2, loose")
  second.click("under twig 6")
  second.click("Lift the nest")
  wait(5s)
  expect report(first)[0] == "It holds!" and report(second)[0] == "It holds!"
  first.reload()
  expect first.texts(css(".level-egg.built")) == ["1", "4"]
}

test "a damaged save gives a fresh nest" {
  tab = open_with(each("not JSON", `{"nests": [["crossing", {"poses": [], "raised": []}]]}`))
  expect grips_drawn(tab) == [0, 4, 2, 0]
}

test "an unreadable nest and an unknown puzzle cost the player nothing else" {
  tab = open_with(
    `{"level":"missing","awards":[["crossing","feather"],["dominoes","egg"],["thistle","egg"]],"nests":[["dominoes",{"poses":[{"x":0,"y":0,"heading":400}],"raised":[]}]]}`
  )
  expect report(tab)[0] == "The missing twig"
  expect first_egg(tab) == "One wrong crossing, built with a feather"
  go_to_level(tab, 4)
  expect tab.name_of(css(".level-egg", text: "4")) == "Dominoes, built"
  expect grips_drawn(tab) == [0, 8, 1, 0] and tab.is_disabled("Start over")

  go_to_level(tab, 2)
  tab.press_in("Twig 6, spare", "left")
  tab.reload()
  expect feather_line(tab)[1] == "1 moved so far"
  expect tab.texts(css(".level-egg.built")) == ["1", "4"]
  expect first_egg(tab) == "One wrong crossing, built with a feather"
}

// Every level has an award, a nest that isn't as it starts, and another that was replaced.
fn full_progress() -> Progress {
  var full = Progress {
    level: :willow,
    own: Plan.of(samples.own_basket(ring: 70)),
    own_replaced: Plan.of(samples.own_basket(ring: 80)),
  }

  for level in Level.all {
    var nest = starting_nest(level)
    nest.move(0, Pose { x: level.number(), y: 20, heading: 40 })
    full.nests[level] = SavedNest.of(nest)
    nest.move(0, Pose { x: level.number(), y: -20, heading: 50 })
    full.replaced[level] = SavedNest.of(nest)
    full.awards[level] = if level.number() % 2 == 0 { :egg } else { :feather }
  }

  full
}

// A nest with the wrong number of twigs may stay in the save, but it's never opened.
fn read_from(saved_text: Str) -> Progress {
  var kept = read_progress(saved_text) else panic("it's still JSON")
  kept.nests.retain((level, nest) => nest.poses.size == level.twigs)
  kept
}

// Going to the last level makes the page save all that it could read.
fn kept_from(saved_text: Str) -> Progress {
  tab = open_with(saved_text)
  go_to_level(tab, 9)
  json.decode<Progress>(tab.stored(:local, "nest-without-glue") else "")
}

// Ways to spoil a level's entry in a list, which all leave the save as JSON.
fn spoiled<T: Json>(level: Level, value: T) -> List<Text> {
  (name, written) = (json.encode(level), json.encode(value))
  ["null", "7", "[]", "[{name}]", "[\"thistle\",{written}]", "[[],{written}]"]
    + ["null", `"gold"`, "1e999", "\{}", `{"a":1,"a":2}`, "[".repeat(200) + "]".repeat(200)].map(
      junk => "[{name},{junk}]"
    )
}

test "whatever is wrong with one award, only that award is lost" {
  (full, level) = (full_progress(), each(Level.all))
  award = full.awards.get(level) else panic("every level has one")
  text = json.encode(full).replace(json.encode((level, award)), each(spoiled(level, award)))
  var expected = copy full
  expected.awards.swap_remove(level)
  expect read_from(text) == expected
}

test "whatever is wrong with one nest, only that nest is lost" {
  (full, level) = (full_progress(), each(Level.all))
  nest = full.nests.get(level) else panic("every level has one")
  entry = json.encode((level, nest))
  slips = [
    entry.replace(`"heading":40`, `"heading":400`),
    entry.replace(`"y":20`, `"y":20.5`),
    entry.replace(`"y":20,`, ""),
    entry.replace(`"raised":[`, `"raised":[{"first":1,"second":1}],"unused":[`),
    json.encode((level, SavedNest { ..nest, poses: nest.poses[1..] })),
  ]

  text = json.encode(full).replace(entry, each(spoiled(level, nest) + slips))
  var expected = copy full
  expected.nests.swap_remove(level)
  expect read_from(text) == expected
}

test "whatever is wrong with a nest that Start over replaced, only that nest is lost" {
  (full, level) = (full_progress(), each(Level.all))
  nest = full.replaced.get(level) else panic("every level has one")
  text = json.encode(full).replace(json.encode((level, nest)), each(spoiled(level, nest)))
  var expected = copy full
  expected.replaced.swap_remove(level)
  expect read_from(text) == expected
}

test "Undo isn't offered for a replaced nest that has too few twigs" {
  tab = open_with(`{"replaced": [["crossing", {"poses": [], "raised": []}]]}`)
  expect tab.is_disabled("Undo")
}

test "an entry whose name has turned into another level's doesn't displace that level's own" {
  (full, name) = (full_progress(), each("missing", "dominoes"))
  kept = kept_from(json.encode(full).replace("[\"{name}\"", `["scratch"`))
  expect kept.awards.get(:scratch) == :feather
    and kept.nests.get(:scratch) == full.nests.get(:scratch)
  expect kept.awards.size == 8 and kept.nests.size == 8
}

test "the last level, the awards and the nests are each read without the others" {
  set_time_limit(120s)
  (full, junk) = (full_progress(), each("null", "7", `"thistle"`, `{"a":1,"a":2}`))
  text = json.encode(full)
  expected = Progress { ..full, level: :clutch }
  expect kept_from(text) == expected
  expect kept_from(text.replace(json.encode(full.awards), junk))
    == Progress { ..expected, awards: Map() }
  expect kept_from(text.replace(json.encode(full.nests), junk))
    == Progress { ..expected, nests: Map() }

  lost_place = text.replace(`"level":"willow"`, "\"level\":{junk}")
  expect report(open_with(lost_place))[0] == "One wrong crossing"
  expect kept_from(lost_place) == expected
}

test "the game goes on when nothing can be saved" {
  tab = open_level(1)
  tab.set_storage_full(true)
  mend_first_nest(tab)
  lift(tab)
  expect report(tab)[0] == "It holds!"
}

test "a save from before there were nests of one's own opens with nothing lost" {
  tab = open_with(
    `{"level":"missing","awards":[["crossing","feather"]],"nests":[["missing",{"poses":[{"x":-58,"y":-27,"heading":115},{"x":0,"y":0,"heading":115},{"x":58,"y":27,"heading":115},{"x":46,"y":-100,"heading":25},{"x":-46,"y":100,"heading":25},{"x":0,"y":0,"heading":25}],"raised":[]}]],"replaced":[]}`
  )
  expect report(tab)[0] == "The missing twig" and feather_line(tab)[1] == "1 moved so far"
  player.go_to_own(tab)
  tab.press_in("Twig 1, spare", "up")
  tab.reload()
  go_to_level(tab, 2)
  expect feather_line(tab)[1] == "1 moved so far"
  expect first_egg(tab) == "One wrong crossing, built with a feather"
}

test "whatever is wrong with the player's own nest or the one that it replaced, only that is lost" {
  (full, is_replaced) = (full_progress(), each(false, true))
  written = json.encode(if is_replaced { full.own_replaced } else { full.own })
  slips = [
    "null",
    "7",
    "[]",
    `{"a":1,"a":2}`,
    written.replace(`"length":440`, `"length":561`),
    written.replace(`"x":60`, `"x":601`),
    written.replace(`"ring":`, `"ring":9`),
    written.replace(`"bend":30,`, ""),
  ]

  text = json.encode(full).replace(written, each(slips))
  expect read_from(text)
    == if is_replaced {
      Progress { ..full, own_replaced: none }
    } else {
      Progress { ..full, own: none }
    }
}

test "damage to a puzzle doesn't lose the player's place at their own nest, nor the reverse" {
  full = Progress { ..full_progress(), is_at_own: true }
  text = json.encode(full)
  expect read_from(text.replace(json.encode(full.nests), "7")) == Progress { ..full, nests: Map() }
  expect read_from(text.replace(`"is_at_own":true`, `"is_at_own":7`))
    == Progress { ..full, is_at_own: false }
}

test "an own nest that can't be read opens at its start" {
  (from, to) = each((`"grain":1`, `"grain":0`), (`"bend":30`, `"bend":4`))
  tab = open_with(json.encode(Progress { ..full_progress(), is_at_own: true }).replace(from, to))
  expect report(tab)[0] == "Your own nest" and grips_drawn(tab) == [0, 0, 0, 6]
  expect player.ring_drawn(tab) == 60 and tab.count(css(".level-egg.built")) == 9
}

test "work on one's own nest and on a puzzle each outlast the other's, and a reload" {
  tab = open_level(1)
  mend_first_nest(tab)
  player.go_to_own(tab)
  drag(tab, (418.0, 0.0), (0.0, 0.0))
  tab.reload()
  go_to_level(tab, 1)
  expect grips_drawn(tab) == [6, 0, 0, 0]
  tab.click("Start over")
  player.go_to_own(tab)
  expect grips_drawn(tab) == [0, 0, 1, 5]
}

test "a save that has a nest of one's own, and the one that it replaced, goes on opening" {
  tab = open_with(
    `{"level":"missing","awards":[["crossing","egg"]],"is_at_own":true,"own":{"ring":70,"twigs":[{"grain":3,"length":300,"bend":20,"pose":{"x":0,"y":0,"heading":0},"raised":[1]},{"grain":0,"length":200,"bend":50,"pose":{"x":0,"y":0,"heading":90},"raised":[]}]},"own_replaced":{"ring":40,"twigs":[]}}`
  )
  expect report(tab)[0] == "Your own nest" and player.ring_drawn(tab) == 70
  expect grips_drawn(tab) == [0, 0, 2, 0] and player.passes_of(tab, 1) == ["over twig 2"]
  expect first_egg(tab) == "One wrong crossing, built"
  tab.click("Undo")
  expect grips_drawn(tab) == [0, 0, 0, 0] and player.ring_drawn(tab) == 40
  expect tab.is_disabled("Undo")
}
