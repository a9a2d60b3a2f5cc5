import json { Json }
import test_tabs { css }
import ./layouts { starting_nest }
import ./player { feather_line, first_egg, go_to_level, grips_drawn, open_with, report }
import ./samples
import ./twig { Pose }

with test_tabs

test "a damaged save gives a fresh nest" {
  tab = open_with(each("not JSON", `{"nests": [["crossing", {"poses": [], "raised": []}]]}`))
  expect grips_drawn(tab) == [0, 4, 2, 0]
}

test "an unreadable nest and an unknown puzzle cost the player nothing else" {
  tab = open_with(
    `{"level":"missing","awards":[["crossing","feather"],["dominoes","egg"],["thistle","egg"]],"nests":[["dominoes",{"poses":[{"x":0,"y":0,"heading":400}],"raised":[]}]]}`
  )
  expect report(tab)[0] == "The missing twig"
  expect first_egg(tab) == "One wrong crossing, built with a feather"
  go_to_level(tab, 4)
  expect tab.name_of(css(".level-egg", text: "4")) == "Dominoes, built"
  expect grips_drawn(tab) == [0, 8, 1, 0] and tab.is_disabled("Start over")

  go_to_level(tab, 2)
  tab.press_in("Twig 6, spare", "left")
  tab.reload()
  expect feather_line(tab)[1] == "1 moved so far"
  expect tab.texts(css(".level-egg.built")) == ["1", "4"]
  expect first_egg(tab) == "One wrong crossing, built with a feather"
}

// Every level has an award, a nest that isn't as it starts, and another that was replaced.
fn full_progress() -> Progress {
  var full = Progress {
    level: :willow,
    own: Plan.of(samples.own_basket(ring: 70)),
    own_replaced: Plan.of(samples.own_basket(ring: 80)),
  }

  for level in Level.all {
    var nest = starting_nest(level)
    nest.move(0, Pose { x: level.number(), y: 20, heading: 40 })
    full.nests[level] = SavedNest.of(nest)
    nest.move(0, Pose { x: level.number(), y: -20, heading: 50 })
    full.replaced[level] = SavedNest.of(nest)
    full.awards[level] = if level.number() % 2 == 0 { :egg } else { :feather }
  }

  full
}

// A nest with the wrong number of twigs may stay in the save, but it's never opened.
fn read_from(saved_text: Str) -> Progress {
  var kept = read_progress(saved_text) else panic("it's still JSON")
  kept.nests.retain((level, nest) => nest.poses.size == level.twigs)
  kept
}

// Going to the last level makes the page save all that it could read.
fn kept_from(saved_text: Str) -> Progress {
  tab = open_with(saved_text)
  go_to_level(tab, 9)
  json.decode<Progress>(tab.stored(:local, "nest-without-glue") else "")
}

// Ways to spoil a level's entry in a list, which all leave the save as JSON.
fn spoiled<T: Json>(level: Level, value: T) -> List<Text> {
  (name, written) = (json.encode(level), json.encode(value))
  ["null", "7", "[]", "[{name}]", "[\"thistle\",{written}]", "[[],{written}]"]
    + ["null", `"gold"`, "1e999", "\{}", `{"a":1,"a":2}`, "[".repeat(200) + "]".repeat(200)].map(
      junk => "[{name},{junk}]"
    )
}

test "whatever is wrong with one award, only that award is lost" {
  (full, level) = (full_progress(), each(Level.all))
  award = full.awards.get(level) else panic("every level has one")
  text = json.encode(full).replace(json.encode((level, award)), each(spoiled(level, award)))
  var expected = copy full
  expected.awards.swap_remove(level)
  expect read_from(text) == expected
}

test "whatever is wrong with one nest, only that nest is lost" {
  (full, level) = (full_progress(), each(Level.all))
  nest = full.nests.get(level) else panic("every level has one")
  entry = json.encode((level, nest))
  slips = [
    entry.replace(`"heading":40`, `"heading":400`),
    entry.replace(`"y":20`, `"y":20.5`),
    entry.replace(`"y":20,`, ""),
    entry.replace(`"raised":[`, `"raised":[{"first":1,"second":1}],"unused":[`),
    json.encode((level, SavedNest { ..nest, poses: nest.poses[1..] })),
  ]

  text = json.encode(full).replace(entry, each(spoiled(level, nest) + slips))
  var expected = copy full
  expected.nests.swap_remove(level)
  expect read_from(text) == expected
}

test "whatever is wrong with a nest that Start over replaced, only that nest is lost" {
  (full, level) = (full_progress(), each(Level.all))
  nest = full.replaced.get(level) else panic("every level has one")
  text = json.encode(full).replace(json.encode((level, nest)), each(spoiled(level, nest)))
  var expected = copy full
  expected.replaced.swap_remove(level)
  expect read_from(text) == expected
}

test "Undo isn't offered for a replaced nest that has too few twigs" {
  tab = open_with(`{"replaced": [["crossing", {"poses": [], "raised": []}]]}`)
  expect tab.is_disabled("Undo")
}

test "an entry whose name has turned into another level's doesn't displace that level's own" {
  (full, name) = (full_progress(), each("missing", "dominoes"))
  kept = kept_from(json.encode(full).replace("[\"{name}\"", `["scratch"`))
  expect kept.awards.get(:scratch) == :feather
    and kept.nests.get(:scratch) == full.nests.get(:scratch)
  expect kept.awards.size == 8 and kept.nests.size == 8
}

test "the last level, the awards and the nests are each read without the others" {
  set_time_limit(120s)
  (full, junk) = (full_progress(), each("null", "7", `"thistle"`, `{"a":1,"a":2}`))
  text = json.encode(full)
  expected = Progress { ..full, level: :clutch }
  expect kept_from(text) == expected
  expect kept_from(text.replace(json.encode(full.awards), junk))
    == Progress { ..expected, awards: Map() }
  expect kept_from(text.replace(json.encode(full.nests), junk))
    == Progress { ..expected, nests: Map() }

  lost_place = text.replace(`"level":"willow"`, "\"level\":{junk}")
  expect report(open_with(lost_place))[0] == "One wrong crossing"
  expect kept_from(lost_place) == expected
}

test "whatever is wrong with the player's own nest or the one that it replaced, only that is lost" {
  (full, is_replaced) = (full_progress(), each(false, true))
  written = json.encode(if is_replaced { full.own_replaced } else { full.own })
  slips = [
    "null",
    "7",
    "[]",
    `{"a":1,"a":2}`,
    written.replace(`"length":440`, `"length":561`),
    written.replace(`"x":60`, `"x":601`),
    written.replace(`"ring":`, `"ring":9`),
    written.replace(`"bend":30,`, ""),
  ]

  text = json.encode(full).replace(written, each(slips))
  expect read_from(text)
    == if is_replaced {
      Progress { ..full, own_replaced: none }
    } else {
      Progress { ..full, own: none }
    }
}

test "damage to a puzzle doesn't lose the player's place at their own nest, nor the reverse" {
  full = Progress { ..full_progress(), is_at_own: true }
  text = json.encode(full)
  expect read_from(text.replace(json.encode(full.nests), "7")) == Progress { ..full, nests: Map() }
  expect read_from(text.replace(`"is_at_own":true`, `"is_at_own":7`))
    == Progress { ..full, is_at_own: false }
}

test "an own nest that can't be read opens at its start" {
  (from, to) = each((`"grain":1`, `"grain":0`), (`"bend":30`, `"bend":4`))
  tab = open_with(json.encode(Progress { ..full_progress(), is_at_own: true }).replace(from, to))
  expect report(tab)[0] == "Your own nest" and grips_drawn(tab) == [0, 0, 0, 6]
  expect player.ring_drawn(tab) == 60 and tab.count(css(".level-egg.built")) == 9
}
