import json
import test_tabs { css, open_tab, wait }
import ./layouts { starting_nest }
import ./player {
  drag, feather_line, first_egg, flip_needlessly, go_to_level, grips_drawn, has_tip_at, lift,
  mend_first_nest, open_level, open_with, report,
}
import ./progress { SavedNest }
import ./samples
import ./trial { Trial }
import ./twig { Pose, Twig }

with test_tabs

test "each level's nest outlasts a reload, which opens the same level" {
  tab = open_level(1)
  mend_first_nest(tab)
  go_to_level(tab, 3)
  drag(tab, (366.0, 0.0), (0.0, 10.0))
  drag(tab, (0.0, 10.0), (100.0, 10.0))
  tab.click("Undo")
  tab.reload()
  expect has_tip_at(tab, 0, -19.0, 229.0)
  expect feather_line(tab) == ["For a feather, use only 5 twigs.", "1 used so far"]
  go_to_level(tab, 1)
  expect grips_drawn(tab) == [6, 0, 0, 0]
}

test "a redo and a fresh start each outlast a reload" {
  tab = open_level(1)
  mend_first_nest(tab)
  tab.click("Undo")
  tab.click("Redo")
  tab.reload()
  expect grips_drawn(tab) == [6, 0, 0, 0]
  tab.click("Start over")
  tab.reload()
  expect grips_drawn(tab) == [0, 4, 2, 0]
}

test "a level keeps the best that it has earned" {
  tab = open_level(1)
  mend_first_nest(tab)
  flip_needlessly(tab)
  lift(tab)
  expect feather_line(tab) == ["For a feather, flip only 1 crossing.", "2 flipped so far"]
  expect first_egg(tab) == "One wrong crossing, built"

  tab.click("Undo")
  lift(tab)
  expect feather_line(tab)[0] == "You've earned a feather!"

  tab.click("Redo")
  lift(tab)
  tab.reload()
  expect first_egg(tab) == "One wrong crossing, built with a feather"
}

type Absence = stayed | reload | other_level | other_tab

test "however a twig came to be moved, the card names a button that puts it right" {
  absence = each(Absence.all)
  tab = open_level(1)
  mover = if absence == :other_tab { open_tab("/") } else { tab }
  mover.press_in("Twig 1, slipping", "left")
  if absence == :reload { tab.reload() }
  if absence == :other_level {
    for level in [2, 1] { go_to_level(tab, level) }
  }

  advice = feather_line(tab)[1]
  remedies = ["Undo", "Start over"].filter(button => advice.contains(button.lower_ascii()))
  expect remedies.any(button => tab.is_enabled(button))
  tab.click(remedies.filter(button => tab.is_enabled(button))[0])
  expect feather_line(tab)[1] == "0 flipped so far"
}

test "an award that was earned stays when its nest comes apart, here in three pieces" {
  nest = samples.last_nest([-190, 110, 410].flat_map(x => samples.knot(x)))
  var progress = Progress { level: :clutch }
  progress.nests[:clutch] = SavedNest.of(nest)
  progress.awards[:clutch] = :egg
  tab = open_with(json.encode(progress))
  tab.set_frame_rate(10)
  lift(tab)
  expect report(tab) == ["The nest came apart", "12 twigs held, but in 3 separate pieces."]
  tab.reload()
  expect tab.texts(css(".level-egg.built")) == ["9"]
}

test "a dropped egg earns nothing" {
  tab = open_level(5)
  lift(tab)
  expect tab.count(css(".level-egg.built")) == 0
}

test "a sound mat that would cover the first level's ring earns nothing in the last level" {
  (start, lines) = (starting_nest(:clutch), [-111, -37, 37, 111])
  poses =
    lines.map(y => Pose { x: 0, y, heading: 0 }) + lines.map(x => Pose { x, y: 0, heading: 90 })
  nest =
    samples.woven(start.twigs.map(twig => Twig { ..twig, pose: poses.get(twig.id) else twig.pose }))
  expect Trial.of(nest, F64(Level.crossing.ring)).egg_test.verdict == :safe

  var progress = Progress { level: :clutch }
  progress.nests[:clutch] = SavedNest.of(nest)
  tab = open_with(json.encode(progress))
  lift(tab)
  expect report(tab)[0] == "The egg rolled off" and tab.count(css(".level-egg.built")) == 0
}

test "the last nest to be built ends with a count of feathers" {
  others = Level.all[1..].map(level => {
    "[\"{level.name}\", \"{if level.number() <= 3 { "feather" } else { "egg" }}\"]"
  })

  tab = open_with("\{\"awards\": [{others.join(", ")}]}")
  mend_first_nest(tab)
  lift(tab)
  expect report(tab)[2] == "Every nest is built, with 3 of 9 feathers."
}

test "a second tab follows the first, and can't undo its work" {
  (first, second) = (open_tab("/"), open_tab("/"))
  mend_first_nest(second)
  expect grips_drawn(first) == [6, 0, 0, 0]
  flip_needlessly(first)
  expect feather_line(second)[1] == "2 flipped so far" and second.is_disabled("Undo")
}

test "two tabs that lift different nests at once each keep their award" {
  (first, second) = (open_level(1), open_level(4))
  mend_first_nest(first)
  first.click("Lift the nest")
  second.focus("Twig 2, loose")
  second.click("under twig 6")
  second.click("Lift the nest")
  wait(5s)
  expect report(first)[0] == "It holds!" and report(second)[0] == "It holds!"
  first.reload()
  expect first.texts(css(".level-egg.built")) == ["1", "4"]
}

test "the game goes on when nothing can be saved" {
  tab = open_level(1)
  tab.set_storage_full(true)
  mend_first_nest(tab)
  lift(tab)
  expect report(tab)[0] == "It holds!"
}

test "a save from before there were nests of one's own opens with nothing lost" {
  tab = open_with(
    `{"level":"missing","awards":[["crossing","feather"]],"nests":[["missing",{"poses":[{"x":-58,"y":-27,"heading":115},{"x":0,"y":0,"heading":115},{"x":58,"y":27,"heading":115},{"x":46,"y":-100,"heading":25},{"x":-46,"y":100,"heading":25},{"x":0,"y":0,"heading":25}],"raised":[]}]],"replaced":[]}`
  )
  expect report(tab)[0] == "The missing twig" and feather_line(tab)[1] == "1 moved so far"
  player.go_to_own(tab)
  tab.press_in("Twig 1, spare", "up")
  tab.reload()
  go_to_level(tab, 2)
  expect feather_line(tab)[1] == "1 moved so far"
  expect first_egg(tab) == "One wrong crossing, built with a feather"
}

test "work on one's own nest and on a puzzle each outlast the other's, and a reload" {
  tab = open_level(1)
  mend_first_nest(tab)
  player.go_to_own(tab)
  drag(tab, (418.0, 0.0), (0.0, 0.0))
  tab.reload()
  go_to_level(tab, 1)
  expect grips_drawn(tab) == [6, 0, 0, 0]
  tab.click("Start over")
  player.go_to_own(tab)
  expect grips_drawn(tab) == [0, 0, 1, 5]
}

test "a save that has a nest of one's own, and the one that it replaced, goes on opening" {
  tab = open_with(
    `{"level":"missing","awards":[["crossing","egg"]],"is_at_own":true,"own":{"ring":70,"twigs":[{"grain":3,"length":300,"bend":20,"pose":{"x":0,"y":0,"heading":0},"raised":[1]},{"grain":0,"length":200,"bend":50,"pose":{"x":0,"y":0,"heading":90},"raised":[]}]},"own_replaced":{"ring":40,"twigs":[]}}`
  )
  expect report(tab)[0] == "Your own nest" and player.ring_drawn(tab) == 70
  expect grips_drawn(tab) == [0, 0, 2, 0] and player.passes_of(tab, 1) == ["over twig 2"]
  expect first_egg(tab) == "One wrong crossing, built"
  tab.click("Undo")
  expect grips_drawn(tab) == [0, 0, 0, 0] and player.ring_drawn(tab) == 40
  expect tab.is_disabled("Undo")
}
