import ./award { award_for }
import ./samples { weave_in }
import ./trial { Trial, spare_twigs }

test "each level starts as it's written, with its other twigs spare, and isn't yet solved" {
  level = each(Level.all)
  (nest, laid) = (starting_nest(level), laid_by_the_wren(level))
  for twig, (_, _, _, letters) in laid {
    expect nest.weave()[twig].map(pass => if pass.is_over { "o" } else { "u" }).join("") == letters
  }

  expect spare_twigs(nest).size == level.twigs - laid.size
  expect Trial.of(nest, F64(level.ring)).egg_test.verdict != :safe
}

test "each level's answer earns its feather" {
  level = each(Level.all)
  var nest = starting_nest(level)
  for pair in answer_flips(level) { nest.flip(pair) }
  for pose in answer_poses(level) {
    spare = spare_twigs(nest)[0]
    nest.move(spare, nest.twigs[spare].placed(pose.middle(), pose.heading).pose)
  }

  if answer_flips(level).is_empty() { weave_in(edit nest) }
  expect award_for(level, nest, Trial.of(nest, F64(level.ring)).egg_test.verdict) == :feather
}

test "the second level forgives a twig that's only roughly in place" {
  var nest = starting_nest(:missing)
  nest.move(5, Pose { x: each(-40, 40), y: each(-40, 40), heading: each(0, 50, 205) })
  nest.flip(crossings_along(nest.crossings(), 5).filter(found => found.pair.has(1))[0].pair)
  expect Trial.of(nest, F64(Level.missing.ring)).egg_test.verdict == :safe
}

test "a puzzle's spare twigs start where saved nests have them" {
  (level, first, apart, last) =
    each((Level.willow, 460, 25, 585), (Level.kindling, 331, 23, 584), (Level.clutch, 380, 16, 588))
  middles = starting_nest(level).twigs.map(twig => twig.pose.x)
  expect middles == List.filled_by(level.twigs, at => first + apart * at) and middles.last() == last
}
