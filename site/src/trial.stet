// What happens to a nest when it's lifted and given an egg.
import ./crossing { Pair }
import ./egg { EggTest, test_egg }
import ./holding {
  Lift, each_falls_loose, has_every_locked_twig, is_held_by, is_locked, is_loose_without,
}
import ./nest { Nest }
import ./twig { Twig, hinge }

pub data Trial {
  kept: Set<Int>,
  falls: List<Int>,  // These are in order, and leave out the spare twigs, which are never raised.
  egg_test: EggTest,
}

pub fn Trial.of(nest: Nest, ring: F64) -> Trial {
  claim is_locked(nest.weave(), result.kept) and has_every_locked_twig(nest.weave(), result.kept)
  claim every twig in result.falls { not result.kept.has(twig) }

  // Each twig is kept, falls or is spare, and only one of those. So none is left in the air.
  claim every twig in 0..nest.twigs.size {
    if is_spare(nest, twig) {
      not result.kept.has(twig) and not result.falls.has(twig)
    } else {
      result.kept.has(twig) != result.falls.has(twig)
    }
  }

  claim result.falls.all_distinct(twig => twig)
  claim each_falls_loose(nest.weave(), result.falls)
  claim identical(
    result.egg_test,
    test_egg(nest.twigs.filter(twig => result.kept.has(twig.id)), ring),
  )
  claim terminates
  claim never panics

  Lift { kept, shed } = lift_nest(nest)
  mat = nest.twigs.filter(twig => kept.has(twig.id))
  spare = spare_twigs(nest)
  proof holding.uncrossed_twigs_need_not_fall(nest.weave(), shed, spare)
  Trial { kept, falls: shed.filter(twig => not spare.has(twig)), egg_test: test_egg(mat, ring) }
}

fn lift_nest(nest: Nest) -> Lift {
  holding.lift(nest.weave(), List.filled_by(nest.twigs.size, twig => twig))
}

// A twig is spare if it lies on the door and crosses nothing.
pub spec fn is_spare(nest: Nest, twig: Int) -> Bool {
  0 <= twig < nest.twigs.size
    and nest.twigs[twig].pose.x > hinge
    and every pair: Pair { not (pair.has(twig) and nest.has_crossing(pair)) }
}

pub fn spare_twigs(nest: Nest) -> List<Int> {
  claim every twig: Int { result.has(twig) == is_spare(nest, twig) }
  claim result.size == nest.twigs.count(twig => is_spare(nest, twig.id))

  weave = nest.weave()
  prove every twig in nest.twigs {
    (twig.pose.x > hinge and weave[twig.id].is_empty()) == is_spare(nest, twig.id)
  }

  nest.twigs.filter(twig => twig.pose.x > hinge and weave[twig.id].is_empty()).map(twig => twig.id)
}

// A slipping twig does go over, under and over, but only with the help of twigs that will fall.
pub type Grip = held | slipping | loose | spare

// How each twig would fare if the nest were lifted now.
pub fn grips(nest: Nest) -> List<Grip> {
  claim result.size == nest.twigs.size
  claim every twig, grip in result { (grip == :spare) == is_spare(nest, twig) }
  claim every twig, grip in result {
    (grip is :loose | :spare) == is_loose_without(nest.weave(), twig, [])
  }

  claim every twig, grip in result {
    every ring: F64 {
      if Trial.of(nest, ring) returns trial { (grip == :held) == trial.kept.has(twig) }
    }
  }

  claim terminates
  claim never panics

  (weave, kept, spare) = (nest.weave(), lift_nest(nest).kept, spare_twigs(nest))
  everyone = Set.of(nest.twigs.map(twig => twig.id))
  prove every twig in 0..weave.size { everyone.has(nest.twigs[twig].id) }
  prove every twig: Int { everyone.has(twig) == (0 <= twig < weave.size) }
  prove every twig in kept { not is_loose_without(weave, twig, []) } by {
    holding.loose_at_the_start(weave, twig, kept)
  }

  prove every twig in 0..weave.size {
    holding.alternates(weave[twig], everyone) != is_loose_without(weave, twig, [])
  } by {
    holding.loose_at_the_start(weave, twig, everyone)
  }

  List.filled_by(weave.size, twig => {
    if kept.has(twig) { return Grip.held }
    if is_held_by(weave[twig], everyone) { return Grip.slipping }
    if spare.has(twig) { Grip.spare } else { Grip.loose }
  })
}

// Partway through a lift, a twig that was slipping is loose once its help has fallen.
pub fn grips_aloft(nest: Nest, aloft: [Twig]) -> List<Grip> {
  claim terminates
  claim never panics

  (weave, before, group) = (nest.weave(), grips(nest), Set.of(aloft.map(twig => twig.id)))
  List.filled_by(weave.size, twig => if is_held_by(weave[twig], group) {
    before[twig]
  } else {
    Grip.loose
  })
}
