// What happens to a nest when it's lifted and given an egg.
import ./egg { EggTest, test_egg }
import ./holding { Lift, has_every_locked_twig, is_held_by, is_locked }
import ./nest { Nest }
import ./twig { Twig, hinge }

pub data Trial {
  kept: Set<Int>,
  falls: List<Int>,  // These are in order, and leave out the spare twigs, which are never raised.
  egg_test: EggTest,
}

pub fn Trial.of(nest: Nest, ring: F64) -> Trial {
  claim is_locked(nest.weave(), result.kept) and has_every_locked_twig(nest.weave(), result.kept)
  claim every twig in result.falls { not result.kept.has(twig) }
  claim identical(
    result.egg_test,
    test_egg(nest.twigs.filter(twig => result.kept.has(twig.id)), ring),
  )

  Lift { kept, shed } = lift_nest(nest)
  mat = nest.twigs.filter(twig => kept.has(twig.id))
  spare = spare_twigs(nest)
  Trial { kept, falls: shed.filter(twig => not spare.has(twig)), egg_test: test_egg(mat, ring) }
}

fn lift_nest(nest: Nest) -> Lift {
  holding.lift(nest.weave(), List.filled_by(nest.twigs.size, twig => twig))
}

// A twig is spare if it lies on the door and crosses nothing.
pub fn spare_twigs(nest: Nest) -> List<Int> {
  weave = nest.weave()
  nest.twigs.filter(twig => twig.pose.x > hinge and weave[twig.id].is_empty()).map(twig => twig.id)
}

// A slipping twig does go over, under and over, but only with the help of twigs that will fall.
pub type Grip = held | slipping | loose | spare

// How each twig would fare if the nest were lifted now.
pub fn grips(nest: Nest) -> List<Grip> {
  claim result.size == nest.twigs.size
  claim every twig, grip in result {
    every ring: F64 {
      if Trial.of(nest, ring) returns trial { (grip == :held) == trial.kept.has(twig) }
    }
  }

  (weave, kept, spare) = (nest.weave(), lift_nest(nest).kept, spare_twigs(nest))
  everyone = Set.of(nest.twigs.map(twig => twig.id))
  List.filled_by(weave.size, twig => {
    if kept.has(twig) { return Grip.held }
    if is_held_by(weave[twig], everyone) { return Grip.slipping }
    if spare.has(twig) { Grip.spare } else { Grip.loose }
  })
}

// Partway through a lift, a twig that was slipping is loose once its help has fallen.
pub fn grips_aloft(nest: Nest, aloft: [Twig]) -> List<Grip> {
  (weave, before, group) = (nest.weave(), grips(nest), Set.of(aloft.map(twig => twig.id)))
  List.filled_by(weave.size, twig => if is_held_by(weave[twig], group) {
    before[twig]
  } else {
    Grip.loose
  })
}
