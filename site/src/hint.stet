// A nudge toward each level's own answer.
import ./award { award_for, would_earn_feather }
import ./crossing { Crossing }
import ./layouts { answer_flips, answer_poses, cut_twig, starting_nest }
import ./level { Level }
import ./nest { Nest }
import ./trial { Trial }
import ./twig { Twig }

// Weaving these in is left to the player.
pub fn twigs_to_lay(level: Level) -> List<Twig> {
  answer_poses(level).map(pose => cut_twig(level, pose))
}

// A crossing at which the nest differs from the answer, which may be one of the player's own flips.
pub fn crossing_to_flip(level: Level, nest: Nest) -> Crossing? {
  // It never tempts the player out of a feather.
  claim if Trial.of(nest, F64(level.ring)) returns trial {
    result is none or award_for(level, nest, trial.egg_test.verdict) != :feather
  }

  if level.challenge is not :flips(_) or would_earn_feather(level, nest) { return none }
  var answer = starting_nest(level)
  for pair in answer_flips(level) { answer.flip(pair) }
  known = answer.crossings().map(found => found.pair)
  nest.crossings()
    .first_where(found => known.has(found.pair) and nest.top(found.pair) != answer.top(found.pair))
}
