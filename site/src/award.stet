// What a nest earns when it's lifted.
import json { Json }
import ./egg { Verdict }
import ./layouts { starting_nest }
import ./level { Level }
import ./nest { Nest }
import ./pieces { is_one_piece }
import ./trial { Trial, is_spare, spare_twigs }

// These go from worst to best.
pub type Award = nothing | egg | feather
pub Award is Json

pub fn Award.or_better(self, other: Award) -> Award {
  claim (result == :feather) == (self == :feather or other == :feather)
  claim (result == :nothing) == (self == :nothing and other == :nothing)

  if Int(other) > Int(self) { other } else { self }
}

pub fn award_for(level: Level, nest: Nest, verdict: Verdict) -> Award {
  claim (result == :nothing) == (verdict != :safe)
  claim (result == :feather) == (verdict == :safe and meets_challenge(level, nest))

  if verdict != :safe { return :nothing }
  if is_within_challenge(level, nest) { :feather } else { :egg }
}

fn is_within_challenge(level: Level, nest: Nest) -> Bool {
  spent(level, nest) is some(count) and count <= level.challenge.limit()
}

// This is asked all through a drag, so it only works out a lift if the challenge is met.
pub fn would_earn_feather(level: Level, nest: Nest) -> Bool {
  claim if Trial.of(nest, F64(level.ring)) returns trial {
    result == (award_for(level, nest, trial.egg_test.verdict) == :feather)
  }

  is_within_challenge(level, nest) and Trial.of(nest, F64(level.ring)).egg_test.verdict == :safe
}

pub proof fn only_a_whole_nest_earns_an_award(level: Level, nest: Nest) {
  claim if Trial.of(nest, F64(level.ring)) returns trial {
    award_for(level, nest, trial.egg_test.verdict) == :nothing
      or is_one_piece(nest.twigs.filter(twig => trial.kept.has(twig.id)))
  }
}

spec fn meets_challenge(level: Level, nest: Nest) -> Bool {
  start = starting_nest(level)
  match level.challenge {
    :flips(limit) => nest.twigs.all(twig => start.twigs.get(twig.id) == twig)
      and start.crossings().count(found => start.top(found.pair) != nest.top(found.pair)) <= limit
    :moves(limit) => nest.twigs.count(twig => start.twigs.get(twig.id) != twig) <= limit
    :twigs(limit) => nest.twigs.count(twig => not is_spare(nest, twig.id)) <= limit
  }
}

// How many flips, moves or twigs count against the level's challenge. Only the difference from the
// start counts, so trying something costs nothing. It's none if a twig has moved where only flips
// are allowed.
pub fn spent(level: Level, nest: Nest) -> Int? {
  start = starting_nest(level)
  moved = nest.twigs.count(twig => not start.twigs.has(twig))
  match level.challenge {
    :flips(_) if moved > 0 => none
    :flips(_) => start.crossings().count(found => start.top(found.pair) != nest.top(found.pair))
    :moves(_) => moved
    :twigs(_) => nest.twigs.size - spare_twigs(nest).size
  }
}
