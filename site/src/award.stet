// What a nest earns when it's lifted.
import json { Json }
import ./egg { Verdict }
import ./layouts { starting_nest }
import ./level { Level }
import ./nest { Nest }
import ./trial { spare_twigs }

// These go from worst to best.
pub type Award = nothing | egg | feather
pub Award is Json

pub fn Award.or_better(self, other: Award) -> Award {
  if Int(other) > Int(self) { other } else { self }
}

pub fn award_for(level: Level, nest: Nest, verdict: Verdict) -> Award {
  claim (result == :nothing) == (verdict != :safe)

  if verdict != :safe { return :nothing }
  if spent(level, nest) is some(count) and count <= level.challenge.limit() {
    :feather
  } else {
    :egg
  }
}

// How many flips, moves or twigs count against the level's challenge. Only the difference from the
// start counts, so trying something costs nothing. It's none if a twig has moved where only flips
// are allowed.
pub fn spent(level: Level, nest: Nest) -> Int? {
  start = starting_nest(level)
  moved = nest.twigs.count(twig => not start.twigs.has(twig))
  match level.challenge {
    :flips(_) if moved > 0 => none
    :flips(_) => start.crossings().count(found => start.top(found.pair) != nest.top(found.pair))
    :moves(_) => moved
    :twigs(_) => nest.twigs.size - spare_twigs(nest).size
  }
}
