// What the browser keeps between visits.
import json { Json }
import storage
import ./award { Award }
import ./crossing { Pair }
import ./game
import ./layouts { starting_nest }
import ./level { Level }
import ./nest { Nest }
import ./twig { Pose, Twig }

data SavedNest { poses: List<Pose>, raised: List<Pair> }

data Progress {
  level: Level = :crossing,
  awards: Map<Level, Award> = Map(),
  nests: Map<Level, SavedNest> = Map(),
}

Progress is Json

live saved = storage.slot("nest-without-glue", Progress {}, on.outside_change: game.catch_up())

pub fn last_level() -> Level { @saved.value.level }
pub fn best_award(level: Level) -> Award { @saved.value.awards.get(level) else :nothing }

pub fn nest_of(level: Level) -> Nest {
  start = starting_nest(level)
  found = @saved.value.nests.get(level) else return start
  if found.poses.size != start.twigs.size { return start }
  Nest(start.twigs.map(twig => Twig { ..twig, pose: found.poses[twig.id] }), found.raised)
}

pub fn save_level(level: Level) { @saved.change(it => it.level = level) }

pub fn save_nest(level: Level, nest: Nest) {
  @saved.change(it => it.nests[level] = SavedNest {
    poses: nest.twigs.map(twig => twig.pose),
    raised: nest.raised.keys(),
  })
}

pub fn save_award(level: Level, earned: Award) {
  @saved.change(it => it.awards[level] = earned.or_better(it.awards.get(level) else :nothing))
}
