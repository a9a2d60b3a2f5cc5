// What the browser keeps between visits.
import json { Json }
import storage
import ./award { Award }
import ./crossing { Pair }
import ./game
import ./layouts { starting_nest }
import ./level { Level }
import ./nest { Nest }
import ./twig { Pose, Twig }

data SavedNest { poses: List<Pose>, raised: List<Pair> }
SavedNest is Json

fn SavedNest.of(nest: Nest) -> SavedNest {
  SavedNest { poses: nest.twigs.map(twig => twig.pose), raised: nest.raised.keys() }
}

// The twigs' shapes aren't saved, so they come from the level's starting nest.
fn SavedNest.restored(self, start: Nest) -> Nest {
  if @poses.size != start.twigs.size { return start }
  Nest(start.twigs.map(twig => Twig { ..twig, pose: @poses[twig.id] }), @raised)
}

pub proof fn a_nest_is_restored_as_it_was(nest: Nest, start: Nest) {
  require nest.twigs.size == start.twigs.size
  require every id, twig in nest.twigs { twig == Twig { ..start.twigs[id], pose: twig.pose } }
  claim SavedNest.of(nest).restored(start) == nest
}

data Progress {
  level: Level = :crossing,
  awards: Map<Level, Award> = Map(),
  nests: Map<Level, SavedNest> = Map(),
}

Progress is Json

live saved = storage.slot("nest-without-glue", Progress {}, on.outside_change: game.catch_up())

pub fn last_level() -> Level { @saved.value.level }
pub fn best_award(level: Level) -> Award { @saved.value.awards.get(level) else :nothing }

pub fn nest_of(level: Level) -> Nest {
  start = starting_nest(level)
  found = @saved.value.nests.get(level) else return start
  found.restored(start)
}

pub fn save_level(level: Level) { @saved.change(it => it.level = level) }

pub fn save_nest(level: Level, nest: Nest) {
  @saved.change(it => it.nests[level] = SavedNest.of(nest))
}

pub fn save_award(level: Level, earned: Award) {
  @saved.change(it => it.awards[level] = earned.or_better(it.awards.get(level) else :nothing))
}
