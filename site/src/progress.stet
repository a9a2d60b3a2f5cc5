// The form of the save, and how a draft is written into it and read back.
import json { Json }
import ./award { Award }
import ./crossing { Pair }
import ./draft { Draft }
import ./level { Level }
import ./nest { Nest }
import ./place { Place }
import ./plan { Plan }
import ./twig { Pose, Twig }

pub data SavedNest { poses: List<Pose>, raised: List<Pair> }
pub SavedNest is Json

pub fn SavedNest.of(nest: Nest) -> SavedNest {
  SavedNest { poses: nest.twigs.map(twig => twig.pose), raised: nest.raised.keys() }
}

// The twigs' shapes aren't saved, so they come from the level's starting nest.
pub fn SavedNest.restored(self, start: Nest) -> Nest? {
  if @poses.size != start.twigs.size { return none }
  Nest.with_grains(start.twigs.map(twig => Twig { ..twig, pose: @poses[twig.id] }), @raised)
}

pub proof fn a_nest_is_restored_as_it_was(nest: Nest, start: Nest) {
  require nest.twigs.size == start.twigs.size
  require every id, twig in nest.twigs { twig == Twig { ..start.twigs[id], pose: twig.pose } }
  claim SavedNest.of(nest).restored(start) == nest
}

pub data Progress {
  level: Level = :crossing,
  awards: Map<Level, Award> = Map(),
  nests: Map<Level, SavedNest> = Map(),
  replaced: Map<Level, SavedNest> = Map(),
  is_at_own: Bool = false,  // If so, the player has left `level` for their own nest.
  own: Plan? = none,
  own_replaced: Plan? = none,
}

pub Progress is Json

fn Progress.keep(edit self, level: Level, draft: Draft) {
  claim @nests.get(level) == SavedNest.of(draft.design.nest)
  claim @replaced.get(level) == draft.replaced.map(earlier => SavedNest.of(earlier.nest))
  claim every other: Level {
    if other != level {
      @nests.get(other) == (old @nests).get(other)
        and @replaced.get(other) == (old @replaced).get(other)
    }
  }

  claim identical(self, Progress { ..old self, nests: @nests, replaced: @replaced })

  @nests[level] = SavedNest.of(draft.design.nest)
  if draft.replaced is some(earlier) {
    @replaced[level] = SavedNest.of(earlier.nest)
  } else {
    @replaced.swap_remove(level)
  }
}

fn Progress.keep_own(edit self, draft: Draft) {
  claim @own == Plan.of(draft.design)
  claim @own_replaced == draft.replaced.map(earlier => Plan.of(earlier))
  claim identical(self, Progress { ..old self, own: @own, own_replaced: @own_replaced })

  @own = Plan.of(draft.design)
  @own_replaced = draft.replaced.map(earlier => Plan.of(earlier))
}

pub fn Progress.keep_at(edit self, place: Place, draft: Draft) {
  claim if place is :shared(_) { identical(self, old self) }

  match place {
    :puzzle(level) => @keep(level, draft)
    :own => @keep_own(draft)
    :shared(_) => {}
  }
}
