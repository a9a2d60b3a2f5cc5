// The form of the save, and how a draft is written into it and read back.
import json { Json }
import ./award { Award }
import ./crossing { Pair }
import ./design { Design }
import ./draft { Draft }
import ./level { Level }
import ./nest { Nest }
import ./place { Place, SavedPlace }
import ./plan { Plan }
import ./twig { Pose, Twig }

// A puzzle's nest. Its level gives the twigs' number and shapes, and the ring, so this has only
// what the player can change. In a nest of one's own they can change all of it, so that's written
// as a Plan, as it is in a link. Players' browsers hold both forms.
pub data SavedNest { poses: List<Pose>, raised: List<Pair> }
pub SavedNest is Json

pub fn SavedNest.of(nest: Nest) -> SavedNest {
  SavedNest { poses: nest.twigs.map(twig => twig.pose), raised: nest.raised.keys() }
}

// `start` is how the level begins.
fn SavedNest.restored(self, start: Design) -> Design? {
  if @poses.size != start.nest.twigs.size { return none }
  twigs = start.nest.twigs.map(twig => Twig { ..twig, pose: @poses[twig.id] })
  Design { nest: Nest.with_grains(twigs, @raised), ring: start.ring }
}

pub proof fn a_nest_is_restored_as_it_was(nest: Nest, start: Design) {
  require nest.twigs.size == start.nest.twigs.size
  require every id, twig in nest.twigs { twig == Twig { ..start.nest.twigs[id], pose: twig.pose } }
  claim SavedNest.of(nest).restored(start) == Design { ..start, nest }
}

pub data Progress {
  level: Level = :crossing,
  awards: Map<Level, Award> = Map(),
  nests: Map<Level, SavedNest> = Map(),
  replaced: Map<Level, SavedNest> = Map(),
  is_at_own: Bool = false,  // If so, the player has left `level` for their own nest.
  own: Plan? = none,
  own_replaced: Plan? = none,
}

pub Progress is Json

pub fn Progress.write_draft(edit self, place: SavedPlace, draft: Draft) {
  claim if place is :puzzle(level) {
    @nests.get(level) == SavedNest.of(draft.design.nest)
      and @replaced.get(level) == draft.replaced.map(earlier => SavedNest.of(earlier.nest))
      and identical(self, Progress { ..old self, nests: @nests, replaced: @replaced })
  } else {
    @own == Plan.of(draft.design)
      and @own_replaced == draft.replaced.map(earlier => Plan.of(earlier))
      and identical(self, Progress { ..old self, own: @own, own_replaced: @own_replaced })
  }

  claim every other: Level {
    if place != :puzzle(other) {
      @nests.get(other) == (old @nests).get(other)
        and @replaced.get(other) == (old @replaced).get(other)
    }
  }

  match place {
    :puzzle(level) => {
      @nests[level] = SavedNest.of(draft.design.nest)
      if draft.replaced is some(earlier) {
        @replaced[level] = SavedNest.of(earlier.nest)
      } else {
        @replaced.swap_remove(level)
      }
    }
    :own => {
      @own = Plan.of(draft.design)
      @own_replaced = draft.replaced.map(earlier => Plan.of(earlier))
    }
  }
}

// A place that has no readable nest is at its `start`.
pub fn Progress.read_draft(self, place: SavedPlace, start: Design) -> Draft {
  match place {
    :puzzle(level) => Draft {
      design: @nests.get(level)?.restored(start) else start,
      replaced: @replaced.get(level)?.restored(start),
    }
    :own => Draft { design: @own?.restored() else start, replaced: @own_replaced?.restored() }
  }
}

pub fn Progress.write_last_place(edit self, place: SavedPlace) {
  @is_at_own = place is :own
  if place is :puzzle(level) { @level = level }
}

pub fn Progress.read_last_place(self) -> Place {
  if @is_at_own { :own } else { :puzzle(@level) }
}
