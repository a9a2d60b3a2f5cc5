// What the browser keeps between visits.
import json { Json }
import storage
import ./award { Award }
import ./crossing { Pair }
import ./design { Design }
import ./game
import ./level { Level }
import ./nest { Nest }
import ./place { Place }
import ./plan { Plan }
import ./twig { Pose, Twig }

// A place's design. If it came from Start over or was kept from a link, this also has the design
// that it replaced.
pub data Draft { design: Design, replaced: Design? = none }

data SavedNest { poses: List<Pose>, raised: List<Pair> }
SavedNest is Json

fn SavedNest.of(nest: Nest) -> SavedNest {
  SavedNest { poses: nest.twigs.map(twig => twig.pose), raised: nest.raised.keys() }
}

// The twigs' shapes aren't saved, so they come from the level's starting nest.
fn SavedNest.restored(self, start: Nest) -> Nest? {
  if @poses.size != start.twigs.size { return none }
  Nest.with_grains(start.twigs.map(twig => Twig { ..twig, pose: @poses[twig.id] }), @raised)
}

pub proof fn a_nest_is_restored_as_it_was(nest: Nest, start: Nest) {
  require nest.twigs.size == start.twigs.size
  require every id, twig in nest.twigs { twig == Twig { ..start.twigs[id], pose: twig.pose } }
  claim SavedNest.of(nest).restored(start) == nest
}

data Progress {
  level: Level = :crossing,
  awards: Map<Level, Award> = Map(),
  nests: Map<Level, SavedNest> = Map(),
  replaced: Map<Level, SavedNest> = Map(),
  is_at_own: Bool = false,  // If so, the player has left `level` for their own nest.
  own: Plan? = none,
  own_replaced: Plan? = none,
}

Progress is Json

fn Progress.keep(edit self, level: Level, draft: Draft) {
  claim @nests.get(level) == SavedNest.of(draft.design.nest)
  claim @replaced.get(level) == draft.replaced.map(earlier => SavedNest.of(earlier.nest))
  claim every other: Level {
    if other != level {
      @nests.get(other) == (old @nests).get(other)
        and @replaced.get(other) == (old @replaced).get(other)
    }
  }

  claim identical(self, Progress { ..old self, nests: @nests, replaced: @replaced })

  @nests[level] = SavedNest.of(draft.design.nest)
  if draft.replaced is some(earlier) {
    @replaced[level] = SavedNest.of(earlier.nest)
  } else {
    @replaced.swap_remove(level)
  }
}

fn Progress.keep_own(edit self, draft: Draft) {
  claim @own == Plan.of(draft.design)
  claim @own_replaced == draft.replaced.map(earlier => Plan.of(earlier))
  claim identical(self, Progress { ..old self, own: @own, own_replaced: @own_replaced })

  @own = Plan.of(draft.design)
  @own_replaced = draft.replaced.map(earlier => Plan.of(earlier))
}

fn Progress.keep_at(edit self, place: Place, draft: Draft) {
  claim if place is :shared(_) { identical(self, old self) }

  match place {
    :puzzle(level) => @keep(level, draft)
    :own => @keep_own(draft)
    :shared(_) => {}
  }
}

// If the save is damaged, each part and each entry is read by itself, so that none costs another.
fn read_progress(text: Str) -> Progress? {
  if json.try_decode<Progress>(text) is some(whole) { return whole }
  parts = json.parse_with(text, json.Options {
    allow_duplicates: true,
    keep_deeper_raw: true,
  }) catch _ {
    return none
  }

  Progress {
    level: json.try_decode<Level>(parts.at("level").json()) else :crossing,
    awards: read_awards(entries_of(parts.at("awards"))),
    nests: read_nests(entries_of(parts.at("nests"))),
    replaced: read_nests(entries_of(parts.at("replaced"))),
    is_at_own: json.try_decode<Bool>(parts.at("is_at_own").json()) else false,
    own: json.try_decode<Plan>(parts.at("own").json()),
    own_replaced: json.try_decode<Plan>(parts.at("own_replaced").json()),
  }
}

fn entries_of(list: json.Node) -> List<Text> {
  var entries = List<Text>()
  for entry in list.as_list() else json.no_items { entries.push(entry.json()) }
  entries
}

// A damaged name may be another level's, so a level that's named twice keeps the better award.
fn read_awards(entries: [Text]) -> Map<Level, Award> {
  claim every entry in entries {
    if json.try_decode<(Level, Award)>(entry) is some((level, award)) {
      result.get(level) is some(kept) and kept.or_better(award) == kept
    }
  }

  claim every level, kept in result {
    any entry in entries {
      json.try_decode<(Level, Award)>(entry) == some((level, kept))
    }
  }

  var awards = Map<Level, Award>()
  for entry in entries {
    (level, award) = json.try_decode<(Level, Award)>(entry) else continue
    awards[level] = award.or_better(awards.get(level) else :nothing)
  }

  awards
}

fn read_nests(entries: [Text]) -> Map<Level, SavedNest> {
  claim every entry in entries {
    if json.try_decode<(Level, SavedNest)>(entry) is some((level, nest)) {
      nest.poses.size != level.twigs or result.has(level)
    }
  }

  claim every level, kept in result {
    kept.poses.size == level.twigs and any entry in entries {
      json.try_decode<(Level, SavedNest)>(entry) == some((level, kept))
    }
  }

  Map.of(entries.filter_map(read_nest), found => found)
}

fn read_nest(entry: Str) -> (Level, SavedNest)? {
  (level, nest) = try json.try_decode<(Level, SavedNest)>(entry)
  if nest.poses.size == level.twigs { (level, nest) } else { none }
}

live saved = storage.slot(
  "nest-without-glue",
  Progress {},
  from_text: read_progress,
  on.outside_change: game.catch_up(),
)

pub fn last_place() -> Place {
  if @saved.value.is_at_own { :own } else { :puzzle(@saved.value.level) }
}

pub fn best_award(level: Level) -> Award { @saved.value.awards.get(level) else :nothing }

pub fn draft_of(place: Place) -> Draft {
  start = place.start()
  (latest, replaced) = match place {
    :puzzle(level) => (
      laid_out(start, @saved.value.nests.get(level)),
      laid_out(start, @saved.value.replaced.get(level)),
    )
    :own => (@saved.value.own?.restored(), @saved.value.own_replaced?.restored())
    :shared(_) => (none, none)
  }

  Draft { design: latest else start, replaced }
}

fn laid_out(start: Design, kept: SavedNest?) -> Design? {
  Design { ..start, nest: try kept?.restored(start.nest) }
}

pub fn save_place(place: Place) {
  if place is :shared(_) { return }
  @saved.change(it => {
    it.is_at_own = place is :own
    if place is :puzzle(level) { it.level = level }
  })
}

pub fn save_draft(place: Place, draft: Draft) {
  proved require place == game.place

  // Even an empty change would write the save again.
  if place is not :shared(_) { @saved.change(it => it.keep_at(place, draft)) }
}

pub fn save_award(level: Level, earned: Award) {
  proved require game.place == :puzzle(level)

  @saved.change(it => it.awards[level] = earned.or_better(it.awards.get(level) else :nothing))
}
