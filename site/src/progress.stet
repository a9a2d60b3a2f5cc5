// What the browser keeps between visits.
import json { Json }
import storage
import ./award { Award }
import ./crossing { Pair }
import ./game
import ./layouts { starting_nest }
import ./level { Level }
import ./nest { Nest }
import ./twig { Pose, Twig }

// A level's nest. If it came from Start over, this also has the nest that it replaced.
pub data Draft { nest: Nest, replaced: Nest? = none }

data SavedNest { poses: List<Pose>, raised: List<Pair> }
SavedNest is Json

fn SavedNest.of(nest: Nest) -> SavedNest {
  SavedNest { poses: nest.twigs.map(twig => twig.pose), raised: nest.raised.keys() }
}

// The twigs' shapes aren't saved, so they come from the level's starting nest.
fn SavedNest.restored(self, start: Nest) -> Nest? {
  if @poses.size != start.twigs.size { return none }
  Nest.with_grains(start.twigs.map(twig => Twig { ..twig, pose: @poses[twig.id] }), @raised)
}

pub proof fn a_nest_is_restored_as_it_was(nest: Nest, start: Nest) {
  require nest.twigs.size == start.twigs.size
  require every id, twig in nest.twigs { twig == Twig { ..start.twigs[id], pose: twig.pose } }
  claim SavedNest.of(nest).restored(start) == nest
}

data Progress {
  level: Level = :crossing,
  awards: Map<Level, Award> = Map(),
  nests: Map<Level, SavedNest> = Map(),
  replaced: Map<Level, SavedNest> = Map(),
}

Progress is Json

fn Progress.keep(edit self, level: Level, draft: Draft) {
  claim @nests.get(level) == SavedNest.of(draft.nest)
  claim @replaced.get(level) == draft.replaced.map(nest => SavedNest.of(nest))
  claim every other: Level {
    if other != level {
      @nests.get(other) == (old @nests).get(other)
        and @replaced.get(other) == (old @replaced).get(other)
    }
  }

  claim identical(@awards, old @awards)

  @nests[level] = SavedNest.of(draft.nest)
  if draft.replaced is some(nest) {
    @replaced[level] = SavedNest.of(nest)
  } else {
    @replaced.swap_remove(level)
  }
}

// If the save is damaged, each part and each entry is read by itself, so that none costs another.
fn read_progress(text: Str) -> Progress? {
  if json.try_decode<Progress>(text) is some(whole) { return whole }
  parts = json.parse_with(text, json.Options {
    allow_duplicates: true,
    keep_deeper_raw: true,
  }) catch _ {
    return none
  }

  Progress {
    level: json.try_decode<Level>(parts.at("level").json()) else :crossing,
    awards: read_awards(entries_of(parts.at("awards"))),
    nests: read_nests(entries_of(parts.at("nests"))),
    replaced: read_nests(entries_of(parts.at("replaced"))),
  }
}

fn entries_of(list: json.Node) -> List<Text> {
  var entries = List<Text>()
  for entry in list.as_list() else json.no_items { entries.push(entry.json()) }
  entries
}

// A damaged name may be another level's, so a level that's named twice keeps the better award.
fn read_awards(entries: [Text]) -> Map<Level, Award> {
  claim every entry in entries {
    if json.try_decode<(Level, Award)>(entry) is some((level, award)) {
      result.get(level) is some(kept) and kept.or_better(award) == kept
    }
  }

  claim every level, kept in result {
    any entry in entries {
      json.try_decode<(Level, Award)>(entry) == some((level, kept))
    }
  }

  var awards = Map<Level, Award>()
  for entry in entries {
    (level, award) = json.try_decode<(Level, Award)>(entry) else continue
    awards[level] = award.or_better(awards.get(level) else :nothing)
  }

  awards
}

fn read_nests(entries: [Text]) -> Map<Level, SavedNest> {
  claim every entry in entries {
    if json.try_decode<(Level, SavedNest)>(entry) is some((level, nest)) {
      nest.poses.size != level.twigs or result.has(level)
    }
  }

  claim every level, kept in result {
    kept.poses.size == level.twigs and any entry in entries {
      json.try_decode<(Level, SavedNest)>(entry) == some((level, kept))
    }
  }

  Map.of(entries.filter_map(read_nest), found => found)
}

fn read_nest(entry: Str) -> (Level, SavedNest)? {
  (level, nest) = try json.try_decode<(Level, SavedNest)>(entry)
  if nest.poses.size == level.twigs { (level, nest) } else { none }
}

live saved = storage.slot(
  "nest-without-glue",
  Progress {},
  from_text: read_progress,
  on.outside_change: game.catch_up(),
)

pub fn last_level() -> Level { @saved.value.level }
pub fn best_award(level: Level) -> Award { @saved.value.awards.get(level) else :nothing }

pub fn draft_of(level: Level) -> Draft {
  start = starting_nest(level)
  Draft {
    nest: @saved.value.nests.get(level)?.restored(start) else start,
    replaced: @saved.value.replaced.get(level)?.restored(start),
  }
}

pub fn save_level(level: Level) { @saved.change(it => it.level = level) }

pub fn save_draft(level: Level, draft: Draft) { @saved.change(it => it.keep(level, draft)) }

pub fn save_award(level: Level, earned: Award) {
  @saved.change(it => it.awards[level] = earned.or_better(it.awards.get(level) else :nothing))
}
