// Reads a save, and rescues all that it can from one that's damaged.
import json
import ./award { Award }
import ./level { Level }
import ./plan { Plan }
import ./progress { Progress, SavedNest }

// If the save is damaged, each part and each entry is read by itself, so that none costs another.
pub fn read_progress(text: Str) -> Progress? {
  if json.try_decode<Progress>(text) is some(whole) { return whole }
  parts = json.parse_with(text, json.Options {
    allow_duplicates: true,
    keep_deeper_raw: true,
  }) catch _ {
    return none
  }

  Progress {
    level: json.try_decode<Level>(parts.at("level").json()) else :crossing,
    awards: read_awards(entries_of(parts.at("awards"))),
    nests: read_nests(entries_of(parts.at("nests"))),
    replaced: read_nests(entries_of(parts.at("replaced"))),
    is_at_own: json.try_decode<Bool>(parts.at("is_at_own").json()) else false,
    own: json.try_decode<Plan>(parts.at("own").json()),
    own_replaced: json.try_decode<Plan>(parts.at("own_replaced").json()),
  }
}

fn entries_of(list: json.Node) -> List<Text> {
  var entries = List<Text>()
  for entry in list.as_list() else json.no_items { entries.push(entry.json()) }
  entries
}

// A damaged name may be another level's, so a level that's named twice keeps the better award.
fn read_awards(entries: [Text]) -> Map<Level, Award> {
  claim every entry in entries {
    if json.try_decode<(Level, Award)>(entry) is some((level, award)) {
      result.get(level) is some(kept) and kept.or_better(award) == kept
    }
  }

  claim every level, kept in result {
    any entry in entries {
      json.try_decode<(Level, Award)>(entry) == some((level, kept))
    }
  }

  var awards = Map<Level, Award>()
  for entry in entries {
    (level, award) = json.try_decode<(Level, Award)>(entry) else continue
    awards[level] = award.or_better(awards.get(level) else :nothing)
  }

  awards
}

fn read_nests(entries: [Text]) -> Map<Level, SavedNest> {
  claim every entry in entries {
    if json.try_decode<(Level, SavedNest)>(entry) is some((level, nest)) {
      nest.poses.size != level.twigs or result.has(level)
    }
  }

  claim every level, kept in result {
    kept.poses.size == level.twigs and any entry in entries {
      json.try_decode<(Level, SavedNest)>(entry) == some((level, kept))
    }
  }

  Map.of(entries.filter_map(read_nest), found => found)
}

fn read_nest(entry: Str) -> (Level, SavedNest)? {
  (level, nest) = try json.try_decode<(Level, SavedNest)>(entry)
  if nest.poses.size == level.twigs { (level, nest) } else { none }
}
