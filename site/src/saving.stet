// The browser's storage slot, which keeps the player's progress between visits.
import storage
import ./award { Award }
import ./draft { Draft }
import ./game
import ./level { Level }
import ./place { Place, SavedPlace }
import ./progress { Progress }
import ./rescue { read_progress }

live saved = storage.slot(
  "nest-without-glue",
  Progress {},
  from_text: read_progress,
  on.outside_change: game.catch_up(),
)

pub fn last_place() -> Place { @saved.value.read_last_place() }

pub fn best_award(level: Level) -> Award { @saved.value.awards.get(level) else :nothing }

pub fn draft_of(place: Place) -> Draft {
  saved_place = place.as_saved() else return Draft { design: place.start() }
  @saved.value.read_draft(saved_place, place.start())
}

pub fn save_place(place: Place) { save(place, (it, at) => it.write_last_place(at)) }

pub fn save_draft(place: Place, draft: Draft) {
  proved require place == game.place

  save(place, (it, at) => it.write_draft(at, draft))
}

// A shared nest is turned away here, since even an empty change would write the save again.
fn save(place: Place, write: pure fn(edit Progress, SavedPlace)) {
  if place.as_saved() is some(saved_place) { @saved.change(it => write(edit it, saved_place)) }
}

pub fn save_award(level: Level, earned: Award) {
  proved require game.place == :puzzle(level)

  @saved.change(it => it.awards[level] = earned.or_better(it.awards.get(level) else :nothing))
}
