// The browser's storage slot, which keeps the player's progress between visits.
import storage
import ./award { Award }
import ./design { Design }
import ./draft { Draft }
import ./game
import ./level { Level }
import ./place { Place }
import ./progress { Progress, SavedNest }
import ./rescue { read_progress }

live saved = storage.slot(
  "nest-without-glue",
  Progress {},
  from_text: read_progress,
  on.outside_change: game.catch_up(),
)

pub fn last_place() -> Place {
  if @saved.value.is_at_own { :own } else { :puzzle(@saved.value.level) }
}

pub fn best_award(level: Level) -> Award { @saved.value.awards.get(level) else :nothing }

pub fn draft_of(place: Place) -> Draft {
  start = place.start()
  (latest, replaced) = match place {
    :puzzle(level) => (
      laid_out(start, @saved.value.nests.get(level)),
      laid_out(start, @saved.value.replaced.get(level)),
    )
    :own => (@saved.value.own?.restored(), @saved.value.own_replaced?.restored())
    :shared(_) => (none, none)
  }

  Draft { design: latest else start, replaced }
}

fn laid_out(start: Design, kept: SavedNest?) -> Design? {
  Design { ..start, nest: try kept?.restored(start.nest) }
}

pub fn save_place(place: Place) {
  if place is :shared(_) { return }
  @saved.change(it => {
    it.is_at_own = place is :own
    if place is :puzzle(level) { it.level = level }
  })
}

pub fn save_draft(place: Place, draft: Draft) {
  proved require place == game.place

  // Even an empty change would write the save again.
  if place is not :shared(_) { @saved.change(it => it.keep_at(place, draft)) }
}

pub fn save_award(level: Level, earned: Award) {
  proved require game.place == :puzzle(level)

  @saved.change(it => it.awards[level] = earned.or_better(it.awards.get(level) else :nothing))
}
