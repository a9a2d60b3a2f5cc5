// Plays out a lift. Its outcome is worked out at the start, and then shown a little at a time.
import ./award { Award, award_for }
import ./egg { Verdict }
import ./game
import ./saving
import ./sound
import ./trial { Trial }

pub type Stage = shedding | lining | laying | done

pub data Scene { trial: Trial, award: Award, stage: Stage = :shedding, fallen: List<Int> = [] }

pub fn Scene.is_won(self) -> Bool { @stage == :done and @trial.egg_test.verdict == :safe }

// This is none while the nest is on the floor.
pub var scene: Scene? = none

// What's shown is always the lift of the nest as it is now, and what that earns here.
tested claim if @scene is some(now) {
  now.trial == Trial.of(game.nest, F64(game.ring))
    and now.award == match game.place {
      :puzzle(level) => award_for(level, game.nest, now.trial.egg_test.verdict)
      :own | :shared(_) => Award.nothing
    }
}

// Twigs fall in the trial's order, and the egg waits for the last of them.
tested claim if @scene is some(now) {
  now.fallen
    == if now.stage == :shedding { now.trial.falls[..now.fallen.size] } else { now.trial.falls }
}

pub action lift() {
  skip if running

  game.let_go()
  outcome = Trial.of(game.nest, F64(game.ring))
  earned = award_here(outcome.egg_test.verdict)
  is_safe = outcome.egg_test.verdict == :safe
  @scene = Scene { trial: outcome, award: earned }
  await sleep(1s)

  for twig in outcome.falls {
    if edit @scene is some(now) { now.fallen.push(twig) }
    sound.clatter(twig, delay: 0.4)
    await sleep(500ms)
  }

  if outcome.egg_test.verdict.gets_an_egg() {
    enter(:lining)
    await sleep(1s)
    enter(:laying)
    if game.place is :puzzle(level) { saving.save_award(level, earned) }
    if not is_safe { sound.splat(1.3) }
    await sleep(2s)

    // Whoever has just lost an egg will want to see the hole while they mend it.
    if not is_safe { game.show_holes(true) }
  }

  enter(:done)
  if is_safe { sound.sing() }
}

fn award_here(verdict: Verdict) -> Award {
  if game.place is :puzzle(level) { award_for(level, game.nest, verdict) } else { :nothing }
}

fn enter(stage: Stage) {
  if edit @scene is some(now) { now.stage = stage }
}

// The nest itself never changed, so the fallen twigs go back to where they were.
pub fn put_down() {
  claim @scene is none

  lift.stop()
  @scene = none
}

pub fn lift_or_put_down() {
  if @scene is none { lift() } else { put_down() }
}
