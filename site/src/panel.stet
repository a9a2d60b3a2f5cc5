// The card beside the mailbox, which says what to do and how it went.
import icons { Icon }
import ./award { spent }
import ./game
import ./level { Level }
import ./lifting { Scene }
import ./saving
import ./sharing { Sharing }
import ./side_view { SideView }
import ./trial { Grip }
import ./words
import ./wren { Wren }

live is_won = lifting.scene is some(scene) and scene.is_won()

pub view Panel() {
  <aside class="panel">
    <div class="story">
      <svg class="perch" class.flown={@is_won} viewBox="0 0 120 104" aria-hidden="true">
        <Wren/>
      </svg>
      <p class="eyebrow">
        if game.place is :puzzle(level) { "Nest {level.number()}" } else { "Workshop" }
      </p>
      <div role="status">
        if lifting.scene is some(scene) {
          <Report scene={scene}/>
        } else {
          <h2>{game.place.title()}</h2>
          <p>{words.briefing(game.place)}</p>
        }
      </div>
    </div>
    <Actions/>
    if game.place is :puzzle(level) { <Feather level={level}/> } else { <Sharing/> }
    <ul class="tally">
      <Tally grip={:held} meaning="Over, under, over, on held twigs."/>
      <Tally grip={:slipping} meaning="Relies on a twig that will fall."/>
      <Tally grip={:loose} meaning="No three crossings alternate."/>
      <Tally grip={:spare} meaning="On the door, crossing nothing."/>
    </ul>
    <SideView/>
  </aside>
}

view Report(scene: Scene) {
  verdict = scene.trial.egg_test.verdict

  match scene.stage {
    :shedding => {
      <h2>"Lifting…"</h2>
      if not scene.fallen.is_empty() {
        <p>"{scene.fallen.size.with_noun("twig has", "twigs have")} fallen."</p>
      }
    }
    :lining | :laying => {
      <h2>"Now for the egg…"</h2>
      <p>
        "The {scene.trial.kept.size} twigs that are left make {scene.trial.egg_test.holes.size.with_noun("hole", "holes")}."
      </p>
    }
    :done => {
      <h2>{words.headline(verdict)}</h2>
      <p>{words.explanation(verdict, scene.trial.kept.size, game.place.eggs())}</p>
      if scene.is_won() and game.place is :puzzle(_) { <Farewell/> }
    }
  }
}

view Farewell() {
  live awards = Level.all.map(level => saving.best_award(level))

  if not @awards.has(:nothing) {
    <p>
      <strong>
        "Every nest is built, with {@awards.count(best => best == :feather)} of {@awards.size} feathers."
      </strong>
    </p>
  }
}

// One button both lifts and lowers, so that it keeps the focus.
view Actions() {
  <div class="actions">
    <button class.primary={not @is_won} on.click={lifting.lift_or_put_down()}>
      if lifting.scene is none {
        <Icon name={icons.arrow_up_from_line}/>
        "Lift the nest"
      } else {
        <Icon name={icons.arrow_down_to_line}/>
        "Put it back"
      }
    </button>
    if @is_won and game.place.next() is some(next) {
      <button class="primary" on.click={game.open(next)}>
        "Next nest" <Icon name={icons.arrow_right}/>
      </button>
    }
  </div>
}

view Feather(level: Level) {
  live is_earned = lifting.scene is some(scene) and scene.is_won() and scene.award == :feather

  <p class="feather" class.earned={@is_earned}>
    <span><Icon name={icons.feather}/></span>
    <strong>
      if @is_earned { "You've earned a feather!" } else { {words.dare(level.challenge)} }
    </strong>
    <small>{words.so_far(level.challenge, spent(level, game.nest))}</small>
  </p>
}

view Tally(grip: Grip, meaning: Str) {
  <li>
    <span class="swatch grip-{grip.name}"></span>
    <strong>"{game.grips.count(other => other == grip)} {grip.name}"</strong>
    <small>{meaning}</small>
  </li>
}
