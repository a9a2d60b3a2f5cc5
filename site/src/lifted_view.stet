// A nest in the air, and the twigs that have fallen from it.
import ./drift { drifts }
import ./egg_view { Clutch, FallingEgg, Holes }
import ./game
import ./lifting { Scene }
import ./paths
import ./trial { grips_aloft }
import ./twig { Twig }
import ./twig_view { TwigShape, WovenTwigs }
import ./wren { Wren }

pub view LiftedNest(scene: Scene) {
  live aloft = game.nest.twigs.filter(twig => {
    game.grips[twig.id] != :spare and not scene.fallen.has(twig.id)
  })

  <g class="left-behind">
    for twig in game.nest.twigs {
      if game.grips[twig.id] == :spare { <TwigShape twig={twig} grip={:spare}/> }
    }
  </g>
  for id in scene.fallen {
    <g class="fallen" style.rotate="{id * 23 % 37 - 18}deg">
      <TwigShape twig={game.nest.twigs[id]} grip={game.grips[id]}/>
    </g>
  }
  <g class="cast-shadow">
    <Drifting scene={scene} aloft={@aloft}>
      view part(twigs) {
        <path d={paths.center_lines(twigs)}/>
      }
    </Drifting>
  </g>
  <g class="aloft">
    if scene.stage != :shedding and scene.trial.egg_test.verdict.gets_an_egg() {
      <Holes found={scene.trial.egg_test} ring={F64(game.ring)}/>
    }
    <circle class="ring" r={game.ring}/>
    <Drifting scene={scene} aloft={@aloft}>
      view part(twigs) {
        <WovenTwigs nest={game.nest} shown={twigs} grips={grips_aloft(game.nest, @aloft)}/>
      }
    </Drifting>
    if scene.stage is :laying | :done {
      if scene.trial.egg_test.verdict == :safe {
        <Clutch count={game.place.eggs()}/>
      } else if scene.trial.egg_test.way_down(@aloft) is some(point) {
        <FallingEgg through={point}/>
      }
    }
  </g>
  if scene.is_won() {
    <g transform="translate(395 92)">
      <g class="stays-level">
        <g class="arriving">
          <g transform="scale(2.1) translate(-60 -52)"><Wren is_singing={true}/></g>
        </g>
      </g>
    </g>
  }
}

// Draws the twigs that are in the air all together, or a piece at a time once they've come apart.
view Drifting(scene: Scene, aloft: [Twig], part: view([Twig])) {
  found = scene.trial.egg_test

  if scene.stage == :done and found.verdict is :in_pieces(_) {
    for at, drift in drifts(found.pieces) key at {
      <g class="piece" style.translate="{drift.x}px {drift.y}px">part(found.pieces[at])</g>
    }
  } else {
    part(aloft)
  }
}
