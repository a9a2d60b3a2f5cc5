// A nest in the air, and the twigs that have fallen from it.
import ./egg_view { Clutch, FallingEgg, Holes }
import ./game
import ./lifting { Scene }
import ./paths
import ./trial { grips_aloft }
import ./twig_view { TwigShape, WovenTwigs }
import ./wren { Wren }

pub view LiftedNest(scene: Scene) {
  live aloft = game.nest.twigs.filter(twig => {
    game.grips[twig.id] != :spare and not scene.fallen.has(twig.id)
  })

  <g class="left-behind">
    for twig in game.nest.twigs {
      if game.grips[twig.id] == :spare { <TwigShape twig={twig} grip={:spare}/> }
    }
  </g>
  for id in scene.fallen {
    <g class="fallen" style.rotate="{id * 23 % 37 - 18}deg">
      <TwigShape twig={game.nest.twigs[id]} grip={game.grips[id]}/>
    </g>
  }
  <path class="cast-shadow" d={paths.center_lines(@aloft)}/>
  <g class="aloft">
    if scene.stage != :shedding and scene.trial.egg_test.verdict.gets_an_egg() {
      <Holes found={scene.trial.egg_test} ring={game.level.ring}/>
    }
    <circle class="ring" r={game.level.ring}/>
    <WovenTwigs nest={game.nest} shown={@aloft} grips={grips_aloft(game.nest, @aloft)}/>
    if scene.stage is :laying | :done {
      if scene.trial.egg_test.verdict == :safe {
        <Clutch count={game.level.eggs}/>
      } else if scene.trial.egg_test.way_down(@aloft) is some(point) {
        <FallingEgg through={point}/>
      }
    }
  </g>
  if scene.is_won() {
    <g transform="translate(395 92)">
      <g class="stays-level">
        <g class="arriving">
          <g transform="scale(2.1) translate(-60 -52)"><Wren is_singing={true}/></g>
        </g>
      </g>
    </g>
  }
}
