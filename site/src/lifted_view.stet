// A nest in the air, and the twigs that have fallen from it.
import ./game
import ./lifting { Scene }
import ./paths
import ./twig_view { TwigShape, WovenTwigs }

pub view LiftedNest(scene: Scene) {
  live aloft = game.nest.twigs.filter(twig => {
    game.grips[twig.id] != :spare and not scene.fallen.has(twig.id)
  })

  <g class="left-behind">
    for twig in game.nest.twigs {
      if game.grips[twig.id] == :spare { <TwigShape twig={twig} grip={:spare}/> }
    }
  </g>
  for id in scene.fallen {
    <g class="fallen" style.rotate="{id * 23 % 37 - 18}deg">
      <TwigShape twig={game.nest.twigs[id]} grip={game.grips[id]}/>
    </g>
  }
  <path class="cast-shadow" d={paths.center_lines(@aloft)}/>
  <g class="aloft">
    <circle class="ring" r={game.level.ring}/>
    <WovenTwigs nest={game.nest} shown={@aloft} grips={game.grips}/>
  </g>
}
