// The picture of the mailbox and all that's in it, and the pointer's way into the game.
import ./camera { point_of }
import ./egg_view { Holes }
import ./game
import ./gesture { Target, handles, target_at }
import ./hint
import ./lifted_view { LiftedNest }
import ./lifting
import ./paths
import ./scenery { Mailbox, NoteOnTheDoor }
import ./short_ends { End, short_ends }
import ./tools { focus_tools }
import ./trial { Trial }
import ./twig { Twig }
import ./twig_view { WovenTwigs }

fn reach_of(event: PointerEvent) -> F64 {
  if event.touch { 30.0 } else { 17.0 }
}

pub view Board() {
  var hover: PointerEvent? = none
  live hovered = if @hover is some(at) and lifting.scene is none {
    target_at(game.nest, game.chosen, point_of(at), reach_of(at))
  } else {
    none
  }

  <svg
    id="board"
    viewBox={camera.view_box}
    role="group"
    aria-label="The mailbox"
    tabindex="-1"
    style.cursor={cursor(@hovered)}
    on.pointerdown={press(event)}
    on.pointermove={
      if not event.touch { @hover = event }
      game.move_pointer(event.id, point_of(event))
    }
    on.pointerup={game.release_pointer(event.id)}
    on.pointercancel={game.cancel_pointer(event.id)}
    on.pointerleave={@hover = none}
  >
    <g class.upright={camera.is_upright}>
      <g class="mailbox" class.far={lifting.scene is not none}>
        <Mailbox/>
        // A level that's all about flips has no spare twigs to put there.
        if game.place is :puzzle(level) and level.challenge is :flips(_) { <NoteOnTheDoor/> }
      </g>
      if lifting.scene is some(scene) {
        <LiftedNest scene={scene}/>
      } else {
        <NestOnFloor hovered={@hovered}/>
      }
    </g>
  </svg>
}

// Once a lift has played out, a press anywhere puts the nest back.
fn press(event: PointerEvent) {
  if event.button != 0 { return }
  match lifting.scene {
    none => game.press_pointer(event.id, point_of(event), reach_of(event))
    some(scene) => if scene.stage == :done { lifting.put_down() }
  }
}

view NestOnFloor(hovered: Target?) {
  if game.shows_holes {
    <Holes found={Trial.of(game.nest, F64(game.ring)).egg_test} ring={F64(game.ring)}/>
  }
  <circle class="ring" r={game.ring}/>
  if game.shows_hint and game.place is :puzzle(level) {
    <path class="chalk" d={paths.center_lines(hint.twigs_to_lay(level))}/>
  }
  if game.chosen is some(id) {
    <path class="glow" d={paths.center_line(game.nest.twigs[id].arc())}/>
  }
  <WovenTwigs nest={game.nest} shown={game.nest.twigs} grips={game.grips}/>
  for end in short_ends(game.nest.twigs) key (end.twig.id, end.side) { <ShortEnd end={end}/> }
  for twig in game.nest.twigs { <TabStop twig={twig}/> }
  if game.shows_hint
      and game.place is :puzzle(level)
      and hint.crossing_to_flip(level, game.nest) is some(found) {
    <g transform={paths.translate(found.point)}><circle class="beacon" r="22"/></g>
  }
  for found in game.nest.crossings() {
    if (hovered == some(:crossing(found)) or game.pointed_out.has(found.pair))
        and not game.is_dragging_a_twig {
      <circle class="halo" r="17" transform={paths.translate(found.point)}/>
    }
  }
  if game.chosen is some(id) { <Handles twig={game.nest.twigs[id]}/> }
}

fn cursor(hovered: Target?) -> Literal {
  if game.is_dragging_a_twig { return "grabbing" }
  match hovered {
    some(:crossing(_)) => "pointer"
    some(:body(_)) => "move"
    some(:end(_)) => "grab"
    none => "default"
  }
}

// An arrowhead on the end points the way that it has to go to make a crossing.
view ShortEnd(end: End) {
  live line = end.twig.arc()

  <g class="short-end" transform={paths.onto(@line, F64(end.side) * @line.half_length)}>
    <path d="M -7 -7 L 7 0 L -7 7 Z" transform="scale({end.side} 1)"/>
    <path class="fill" d="M -7 -7 L 7 0 L -7 7 Z" transform="scale({end.side} 1)"/>
  </g>
}

// This lets the keyboard choose a twig. The pointer passes through it.
view TabStop(twig: Twig) {
  <path
    class="tab-stop"
    d={paths.center_line(twig.arc())}
    tabindex="0"
    role="button"
    aria-label="Twig {twig.id + 1}, {game.grips[twig.id].name}"
    on.focus={game.choose(twig.id)}
    on.keydown.enter.prevent={
      game.choose(twig.id)
      await next_draw()
      if game.place.has_tools() and game.nest.weave()[twig.id].is_empty() {
        focus_tools()
      } else {
        Window.focus_match(".passes button", 0)
      }
    }
  />
  <g class="focus-rings">
    for end, at in handles(twig) key end { <circle r="19" transform={paths.translate(at)}/> }
  </g>
}

view Handles(twig: Twig) {
  for end, at in handles(twig) key end {
    <g class="handle" transform={paths.translate(at)}>
      <circle r="14"/>
      <path d="M 6.5 2 A 6.8 6.8 0 1 1 6 -3.5 M 6.5 -8 V -3 H 1.5"/>
    </g>
  }
}
