// The chosen twig from the side, springing over and under the cut ends of the twigs that it
// crosses. Each crossing is a button, for when several are too close together to pick on the board.
import ./crossing { Pair, crossings_along }
import ./game
import ./holding { Pass }
import ./trial { Grip }

const width = 300.0
const level_line = 28.0

// With more crossings than this, there's no room to write "over" and "under" below them.
const most_captions = 8

pub view SideView() {
  <section class="side-view" aria-label="The chosen twig">
    if game.chosen is some(twig) {
      <Profile twig={twig}/>
    } else {
      <Example/>
    }
  </section>
}

view Example() {
  live passes = [true, false, true].map(is_over => Pass { other: 0, is_over })

  <h3>"Over, under, over holds a twig"</h3>
  <Wave passes={@passes} grip={:held} grips={[:held]}/>
  <div class="passes"><p>"Pick one of yours to see it from the side."</p></div>
}

view Profile(twig: Int) {
  live crossings = crossings_along(game.nest.crossings(), twig)
  live passes = @crossings.map(found => game.nest.pass(twig, found.pair))

  <h3>"Twig {twig + 1} is {game.grips[twig].name}"</h3>
  <Wave passes={@passes} grip={game.grips[twig]} grips={game.grips}/>
  <div class="passes">
    if @crossings.is_empty() { <p>"It crosses nothing yet."</p> }
    for at, found in @crossings {
      <PassButton pair={found.pair} pass={@passes[at]} has_caption={@passes.size <= most_captions}/>
    }
  </div>
}

// `grip` is this twig's own, and `grips` has every twig's.
view Wave(passes: [Pass], grip: Grip, grips: [Grip]) {
  <svg viewBox="0 0 {width} 56" aria-hidden="true">
    for at, pass in passes key at {
      <circle
        class="cut-end grip-{grips[pass.other].name}"
        cx={column(at, passes.size)}
        cy={level_line}
        r="6"
      />
    }
    <path class="profile grip-{grip.name}" d={wave(passes)}/>
  </svg>
}

view PassButton(pair: Pair, pass: Pass, has_caption: Bool) {
  var has_pointer = false
  var has_focus = false
  live way = if pass.is_over { "over" } else { "under" }

  // A button that's removed hears no blur, but its task does stop.
  task point_out {
    run while @has_pointer or @has_focus

    game.point_out(pair)
    on_exit(() => game.stop_pointing_out(pair))
    await sleep(forever)
  }

  <button
    class="plain"
    aria-label="{@way} twig {pass.other + 1}"
    on.click={game.flip(pair)}
    on.pointerenter={@has_pointer = true}
    on.focus={@has_focus = true}
    on.pointerleave={@has_pointer = false}
    on.blur={@has_focus = false}
  >
    if has_caption { {@way} }
  </button>
}

fn column(at: Int, count: Int) -> F64 { width * (F64(at) + 0.5) / F64(count) }

fn wave(passes: [Pass]) -> Text {
  var path = "M 0 {level_line}", x = 0.0, y = level_line
  for at in 0..=passes.size {
    (next_x, next_y) = match passes.get(at) {
      some(pass) =>
        (column(at, passes.size), level_line + (if pass.is_over { -11.0 } else { 11.0 }))
      none => (width, level_line)
    }

    between = (x + next_x) / 2.0
    path.add(" C {between} {y} {between} {next_y} {next_x} {next_y}")
    (x, y) = (next_x, next_y)
  }

  path
}
