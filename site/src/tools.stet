// The tools for building a nest of one's own, which the puzzles don't have.
import icons { Icon }
import ./game

pub view Tools() {
  <div class="tools" role="group" aria-label="Tools">
    <div class="count">
      <button class="small" disabled={not game.can_add} on.click={game.add_twig()}>
        <Icon name={icons.plus}/>"Add a twig"
      </button>
      <button class="small" disabled={game.chosen is none} on.click={remove()}>
        <Icon name={icons.minus}/>"Remove"
      </button>
    </div>
  </div>
}

// The button is about to be disabled, so the keyboard goes back to where twigs are chosen.
fn remove() {
  game.remove_twig()
  Window.focus("board")
}

// Tab would choose each later twig on its way here.
pub fn focus_tools() { Window.focus_match(".tools :enabled", 0) }
