import icons { Icon }
import ./game
import ./help { Help }

pub view Toolbar() {
  <div class="toolbar">
    <div>
      <button class="ghost" disabled={not game.can_undo} on.click={game.undo()}>
        <Icon name={icons.undo_2}/>"Undo"
      </button>
      <button class="ghost" disabled={not game.can_redo} on.click={game.redo()}>
        <Icon name={icons.redo_2}/>"Redo"
      </button>
      <button class="ghost" disabled={game.is_untouched} on.click={game.start_over()}>
        <Icon name={icons.rotate_ccw}/>"Start over"
      </button>
    </div>
    <label>
      <input
        type="checkbox"
        role="switch"
        checked={game.shows_holes}
        on.change={game.show_holes(checked)}
      />
      "Show holes"
    </label>
    <label>
      <input
        type="checkbox"
        role="switch"
        checked={game.shows_hint}
        on.change={game.show_hint(checked)}
      />
      "Hint"
    </label>
    <Help/>
  </div>
}
