import icons { Icon }
import ./game
import ./help { Help }
import ./sound

pub view Toolbar() {
  <div class="toolbar">
    <div>
      <button class="ghost" disabled={not game.can_undo} on.click={game.undo()}>
        <Icon name={icons.undo_2}/>"Undo"
      </button>
      <button class="ghost" disabled={not game.can_redo} on.click={game.redo()}>
        <Icon name={icons.redo_2}/>"Redo"
      </button>
      <button class="ghost" disabled={game.is_untouched} on.click={game.start_over()}>
        <Icon name={icons.rotate_ccw}/>"Start over"
      </button>
    </div>
    <Switch label="Show holes" is_on={game.shows_holes} on.switch={game.show_holes(value)}/>
    if game.place is :puzzle(_) {
      <Switch label="Hint" is_on={game.shows_hint} on.switch={game.show_hint(value)}/>
    }
    <Switch label="Sound" is_on={sound.is_on} on.switch={sound.switch(value)}/>
    <Help/>
  </div>
}

view Switch(label: Str, is_on: Bool, on.switch: Bool) {
  <label>
    <input type="checkbox" role="switch" checked={is_on} on.change={on.switch(checked)}/>{label}
  </label>
}
