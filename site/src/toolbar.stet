import ./game

pub view Toolbar() {
  <div class="toolbar">
    <label>
      <input
        type="checkbox"
        role="switch"
        checked={game.shows_holes}
        on.change={game.show_holes(checked)}
      />
      "Show holes"
    </label>
  </div>
}
