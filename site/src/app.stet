// A puzzle in which the player weaves a wren's nest from loose twigs.
import widgets/tabs
import ./board { Board }
import ./game
import ./keys
import ./level { Level }
import ./panel { Panel }
import ./toolbar { Toolbar }

view Page() {
  <main on.keydown={keys.press(event)}>
    <header class="masthead">
      <h1>"A Nest " <em>"Without"</em> " Glue"</h1>
      <LevelTabs/>
    </header>
    <tabs.Panel id="levels" class="table">
      <div class="stage">
        <Board key={game.level}/>
        <Toolbar/>
      </div>
      <Panel/>
    </tabs.Panel>
  </main>
}

view LevelTabs() {
  <tabs.Tabs
    id="levels"
    aria-label="Nests"
    items={Level.all}
    selected={game.level}
    on.select={game.open(value)}
  >
    view label(level) {
      <span class="level-egg" role="img" aria-label={level.title}>"{level.number()}"</span>
    }
  </tabs.Tabs>
}
