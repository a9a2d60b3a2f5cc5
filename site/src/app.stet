// A puzzle in which the player weaves a wren's nest from loose twigs.
import icons { Icon }
import widgets/tabs
import widgets/tooltips { Tooltips }
import ./board { Board }
import ./game
import ./keys
import ./level { Level }
import ./panel { Panel }
import ./progress
import ./toolbar { Toolbar }

view Page() {
  <main on.keydown={keys.press(event)}>
    <header class="masthead">
      <h1>"A Nest " <em>"Without"</em> " Glue"</h1>
      <LevelTabs/>
    </header>
    <tabs.Panel id="levels" class="table">
      <div class="stage">
        <Board key={game.level}/>
        <Toolbar/>
      </div>
      <Panel/>
    </tabs.Panel>
    <Tooltips/>
  </main>
}

view LevelTabs() {
  <tabs.Tabs
    id="levels"
    aria-label="Nests"
    items={Level.all}
    selected={game.level}
    on.select={game.open(value)}
  >
    view label(level) {
      <LevelEgg level={level}/>
    }
  </tabs.Tabs>
}

view LevelEgg(level: Level) {
  live best = progress.best_award(level)
  live label = match @best {
    :nothing => "{level.title}"
    :egg => "{level.title}, built"
    :feather => "{level.title}, built with a feather"
  }

  <span
    class="level-egg"
    class.built={@best != :nothing}
    role="img"
    aria-label={@label}
    data-tip={@label}
  >
    "{level.number()}"
    if @best == :feather { <Icon name={icons.feather}/> }
  </span>
}
