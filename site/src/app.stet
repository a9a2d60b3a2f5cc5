// A puzzle in which the player weaves a wren's nest from loose twigs.
import icons { Icon }
import widgets/tabs
import widgets/toasts { ToastList }
import widgets/tooltips { Tooltips }
import ./board { Board }
import ./game
import ./keys
import ./level { Level }
import ./panel { Panel }
import ./place { places }
import ./saving
import ./sharing { BrowserCopier, Copier }
import ./toolbar { Toolbar }
import ./tools { Tools }

with Copier = BrowserCopier {}

view Page() {
  <main on.keydown={keys.press(event)}>
    <header class="masthead">
      <h1>"A Nest " <em>"Without"</em> " Glue"</h1>
      <LevelTabs/>
    </header>
    <tabs.Panel id="levels" class="table" class.workshop={game.place.has_tools()}>
      <div class="stage">
        <div id="bench">
          <Board key={game.place.level()}/>
          if game.place.has_tools() { <Tools/> }
        </div>
        <Toolbar/>
      </div>
      <Panel/>
    </tabs.Panel>
    <Tooltips/>
    <ToastList/>
  </main>
}

view LevelTabs() {
  <tabs.Tabs
    id="levels"
    aria-label="Nests"
    items={places}
    selected={game.place.tab()}
    on.select={if value != game.place.tab() { game.open(value) }}
  >
    view label(place) {
      if place is :puzzle(level) {
        <LevelEgg level={level}/>
      } else {
        <OwnEgg title={if game.place.has_tools() { game.place.title() } else { place.title() }}/>
      }
    }
  </tabs.Tabs>
}

view LevelEgg(level: Level) {
  live best = saving.best_award(level)
  live label = match @best {
    :nothing => "{level.title}"
    :egg => "{level.title}, built"
    :feather => "{level.title}, built with a feather"
  }

  <span
    class="level-egg"
    class.built={@best != :nothing}
    role="img"
    aria-label={@label}
    data-tip={@label}
  >
    "{level.number()}"
    if @best == :feather { <Icon name={icons.feather}/> }
  </span>
}

// A narrow screen has room for just the egg.
view OwnEgg(title: Str) {
  <span class="own-tab" role="img" aria-label={title} data-tip={title}>
    <span class="level-egg"><Icon name={icons.pencil}/></span>
    <span class="own-title">{title}</span>
  </span>
}
