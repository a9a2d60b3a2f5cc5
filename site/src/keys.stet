import widgets/shortcuts { Command, Listener }
import ./camera
import ./game
import ./lifting
import ./tools { focus_tools }
import ./vector { Vector }

pub type Action = slide(x: F64, y: F64) | turn(degrees: Int) | let_go | lift | undo | redo | tools

pub const twig_keys: List<Command<Action>> = [
  Command { id: :slide(-10.0, 0.0), label: "Slide left", keys: "left" },
  Command { id: :slide(10.0, 0.0), label: "Slide right", keys: "right" },
  Command { id: :slide(0.0, -10.0), label: "Slide up", keys: "up" },
  Command { id: :slide(0.0, 10.0), label: "Slide down", keys: "down" },
  Command { id: :turn(-10), label: "Turn left", keys: "q" },
  Command { id: :turn(10), label: "Turn right", keys: "e" },
  Command { id: :let_go, label: "Let go", keys: "escape" },
]

const fine_keys: List<Command<Action>> = [
  Command { id: :slide(-1.0, 0.0), label: "Slide left a little", keys: "shift+left" },
  Command { id: :slide(1.0, 0.0), label: "Slide right a little", keys: "shift+right" },
  Command { id: :slide(0.0, -1.0), label: "Slide up a little", keys: "shift+up" },
  Command { id: :slide(0.0, 1.0), label: "Slide down a little", keys: "shift+down" },
  Command { id: :turn(-1), label: "Turn left a little", keys: "shift+q" },
  Command { id: :turn(1), label: "Turn right a little", keys: "shift+e" },
]

pub const nest_keys: List<Command<Action>> = [
  Command { id: :lift, label: "Lift or put back", keys: "l" },
  Command { id: :undo, label: "Undo", keys: "mod+z" },
  Command { id: :redo, label: "Redo", keys: "mod+shift+z" },
]

pub const tool_keys: List<Command<Action>> = [
  Command { id: :tools, label: "Go to your own nest's tools", keys: "t" },
]

var listener = Listener()

// While no twig is chosen, the arrow keys are left to scroll the page.
live commands = (if game.chosen is none { nest_keys } else { twig_keys + fine_keys + nest_keys })
  + (if game.place.has_tools() { tool_keys } else { [] })

pub fn press(event: KeyEvent) {
  pressed = @listener.press(event, @commands) else return
  match pressed {
    :slide(x, y) => game.nudge(camera.on_the_floor(Vector { x, y }), 0)
    :turn(degrees) => game.nudge(Vector {}, degrees)
    :let_go => game.let_go()
    :lift => if not event.repeat { lifting.lift_or_put_down() }
    :undo => game.undo()
    :redo => game.redo()
    :tools => focus_tools()
  }
}
