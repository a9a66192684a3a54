// What the keys do. One list feeds the keyboard and the help sheet.
import widgets/shortcuts { Command }
import ./layout
import ./marking
import ./store
import ./tracing

pub type Action =
  | undo
  | redo
  | help
  | escape
  | nudge(Int, Int)
  | turn(Int)
  | find_a_place
  | lift
  | remove_mark
  | take_back_a_point

pub var shows_help = false

pub fn close_help() { @shows_help = false }

const general: List<Command<Action>> = [
  Command { id: :undo, label: "Undo", keys: "mod+z" },
  Command { id: :redo, label: "Redo", keys: "mod+shift+z" },
  Command { id: :escape, label: "Let go, or cancel", keys: "escape" },
  Command { id: :help, label: "Help", keys: "?" },
]

const for_a_piece: List<Command<Action>> = [
  Command { id: :turn(15), label: "Turn right 15°", keys: "r" },
  Command { id: :turn(-15), label: "Turn left 15°", keys: "shift+r" },
  Command { id: :turn(1), label: "Turn right 1°", keys: "." },
  Command { id: :turn(-1), label: "Turn left 1°", keys: "," },
  Command { id: :find_a_place, label: "Find a place", keys: "f" },
  Command { id: :lift, label: "Take off the hide", keys: "delete" },
]

pub const listed = for_a_piece + general

// The help sheet sums these up in a sentence.
const unlisted_for_a_piece: List<Command<Action>> = [
  Command { id: :nudge(-10, 0), label: "Move left", keys: "left" },
  Command { id: :nudge(10, 0), label: "Move right", keys: "right" },
  Command { id: :nudge(0, -10), label: "Move up", keys: "up" },
  Command { id: :nudge(0, 10), label: "Move down", keys: "down" },
  Command { id: :nudge(-1, 0), label: "Nudge left", keys: "shift+left" },
  Command { id: :nudge(1, 0), label: "Nudge right", keys: "shift+right" },
  Command { id: :nudge(0, -1), label: "Nudge up", keys: "shift+up" },
  Command { id: :nudge(0, 1), label: "Nudge down", keys: "shift+down" },
  Command { id: :lift, label: "Take off the hide", keys: "backspace" },
]

const for_a_mark: List<Command<Action>> = [
  Command { id: :remove_mark, label: "Remove the mark", keys: "delete" },
  Command { id: :remove_mark, label: "Remove the mark", keys: "backspace" },
]

const for_a_line: List<Command<Action>> = [
  Command { id: :take_back_a_point, label: "Take back a point", keys: "backspace" },
]

const with_a_piece = general + for_a_piece + unlisted_for_a_piece
const with_a_mark = general + for_a_mark
const with_a_line = for_a_line + general

live is_drawing = tracing.is_under_way or not marking.line.points.is_empty()
pub live can_undo = @is_drawing or store.can_undo

pub live available = if @is_drawing {
  with_a_line
} else if marking.selected is not none {
  with_a_mark
} else if layout.selected is not none {
  with_a_piece
} else {
  general
}

pub fn run(action: Action) {
  match action {
    :undo if @is_drawing => take_back_a_point()
    :undo => {
      layout.let_go()
      store.step(:back)
    }
    :redo => {
      layout.let_go()
      store.step(:forward)
    }
    :help => @shows_help = true
    :escape => {
      layout.escape()
      marking.cancel()
      tracing.interrupt()
    }
    :nudge(across, down) => layout.nudge(across, down)
    :turn(degrees) => layout.turn(degrees)
    :find_a_place => layout.find_a_place()
    :lift => layout.lift()
    :remove_mark => marking.remove_selected()
    :take_back_a_point => take_back_a_point()
  }
}

fn take_back_a_point() {
  marking.take_back_a_point()
  tracing.take_back_a_point()
}
