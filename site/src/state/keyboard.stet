// The keyboard's shortcuts.
import widgets/shortcuts { Command }
import ../rules/geometry { vec }
import ./editor
import ./playback
import ./pointer
import ./posing
import ./selection
import ./tools { Tool }
import ./undoing

pub type Action =
  | pick(Tool)
  | place
  | handle(step: Int)
  | step(Int)
  | turn(Int)
  | play
  | duplicate
  | delete
  | undo
  | redo
  | cancel

pub const commands: List<Command<Action>> = [
  Command { id: :pick(:move), label: "Move", keys: "m" },
  Command { id: :pick(:reshape), label: "Reshape", keys: "r" },
  Command { id: :pick(:oval), label: "Oval", keys: "o" },
  Command { id: :pick(:box), label: "Box", keys: "b" },
  Command { id: :pick(:freehand), label: "Freehand", keys: "f" },
  Command { id: :pick(:polygon), label: "Polygon", keys: "g" },
  Command { id: :place, label: "New shape, with this tool", keys: "n" },
  Command { id: :handle(1), label: "Next handle", keys: "h" },
  Command { id: :handle(-1), label: "Previous handle", keys: "shift+h" },
  Command { id: :turn(-5), label: "Turn left", keys: "[" },
  Command { id: :turn(5), label: "Turn right", keys: "]" },
  Command { id: :step(-1), label: "Previous frame", keys: "," },
  Command { id: :step(1), label: "Next frame", keys: "." },
  Command { id: :play, label: "Play or pause", keys: "p" },
  Command { id: :duplicate, label: "Duplicate", keys: "d" },
  Command { id: :delete, label: "Delete", keys: "delete" },
  Command { id: :delete, label: "Delete", keys: "backspace" },
  Command { id: :undo, label: "Undo", keys: "mod+z" },
  Command { id: :redo, label: "Redo", keys: "mod+shift+z" },
  Command { id: :cancel, label: "Cancel", keys: "escape" },
]

var listener = shortcuts.Listener()

pub fn press(event: KeyEvent) {
  command = @listener.press(event, commands) else return
  if event.repeat and command is not :handle(_) | :step(_) | :turn(_) | :undo | :redo { return }
  match command {
    :pick(tool) => tools.pick(tool)
    :place => tools.place_shape()
    :handle(step) => posing.pick_next(step)
    :step(frames) => playback.go_to_frame(editor.frame + frames)
    :turn(degrees) => posing.make(:turn(F64(degrees)), run: :nudges)
    :play => playback.toggle()
    :duplicate => selection.duplicate()
    :delete => if posing.picked_node is none {
      selection.delete()
    } else {
      posing.remove_picked_node()
    }
    :undo => undoing.undo()
    :redo => editor.step_forward()
    :cancel => cancel()
  }

  // The arrows come next.
  if command is :place | :handle(_) { Window.focus("stage") }
}

// Each press backs out of one thing: a drag, a handle, a tool, and then the selection.
fn cancel() {
  if pointer.is_dragging {
    editor.interrupt()
  } else if posing.picked is not none {
    posing.let_go()
  } else if tools.tool != :move {
    tools.pick(:move)
  } else {
    editor.select(none)
  }
}

// Only the stage hears the arrows, since sliders and tabs need them too.
pub fn nudge(event: KeyEvent) {
  direction = match event.key {
    "ArrowLeft" => vec(-1.0, 0.0)
    "ArrowRight" => vec(1.0, 0.0)
    "ArrowUp" => vec(0.0, -1.0)
    "ArrowDown" => vec(0.0, 1.0)
    else => return
  }

  if editor.selected is none { return }
  event.prevent_default()
  posing.nudge(direction * (if event.shift { 50.0 } else { 5.0 }))
}
