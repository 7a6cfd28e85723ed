// Undo takes back the latest thing that she did, even if that isn't finished.
import ./editor
import ./pointer
import ./tools

pub live can_undo = editor.can_undo or not tools.corners.is_empty()

pub fn undo() {
  if pointer.is_dragging {
    editor.interrupt()
  } else if not tools.corners.is_empty() {
    tools.remove_corner()
  } else {
    editor.step_back()
  }
}
