// Follows a mouse, a pen or a finger on the stage. A drag only changes the editor's draft, so
// nothing is saved until it ends, and one that's interrupted leaves no trace.
import ../rules/geometry { Vec, picture_size, vec }
import ./editor
import ./posing { Hold }

// These are in pixels of the screen.
const wobble = 3.0
const mouse_reach = 9.0
const finger_reach = 16.0

data Drag { pointer: Int, revision: Int, from: Vec, hold: Hold, has_moved: Bool = false }

var latest: Drag? = none

// A drag is over once anything else has happened in the editor, such as an Undo.
live drag = if @latest?.revision == editor.revision { @latest } else { none }

fn pixel_size(event: PointerEvent) -> F64 { picture_size.x / event.width }

fn place_of(event: PointerEvent) -> Vec { vec(event.x, event.y) * pixel_size(event) }

pub fn press(event: PointerEvent) {
  if event.button != 0 { return }
  if @drag is some(other) and other.pointer != event.id { return }
  reach = if event.touch { finger_reach } else { mouse_reach }
  hold = posing.take_hold(place_of(event), reach * pixel_size(event)) else return
  @latest = Drag { pointer: event.id, revision: editor.revision, from: place_of(event), hold }
}

pub fn move(event: PointerEvent) {
  held = @drag else return
  place = place_of(event)
  if held.pointer != event.id { return }

  // A click that wobbles mustn't make a keyframe.
  if not held.has_moved and (place - held.from).length() < wobble * pixel_size(event) { return }
  @latest = Drag { ..held, has_moved: true }
  posing.try_out(held.hold.grip.dragged(held.hold.pose, held.from, place))
}

pub fn release(event: PointerEvent) {
  if @drag?.pointer == event.id { editor.keep_draft() }
}

pub fn cancel(event: PointerEvent) {
  if @drag?.pointer == event.id { editor.interrupt() }
}
