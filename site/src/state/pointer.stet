// Follows a mouse, a pen or a finger on the stage. A drag only changes the editor's draft, so
// nothing is saved until it ends, and one that's interrupted leaves no trace.
import browser
import ../rules/geometry { Vec, vec }
import ./editor
import ./posing { Hold }
import ./tools

// These are in pixels of the screen.
const wobble = 3.0
const mouse_reach = 9.0
const finger_reach = 16.0

// A drag that holds nothing is drawing a new shape.
data Drag { pointer: Int, is_pen: Bool, revision: Int, hold: Hold?, trail: List<Vec> }

var latest: Drag? = none

// A drag is over once anything else has happened in the editor, such as an Undo.
live drag = if @latest?.revision == editor.revision { @latest } else { none }
pub live is_dragging = @drag is not none

// The line that shows a shape before it has an inside.
pub live guide: List<Vec> = if tools.tool == :freehand {
  @drag?.trail else []
} else {
  tools.corners
}

fn pixel_size(event: PointerEvent) -> F64 { editor.stage.size().x / event.width }

fn place_of(event: PointerEvent) -> Vec {
  editor.stage.low + vec(event.x, event.y) * pixel_size(event)
}

pub fn press(event: PointerEvent) {
  if event.button != 0 or @is_dragging { return }
  place = place_of(event)
  reach = pixel_size(event) * (if event.touch { finger_reach } else { mouse_reach })
  hold: Hold? = match tools.tool {
    :polygon => return tools.add_corner(place, reach)
    :move | :reshape => posing.take_hold(place, reach) else return
    :oval | :box | :freehand => none
  }

  @latest = Drag {
    pointer: event.id,
    is_pen: event.pen,
    revision: editor.revision,
    hold,
    trail: [place],
  }
}

pub fn move(event: PointerEvent) {
  before = @drag else return
  if before.pointer != event.id { return }
  (from, to) = (before.trail[0], place_of(event))

  // A click that wobbles mustn't make a keyframe or a shape.
  if before.trail.size == 1 and (to - from).length() < wobble * pixel_size(event) { return }
  trail = before.trail + [to]
  @latest = Drag { ..before, trail }
  match before.hold {
    some(hold) => posing.try_out(hold, from, to)
    none => tools.try_out(trail)
  }
}

pub fn release(event: PointerEvent) {
  if @drag?.pointer == event.id { finish() }
}

// Lets go where she last held it.
fn finish() {
  ended = @drag else return
  if ended.hold is none { tools.finish(ended.trail) } else { editor.keep_draft() }
}

// The page may never hear a release, as when the browser's menu opens. The pointer can then turn up
// anywhere, so these hear the whole window, and before the stage does.
task notice_lost_release {
  window.on_pointermove(
    event => if event.buttons == 0 and @drag?.pointer == event.pointer_id { finish() },
    capture: true,
  )
  window.on_pointerdown(event => if not is_stray_touch(event) { finish() }, capture: true)
  await sleep(forever)
}

// A second finger isn't a new press, and nor is the hand that holds a pen.
fn is_stray_touch(event: browser.PointerEvent) -> Bool {
  event.pointer_type == "touch" and (not event.is_primary or @drag?.is_pen == true)
}

pub fn cancel(event: PointerEvent) {
  if @drag?.pointer == event.id { editor.interrupt() }
}
