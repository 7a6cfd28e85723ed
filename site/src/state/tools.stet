// The tool and the ink in the illustrator's hand, and the shape that she's drawing with them.
import ../rules/geometry { Vec, turned, vec }
import ../rules/ink { Ink }
import ../rules/pose { Pose }
import ../rules/project { Project }
import ../rules/sketch
import ../rules/track { Track }
import ./editor

pub table Tool | label: Str | hint: Str {
  move         | "Move"     | "Pick a frame, then drag a shape to pose it there."
  reshape      | "Reshape"  | "Drag points, or the pivot. A small dot adds a point."
  oval         | "Oval"     | "Drag to draw an oval."
  box          | "Box"      | "Drag to draw a box."
  freehand     | "Freehand" | "Draw round the edge of a shape, and let go to fill it."
  polygon      | "Polygon"  | "Click each corner, and then the first one again."
}

pub fn Tool.draws(self) -> Bool { self is not :move | :reshape }

pub var tool = Tool.move
pub var chosen_ink = Ink.black

// The corners of a polygon that isn't closed yet.
pub var corners = List<Vec>()

pub fn pick(chosen: Tool) {
  @tool = chosen
  @corners.clear()
  editor.select(if chosen.draws() { none } else { editor.selected?.id })
}

pub fn pick_ink(chosen: Ink) { @chosen_ink = chosen }

// `trail` is everywhere that the pointer has been since it was pressed.
fn sketched(trail: [Vec]) -> Pose? {
  (from, to) = (try trail.first(), try trail.last())
  sketch.pose_of(match @tool {
    :oval => sketch.oval(from, to)
    :box => sketch.box(from, to)
    :polygon => sketch.polygon(trail)
    else => sketch.freehand(trail)
  })
}

fn add(edit changed: Project, drawn: Pose) -> ignorable Int {
  changed.add(@tool.label, @chosen_ink, Track(changed.frame(editor.frame), drawn))
}

pub fn try_out(trail: [Vec]) {
  editor.try_out(it => if sketched(trail) is some(drawn) { add(edit it, drawn) })
}

// The new shape is selected, ready to be posed.
pub fn finish(trail: [Vec]) {
  drawn = sketched(trail) else return editor.interrupt()
  var id = 0
  editor.change(it => id = add(edit it, drawn))
  editor.select(id)
  pick(:move)
}

// For the keyboard: a plain shape, 30 mm across, to move and reshape from the picture's middle.
// A polygon that's begun is closed instead, so that its corners aren't lost.
pub fn place_shape() {
  if not @corners.is_empty() { return finish(copy @corners) }
  from_middle: List<Vec> = match @tool {
    :move | :reshape => return
    :oval | :box => [vec(-150.0, -150.0), vec(150.0, 150.0)]
    :polygon => [vec(0.0, -150.0), vec(150.0, 150.0), vec(-150.0, 150.0)]
    :freehand => List.filled_by(6, i => turned(vec(150.0, 0.0), 60.0 * F64(i)))
  }

  finish(from_middle.map(place => editor.project.page.size() / 2.0 + place))
}

// A click on the first corner closes the polygon, and so does a second click on the last.
pub fn add_corner(place: Vec, within: F64) {
  ends = [@corners.first(), @corners.last()].filter_map(end => end)
  if ends.any(end => (end - place).length() <= within) {
    finish(copy @corners)
  } else {
    @corners.push(place)
  }
}

pub fn remove_corner() { _ = @corners.pop() }
