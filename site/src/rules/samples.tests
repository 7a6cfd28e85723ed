// Simple shapes for tests, whose measurements are easy to work out by hand.
import ./geometry { vec }
import ./outline { Node }
import ./grating { Grating }
import ./hornbill { hornbill }
import ./ink { Ink }
import ./page { Bleed, Page, default_page }
import ./pose { Pose }
import ./project { Project }
import ./track { Track }

// An upright box that turns about its middle.
pub fn box(left: Int, top: Int, width: Int, height: Int) -> Pose {
  low = vec(F64(left), F64(top))
  high = low + vec(F64(width), F64(height))
  corners = [low, vec(high.x, low.y), high, vec(low.x, high.y)]
  Pose.drawn(corners.map(at => Node { at, is_corner: true }), (low + high) / 2.0)
}

pub fn polygon(places: [(Int, Int)]) -> Pose {
  corners = places.map(((x, y)) => vec(F64(x), F64(y)))
  Pose.drawn(corners.map(at => Node { at, is_corner: true }), corners[0])
}

// It hangs from a wide branch that's above the picture, and is 1 mm wide.
pub fn vine() -> Pose {
  polygon([
    (300, -100), (700, -100), (700, -10), (515, -10), (515, 600), (505, 600), (505, -10),
    (300, -10),
  ])
}

// A box that's 30 by 10 mm, with a claw that hangs from (20, 20) mm.
pub fn foot(claw_width: Int, claw_height: Int) -> Pose {
  (right, end) = (200 + claw_width, 200 + claw_height)
  polygon([
    (100, 100),
    (400, 100),
    (400, 200),
    (right, 200),
    (right, end),
    (200, end),
    (200, 200),
    (100, 200),
  ])
}

// Four frames of 0.5 mm strips, so a repeat is 2 mm. The shapes stand still, with ids from 1.
pub fn project_of(shapes: [(Ink, Pose)]) -> Project {
  var project = Project { title: "Sample", grating: Grating { frames: 4, strip: 5 }, shapes: [] }
  for (ink, pose) in shapes { project.add("Box", ink, Track(project.frame(0), pose)) }
  project
}

// The same, with a name for each shape.
pub fn named(shapes: [(Text, Ink, Pose)]) -> Project {
  var project = project_of(shapes.map(((_, ink, pose)) => (ink, pose)))
  for index, (name, _, _) in shapes { project.shapes[index].name = name }
  project
}

// Hides the shape with this id on every other frame.
pub fn show_only_on(edit project: Project, id: Int, frame: Int) {
  for index in 0..project.grating.frames {
    open = project.frame(index)
    project.change_shape(id, it => it.track.change(:set_hidden(index != frame), open, :this_frame))
  }
}

// A green box that stands still, behind a red one that shows only on the second frame.
pub fn blinking() -> Project {
  var project = project_of([(:green, box(0, 0, 90, 90)), (:red, box(10, 20, 30, 40))])
  show_only_on(edit project, id: 2, frame: 1)
  project
}

// The hornbill, with a box that blinks behind it and one in front that hangs off two of its edges.
// That one is somewhere else on every frame, so no two frames are alike.
pub fn busy_page(grating: Grating, page: Page = default_page, bleed_mm: Bleed = 0) -> Project {
  var project = Project { ..hornbill(), grating, page, bleed_mm }
  var walker = Track(project.frame(0), box(page.width() - 100, -50, 300, 200))
  for index in 1..grating.frames {
    walker.set_key(project.frame(index), box(page.width() - 100 - 7 * index, -50, 300, 200))
  }

  var blinker = Track(project.frame(0), box(-20, page.height() - 100, 90, 190))
  blinker.change(:set_hidden(true), project.frame(grating.frames - 1), :this_frame)
  project.add("Blinker", :brown, blinker)
  project.shapes =
    project.shapes[project.shapes.size - 1..] + project.shapes[..project.shapes.size - 1]
  project.add("Walker", :sky, walker)
  project
}
