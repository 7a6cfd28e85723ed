import ./geometry { vec }
import ./ink { Ink }
import ./pose { Change, Pose }
import ./project { Project }
import ./samples { box, polygon, project_of, vine }

fn all_flags(project: Project) -> List<Flag> {
  [0, 1, 2, 3].flat_map(
    frame => flags(project.page, project.grating, frame, project.figures(frame))
  )
}

fn flags_of(pose: Pose) -> List<Flag> { all_flags(project_of([(:black, pose)])) }

test "a shape as wide as a repeat is safe, however short, and a narrower one isn't" {
  expect flags_of(box(103, 0, 20, 1)).is_empty()
  expect flags_of(box(103, 0, 19, 900)).map(flag => flag.frame) == [0, 1, 2, 3]
}

test "a shape is lost on the frames whose strips it misses, even if it touches their edges" {
  expect flags_of(box(105, 0, 10, 50)).map(flag => flag.is_lost) == [true, false, false, true]
}

test "a shape that flips over is flagged on the frames in between its keys" {
  var project = project_of([(:black, box(100, 0, 300, 50))])
  project.shapes[0].track.change(:mirror, project.frame(2), :this_frame)
  expect all_flags(project) == [
    Flag { shape: 1, frame: 1, cause: :flat, width: 0, is_lost: true },
    Flag { shape: 1, frame: 3, cause: :flat, width: 0, is_lost: true },
  ]
}

test "a stick is flagged only while it stands upright" {
  var project = project_of([(:black, box(100, 500, 300, 10))])
  project.shapes[0].track.change(:turn(90.0), project.frame(2), :this_frame)
  expect all_flags(project).map(flag => (flag.frame, flag.width)) == [(2, 10)]
}

test "only the part that's on the picture counts" {
  expect flags_of(box(-288, 0, 300, 50))[0].width == 12
  expect flags_of(box(1593, 0, 300, 50))[0].width == 7
  expect flags_of(box(1700, 0, 300, 50)).count(flag => flag.is_lost) == 4
}

// The width and `is_lost` of each flag.
fn readings(pose: Pose) -> List<(Int, Bool)> {
  flags_of(pose).map(flag => (flag.width, flag.is_lost))
}

test "a vine is flagged, though the branch that it hangs from is wide" {
  expect readings(vine()) == [(10, true), (10, false), (10, false), (10, true)]
}

test "a shape that has no ink on the picture is lost on every frame" {
  pose = each(
    polygon([(100, 100), (900, 100), (500, 100)]),
    polygon([(100, 100), (900, 500), (500, 300)]),
    polygon([(-500, 100), (100, -500), (-500, -500)]),
    box(500, -300, 15, 250),
    box(500, -300, 400, 300),
    box(500, 1200, 400, 300),
  )
  expect readings(pose) == List.filled(4, (0, true))
}

test "a wing that flips from up to down is flagged on the frames where it's flat" {
  var project = project_of([(:black, box(100, 100, 300, 50))])
  flip = Change.stretch(vec(0.0, -1.0), vec(1.0, -1.0))
  project.shapes[0].track.change(flip, project.frame(2), :this_frame)
  expect all_flags(project).map(flag => (flag.frame, flag.is_lost)) == [(1, true), (3, true)]
}

// They stand on a bar that's below the picture. The first is 1.5 mm wide.
fn two_stalks(second_width: Int) -> Pose {
  right = 545 + second_width
  polygon([
    (505, 900),
    (520, 900),
    (520, 1210),
    (545, 1210),
    (545, 900),
    (right, 900),
    (right, 1300),
    (505, 1300),
  ])
}

test "a shape that the picture's edge cuts in two is as wide as its wider piece" {
  expect readings(two_stalks(12)) == [(15, true), (15, false), (15, false), (15, false)]
  expect readings(two_stalks(19)) == List.filled(4, (19, false))
  expect readings(two_stalks(20)) == []
}

test "on a tall, narrow page the flags go by its own edges" {
  boxes = [box(985, 200, 115, 200), box(1005, 600, 95, 200), box(200, 1300, 400, 150)]
  var project = project_of(boxes.map(pose => (Ink.black, pose)))
  project.page = Page { width_mm: 100, height_mm: 150 }
  expect all_flags(project) == [0, 1, 2, 3].flat_map(frame => [
    Flag { shape: 1, frame, cause: :narrow, width: 15, is_lost: frame == 0 },
    Flag { shape: 2, frame, cause: :off_picture, width: 0, is_lost: true },
  ])
}

test "a flat shape is off the picture or not by the page's own size" {
  var project = project_of([(:black, box(each(100, 1700), 1300, 200, 0))])
  expect all_flags(project)[0].cause == :off_picture
  project.page = Page { width_mm: 200, height_mm: 200 }
  expect all_flags(project)[0].cause == :flat
}
