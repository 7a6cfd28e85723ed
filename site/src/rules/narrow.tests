import ./pose { Pose }
import ./project { Project }
import ./samples { box, project_of }

fn all_flags(project: Project) -> List<Flag> {
  [0, 1, 2, 3].flat_map(frame => flags(project.grating, frame, project.figures(frame)))
}

fn flags_of(pose: Pose) -> List<Flag> { all_flags(project_of([(:black, pose)])) }

test "a shape as wide as a repeat is safe, however short, and a narrower one isn't" {
  expect flags_of(box(103, 0, 20, 1)).is_empty()
  expect flags_of(box(103, 0, 19, 900)).map(flag => flag.frame) == [0, 1, 2, 3]
}

test "a shape is lost on the frames whose strips it misses, even if it touches their edges" {
  expect flags_of(box(105, 0, 10, 50)).map(flag => flag.is_lost) == [true, false, false, true]
}

test "a shape that flips over is flagged on the frames in between its keys" {
  var project = project_of([(:black, box(100, 0, 300, 50))])
  project.shapes[0].track.change(:mirror, project.frame(2), :this_frame)
  expect all_flags(project) == [
    Flag { shape: 1, frame: 1, width: 0, is_lost: true },
    Flag { shape: 1, frame: 3, width: 0, is_lost: true },
  ]
}

test "a stick is flagged only while it stands upright" {
  var project = project_of([(:black, box(100, 500, 300, 10))])
  project.shapes[0].track.change(:turn(90.0), project.frame(2), :this_frame)
  expect all_flags(project).map(flag => (flag.frame, flag.width)) == [(2, 10)]
}

test "only the part that's on the picture counts" {
  expect flags_of(box(-288, 0, 300, 50))[0].width == 12
  expect flags_of(box(1593, 0, 300, 50))[0].width == 7
  expect flags_of(box(1700, 0, 300, 50)).count(flag => flag.is_lost) == 4
}
