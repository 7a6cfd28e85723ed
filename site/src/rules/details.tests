import ./geometry { vec }
import ./pose { Pose }
import ./samples { box, project_of }
import ./sketch

// The left, top, right and bottom of all that's marked, with a repeat of 20.
fn marked(shapes: [(Ink, Pose)]) -> (Int, Int, Int, Int)? {
  runs = thin_details(project_of(shapes).figures(0), 20)
  left = try runs.map(run => run.band.left).min()
  right = try runs.map(run => run.band.right).max()
  tops = runs.map(run => run.top)
  (left, try tops.min(), right, (try tops.max()) + row_height)
}

const body = box(100, 100, 300, 100)

test "a thin leg is marked below the body that it's part of" {
  expect marked([(:black, body), (:black, box(200, 150, 19, 150))]) == (200, 200, 219, 300)
  expect marked([(:black, body), (:black, box(200, 150, 20, 150))]) is none
}

test "a wide shape that's nearly covered is a sliver" {
  expect marked([(:red, box(90, 100, 300, 100)), (:black, body)]) == (90, 100, 100, 200)
}

test "a narrow gap is marked, and a thin shape that's covered isn't" {
  expect marked([(:black, body), (:black, box(408, 100, 300, 100))]) == (400, 100, 408, 200)
  expect marked([(:red, box(200, 120, 5, 60)), (:black, body)]) is none
}

test "a speck is marked however short it is, and so is a corner that pokes into the picture" {
  expect marked([(:black, body), (:paper, box(200, 120, 8, 8))]) == (200, 120, 208, 128)
  expect marked([(:black, box(100, -114, 100, 100).changed(:turn(45.0)))]) == (145, 0, 155, 8)
}

test "the ends of round and square shapes aren't details" {
  circle = Pose.drawn(sketch.oval(vec(500.0, 501.0), vec(560.0, 561.0)), vec(0.0, 0.0))
  expect marked([(:black, circle), (:black, body.changed(:turn(45.0)))]) is none
}
