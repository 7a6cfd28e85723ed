import ./geometry { vec }
import ./pose { Pose }
import ./samples { box, polygon, project_of }
import ./sketch

// The left, top, right and bottom of all that's marked, with a repeat of 20.
fn marked(shapes: [(Ink, Pose)]) -> (Int, Int, Int, Int)? {
  runs = thin_details(project_of(shapes).figures(0), 20)
  left = try runs.map(run => run.band.left).min()
  right = try runs.map(run => run.band.right).max()
  tops = runs.map(run => run.top)
  (left, try tops.min(), right, (try tops.max()) + row_height)
}

const body = box(100, 100, 300, 100)

test "a thin leg is marked below the body that it's part of" {
  expect marked([(:black, body), (:black, box(200, 150, 19, 150))]) == (200, 200, 219, 300)
  expect marked([(:black, body), (:black, box(200, 150, 20, 150))]) is none
}

test "a wide shape that's nearly covered is a sliver" {
  expect marked([(:red, box(90, 100, 300, 100)), (:black, body)]) == (90, 100, 100, 200)
}

test "a short sliver is marked, though something wide of its colour stands close by" {
  (covered, cover) = (box(415, 120, 300, 32), box(425, 50, 400, 200))
  expect marked([(:red, body), (:red, covered), (:black, cover)]) == (415, 120, 425, 152)
}

test "a narrow gap is marked, and a thin shape that's covered isn't" {
  expect marked([(:black, body), (:black, box(408, 100, 300, 100))]) == (400, 100, 408, 200)
  expect marked([(:red, box(200, 120, 5, 60)), (:black, body)]) is none
}

test "a speck is marked however short it is, and so is a corner that pokes into the picture" {
  expect marked([(:black, body), (:paper, box(200, 120, 8, 8))]) == (200, 120, 208, 128)
  expect marked([(:black, box(100, -114, 100, 100).changed(:turn(45.0)))]) == (145, 0, 155, 8)
}

test "the ends of round and square shapes aren't details" {
  circle = Pose.drawn(sketch.oval(vec(500.0, 501.0), vec(560.0, 561.0)), vec(0.0, 0.0))
  expect marked([(:black, circle), (:black, body.changed(:turn(45.0)))]) is none
}

test "a corner is still a tip when its edges slant so far that its rows don't overlap" {
  expect marked([(:black, box(300, 500, 600, 100).changed(:turn(F64(each(0..180)))))]) is none
  expect marked([(:black, polygon([(100, 100), (700, 200), (100, 150)]))]) is none
}

type Step = Int where 0 <= it <= 11
type Pen = black | red | paper
data Bar { pen: Pen, left: Step, top: Step, width: Step, height: Step }
type Bars = List<Bar> where it.size <= 8

// The stretches of one colour along a row, found by asking what's in front at each place.
fn stretches(figures: [Figure], top: Int) -> List<Run> {
  inks = List.filled_by(130, x => {
    place = vec(F64(x) + 0.5, F64(top + 2))
    figures.last_where(figure => figure.outline.contains(place))?.ink else Ink.paper
  })

  var runs = List<Run>(), left = 0
  for x in 1..inks.size {
    if inks[x] == inks[left] { continue }
    runs.push(Run { top, band: Band { left, right: x }, ink: inks[left] })
    left = x
  }

  runs + [Run { top, band: Band { left, right: picture_width }, ink: inks[left] }]
}

// The runs that are in one piece with something wide, even if only by a corner.
fn held_by_wide(runs: [Run]) -> List<Run> {
  var held = runs.filter(run => run.band.width() >= 20), done = 0
  while done < held.size {
    from = copy held[done]
    held += runs.filter(run => {
      run.ink == from.ink
        and (run.top - from.top).abs() == 4
        and run.band.left <= from.band.right
        and from.band.left <= run.band.right
        and not held.has(run)
    })

    done += 1
  }

  held
}

// The shapes have to be within 13 mm of the picture's left, and 16 mm of its top.
fn expect_fair_marks(shapes: [(Ink, Pose)]) {
  figures = project_of(shapes).figures(0)
  runs = List.filled_by(40, row => stretches(figures, 4 * row)).flat_map(row => row)
  thin = runs.filter(run => run.band.width() < 20)
  marks = thin_details(figures, 20)
  expect marks.filter(mark => not thin.has(mark)) == []

  held = held_by_wide(runs)
  expect thin.filter(run => not held.has(run) and not marks.has(run)) == []

  for run in thin {
    upright = List.filled_by(10, row => Run { ..run, top: run.top + 4 * row })
    if upright.all(part => thin.has(part)) {
      expect upright.filter(part => not marks.has(part)) == []
    }
  }
}

test "only thin stretches are marked, and all are that stand 4 mm tall or apart" (bars: Bars) {
  expect_fair_marks(
    bars.map(
      bar => (
        Ink.from_name(bar.pen.name) else panic("every pen is an ink"),
        box(6 * bar.left, 8 * bar.top, 4 + 4 * bar.width, 4 + 4 * bar.height),
      )
    )
  )
}

test "a comb's teeth are marked all the way up, however close together they are" {
  teeth = List.filled_by(5, i => (Ink.black, box(30 + 16 * i, 8, 8, 40)))
  expect_fair_marks(teeth + [(Ink.black, box(30, 0, 72, 8))])
}

test "a tall gap is marked all the way up, though a speck makes a second gap beside it" {
  expect_fair_marks([(:black, box(6, 0, 4, 40)), (:black, box(12, 0, 4, 4))])
}

test "a stub is marked once it's 4 mm tall, and two short ones don't add up to that" {
  expect marked([(:black, body), (:black, box(200, 200, 9, 40))]) == (200, 200, 209, 240)
  expect marked([(:black, body), (:black, box(200, 200, 9, 36))]) is none
  expect marked([(:black, body), (:black, box(200, 200, 9, 36)), (:black, box(215, 200, 9, 36))])
    is none
}
