import codec
import random
import sha256
import ./geometry { vec }
import ./grating { Band }
import ./ink { Ink }
import ./page { default_page }
import ./pose { Pose }
import ./samples { box, foot, polygon, project_of }
import ./scene { Source }
import ./sketch

// The left, top, right and bottom of all that's marked, with a repeat of 20.
fn marked(
  shapes: [(Ink, Pose)],
  only: Ink? = none,
  page: Page = default_page,
) -> (Int, Int, Int, Int)? {
  stretches = thin_details(project_of(shapes).figures(0), page, 20)
    .filter(stretch => only is none or only == stretch.ink)
  left = try stretches.map(stretch => stretch.band.left).min()
  right = try stretches.map(stretch => stretch.band.right).max()
  tops = stretches.map(stretch => stretch.top)
  (left, try tops.min(), right, (try tops.max()) + row_height)
}

const body = box(100, 100, 300, 100)

test "a thin leg is marked below the body that it's part of" {
  expect marked([(:black, body), (:black, box(200, 150, 19, 150))]) == (200, 200, 219, 300)
  expect marked([(:black, body), (:black, box(200, 150, 20, 150))]) is none
}

test "a wide shape that's nearly covered is a sliver" {
  expect marked([(:red, box(90, 100, 300, 100)), (:black, body)]) == (90, 100, 100, 200)
}

test "a short sliver is marked, though something wide of its colour stands close by" {
  (covered, cover) = (box(415, 120, 300, 32), box(425, 50, 400, 200))
  shapes: List<(Ink, Pose)> = [(:red, body), (:red, covered), (:black, cover)]
  expect marked(shapes, only: :red) == (415, 120, 425, 152)
  expect marked(shapes, only: :paper) == (400, 120, 415, 152)
  expect marked(shapes, only: :black) is none
}

test "a narrow gap is marked, and a thin shape that's covered isn't" {
  expect marked([(:black, body), (:black, box(408, 100, 300, 100))]) == (400, 100, 408, 200)
  expect marked([(:red, box(200, 120, 5, 60)), (:black, body)]) is none
}

test "a speck is marked however short it is, and so is a corner that pokes into the picture" {
  expect marked([(:black, body), (:paper, box(200, 120, 8, 8))]) == (200, 120, 208, 128)
  expect marked([(:black, box(100, -114, 100, 100).changed(:turn(45.0)))]) == (145, 0, 155, 8)
}

test "the ends of round and square shapes aren't details" {
  circle = Pose.drawn(sketch.oval(vec(500.0, 501.0), vec(560.0, 561.0)), vec(0.0, 0.0))
  expect marked([(:black, circle), (:black, body.changed(:turn(45.0)))]) is none
}

test "a corner is still a tip when its edges slant so far that its rows don't overlap" {
  expect marked([(:black, box(300, 500, 600, 100).changed(:turn(F64(each(0..180)))))]) is none
  expect marked([(:black, polygon([(100, 100), (700, 200), (100, 150)]))]) is none
}

type Step = Int where 0 <= it <= 11
type Pen = black | red | paper
data Bar { pen: Pen, left: Step, top: Step, width: Step, height: Step }
type Bars = List<Bar> where it.size <= 8

// The stretches of one colour along a row, found by asking what's in front at each place.
fn stretches_along(figures: [Figure], top: Int) -> List<Stretch> {
  fronts = List.filled_by(130, x => {
    place = vec(F64(x) + 0.5, F64(top + 2))
    front = figures.last_where(figure => figure.outline.contains(place))
    (front?.ink else Ink.paper, front.map(figure => Source.shape(figure.id)) else Source.gap)
  })

  var stretches = List<Stretch>(), left = 0
  for x in 1..=fronts.size {
    if x < fronts.size and fronts[x].0 == fronts[left].0 { continue }
    var sources = List<Source>()
    for (_, source) in fronts[left..x] {
      if not sources.has(source) { sources.push(source) }
    }

    right = if x == fronts.size { 1600 } else { x }
    stretches.push(Stretch { top, band: Band { left, right }, ink: fronts[left].0, sources })
    left = x
  }

  stretches
}

// A corner is enough.
fn touch(a: Stretch, b: Stretch) -> Bool {
  a.ink == b.ink
    and (a.top - b.top).abs() == 4
    and a.band.left <= b.band.right
    and b.band.left <= a.band.right
}

// The stretches that are in one piece with `first`.
fn piece_with(first: Stretch, stretches: [Stretch]) -> List<Stretch> {
  var piece: List<Stretch> = [first], done = 0
  while done < piece.size {
    from = copy piece[done]
    piece += stretches.filter(stretch => touch(stretch, from) and not piece.has(stretch))
    done += 1
  }

  piece
}

fn is_only_a_tip(part: [Stretch], wide: [Stretch]) -> Bool {
  height = 4 * Set.of(part.map(stretch => stretch.top)).size
  is_slender = height >= 20 and part.all(stretch => height >= 2 * stretch.band.width())
  height < 40 and not is_slender and part.any(stretch => wide.any(other => touch(stretch, other)))
}

// The shapes have to be within 13 mm of the picture's left, and 16 mm of its top.
fn expect_fair_marks(shapes: [(Ink, Pose)]) {
  figures = project_of(shapes).figures(0)
  stretches = List.filled_by(40, row => stretches_along(figures, 4 * row)).flat_map(row => row)

  // White goes on into the sheet's margin.
  wide = stretches.filter(
    stretch => stretch.band.width() >= 20 or (stretch.ink == :paper and stretch.band.left == 0)
  )
  thin = stretches.filter(stretch => not wide.has(stretch))
  wanted = thin.filter(stretch => not is_only_a_tip(piece_with(stretch, thin), wide))
  expect thin_details(figures, default_page, 20)
      .sorted_by(stretch => (stretch.top, stretch.band.left))
    == wanted
}

test "every thin stretch is marked, unless it's in a short or blunt tip" (bars: Bars) {
  expect_fair_marks(
    bars.map(
      bar => (
        Ink.from_name(bar.pen.name) else panic("every pen is an ink"),
        box(6 * bar.left, 8 * bar.top, 4 + 4 * bar.width, 4 + 4 * bar.height),
      )
    )
  )
}

test "a comb's teeth are marked all the way up, however close together they are" {
  teeth = List.filled_by(5, i => (Ink.black, box(30 + 16 * i, 8, 8, 40)))
  expect_fair_marks(teeth + [(Ink.black, box(30, 0, 72, 8))])
}

test "a tall gap is marked all the way up, though a speck makes a second gap beside it" {
  posts = [box(6, 0, 4, 40), box(12, 0, 4, 4)].map(pose => (Ink.black, pose))
  expect_fair_marks(posts)
  expect_fair_marks(posts + [(Ink.red, box(0, 0, 1, 40))])
}

test "a blunt stub is marked once it's 4 mm tall, and two short ones don't add up to that" {
  expect marked([(:black, body), (:black, box(200, 200, 19, 40))]) == (200, 200, 219, 240)
  expect marked([(:black, body), (:black, box(200, 200, 19, 36))]) is none
  pair = [body, box(200, 200, 19, 36), box(225, 200, 19, 36)].map(pose => (Ink.black, pose))
  expect marked(pair, only: :black) is none
  expect marked(pair, only: :paper) == (219, 200, 225, 236)
}

test "a claw is marked once it's 2 mm tall, and twice as tall as it's wide" {
  expect marked([(:black, foot(10, 20))]) == (200, 200, 210, 220)
  expect marked([(:black, foot(12, 24))]) == (200, 200, 212, 224)
  expect marked([(:black, foot(10, 16))]) is none
  expect marked([(:black, foot(12, 20))]) is none
}

test "a square's corners aren't claws, even with a repeat of 4 mm" {
  square = polygon([(800, 400), (1000, 600), (800, 800), (600, 600)])
  expect thin_details(project_of([(:black, square)]).figures(0), default_page, 40) == []
}

test "a claw or a notch of any size goes by its own height, wherever the rows fall on it" {
  (ink, points_down, shift) = (each(Ink.black, Ink.paper), each(true, false), each(0..4))
  for width in 1..20 {
    for height in 1..=36 {
      top = if points_down == (ink == :black) { 200 } else { 100 }
      claw = box(200, shift + (if points_down { top } else { top - height }), width, height)
      is_marked = marked([(:black, box(100, 100 + shift, 300, 100)), (ink, claw)]) is not none
      expect (width, height, is_marked) == (width, height, height >= 20 and height >= 2 * width)
    }
  }
}

test "what's past the picture's top or bottom doesn't add to a claw's height" {
  height = each(19, 20)
  hanging = marked([(:black, box(100, height, 300, 99)), (:black, box(200, -50, 5, 99))])
  standing = marked([(:black, box(100, 1101 - height, 300, 99)), (:black, box(200, 1150, 5, 99))])
  expect (hanging is not none, standing is not none) == (height == 20, height == 20)
}

test "a claw goes by its widest row, and not by its point" {
  half = each(6, 9)
  claw = polygon([(200 - half, 200), (200 + half, 200), (202, 226), (198, 226)])
  expect (marked([(:black, body), (:black, claw)]) is not none) == (half == 6)
}

test "a sliver at either side is marked in every colour but white, which has to reach the side" {
  (ink, is_left, inset) = (each(Ink.all), each(true, false), each(0, 1))
  back = if ink == :black { Ink.red } else { Ink.black }
  left = if is_left { inset } else { 1590 - inset }
  shapes = [(back, box(-50, -50, 1700, 1300)), (ink, box(left, 100, 10, 600))]
  is_in_the_margin = ink == :paper and inset == 0
  expect marked(shapes, only: ink)
    == if is_in_the_margin { none } else { some((left, 100, left + 10, 700)) }
}

test "a short tip of white is held by the white at the side, and a slender one is still marked" {
  (is_left, height) = (each(true, false), each(16, 20))
  (side, tip) = if is_left { (0, 5) } else { (1590, 1590) }
  shapes: List<(Ink, Pose)> = [
    (:black, box(0, 0, 1600, 1200)),
    (:paper, box(side, 100, 10, 100)),
    (:paper, box(tip, 200, 5, height)),
  ]

  expect marked(shapes, only: :paper)
    == if height == 20 { some((tip, 200, tip + 5, 220)) } else { none }
}

test "on any page the marks stop at its own edges, and white at its own side is wide" {
  page = Page { width_mm: each(80, 213, 300), height_mm: each(80, 125, 300) }
  (right, bottom) = (page.width(), page.height())
  corner = box(right - 10, bottom - 100, 500, 500)
  first_row = (bottom - 100) / 4 * 4
  expect marked([(:red, corner)], page: page) == (right - 10, first_row, right, bottom / 4 * 4)
  expect marked([(:red, box(right - 310, 100, 300, 600))], page: page) is none
  expect marked([(:red, box(right, 0, 5, 99)), (:red, box(9, bottom, 5, 99))], page: page) is none
}

test "a claw goes by its height on the page, though the rows don't come out even at the bottom" {
  (height, page) = (each(19, 20), Page { width_mm: 160, height_mm: 125 })
  shapes = [box(100, 1151 - height, 300, 99), box(200, 1200, 5, 99)].map(it => (Ink.black, it))
  expect (marked(shapes, page: page) is not none) == (height == 20)
}

// Ovals, hairlines and crossed polygons, which are turned every way and heaped in a page's corner.
fn tangle(edit rng: random.Rng) -> List<Figure> {
  shapes = List.filled_by(12, _ => {
    (x, y) = (rng.below(300) - 20, rng.below(200) - 20)
    corner = vec(F64(x), F64(y))
    pose = match rng.below(3) {
      0 => Pose.drawn(sketch.oval(corner, corner + vec(F64(1 + rng.below(60)), 150.0)), corner)
      1 => box(x, y, 1 + rng.below(4), 20 + rng.below(300))
      else => polygon(List.filled_by(5, _ => (x + rng.below(90), y + rng.below(90))))
    }

    ([Ink.black, :red, :paper][rng.below(3)], pose.changed(:turn(F64(rng.below(180)))))
  })

  project_of(shapes).figures(0)
}

// The digest comes from a slow search that compared every pair of stretches, and took no short cut.
test "the hatching of a hundred tangles of slanting shapes is pinned, stretch for stretch" {
  var rng = random.new(1), found = ""
  for _ in 0..100 {
    marks = thin_details(tangle(edit rng), Page { width_mm: 80, height_mm: 80 }, 4 + rng.below(117))
    for stretch in marks.sorted_by(it => (it.top, it.band.left)) {
      ids = stretch.sources.map(source => if source is :shape(id) { "{id}" } else { "gap" })
      Band { left, right } = stretch.band
      found.add("{stretch.top} {left} {right} {stretch.ink.name} {ids.join(" ")}\n")
    }
  }

  expect found.lines().size == 13_943
  expect codec.hex(sha256.sha256(found))
    == "0c58fcc0de82667ff7c366ef86231c1c8ab30026ab5495dcf2c5815884037d53"
}
