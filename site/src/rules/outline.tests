import ./geometry { turned, vec }
import ./page { default_page }

fn polygon(places: [(F64, F64)]) -> Outline {
  Outline.through(places.map(((x, y)) => Node { at: vec(x, y), is_corner: true }))
}

test "corners are joined by straight lines, on the grid" {
  expect polygon([(0.0, 0.0), (10.4, 0.0), (4.6, 8.0)]).path() == "M0 0L10 0L5 8Z"
}

test "eight smooth nodes make a circle" {
  nodes = List.filled_by(8, i => Node { at: turned(vec(500.0, 0.0), 45.0 * F64(i)) })
  points = Outline.through(nodes).points
  expect points.size == 80
  expect points.all(point => F64(point.x).hypot(F64(point.y)).is_near(500.0, 1.0))
}

test "a notch isn't inside a shape" {
  notched = polygon([(0.0, 0.0), (50.0, 60.0), (100.0, 0.0), (100.0, 100.0), (0.0, 100.0)])
  expect notched.contains(vec(10.0, 30.0)) and notched.contains(vec(90.0, 30.0))
  expect not notched.contains(vec(50.0, 30.0)) and not notched.contains(vec(110.0, 30.0))
}

test "the middle of a star that crosses itself is inside it" {
  tips = List.filled_by(5, i => turned(vec(100.0, 0.0), 144.0 * F64(i)))
  expect polygon(tips.map(tip => (tip.x, tip.y))).contains(vec(1.0, 1.0))
}

// In steps of 20 mm, from off one edge of the picture to off the other.
type Step = Int where -3 <= it <= 11
type Corners = List<(Step, Step)> where 3 <= it.size <= 7

test "the box in sight holds all of the ink on the picture, and stays on it" (corners: Corners) {
  outline = Outline { points: corners.map(((x, y)) => Point { x: 200 * x, y: 200 * y }) }
  bounds = outline.bounds_in_sight(default_page)
  for x in 7..1600 by 53 {
    for y in 3..1200 by 59 {
      place = vec(F64(x), F64(y)) + vec(0.3, 0.1)
      if not outline.contains(place) { continue }
      expect place.max(bounds.low).min(bounds.high) == place
      expect bounds.low.x > -0.001 and bounds.low.y > -0.001
      expect bounds.high.x < 1600.001 and bounds.high.y < 1200.001
    }
  }
}

// A line misses the picture if it's all past one edge, or no two corners are on its opposite sides.
fn crosses_picture(from: Point, to: Point) -> Bool {
  sides = [(0, 0), (1600, 0), (0, 1200), (1600, 1200)].map(((x, y)) => {
    Int(to.x - from.x) * (y - from.y) - Int(to.y - from.y) * (x - from.x)
  })

  max(from.x, to.x) > 0
    and min(from.x, to.x) < 1600
    and max(from.y, to.y) > 0
    and min(from.y, to.y) < 1200
    and (from == to or (sides.any(side => side < 0) and sides.any(side => side > 0)))
}

test "an outline enters the picture if any of its edges does, even the one that closes it" (
  corners: Corners,
) {
  points = corners.map(((x, y)) => Point { x: 200 * x, y: 200 * y })
  edges =
    List.filled_by(points.size, i => crosses_picture(points[i], points[(i + 1) % points.size]))
  expect Outline { points }.enters_picture(default_page) == edges.has(true)
}

test "a line enters the picture only by passing inside its edges, and not by touching them" {
  var grid = List<Point>()
  for x in -600..=2200 by 200 {
    for y in -600..=1800 by 200 { grid.push(Point { x, y }) }
  }

  for from in grid {
    for to in grid {
      expect (from, to, Outline { points: [from, to] }.enters_picture(default_page))
        == (from, to, crosses_picture(from, to))
    }
  }
}
