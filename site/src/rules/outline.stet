// An outline is a shape as it's printed: a polygon whose corners are on the strips' own grid. The
// screen, the warnings and the files all go by the same outlines.
import json { Json }
import ./geometry { Bounds, Vec, vec }
import ./page { Page }

// Ten metres is far enough off the page that nobody could miss what's beyond it.
const farthest = 100_000

pub type Coordinate = Int where -farthest <= it <= farthest

pub data Point { x: Coordinate, y: Coordinate }

pub data Outline { points: List<Point> }

// A place that a shape's edge passes through, either smoothly or at a sharp corner.
pub data Node { at: Vec, is_corner: Bool = false }
pub Node is Json

const points_per_curve = 10

// With handles this long, eight smooth nodes make an oval.
const handle_share = 0.1875

fn Point.nearest(place: Vec) -> Point {
  Point {
    x: place.x.round().to_int_clamped(-farthest, farthest),
    y: place.y.round().to_int_clamped(-farthest, farthest),
  }
}

pub fn Outline.through(nodes: [Node]) -> Outline {
  var points = List<Point>()
  for i, node in nodes {
    is_straight = node.is_corner and nodes[(i + 1) % nodes.size].is_corner
    steps = if is_straight { 1 } else { points_per_curve }
    for step in 0..steps {
      points.push(Point.nearest(along_edge(nodes, i, F64(step) / F64(steps))))
    }
  }

  Outline { points }
}

// The place that's `share` of the way along the curve from one node to the next.
pub fn along_edge(nodes: [Node], index: Int, share: F64) -> Vec {
  before = nodes[(index - 1).floor_mod(nodes.size)]
  from = nodes[index]
  to = nodes[(index + 1) % nodes.size]
  after = nodes[(index + 2) % nodes.size]

  rest = 1.0 - share
  from.at * rest.powi(3)
    + handle(before.at, from, to.at) * (3.0 * rest * rest * share)
    + handle(after.at, to, from.at) * (3.0 * rest * share * share)
    + to.at * share.powi(3)
}

// A Bézier handle. It's shortened beside a short edge, where the curve would otherwise loop.
fn handle(behind: Vec, node: Node, ahead: Vec) -> Vec {
  if node.is_corner { return node.at }
  heading = ahead - behind
  length = min(heading.length() * handle_share, (ahead - node.at).length() * 0.65)
  node.at + heading.normalize_or_zero() * length
}

// Where an edge crosses a level line. `winding` is 1 if the edge is going down, and -1 if up.
pub data Crossing { x: F64, winding: Int }

pub fn Crossing.of(from: Point, to: Point, y: F64) -> Crossing? {
  if (F64(from.y) <= y) == (F64(to.y) <= y) { return none }
  x = F64(from.x) + F64(to.x - from.x) * (y - F64(from.y)) / F64(to.y - from.y)
  Crossing { x, winding: if to.y > from.y { 1 } else { -1 } }
}

// From left to right.
pub fn Outline.crossings(self, y: F64) -> List<Crossing> {
  var found = List<Crossing>()
  for i, from in @points {
    to = @points[(i + 1) % @points.size]
    found.push(Crossing.of(from, to, y) else continue)
  }

  found.sort_with((a, b) => a.x < b.x)
  found
}

// This is the nonzero rule, by which SVG, PDF and a canvas all fill a path.
pub fn Outline.contains(self, place: Vec) -> Bool {
  @crossings(place.y).sum(it => if it.x <= place.x { it.winding } else { 0 }) != 0
}

fn Outline.places(self) -> List<Vec> { @points.map(point => vec(F64(point.x), F64(point.y))) }

// Whether any of the line itself is inside the picture's edges. Touching one isn't enough.
pub fn Outline.enters_picture(self, page: Page) -> Bool {
  places = @places()
  for i, from in places {
    if not ends_in_sight(from, places[(i + 1) % places.size], page).is_empty() { return true }
  }

  false
}

// The box round the part that's on the picture, or round all of an outline that misses it.
pub fn Outline.bounds_in_sight(self, page: Page) -> Bounds {
  places = @places()

  // The picture's corners are taken from just inside it, since an edge may run right through one.
  (low, high) = (vec(0.001, 0.002), page.size() - vec(0.001, 0.002))
  var in_sight = [low, vec(high.x, low.y), high, vec(low.x, high.y)].filter(it => @contains(it))
  for i, from in places {
    in_sight += ends_in_sight(from, places[(i + 1) % places.size], page)
  }

  Bounds.around(if in_sight.is_empty() { places } else { in_sight })
}

// The two ends of what's left of a line once it's cut to the picture, unless that's nothing.
fn ends_in_sight(from: Vec, to: Vec, page: Page) -> List<Vec> {
  var enters = 0.0, leaves = 1.0
  for (start, end, size) in [(from.x, to.x, page.size().x), (from.y, to.y, page.size().y)] {
    if max(start, end) <= 0.0 or min(start, end) >= size { return [] }
    if start == end { continue }
    (at_zero, at_size) = (-start / (end - start), (size - start) / (end - start))
    enters = max(enters, min(at_zero, at_size))
    leaves = min(leaves, max(at_zero, at_size))
  }

  if enters < leaves { [from.mix(to, enters), from.mix(to, leaves)] } else { [] }
}

// The outline as SVG path data.
pub fn Outline.path(self) -> Text { "M{@points.map(point => "{point.x} {point.y}").join("L")}Z" }
