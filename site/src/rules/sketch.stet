// The nodes of a new shape, as places on the picture.
import ./geometry { Bounds, Vec, angle_between, turned, vec }
import ./outline { Node }
import ./pose { Pose, fewest_nodes }

// `from` and `to` are opposite corners of the box round it.
pub fn oval(from: Vec, to: Vec) -> List<Node> {
  bounds = Bounds.around([from, to])
  List.filled_by(8, i => Node {
    at: bounds.middle() + turned(vec(0.5, 0.0), 45.0 * F64(i)) * bounds.size(),
  })
}

pub fn box(from: Vec, to: Vec) -> List<Node> {
  polygon([from, vec(to.x, from.y), to, vec(from.x, to.y)])
}

pub fn polygon(corners: [Vec]) -> List<Node> { corners.map(at => Node { at, is_corner: true }) }

// A hand that strays by less than this is taken to have shaken.
const shake = 7.0

// A smooth shape with few enough nodes to reshape by hand. Sharp turns stay sharp.
pub fn freehand(trail: [Vec]) -> List<Node> {
  var places = simplified(trail)
  if places.size > 1 and ends_at_its_start(places) { _ = places.pop() }

  List.filled_by(places.size, i => {
    arriving = places[i] - places[(i - 1).floor_mod(places.size)]
    leaving = places[(i + 1) % places.size] - places[i]
    Node { at: places[i], is_corner: angle_between(arriving, leaving).abs() > 75.0 }
  })
}

// A hand seldom meets its own line exactly. But a slim shape's ends are close together too, and
// there the last place holds much of the shape.
fn ends_at_its_start(places: [Vec]) -> Bool {
  last = places.size - 1
  miss = (places[0] - places[last]).length()
  held = area([places[last - 1], places[last], places[0]])
  miss < shake or (miss < 4.0 * shake and held < area(places) / 5.0)
}

fn area(corners: [Vec]) -> F64 {
  var twice = 0.0
  for i, corner in corners { twice += corner.cross(corners[(i + 1) % corners.size]) }
  twice.abs() / 2.0
}

// Keeps a point only when the trail since the last one is no longer straight.
fn simplified(trail: [Vec]) -> List<Vec> {
  var kept = List<Vec>(), start = 0
  for i, place in trail {
    if i == 0 or i == trail.size - 1 or not is_straight(trail[start..i + 2]) {
      kept.push(place)
      start = i
    }
  }

  kept
}

fn is_straight(trail: [Vec]) -> Bool {
  line = trail[trail.size - 1] - trail[0]
  heading = line.normalize_or_zero()
  trail.all(place => {
    offset = place - trail[0]
    (offset - heading * offset.dot(heading).clamp(0.0, line.length())).length() < shake
  })
}

// A new shape turns about its middle. Gives none for a dot or a line, which would print nothing.
pub fn pose_of(nodes: [Node]) -> Pose? {
  if nodes.size < fewest_nodes { return none }
  bounds = Bounds.around(nodes.map(node => node.at))
  if min(bounds.size().x, bounds.size().y) < 1.0 { return none }
  Pose.drawn(nodes, bounds.middle())
}
