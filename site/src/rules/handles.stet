// The places where a shape can be taken hold of, and what dragging each one does.
import ./geometry { Bounds, Vec, angle_between, turned, vec }
import ./outline { along_edge }
import ./pose { Change, Pose }

pub type Grip = body | side(Vec) | knob | pivot | node(index: Int) | edge(after: Int)

pub data Handle { grip: Grip, at: Vec }

// `stage` is what the stage shows. The more that is, the smaller it's drawn, so the handles and
// other marks are measured this many times larger, and keep their size on the screen.
pub fn mark_scale(stage: Bounds) -> F64 { max(stage.size().x / 1600.0, stage.size().y / 1200.0) }

// The handles stand clear of the shape, so that a thin one can still be picked up.
const clearance = 30.0
const knob_reach = 60.0

// A shorter edge has no room for a handle between its nodes.
const shortest_edge = 70.0

// A shape that was squashed to nothing couldn't be stretched out again.
const least_size = 2.0

const sides = [
  vec(-1.0, -1.0), vec(0.0, -1.0), vec(1.0, -1.0), vec(1.0, 0.0),
  vec(1.0, 1.0), vec(0.0, 1.0), vec(-1.0, 1.0), vec(-1.0, 0.0),
]

// One that would be off the stage waits at its edge, where it can be reached.
fn Handle.new(grip: Grip, at: Vec, stage: Bounds) -> Handle {
  margin = 14.0 * mark_scale(stage)
  Handle { grip, at: at.max(stage.low + margin).min(stage.high - margin) }
}

fn beside(pose: Pose, side: Vec, distance: F64, stage: Bounds) -> Vec {
  pose.to_picture(pose.edge(side) + side * distance * mark_scale(stage))
}

// The corners and the middles of the sides of the frame that's drawn round a shape.
pub fn surround(pose: Pose, stage: Bounds) -> List<Vec> {
  sides.map(side => beside(pose, side, clearance, stage))
}

// The handle on the pivot moves a shape even when others cover it.
pub fn for_posing(pose: Pose, stage: Bounds) -> List<Handle> {
  var found = sides.map(side => Handle(:side(side), beside(pose, side, clearance, stage), stage))
  found.push(knob(pose, stage))
  found.push(Handle(:body, pose.pivot, stage))
  found
}

// The knob for turning is above the shape, or on another side if there's no room there.
fn knob(pose: Pose, stage: Bounds) -> Handle {
  places = [1, 3, 5, 7].map(i => beside(pose, sides[i], clearance + knob_reach, stage))
  in_reach = places.first_where(at => Handle(:knob, at, stage).at == at)
  Handle(:knob, in_reach else (pose.pivot - vec(0.0, knob_reach * mark_scale(stage))), stage)
}

pub fn for_reshaping(pose: Pose, stage: Bounds) -> List<Handle> {
  nodes = pose.placed_nodes()
  var found: List<Handle> = [Handle(:pivot, pose.pivot, stage)]
  for i, node in nodes {
    found.push(Handle(:node(i), node.at, stage))
    if (nodes[(i + 1) % nodes.size].at - node.at).length() >= shortest_edge * mark_scale(stage) {
      found.push(Handle(:edge(i), along_edge(nodes, i, 0.5), stage))
    }
  }

  found
}

pub fn nearest(handles: [Handle], place: Vec, within: F64) -> Handle? {
  var best: Handle? = none, distance = within
  for handle in handles {
    if (handle.at - place).length() <= distance {
      (best, distance) = (handle, (handle.at - place).length())
    }
  }

  best
}

// `pose` is how the shape stood when the drag began.
pub fn Grip.dragged(self, pose: Pose, from: Vec, to: Vec, stage: Bounds) -> Change {
  along_own_axes = turned(to - from, -pose.turn)
  match self {
    // The point that's held stays on the stage, so a shape can't be dragged out of sight.
    :body => :move(to.max(stage.low).min(stage.high) - from)
    :knob => :turn(angle_between(from - pose.pivot, to - pose.pivot))
    :pivot => :move_pivot(along_own_axes)
    :node(index) => :move_node(index, along_own_axes)

    // Taking hold of an edge has put a new node there.
    :edge(after) => :move_node(after + 1, along_own_axes)
    :side(side) => {
      (size, growth) = (pose.bounds().size(), along_own_axes * side)
      :stretch(side, vec(factor(size.x, growth.x), factor(size.y, growth.y)))
    }
  }
}

// This is negative once a side has been dragged past the opposite one, which flips the shape.
fn factor(size: F64, growth: F64) -> F64 {
  if size < 0.01 or growth == 0.0 { return 1.0 }
  max((size + growth).abs(), least_size).copysign(size + growth) / size
}
