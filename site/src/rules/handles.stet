// The places where a shape can be taken hold of, and what dragging each one does.
import ./geometry { Vec, angle_between, picture_size, turned, vec }
import ./outline { along_edge }
import ./pose { Change, Pose }

pub type Grip = body | side(Vec) | knob | pivot | node(index: Int) | edge(after: Int)

pub data Handle { grip: Grip, at: Vec }

// The handles stand clear of the shape, so that a thin one can still be picked up.
const clearance = 30.0
const knob_reach = 60.0

// A shorter edge has no room for a handle between its nodes.
const shortest_edge = 70.0

// A shape that was squashed to nothing couldn't be stretched out again.
const least_size = 2.0

const sides = [
  vec(-1.0, -1.0), vec(0.0, -1.0), vec(1.0, -1.0), vec(1.0, 0.0),
  vec(1.0, 1.0), vec(0.0, 1.0), vec(-1.0, 1.0), vec(-1.0, 0.0),
]

// One that would be off the picture waits at its edge, where it can be reached.
fn Handle.new(grip: Grip, at: Vec) -> Handle {
  margin = vec(14.0, 14.0)
  Handle { grip, at: at.max(margin).min(picture_size - margin) }
}

fn beside(pose: Pose, side: Vec, distance: F64) -> Vec {
  pose.to_picture(pose.edge(side) + side * distance)
}

// The corners and the middles of the sides of the frame that's drawn round a shape.
pub fn surround(pose: Pose) -> List<Vec> { sides.map(side => beside(pose, side, clearance)) }

// The handle on the pivot moves a shape even when others cover it.
pub fn for_posing(pose: Pose) -> List<Handle> {
  var found = sides.map(side => Handle(:side(side), beside(pose, side, clearance)))
  found.push(knob(pose))
  found.push(Handle(:body, pose.pivot))
  found
}

// The knob for turning is above the shape, or on another side if there's no room there.
fn knob(pose: Pose) -> Handle {
  places = [1, 3, 5, 7].map(i => beside(pose, sides[i], clearance + knob_reach))
  Handle(
    :knob,
    places.first_where(at => Handle(:knob, at).at == at) else (pose.pivot - vec(0.0, knob_reach)),
  )
}

pub fn for_reshaping(pose: Pose) -> List<Handle> {
  nodes = pose.placed_nodes()
  var found: List<Handle> = [Handle(:pivot, pose.pivot)]
  for i, node in nodes {
    found.push(Handle(:node(i), node.at))
    if (nodes[(i + 1) % nodes.size].at - node.at).length() >= shortest_edge {
      found.push(Handle(:edge(i), along_edge(nodes, i, 0.5)))
    }
  }

  found
}

pub fn nearest(handles: [Handle], place: Vec, within: F64) -> Handle? {
  var best: Handle? = none, distance = within
  for handle in handles {
    if (handle.at - place).length() <= distance {
      (best, distance) = (handle, (handle.at - place).length())
    }
  }

  best
}

// `pose` is how the shape stood when the drag began.
pub fn Grip.dragged(self, pose: Pose, from: Vec, to: Vec) -> Change {
  along_own_axes = turned(to - from, -pose.turn)
  match self {
    // The point that's held stays on the picture, so a shape can't be dragged out of sight.
    :body => :move(to.max(vec(0.0, 0.0)).min(picture_size) - from)
    :knob => :turn(angle_between(from - pose.pivot, to - pose.pivot))
    :pivot => :move_pivot(along_own_axes)
    :node(index) => :move_node(index, along_own_axes)

    // Taking hold of an edge has put a new node there.
    :edge(after) => :move_node(after + 1, along_own_axes)
    :side(side) => {
      (size, growth) = (pose.bounds().size(), along_own_axes * side)
      :stretch(side, vec(factor(size.x, growth.x), factor(size.y, growth.y)))
    }
  }
}

// This is negative once a side has been dragged past the opposite one, which flips the shape.
fn factor(size: F64, growth: F64) -> F64 {
  if size < 0.01 or growth == 0.0 { return 1.0 }
  max((size + growth).abs(), least_size).copysign(size + growth) / size
}
