// How a shape stands on one frame, and the ways to change that.
import json { Json }
import ./geometry { Bounds, Vec, shortest_turn, turned, vec }
import ./outline { Node, Outline, along_edge }
import ./page { Fit }

pub const fewest_nodes = 3

// The nodes are measured from the pivot, before they're turned about it by `turn` degrees.
pub data Pose { pivot: Vec, nodes: List<Node>, turn: F64 = 0.0, is_hidden: Bool = false }
  where nodes.size >= fewest_nodes

pub Pose is Json

// `move` is measured on the picture, and the others along the shape's own axes. A stretch's `side`
// has -1, 0 or 1 for each axis, and says which side of the shape's bounds is pulled.
pub type Change =
  | move(by: Vec)
  | turn(degrees: F64)
  | stretch(side: Vec, factor: Vec)
  | mirror
  | set_hidden(Bool)
  | move_node(index: Int, by: Vec)
  | move_pivot(by: Vec)
  | add_node(after: Int)
  | remove_node(index: Int)
  | set_corner(index: Int, is_corner: Bool)

// These change how a shape is built, which has to be the same in all of its keyframes.
pub fn Change.is_structural(self) -> Bool {
  self is :move_pivot(_) | :add_node(_) | :remove_node(_) | :set_corner(_, _)
}

// Here the nodes are places on the picture.
pub fn Pose.drawn(nodes: [Node], pivot: Vec) -> Pose {
  Pose { pivot, nodes: nodes.map(node => Node { ..node, at: node.at - pivot }) }
}

pub fn Pose.to_picture(self, own: Vec) -> Vec { @pivot + turned(own, @turn) }

pub fn Pose.placed_nodes(self) -> List<Node> {
  @nodes.map(node => Node { ..node, at: @to_picture(node.at) })
}

pub fn Pose.outline(self) -> Outline { Outline.through(@placed_nodes()) }

pub fn Pose.bounds(self) -> Bounds { Bounds.around(@nodes.map(node => node.at)) }

// A corner of the bounds or the middle of a side, along the shape's own axes.
pub fn Pose.edge(self, side: Vec) -> Vec {
  bounds = @bounds()
  bounds.middle() + bounds.size() * side / 2.0
}

// The pose that's `share` of the way to another. It turns the short way, so a wheel keeps spinning
// as the loop starts over.
pub fn Pose.toward(self, other: Pose, share: F64) -> Pose {
  require @nodes.size == other.nodes.size

  Pose {
    pivot: @pivot.mix(other.pivot, share),
    turn: @turn + shortest_turn(other.turn - @turn) * share,
    nodes: List.filled_by(@nodes.size, i => Node {
      ..@nodes[i],
      at: @nodes[i].at.mix(other.nodes[i].at, share),
    }),
    is_hidden: @is_hidden,
  }
}

pub fn Pose.scaled(self, fit: Fit) -> Pose {
  claim result.nodes.size == @nodes.size and result.is_hidden == @is_hidden
  claim identical(result.turn, @turn)

  Pose {
    ..self,
    pivot: @pivot * fit.factor + fit.shift,
    nodes: @nodes.map(node => Node { ..node, at: node.at * fit.factor }),
  }
}

pub fn Pose.changed(self, change: Change) -> Pose {
  var pose = copy self
  match change {
    :move(by) => pose.pivot += by
    :turn(degrees) => pose.turn = shortest_turn(@turn + degrees)
    :stretch(side, factor) => pose.stretch(side, factor)
    :mirror => pose.mirror()
    :set_hidden(is_hidden) => pose.is_hidden = is_hidden
    :move_node(index, by) => pose.nodes[index].at += by
    :move_pivot(by) => pose.move_pivot(by)
    :add_node(after) => pose.nodes.insert(after + 1, Node { at: along_edge(@nodes, after, 0.5) })
    :remove_node(index) => if @nodes.size > fewest_nodes { _ = pose.nodes.remove(index) }
    :set_corner(index, is_corner) => pose.nodes[index].is_corner = is_corner
  }

  pose
}

// The opposite side stays where it is.
fn Pose.stretch(edit self, side: Vec, factor: Vec) {
  anchor = @edge(-side)
  @pivot = @to_picture(anchor - anchor * factor)
  for edit node in @nodes { node.at = node.at * factor }
}

// The shape's middle stays where it is.
fn Pose.mirror(edit self) {
  middle = @to_picture(@bounds().middle())
  @pivot.x = 2.0 * middle.x - @pivot.x
  @turn = -@turn
  for edit node in @nodes { node.at.x = -node.at.x }
}

fn Pose.move_pivot(edit self, by: Vec) {
  @pivot = @to_picture(by)
  for edit node in @nodes { node.at -= by }
}
