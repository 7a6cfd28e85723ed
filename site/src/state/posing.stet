// Picking a shape up on the stage, and changing it.
import ../rules/geometry { Vec }
import ../rules/handles { Grip, Handle }
import ../rules/pose { Change, Pose }
import ../rules/project { Project }
import ../rules/track { Reach }
import ./editor
import ./tools

// What the pointer took hold of, and how the shape stood then.
pub data Hold { grip: Grip, pose: Pose }

// A node is known by its place in the list, so this holds only while the shape has as many.
data Touch { shape: Int, nodes: Int, index: Int }

pub var reach = Reach.this_frame
var touched: Touch? = none

pub live current =
  editor.selected.map(shape => shape.track.pose(editor.project.frame(editor.frame)))

pub live shown_handles: List<Handle> = match (@current, tools.tool) {
  (some(it), :move) => handles.for_posing(it)
  (some(it), :reshape) => handles.for_reshaping(it)
  else => []
}

// The node that was touched last, as long as it's still there to be changed.
pub live picked_node = still_picked(@touched)

fn still_picked(latest: Touch?) -> Int? {
  index = try latest?.index
  if tools.tool == :reshape and latest == touch(index) { index } else { none }
}

fn touch(index: Int) -> Touch? {
  Touch { shape: try editor.selected?.id, nodes: (try @current).nodes.size, index }
}

pub fn set_reach(chosen: Reach) { @reach = chosen }

// Takes a handle that's `within` reach, or else selects whichever shape is there.
pub fn take_hold(place: Vec, within: F64) -> Hold? {
  @touched = none
  if handles.nearest(@shown_handles, place, within) is some(handle) {
    if handle.grip is :node(index) { @touched = touch(index) }
    if handle.grip is :edge(after) {
      editor.try_out(it => apply(edit it, :add_node(after)))
      @touched = touch(after + 1)
    }

    return Hold { grip: handle.grip, pose: try @current }
  }

  editor.select(editor.project.shape_at(editor.frame, place))
  Hold { grip: :body, pose: try @current }
}

pub fn remove_picked_node() {
  make(:remove_node(@picked_node else return))
  @touched = none
}

pub fn make(change: Change, run: editor.Run? = none) {
  editor.change(it => apply(edit it, change), run: run)
}

pub fn try_out(hold: Hold, from: Vec, to: Vec) {
  editor.try_out(it => {
    if hold.grip is :edge(after) { apply(edit it, :add_node(after)) }
    apply(edit it, hold.grip.dragged(hold.pose, from, to))
  })
}

fn apply(edit changed: Project, change: Change) {
  id = editor.selected?.id else return
  frame = changed.frame(editor.frame)
  changed.change_shape(id, shape => shape.track.change(change, frame, @reach))
}
