// Picking a shape up on the stage, and changing it.
import ../rules/geometry { Vec }
import ../rules/handles { Grip, Handle }
import ../rules/pose { Change, Pose }
import ../rules/project { Project }
import ../rules/track { Reach }
import ./editor
import ./tools

// What the pointer took hold of, and how the shape stood then.
pub data Hold { grip: Grip, pose: Pose }

// A node is known by its place in the list, so this holds only while the shape has as many.
data Touch { shape: Int, nodes: Int, grip: Grip }

pub var reach = Reach.this_frame
var touched: Touch? = none

pub live current =
  editor.selected.map(shape => shape.track.pose(editor.project.frame(editor.frame)))

pub live shown_handles: List<Handle> = match (@current, tools.tool) {
  (some(it), :move) => handles.for_posing(it, editor.stage)
  (some(it), :reshape) => handles.for_reshaping(it, editor.stage)
  else => []
}

// Keys and buttons change the saved shape, which lacks a new node until its drag has ended.
live saved_nodes = editor.settled.shapes
  .first_where(shape => shape.id == @touched?.shape)
  .map(shape => shape.track.pose(editor.settled.frame(0)).nodes.size)

// The handle that the arrow keys move, as long as it's still there to be changed.
pub live picked = @shown_handles.first_where(handle => {
  @touched == touch(handle.grip) and @touched?.nodes == @saved_nodes
})

pub live picked_node: Int? = if @picked?.grip is some(:node(index)) { index } else { none }

fn touch(grip: Grip) -> Touch? {
  Touch { shape: try editor.selected?.id, nodes: (try @current).nodes.size, grip }
}

// Goes on to the next handle, or back to the one before.
pub fn pick_next(step: Int) {
  if @shown_handles.is_empty() { return }
  at = @shown_handles.find_where(handle => handle == @picked) else (if step > 0 { -1 } else { 0 })
  @touched = touch(@shown_handles[(at + step).floor_mod(@shown_handles.size)].grip)
  editor.interrupt()
}

pub fn let_go() { @touched = none }

pub fn set_reach(chosen: Reach) { @reach = chosen }

// Takes a handle that's `within` reach, or else selects whichever shape is there.
pub fn take_hold(place: Vec, within: F64) -> Hold? {
  @touched = none
  if handles.nearest(@shown_handles, place, within) is some(handle) {
    if handle.grip is :node(_) { @touched = touch(handle.grip) }
    if handle.grip is :edge(after) {
      editor.try_out(it => apply(edit it, :add_node(after)))
      @touched = touch(:node(after + 1))
    }

    return Hold { grip: handle.grip, pose: try @current }
  }

  editor.select(editor.project.shape_at(editor.frame, place))
  Hold { grip: :body, pose: try @current }
}

pub fn remove_picked_node() {
  make(:remove_node(@picked_node else return))
  @touched = none
}

pub fn make(change: Change, run: editor.Run? = none) {
  editor.change(it => apply(edit it, change), run: run)
}

// Moves the picked handle, or else the whole shape.
pub fn nudge(by: Vec) {
  handle = copy @picked else return make(:move(by), run: :nudges)
  hold = Hold { grip: handle.grip, pose: @current else return }
  editor.change(it => pull(edit it, hold, handle.at, handle.at + by), run: :nudges)
  if handle.grip is :edge(after) { @touched = touch(:node(after + 1)) }
}

pub fn try_out(hold: Hold, from: Vec, to: Vec) {
  editor.try_out(it => pull(edit it, hold, from, to))
}

fn pull(edit changed: Project, hold: Hold, from: Vec, to: Vec) {
  if hold.grip is :edge(after) { apply(edit changed, :add_node(after)) }
  apply(edit changed, hold.grip.dragged(hold.pose, from, to, editor.stage))
}

fn apply(edit changed: Project, change: Change) {
  id = editor.selected?.id else return
  frame = changed.frame(editor.frame)
  changed.change_shape(id, shape => shape.track.change(change, frame, @reach))
}
