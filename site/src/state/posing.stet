// Picking a shape up on the stage, and changing it.
import ../rules/geometry { Vec }
import ../rules/handles { Grip, Handle }
import ../rules/pose { Change, Pose }
import ../rules/project { Project }
import ../rules/track { Reach }
import ./editor

// What the pointer took hold of, and how the shape stood then.
pub data Hold { grip: Grip, pose: Pose }

pub var reach = Reach.this_frame

pub live current =
  editor.selected.map(shape => shape.track.pose(editor.project.frame(editor.frame)))

pub live shown_handles: List<Handle> = @current.map(it => handles.for_posing(it)) else []

pub fn set_reach(chosen: Reach) { @reach = chosen }

// Takes a handle that's `within` reach, or else selects whichever shape is there.
pub fn take_hold(place: Vec, within: F64) -> Hold? {
  if handles.nearest(@shown_handles, place, within) is some(handle) {
    return Hold { grip: handle.grip, pose: try @current }
  }

  editor.select(editor.project.shape_at(editor.frame, place))
  Hold { grip: :body, pose: try @current }
}

pub fn make(change: Change) { editor.change(it => apply(edit it, change)) }

pub fn try_out(change: Change) { editor.try_out(it => apply(edit it, change)) }

fn apply(edit changed: Project, change: Change) {
  id = editor.selected?.id else return
  (frame, frames) = (changed.frame(editor.frame), @reach)
  changed.change_shape(id, shape => shape.track.change(change, frame, frames))
}
