// What can be done to the selected shape as a whole. With none selected, these do nothing.
import ../rules/geometry { vec }
import ../rules/ink { Ink }
import ../rules/project { Shape }
import ./editor

live frame = editor.project.frame(editor.frame)

pub live is_keyed = editor.selected?.track.has_key(@frame) else false
pub live can_toggle_key = editor.selected?.track.has_key_besides(@frame) else false

fn change(make_change: fn(edit Shape), run: editor.Run? = none) {
  id = editor.selected?.id else return
  editor.change(it => it.change_shape(id, make_change), run: run)
}

pub fn rename(name: Str) { change(shape => shape.name = name, run: :shape_name) }

pub fn recolor(chosen: Ink) { change(shape => shape.ink = chosen) }

pub fn toggle_key() { change(shape => shape.track.toggle_key(@frame)) }

// The copy is set a little to one side, so that it can be seen.
pub fn duplicate() {
  original = copy editor.selected else return
  var track = copy original.track, id = 0
  track.change(:move(vec(40.0, 40.0)), @frame, :all_frames)
  editor.change(it => id = it.add(original.name, original.ink, track))
  editor.select(id)
}

pub fn delete() {
  id = editor.selected?.id else return
  editor.change(it => it.remove(id))
}
