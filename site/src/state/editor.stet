// The project that's open, and where the illustrator is in it.
import ../rules/hornbill { hornbill }

pub var project = hornbill()
pub var frame = 0

// What's drawn on each frame.
pub live drawings = List.filled_by(@project.grating.frames, index => @project.figures(index))

pub fn choose_frame(index: Int) { @frame = index.floor_mod(@project.grating.frames) }
