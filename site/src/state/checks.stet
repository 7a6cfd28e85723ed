// What's too thin on each frame, kept up to date as the illustrator draws.
import ../rules/details { thin_details }
import ../rules/narrow
import ./editor

live grating = editor.project.grating

live flags_by_frame = List.filled_by(@grating.frames, frame => {
  narrow.flags(@grating, frame, editor.drawings[frame])
})

pub live flags = @flags_by_frame.flat_map(found => found)

// The thin details of the frame that's being drawn.
pub live marks = thin_details(editor.drawings[editor.frame], @grating.repeat())

// Whether each frame has any.
pub live are_marked = editor.settled_drawings.map(figures => {
  not thin_details(figures, @grating.repeat()).is_empty()
})
