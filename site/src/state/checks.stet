// What's too thin on each frame, kept up to date as the illustrator draws.
import ../rules/details { thin_details }
import ../rules/narrow
import ./editor

live grating = editor.project.grating

pub live flags = List
  .filled_by(@grating.frames, frame => { narrow.flags(@grating, frame, editor.drawings[frame]) })
  .flat_map(found => found)

pub live marks = editor.drawings.map(figures => thin_details(figures, @grating.repeat()))
