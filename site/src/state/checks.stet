// What's too thin or short of the bleed on each frame, kept up to date as the illustrator draws.
import ../rules/bleed { shortfalls }
import ../rules/details { thin_details }
import ../rules/listing { hatched_sources, unflagged }
import ../rules/narrow
import ../rules/scene { Source }
import ./editor

live grating = editor.project.grating
live page = editor.project.page

live flags_by_frame = List.filled_by(@grating.frames, frame => {
  narrow.flags(@page, @grating, frame, editor.drawings[frame])
})

pub live flags = @flags_by_frame.flat_map(found => found)

// The thin details of the frame that's being drawn.
pub live marks = thin_details(editor.drawings[editor.frame], @page, @grating.repeat())

// All that shows in each frame's hatching. Frames that are alike are looked at once.
live settled_sources = {
  var found = List<Set<Source>>()
  for frame, figures in editor.settled_drawings {
    found.push(match editor.settled_drawings[..frame].find(figures) {
      some(alike) => found[alike]
      none => hatched_sources(thin_details(figures, @page, @grating.repeat()), [])
    })
  }

  found
}

// Whether each frame has any.
pub live are_marked = @settled_sources.map(found => found.size > 0)

live settled_flags = List.filled_by(@grating.frames, frame => {
  narrow.flags(@page, @grating, frame, editor.settled_drawings[frame])
})

// What's listed as hatched on each frame. During a drag, the other frames' marks are those from
// before it, so they leave out the shapes that were flagged then too.
pub live hatched = List.filled_by(@grating.frames, frame => {
  if frame == editor.frame { return hatched_sources(@marks, @flags_by_frame[frame]) }
  unflagged(@settled_sources[frame], @settled_flags[frame] + @flags_by_frame[frame])
})

live bleed_mm = editor.project.bleed_mm
live reflects_edges = editor.project.reflects_edges

// What's short of the bleed on each frame.
pub live short =
  editor.drawings.map(figures => shortfalls(@page, @bleed_mm, @reflects_edges, figures))
