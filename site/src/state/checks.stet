// What's too thin or short of the bleed, kept up to date as the illustrator draws. `flags`, `short`
// and `hatched` each have an entry for every frame.
import ../rules/bleed { shortfalls }
import ../rules/details { thin_details }
import ../rules/listing { hatched_sources, unflagged }
import ../rules/narrow { Flag }
import ../rules/project { Figure }
import ../rules/scene { Source, Stretch }
import ./editor

// Each has a name of its own, so that changing one setting doesn't redo the checks that ignore it.
live grating = editor.project.grating
live page = editor.project.page
live bleed_mm = editor.project.bleed_mm
live reflects_edges = editor.project.reflects_edges

fn flags_on(frame: Int, figures: [Figure]) -> List<Flag> {
  narrow.flags(@page, @grating, frame, figures)
}

fn marks_on(figures: [Figure]) -> List<Stretch> { thin_details(figures, @page, @grating.repeat()) }

// Live during a drag: these follow each move of the pointer.

pub live flags = List.filled_by(@grating.frames, frame => flags_on(frame, editor.drawings[frame]))

pub live short =
  editor.drawings.map(figures => shortfalls(@page, @bleed_mm, @reflects_edges, figures))

// What's hatched on the stage.
pub live marks = marks_on(editor.drawings[editor.frame])

// Waiting until she lets go: hatching every frame is too slow to do at each move.

// A frame can have marks and nothing to list, since a shape that's flagged there is listed by its
// flag alone. The list goes by `listed`, so as to name a shape once. Print goes by `has_marks`,
// since it counts frames, and a flagged shape is still hatched on the stage.
data Hatching { has_marks: Bool, listed: Set<Source> }

// Frames that are alike have the same marks and the same shapes flagged, so they're looked at once.
live settled_hatching = {
  var found = List<Hatching>()
  for frame, figures in editor.settled_drawings {
    if editor.settled_drawings[..frame].find(figures) is some(alike) {
      found.push(found[alike])
    } else {
      own_marks = marks_on(figures)
      listed = hatched_sources(own_marks, flags_on(frame, figures))
      found.push(Hatching { has_marks: not own_marks.is_empty(), listed })
    }
  }

  found
}

pub live frames_with_marks = @settled_hatching.count(hatching => hatching.has_marks)

// Some of each: what the list names as hatched. The open frame's entry is live. The other frames
// keep theirs from before the drag, less any shape that's flagged there now.
pub live hatched = List.filled_by(@grating.frames, frame => {
  if frame == editor.frame { return hatched_sources(@marks, @flags[frame]) }
  unflagged(@settled_hatching[frame].listed, @flags[frame])
})
