// Marks what's too thin on the stage itself, with hatching and rings.
import ../rules/geometry { vec }
import ../rules/handles { mark_scale }
import ../rules/narrow { Flag }
import ../rules/page { Area }
import ../rules/project { Figure }
import ../state/checks
import ../state/editor

// This goes inside the stage's <svg>.
pub view ThinMarks() {
  live boxes = checks.marks.map(stretch => stretch.area())
  live hatching = path_of(@boxes)
  live halo = path_of(stacked(@boxes))

  <g pointer-events="none">
    <pattern
      id="hatch"
      width="12"
      height="12"
      patternUnits="userSpaceOnUse"
      patternTransform="scale({mark_scale(editor.stage)})"
    >
      <rect class="hatch-ink" width="12" height="12"/>
      <rect width="12" height="4" fill="white"/>
    </pattern>
    <path class="halo" d={@halo}/>
    <path id="hatching" d={@hatching} fill="url(#hatch)"/>
    for figure in editor.drawings[editor.frame] {
      found = checks.flags[editor.frame].first_where(flag => flag.shape == figure.id)
      if found is some(flag) { <Ring figure={figure} flag={flag}/> }
    }
  </g>
}

fn path_of(boxes: [Area]) -> Text {
  boxes.map(it => "M{it.left} {it.top}H{it.right}v{it.bottom - it.top}H{it.left}Z").join("")
}

// The same places, with each stack of like boxes as one. A browser takes a second to round the
// corners of as many boxes as a row of reeds has.
fn stacked(boxes: [Area]) -> List<Area> {
  var stacks = List<Area>()
  for box in boxes {
    if stacks.last() is some(last)
        and (last.left, last.right, last.bottom) == (box.left, box.right, box.top) {
      stacks[stacks.size - 1].bottom = box.bottom
    } else {
      stacks.push(box)
    }
  }

  stacks
}

view Ring(figure: Figure, flag: Flag) {
  page = editor.project.page
  bounds = figure.outline.bounds_in_sight(page)

  // The label stays on the picture, even if the shape is at its edge, so it can't be wider than it.
  scale = min(mark_scale(editor.stage), page.size().x / 360.0)
  low = bounds.low - 22.0 * scale
  size = bounds.size() + 44.0 * scale
  label = vec(bounds.middle().x, low.y - 14.0 * scale)
    .max(vec(180.0, 40.0) * scale)
    .min(page.size() - vec(180.0, 20.0) * scale)

  <rect class="ring" x={low.x} y={low.y} width={size.x} height={size.y} rx={22.0 * scale}/>

  // A label for a shape that's off the picture would land on some other shape.
  if flag.cause == :off_picture { return }
  <text class="ring-label" transform="translate({label.x} {label.y}) scale({scale})">
    if flag.cause == :narrow { "Too thin: " }
    {flag.reading()}
  </text>
}
