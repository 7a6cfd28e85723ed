// Tells the illustrator what's too thin, in a list and on the drawing itself.
import icons { Icon }
import ../rules/details { row_height }
import ../rules/geometry { picture_size, vec }
import ../rules/grating { millimetres }
import ../rules/narrow { Flag }
import ../rules/project { Figure, Shape }
import ../state/checks
import ../state/editor
import ../state/playback

pub view Warnings() {
  live repeat = millimetres(editor.project.grating.repeat())
  live has_marks = checks.are_marked.has(true)

  <section class="panel" id="warnings" aria-label="Too thin to survive">
    <h2>"Too thin to survive"</h2>
    if checks.flags.is_empty() and not @has_marks {
      <p class="note">"Nothing. Every shape is at least one repeat wide, which is {@repeat}."</p>
      return
    }
    <p class="note">
      "Anything narrower than one repeat, {@repeat}, can fall between its frame's strips. "
      "Draw it wider, or use narrower strips or fewer frames."
    </p>
    <ul>
      for shape in editor.project.shapes.reversed() {
        found = checks.flags.filter(flag => flag.shape == shape.id)
        if not found.is_empty() { <NarrowShape shape={shape} flags={found}/> }
      }
      if @has_marks { <HatchedFrames/> }
    </ul>
  </section>
}

view NarrowShape(shape: Shape, flags: [Flag]) {
  <li>
    <b><Icon name={icons.triangle_alert} class="thin"/>{shape.name}</b>
    <div class="chips">
      for flag in flags key flag.frame {
        <button
          class="small flag"
          class.lost={flag.is_lost}
          on.click={
            editor.select(shape.id)
            playback.go_to_frame(flag.frame)
          }
        >
          "Frame {flag.frame + 1}: {millimetres(flag.width)}"
          if flag.is_lost { ", not printed" }
        </button>
      }
    </div>
  </li>
}

view HatchedFrames() {
  <li>
    <b><i class="hatch-sample"></i>"Hatched details"</b>
    <div class="chips">
      for frame, is_marked in checks.are_marked key frame {
        if not is_marked { continue }
        <button
          class="small hatched"
          aria-label="Details on frame {frame + 1}"
          on.click={playback.go_to_frame(frame)}
        >
          "Frame {frame + 1}"
        </button>
      }
    </div>
  </li>
}

// This goes inside the stage's <svg>.
pub view ThinMarks() {
  live hatching = checks.marks.map(run => {
    "M{run.band.left} {run.top}H{run.band.right}v{row_height}H{run.band.left}Z"
  })

  <g pointer-events="none">
    <pattern id="hatch" width="12" height="12" patternUnits="userSpaceOnUse">
      <rect class="hatch-ink" width="12" height="12"/>
      <rect width="12" height="4" fill="white"/>
    </pattern>
    <path class="halo" d={@hatching.join("")}/>
    <path id="hatching" d={@hatching.join("")} fill="url(#hatch)"/>
    for figure in editor.drawings[editor.frame] {
      found =
        checks.flags.first_where(flag => flag.shape == figure.id and flag.frame == editor.frame)
      if found is some(flag) { <Ring figure={figure} flag={flag}/> }
    }
  </g>
}

view Ring(figure: Figure, flag: Flag) {
  bounds = figure.outline.bounds_in_sight()
  low = bounds.low - 22.0
  size = bounds.size() + 44.0

  // The label stays on the picture, even if the shape doesn't.
  label =
    vec(bounds.middle().x, low.y - 14.0).max(vec(180.0, 40.0)).min(picture_size - vec(180.0, 20.0))

  <rect class="ring" x={low.x} y={low.y} width={size.x} height={size.y} rx="22"/>
  <text class="ring-label" x={label.x} y={label.y}>"Too thin: {millimetres(flag.width)}"</text>
}
