// Tells the illustrator what's too thin, in a list and on the drawing itself, and in a list of its
// own what's short of the bleed.
import icons { Icon }
import ../rules/geometry { vec }
import ../rules/grating { millimetres }
import ../rules/handles { mark_scale }
import ../rules/narrow { Flag }
import ../rules/page { Area }
import ../rules/project { Figure, Shape }
import ../rules/scene { Source, Stretch, row_height }
import ../state/checks
import ../state/editor
import ../state/playback

pub view Warnings() {
  live repeat = millimetres(editor.project.grating.repeat())
  live has_hatched = checks.hatched.any(sources => sources.size > 0)

  <section class="panel" id="warnings" aria-label="Too thin to survive">
    <h2>"Too thin to survive"</h2>
    if checks.flags.is_empty() and not @has_hatched {
      <p class="note">"Nothing. Every shape is at least one repeat wide, which is {@repeat}."</p>
      return
    }
    if @has_hatched or checks.flags.any(flag => flag.cause == :narrow) {
      <p class="note">
        "Anything narrower than one repeat, {@repeat}, can fall between its frame's strips. "
        "Draw it wider, or use narrower strips or fewer frames."
      </p>
    }
    if checks.flags.any(flag => flag.cause == :flat) {
      <p class="note">
        "A shape that's squashed flat has no ink. Move its points on that frame, or change a key."
      </p>
    }
    if checks.flags.any(flag => flag.cause == :off_picture) {
      <p class="note">
        "A shape that's off the picture isn't printed. If that's meant, hide it on that frame."
      </p>
    }
    <ul>
      for shape in editor.project.shapes.reversed() {
        found = checks.flags.filter(flag => flag.shape == shape.id)
        <Row name={shape.name} source={:shape(shape.id)} flags={found}/>
      }
      <Row name="Gaps" source={:gap} flags={[]}/>
    </ul>
  </section>
}

// A shape's width, or why it has none.
fn reading(flag: Flag) -> Text {
  if flag.cause == :narrow { millimetres(flag.width) } else { flag.cause.label }
}

view Row(name: Str, source: Source, flags: [Flag]) {
  fn show(frame: Int) {
    if source is :shape(id) { editor.select(id) }
    playback.go_to_frame(frame)
  }

  if flags.is_empty() and not checks.hatched.any(sources => sources.has(source)) { return }
  <li>
    <b>
      if flags.is_empty() {
        <i class="hatch-sample"></i>
      } else {
        <Icon name={icons.triangle_alert} class="thin"/>
      }
      {name}
    </b>
    <div class="chips">
      for frame, sources in checks.hatched key frame {
        if flags.first_where(it => it.frame == frame) is some(flag) {
          <button class="small flag" class.lost={flag.is_lost} on.click={show(frame)}>
            "Frame {frame + 1}: {reading(flag)}"
            if flag.is_lost { ", not printed" }
          </button>
        }
        if sources.has(source) {
          <button
            class="small hatched"
            aria-label="{name}, frame {frame + 1}: hatched"
            on.click={show(frame)}
          >
            <i class="hatch-sample"></i>"Frame {frame + 1}: hatched"
          </button>
        }
      }
    </div>
  </li>
}

pub view ShortOfBleed() {
  if editor.project.bleed_mm == 0 { return }
  <section class="panel" id="short" aria-label="Short of the bleed">
    <h2>"Short of the bleed"</h2>
    if checks.short.all(found => found.is_empty()) {
      <p class="note">
        if editor.project.reflects_edges {
          "Nothing. The page's edges are reflected into the bleed."
        } else {
          "Nothing. Every shape at the page's edge goes on to the bleed's."
        }
      </p>
      return
    }
    <p class="note">
      if editor.project.reflects_edges {
        "The reflection would have a white line where the knife goes. Draw these past the trim "
        "line, or move them in from it."
      } else {
        "A knife that slips would leave a white line. Draw these out to the edge of the bleed, or "
        "move them in from the trim line."
      }
    </p>
    <ul>
      for shape in editor.project.shapes.reversed() { <ShortRow shape={shape}/> }
    </ul>
  </section>
}

view ShortRow(shape: Shape) {
  if not checks.short.any(found => found.any(it => it.shape == shape.id)) { return }
  <li>
    <b><Icon name={icons.scissors} class="thin"/>{shape.name}</b>
    <div class="chips">
      for frame, found in checks.short key frame {
        own = found.first_where(it => it.shape == shape.id) else continue
        sides = own.sides.map(side => side.name).join(", ")
        <button
          class="small"
          aria-label="{shape.name}, frame {frame + 1}: {sides}"
          on.click={
            editor.select(shape.id)
            playback.go_to_frame(frame)
          }
        >
          "Frame {frame + 1}: {sides}"
        </button>
      }
    </div>
  </li>
}

const most_names = 4

// Such as "Eye, Bill and Casque".
fn in_words(names: [Text]) -> Text {
  var parts: List<Text> = names[..min(names.size, most_names)]
  if names.size > most_names { parts.push("{names.size - most_names} more") }
  last = parts.pop() else panic("there's nothing to name")
  if parts.is_empty() { last } else { "{parts.join(", ")} and {last}" }
}

// This goes under the stage. Its room is kept while it's empty, so that nothing jumps.
pub view OffPicture() {
  live off = checks.flags.filter(flag => flag.frame == editor.frame and flag.cause == :off_picture)
  live names: List<Text> = editor.project.shapes.reversed()
    .filter(shape => @off.any(flag => flag.shape == shape.id))
    .map(shape => if shape.name.is_blank() { "Unnamed" } else { shape.name })

  <div class="under-stage">
    if not @names.is_empty() {
      <p class="note" id="off-picture"><b>"Off the picture:"</b>" {in_words(@names)}."</p>
    }
  </div>
}

// The same places as the stretches, with each stack of like ones as one box. A browser takes a
// second to round the corners of as many stretches as a row of reeds has.
fn stacked(stretches: [Stretch]) -> List<Area> {
  var boxes = List<Area>()
  for stretch in stretches {
    (left, right, bottom) = (stretch.band.left, stretch.band.right, stretch.top + row_height)
    if boxes.last() is some(last)
        and (last.left, last.right, last.bottom) == (left, right, stretch.top) {
      boxes[boxes.size - 1].bottom = bottom
    } else {
      boxes.push(Area { left, top: stretch.top, right, bottom })
    }
  }

  boxes
}

// This goes inside the stage's <svg>.
pub view ThinMarks() {
  live hatching = checks.marks.map(stretch => {
    "M{stretch.band.left} {stretch.top}H{stretch.band.right}v{row_height}H{stretch.band.left}Z"
  })

  live halo = stacked(checks.marks)
    .map(box => { "M{box.left} {box.top}H{box.right}V{box.bottom}H{box.left}Z" })

  <g pointer-events="none">
    <pattern
      id="hatch"
      width="12"
      height="12"
      patternUnits="userSpaceOnUse"
      patternTransform="scale({mark_scale(editor.stage)})"
    >
      <rect class="hatch-ink" width="12" height="12"/>
      <rect width="12" height="4" fill="white"/>
    </pattern>
    <path class="halo" d={@halo.join("")}/>
    <path id="hatching" d={@hatching.join("")} fill="url(#hatch)"/>
    for figure in editor.drawings[editor.frame] {
      found =
        checks.flags.first_where(flag => flag.shape == figure.id and flag.frame == editor.frame)
      if found is some(flag) { <Ring figure={figure} flag={flag}/> }
    }
  </g>
}

view Ring(figure: Figure, flag: Flag) {
  page = editor.project.page
  bounds = figure.outline.bounds_in_sight(page)

  // The label stays on the picture, even if the shape is at its edge, so it can't be wider than it.
  scale = min(mark_scale(editor.stage), page.size().x / 360.0)
  low = bounds.low - 22.0 * scale
  size = bounds.size() + 44.0 * scale
  label = vec(bounds.middle().x, low.y - 14.0 * scale)
    .max(vec(180.0, 40.0) * scale)
    .min(page.size() - vec(180.0, 20.0) * scale)

  <rect class="ring" x={low.x} y={low.y} width={size.x} height={size.y} rx={22.0 * scale}/>

  // A label for a shape that's off the picture would land on some other shape.
  if flag.cause == :off_picture { return }
  <text class="ring-label" transform="translate({label.x} {label.y}) scale({scale})">
    if flag.cause == :narrow { "Too thin: " }
    {reading(flag)}
  </text>
}
