// Lists what's too thin to survive: the shapes that are flagged, and whatever is hatched.
import icons { Icon }
import ../rules/grating { millimetres }
import ../rules/narrow { Flag }
import ../rules/scene { Source }
import ../state/checks
import ../state/editor
import ../state/playback
import ./warning_rows { WarningRow, WarningRows }

pub view TooThin() {
  live repeat = millimetres(editor.project.grating.repeat())
  live flags = checks.flags.flat_map(found => found)
  live has_hatched = checks.hatched.any(sources => sources.size > 0)

  <section class="panel" id="warnings" aria-label="Too thin to survive">
    <h2>"Too thin to survive"</h2>
    if @flags.is_empty() and not @has_hatched {
      <p class="note">"Nothing. Every shape is at least one repeat wide, which is {@repeat}."</p>
      return
    }
    if @has_hatched or @flags.any(flag => flag.cause == :narrow) {
      <p class="note">
        "Anything narrower than one repeat, {@repeat}, can fall between its frame's strips. "
        "Draw it wider, or use narrower strips or fewer frames."
      </p>
    }
    if @flags.any(flag => flag.cause == :flat) {
      <p class="note">
        "A shape that's squashed flat has no ink. Move its points on that frame, or change a key."
      </p>
    }
    if @flags.any(flag => flag.cause == :off_picture) {
      <p class="note">
        "A shape that's off the picture isn't printed. If that's meant, hide it on that frame."
      </p>
    }
    <WarningRows>
      for shape in editor.project.shapes.reversed() {
        found = @flags.filter(flag => flag.shape == shape.id)
        <ThinRow name={shape.name} source={:shape(shape.id)} flags={found}/>
      }
      <ThinRow name="Gaps" source={:gap} flags={[]}/>
    </WarningRows>
  </section>
}

view ThinRow(name: Str, source: Source, flags: [Flag]) {
  fn show(frame: Int) {
    match source {
      :shape(id) => playback.go_to_shape(id, frame)
      :gap => playback.go_to_frame(frame)
    }
  }

  if flags.is_empty() and not checks.hatched.any(sources => sources.has(source)) { return }
  <WarningRow name={name}>
    view sign() {
      if flags.is_empty() {
        <i class="hatch-sample"></i>
      } else {
        <Icon name={icons.triangle_alert} class="thin"/>
      }
    }
    for frame, sources in checks.hatched key frame {
      if flags.first_where(it => it.frame == frame) is some(flag) {
        <button class="small flag" class.lost={flag.is_lost} on.click={show(frame)}>
          "Frame {frame + 1}: {flag.reading()}"
          if flag.is_lost { ", not printed" }
        </button>
      }
      if sources.has(source) {
        <button
          class="small hatched"
          aria-label="{name}, frame {frame + 1}: hatched"
          on.click={show(frame)}
        >
          <i class="hatch-sample"></i>"Frame {frame + 1}: hatched"
        </button>
      }
    }
  </WarningRow>
}
