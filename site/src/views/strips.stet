// The two numbers that the picture and its overlay are both made from.
import ../rules/grating { millimetres }
import ../state/editor
import ../state/playback
import ./controls { Slider }

pub view Strips() {
  live grating = editor.project.grating

  <section class="panel" aria-label="Strips">
    <h2>"Strips"</h2>
    <Slider
      label="Frames"
      reading="{@grating.frames}"
      amount={@grating.frames}
      least={2}
      most={8}
      on.slide={editor.set_frames(value)}
    />
    <Slider
      label="Strip width"
      reading={millimetres(@grating.strip)}
      amount={@grating.strip}
      least={2}
      most={15}
      on.slide={editor.set_strip(value)}
    />
    <CrossSection/>
    <p class="note" id="spacing">
      "The overlay has {millimetres(@grating.strip)} slits between "
      "{millimetres(@grating.repeat() - @grating.strip)} bars, and repeats every "
      <b>{millimetres(@grating.repeat())}</b>"."
    </p>
  </section>
}

const strips_shown = 16

// The first few strips, much enlarged, with the overlay over their lower half. A strip is 10 wide.
view CrossSection() {
  live grating = editor.project.grating
  live scale = 10.0 / F64(@grating.strip)

  <svg
    id="cross-section"
    viewBox="0 0 {strips_shown * 10} 24"
    role="img"
    aria-label="The overlay on the first strips, enlarged"
  >
    for i, strip in @grating.strips(editor.project.page)[..strips_shown] key i {
      <rect
        class="strip"
        class.current={strip.frame == playback.frame_shown}
        x={i * 10}
        width="10"
        height="24"
      />
      <text x={i * 10 + 5} y="8">"{strip.frame + 1}"</text>
    }
    <g transform="translate({playback.position * 10.0} 11)">
      for bar in @grating.bars(editor.project.page) key bar.left {
        if bar.left < strips_shown * @grating.strip {
          <rect x={F64(bar.left) * @scale} width={F64(bar.width()) * @scale} height="13"/>
        }
      }
    </g>
  </svg>
}
