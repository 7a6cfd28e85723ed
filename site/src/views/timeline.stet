// The loop's frames, side by side.
import ../rules/grating { picture_height, picture_width }
import ../state/editor
import ../state/playback
import ./figures { Figures }

pub view Timeline() {
  <section class="panel timeline" aria-label="Keyframes">
    <div class="timeline-head">
      <div class="timeline-title">
        <h2>"Keyframes"</h2>
      </div>
      <Filmstrip/>
    </div>
  </section>
}

view Filmstrip() {
  <div class="frames">
    for index, figures in editor.drawings key index {
      <button
        class="plain thumbnail"
        aria-label="Frame {index + 1}"
        aria-pressed={index == editor.frame}
        on.click={playback.go_to_frame(index)}
      >
        <svg viewBox="0 0 {picture_width} {picture_height}" aria-hidden="true">
          <Figures figures={figures}/>
        </svg>
        <span class="frame-number">"{index + 1}"</span>
      </button>
    }
  </div>
}
