// The stage, with its tools.
import ../state/editor
import ../state/posing
import ./stage { Stage }

pub view Drawing() {
  <section class="panel" aria-label="Drawing">
    <header>
      <h2>"Frame {editor.frame + 1}"</h2>
      <div class="segmented" role="group" aria-label="What a change applies to">
        <button
          class="small"
          data-tip="A change makes a keyframe here"
          aria-pressed={posing.reach == :this_frame}
          on.click={posing.set_reach(:this_frame)}
        >
          "This frame"
        </button>
        <button
          class="small"
          data-tip="A change applies to the whole loop"
          aria-pressed={posing.reach == :all_frames}
          on.click={posing.set_reach(:all_frames)}
        >
          "All frames"
        </button>
      </div>
    </header>
    <Stage/>
  </section>
}
