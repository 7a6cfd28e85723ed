// The frame that's being drawn.
import ../rules/grating { picture_height, picture_width }
import ../state/editor
import ./figures { Figures }
import ./warnings { ThinMarks }

pub view Stage() {
  <div class="paper">
    <svg
      id="stage"
      viewBox="0 0 {picture_width} {picture_height}"
      role="img"
      aria-label="The drawing on frame {editor.frame + 1}"
    >
      <Figures figures={editor.drawings[editor.frame]}/>
      <ThinMarks/>
    </svg>
  </div>
}
