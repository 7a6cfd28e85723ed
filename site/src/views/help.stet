import widgets/dialog
import widgets/shortcuts
import ../state/keyboard

pub view Help(on.close) {
  <dialog.Dialog class="help" aria-label="How it works" on.close={on.close()}>
    <h2 tabindex="-1" autofocus>"How a paper page moves"</h2>
    <p>
      "Your frames are cut into thin strips, which take turns across one picture. A striped sheet "
      "hides all but one frame's strips, so sliding it plays the loop."
    </p>
    <ol>
      <li><b>"Draw bold shapes."</b>" Dark on white shows best through the stripes."</li>
      <li>
        <b>"Pose them on another frame."</b>" Drag to move, pull a square to stretch or flip, or "
        "swing the round knob to turn. The frames in between fill themselves in."
      </li>
      <li><b>"Mend what's pink."</b>" It's too thin, and could fall between the strips."</li>
      <li>
        <b>"Set the page's size."</b>
        " For colour to the edge, add a bleed, and draw right across it or reflect the edges."
      </li>
      <li><b>"Print"</b>" the picture on paper, and its overlay on clear film."</li>
    </ol>
    <h3>"Keys"</h3>
    <p>
      "On the drawing, the arrows move a shape by 0.5 mm, or by 5 mm with Shift. If a handle is "
      "circled, they move that instead."
    </p>
    <shortcuts.Sheet
      class="keys"
      commands={keyboard.commands.filter(it => it.keys != "backspace")}
    />
    <footer><button on.click={on.close()}>"Close"</button></footer>
  </dialog.Dialog>
}
