import widgets/tooltips
import ./state/editor
import ./views/warnings { Warnings }
import ./views/printing { Printing }
import ./views/strips { Strips }
import ./views/top_bar { TopBar }
import ./views/preview { Preview }
import ./views/stage { Stage }
import ./views/timeline { Timeline }

view Page() {
  <div class="studio">
    <TopBar/>
    <main>
      <div class="column">
        <section class="panel" aria-label="Drawing">
          <header><h2>"Frame {editor.frame + 1}"</h2></header>
          <Stage/>
        </section>
        <Timeline/>
      </div>
      <div class="column">
        <Preview/>
        <div class="pair">
          <Strips/>
          <Printing/>
        </div>
        <Warnings/>
      </div>
    </main>
    <tooltips.Tooltips/>
  </div>
}
