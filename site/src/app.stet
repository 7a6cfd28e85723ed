import ./state/editor
import ./views/preview { Preview }
import ./views/stage { Stage }
import ./views/timeline { Timeline }

view Page() {
  <div class="studio">
    <h1>"Moving Picture Book Pages"</h1>
    <main>
      <div class="column">
        <section class="panel" aria-label="Drawing">
          <header><h2>"Frame {editor.frame + 1}"</h2></header>
          <Stage/>
        </section>
        <Timeline/>
      </div>
      <div class="column">
        <Preview/>
      </div>
    </main>
  </div>
}
