// The loop's frames side by side, and under them a row of keys for each shape.
import icons { Icon }
import extra/sortable { Sortable }
import ../rules/project { Shape }
import ../state/checks
import ../state/editor
import ../state/playback
import ./figures { Figures }

pub view Timeline() {
  <section class="panel timeline" aria-label="Keyframes">
    <div class="timeline-head">
      <div class="timeline-title">
        <h2>"Keyframes"</h2>
        <p class="note"><i class="mark key"></i>" key "<i class="mark between"></i>" in between"</p>
      </div>
      <Filmstrip/>
    </div>
    if editor.project.shapes.is_empty() {
      <p class="note">"Each shape that you draw gets a row here."</p>
    }
    <Sortable
      items={editor.project.shapes.reversed()}
      id={shape => shape.id}
      name={shape => shape.name}
      label="Shapes, from front to back"
      by_handle_only
      on.move={reorder(value)}
    >
      view row(shape) { <ShapeRow shape={shape}/> }
    </Sortable>
  </section>
}

fn reorder(move: sortable.Move<Int>) {
  var front_first = editor.project.shapes.reversed()
  move.apply(edit front_first, shape => shape.id)
  editor.change(it => it.shapes = front_first.reversed())
}

view Filmstrip() {
  live size = editor.project.page.size()

  <div class="frames" style.--aspect={@size.x / @size.y}>
    for index, figures in editor.drawings key index {
      <button
        class="plain thumbnail"
        aria-label="Frame {index + 1}"
        aria-pressed={index == editor.frame}
        on.click={playback.go_to_frame(index)}
      >
        <svg viewBox="0 0 {@size.x} {@size.y}" aria-hidden="true">
          <Figures figures={figures}/>
        </svg>
        <span class="frame-number">"{index + 1}"</span>
        if not checks.flags[index].is_empty() {
          <span class="thumbnail-flag"><Icon name={icons.triangle_alert} class="thin"/></span>
        }
      </button>
    }
  </div>
}

view ShapeRow(shape: Shape) {
  live is_selected = editor.selected?.id == shape.id

  <div class="shape-row" class.selected={@is_selected}>
    <button class="plain shape-name" aria-pressed={@is_selected} on.click={editor.select(shape.id)}>
      <i class="dot" style.background-color={shape.ink.color}></i>
      <span>{shape.name}</span>
    </button>
    <div class="frames">
      for index in 0..editor.project.grating.frames { <Cell shape={shape} index={index}/> }
    </div>
  </div>
}

table Mark | label: Str {
  key      | "key"
  between  | "in between"
  hidden   | "hidden"
}

// The filmstrip and the names reach the same places by keyboard, so Tab skips these.
view Cell(shape: Shape, index: Int) {
  frame = editor.project.frame(index)
  flag = checks.flags[index].first_where(it => it.shape == shape.id)
  warning = flag.map(it => ", {it.cause.label}") else ""
  mark: Mark = if shape.track.pose(frame).is_hidden {
    :hidden
  } else if shape.track.has_key(frame) {
    :key
  } else {
    :between
  }

  <button
    class="plain cell"
    class.current={index == editor.frame}
    tabindex="-1"
    aria-label="{shape.name}, frame {index + 1}: {mark.label}{warning}"
    on.click={playback.go_to_shape(shape.id, index)}
  >
    <i class="mark {mark.name}"></i>
    if flag is not none { <Icon name={icons.triangle_alert} class="thin"/> }
  </button>
}
