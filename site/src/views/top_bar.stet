import icons { Icon }
import ../state/editor
import ./controls { IconButton }
import ./print_dialog { PrintDialog }

pub view TopBar() {
  var is_printing = false

  <header class="top-bar">
    <img src="/icon.svg" alt="" width="30" height="30"/>
    <h1>"Moving Picture Book Pages"</h1>
    <input
      class="title"
      aria-label="Title"
      placeholder="Name this page"
      maxlength="60"
      value={editor.project.title}
      on.input={editor.set_title(value)}
    />
    <div class="actions">
      <IconButton
        icon={icons.undo_2}
        label="Undo"
        disabled={not editor.can_undo}
        on.click={editor.step_back()}
      />
      <IconButton
        icon={icons.redo_2}
        label="Redo"
        disabled={not editor.can_redo}
        on.click={editor.step_forward()}
      />
      <button class="primary" on.click={@is_printing = true}><Icon name={icons.printer}/>"Print"</button>
    </div>
  </header>
  if @is_printing { <PrintDialog on.close={@is_printing = false}/> }
}
