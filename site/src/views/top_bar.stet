import icons { Icon }
import uploads
import widgets/menus
import ../rules/hornbill { hornbill }
import ../rules/project { Project }
import ../state/editor
import ../state/project_files
import ../state/undoing
import ./controls { IconButton }
import ./help { Help }
import ./print_dialog { PrintDialog }

pub view TopBar() {
  var is_printing = false
  var shows_help = false

  <header class="top-bar">
    <img src="/icon.svg" alt="" width="30" height="30"/>
    <h1>"Moving Picture Book Pages"</h1>
    <input
      class="title"
      aria-label="Title"
      placeholder="Name this page"
      maxlength="60"
      value={editor.project.title}
      on.input={editor.set_title(value)}
    />
    <div class="actions">
      <IconButton
        icon={icons.undo_2}
        label="Undo"
        disabled={not undoing.can_undo}
        on.click={undoing.undo()}
      />
      <IconButton
        icon={icons.redo_2}
        label="Redo"
        disabled={not editor.can_redo}
        on.click={editor.step_forward()}
      />
      <FileButtons/>
      <IconButton
        icon={icons.circle_question_mark}
        label="How it works"
        on.click={@shows_help = true}
      />
      <button class="primary" on.click={@is_printing = true}>
        <Icon name={icons.printer}/>"Print"
      </button>
    </div>
  </header>
  if editor.is_unreadable {
    <p class="alert warning" role="alert">
      "The drawing that this browser kept couldn't be read, so here is the hornbill."
    </p>
  }
  if @shows_help { <Help on.close={@shows_help = false}/> }
  if @is_printing { <PrintDialog on.close={@is_printing = false}/> }
}

view FileButtons() {
  <menus.Menu class="ghost">
    view label() { "New" }
    <menus.MenuItem on.click={project_files.start(Project(""))}>"Blank page"</menus.MenuItem>
    <menus.MenuItem on.click={project_files.start(hornbill())}>"The hornbill"</menus.MenuItem>
  </menus.Menu>
  <uploads.FileButton
    class="ghost"
    accept=".json"
    multiple={false}
    on.files={for file in value { project_files.open(file) }}
  >
    "Open"
  </uploads.FileButton>
  <button
    class="ghost"
    data-tip="Download this drawing, to open later"
    on.click={project_files.save()}
  >
    "Save"
  </button>
}
