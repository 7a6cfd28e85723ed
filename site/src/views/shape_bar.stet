// The inks, and the buttons for the selected shape. They're always drawn, so that the timeline
// below doesn't jump when a shape is picked in it.
import icons
import ../rules/ink { Ink }
import ../state/editor
import ../state/posing
import ../state/selection
import ../state/tools
import ./controls { IconButton }

pub view ShapeBar() {
  live is_hidden = posing.current?.is_hidden else false

  <div class="shape-bar">
    <Inks/>
    <fieldset aria-label="Selected shape" disabled={editor.selected is none}>
      <input
        aria-label="Shape name"
        placeholder="No shape picked"
        maxlength="30"
        key={editor.selected?.id else 0}
        value={editor.selected?.name else ""}
        on.input={selection.rename(value)}
      />
      <IconButton
        icon={if selection.is_keyed { icons.diamond_minus } else { icons.diamond_plus }}
        label={if selection.is_keyed { "Remove this key" } else { "Add a key here" }}
        disabled={not selection.can_toggle_key}
        on.click={selection.toggle_key()}
      />
      <IconButton
        icon={if @is_hidden { icons.eye } else { icons.eye_off }}
        label={if @is_hidden { "Show" } else { "Hide" }}
        on.click={posing.make(:set_hidden(not @is_hidden))}
      />
      <IconButton icon={icons.flip_vertical_2} label="Mirror" on.click={posing.make(:mirror)}/>
      <IconButton icon={icons.copy_icon} label="Duplicate" on.click={selection.duplicate()}/>
      <IconButton icon={icons.trash_2} label="Delete" on.click={selection.delete()}/>
    </fieldset>
  </div>
}

view Inks() {
  live current = editor.selected?.ink else tools.chosen_ink

  <div class="inks" role="group" aria-label="Inks">
    for choice in Ink.all {
      <button
        class="plain ink"
        aria-label={choice.label}
        data-tip={choice.label}
        aria-pressed={choice == @current}
        style.background-color={choice.color}
        on.click={
          tools.pick_ink(choice)
          selection.recolor(choice)
        }
      ></button>
    }
  </div>
}
