// The line under the stage that names the open frame's shapes that are off the picture.
import ../state/checks
import ../state/editor

const most_names = 4

// Its room is kept while it's empty, so that nothing jumps.
pub view OffPicture() {
  live off = checks.flags[editor.frame].filter(flag => flag.cause == :off_picture)
  live names: List<Text> = editor.project.shapes.reversed()
    .filter(shape => @off.any(flag => flag.shape == shape.id))
    .map(shape => if shape.name.is_blank() { "Unnamed" } else { shape.name })

  <div class="under-stage">
    if not @names.is_empty() {
      <p class="note" id="off-picture"><b>"Off the picture:"</b>" {in_words(@names)}."</p>
    }
  </div>
}

// Such as "Eye, Bill and Casque".
fn in_words(names: [Text]) -> Text {
  var parts: List<Text> = names[..min(names.size, most_names)]
  if names.size > most_names { parts.push("{names.size - most_names} more") }
  last = parts.pop() else panic("there's nothing to name")
  if parts.is_empty() { last } else { "{parts.join(", ")} and {last}" }
}
