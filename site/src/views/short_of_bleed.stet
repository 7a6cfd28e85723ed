// Lists the shapes that are short of the bleed.
import icons { Icon }
import ../rules/project { Shape }
import ../state/checks
import ../state/editor
import ../state/playback
import ./warning_rows { WarningRow, WarningRows }

pub view ShortOfBleed() {
  if editor.project.bleed_mm == 0 { return }
  <section class="panel" id="short" aria-label="Short of the bleed">
    <h2>"Short of the bleed"</h2>
    if checks.short.all(found => found.is_empty()) {
      <p class="note">
        if editor.project.reflects_edges {
          "Nothing. The page's edges are reflected into the bleed."
        } else {
          "Nothing. Every shape at the page's edge goes on to the bleed's."
        }
      </p>
      return
    }
    <p class="note">
      if editor.project.reflects_edges {
        "The reflection would have a white line where the knife goes. Draw these past the trim "
        "line, or move them in from it."
      } else {
        "A knife that slips would leave a white line. Draw these out to the edge of the bleed, or "
        "move them in from the trim line."
      }
    </p>
    <WarningRows>
      for shape in editor.project.shapes.reversed() { <ShortRow shape={shape}/> }
    </WarningRows>
  </section>
}

view ShortRow(shape: Shape) {
  if not checks.short.any(found => found.any(it => it.shape == shape.id)) { return }
  <WarningRow name={shape.name}>
    view sign() { <Icon name={icons.scissors} class="thin"/> }
    for frame, found in checks.short key frame {
      own = found.first_where(it => it.shape == shape.id) else continue
      sides = own.sides.map(side => side.name).join(", ")
      <button
        class="small"
        aria-label="{shape.name}, frame {frame + 1}: {sides}"
        on.click={playback.go_to_shape(shape.id, frame)}
      >
        "Frame {frame + 1}: {sides}"
      </button>
    }
  </WarningRow>
}
