// The frame that's being drawn.
import ../rules/geometry { Vec }
import ../rules/handles { Handle, mark_scale, surround }
import ../rules/tiles { tiles }
import ../state/editor
import ../state/keyboard
import ../state/pointer
import ../state/posing
import ../state/tools
import ./figures { Figures }
import ./fitting { Fitted }
import ./thin_marks { ThinMarks }

pub view Stage() {
  live corner = editor.stage.low
  live size = editor.stage.size()

  <Fitted size={@size}>
    <svg
      id="stage"
      class.sketching={tools.tool.draws()}
      viewBox="{@corner.x} {@corner.y} {@size.x} {@size.y}"
      style.--mark-scale={mark_scale(editor.stage)}
      role="application"
      aria-label="The drawing on frame {editor.frame + 1}"
      tabindex="0"
      on.keydown={keyboard.nudge(event)}
      on.pointerdown={pointer.press(event)}
      on.pointermove={pointer.move(event)}
      on.pointerup={pointer.release(event)}
      on.pointercancel={pointer.cancel(event)}
    >
      <OpenFrame/>
      if editor.project.bleed_mm > 0 { <TrimLine/> }
      <ThinMarks/>
      <OnionSkin/>
      <Selection/>
      <Guide/>
    </svg>
  </Fitted>
}

view OpenFrame() {
  project = editor.project
  figures = editor.drawings[editor.frame]

  for i, tile in tiles(project.page, project.bleed_mm, project.reflects_edges) key i {
    area = tile.area.bounds()
    <clipPath id="stage-tile{i}">
      <rect x={area.low.x} y={area.low.y} width={area.size().x} height={area.size().y}/>
    </clipPath>
    <g clip-path="url(#stage-tile{i})">
      if tile.is_reflection() {
        <Figures
          figures={figures.filter(it => tile.needs(it.outline))}
          class="reflection"
          pointer-events="none"
          transform="matrix({tile.matrix()})"
        />
      } else {
        <Figures figures={figures} class="figures"/>
      }
    </g>
  }
}

// It's black and white, so that it shows on any ink.
view TrimLine() {
  page = editor.project.page

  <rect class="trim" width={page.width()} height={page.height()}/>
  <rect class="trim dashes" width={page.width()} height={page.height()}/>
}

// Where the selected shape is on the frames before and after this one.
view OnionSkin() {
  for step in [-1, 1] {
    figures = editor.drawings[(editor.frame + step).floor_mod(editor.drawings.size)]
    if figures.first_where(figure => figure.id == editor.selected?.id) is some(ghost) {
      <path class="onion" d={ghost.outline.path()}/>
    }
  }
}

fn points(places: [Vec]) -> Text { places.map(place => "{place.x},{place.y}").join(" ") }

view Selection() {
  pose = posing.current else return

  <path class="edge" d={pose.outline().path()}/>
  if tools.tool == :move {
    <polygon class="surround" points={points(surround(pose, editor.stage))}/>
  }
  for i, handle in posing.shown_handles key i { <HandleMark handle={handle}/> }
}

view HandleMark(handle: Handle) {
  <g transform="translate({handle.at.x} {handle.at.y}) scale({mark_scale(editor.stage)})">
    if handle == posing.picked { <circle class="edge" r="30"/> }
    match handle.grip {
      :side(_) => <rect class="handle" x="-11" y="-11" width="22" height="22" rx="4"/>
      :knob => <circle class="handle solid" r="15"/>
      :node(index) => <circle class="handle" class.solid={index == posing.picked_node} r="12"/>
      :edge(_) => <circle class="handle solid" r="7"/>
      :body | :pivot => <path
        class="handle"
        d="M-14 0a14 14 0 0 0 28 0a14 14 0 0 0-28 0M-22 0h44M0-22v44"
      />
    }
  </g>
}

view Guide() {
  <polyline class="edge" points={points(pointer.guide)}/>
  for i, corner in tools.corners key i {
    <circle
      class="handle"
      class.solid={i == 0}
      cx={corner.x}
      cy={corner.y}
      r={14.0 * mark_scale(editor.stage)}
      style.stroke-width={4.0 * mark_scale(editor.stage)}
    />
  }
}
