// The stage, with its tools.
import icons
import ../rules/pose { fewest_nodes }
import ../state/editor
import ../state/posing
import ../state/tools { Tool }
import ./controls { IconButton }
import ./off_picture { OffPicture }
import ./shape_bar { ShapeBar }
import ./stage { Stage }

pub view Drawing() {
  <section class="panel" aria-label="Drawing">
    <header>
      <h2>"Frame {editor.frame + 1}"</h2>
      <Tools/>
      <div class="segmented" role="group" aria-label="What a change applies to">
        <button
          class="small"
          data-tip="A change makes a keyframe here"
          aria-pressed={posing.reach == :this_frame}
          on.click={posing.set_reach(:this_frame)}
        >
          "This frame"
        </button>
        <button
          class="small"
          data-tip="A change applies to the whole loop"
          aria-pressed={posing.reach == :all_frames}
          on.click={posing.set_reach(:all_frames)}
        >
          "All frames"
        </button>
      </div>
    </header>
    <Stage/>
    <OffPicture/>
    <ShapeBar/>
    <div class="hint">
      <p class="note">{tools.tool.hint}</p>
      <NodeButtons/>
    </div>
  </section>
}

view NodeButtons() {
  index = posing.picked_node else return
  pose = posing.current else return
  is_corner = pose.nodes[index].is_corner

  <button class="small" on.click={posing.make(:set_corner(index, not is_corner))}>
    if is_corner { "Make smooth" } else { "Make sharp" }
  </button>
  <button
    class="small"
    disabled={pose.nodes.size == fewest_nodes}
    on.click={posing.remove_picked_node()}
  >
    "Remove point"
  </button>
}

view Tools() {
  <div class="tools" role="group" aria-label="Tools">
    for tool in Tool.all {
      <IconButton
        icon={icon_of(tool)}
        label="{tool.label} tool"
        aria-pressed={tool == tools.tool}
        on.click={tools.pick(tool)}
      />
    }
  </div>
}

fn icon_of(tool: Tool) -> icons.Drawing {
  match tool {
    :move => icons.mouse_pointer_2
    :reshape => icons.spline_pointer
    :oval => icons.circle
    :box => icons.square
    :freehand => icons.pencil
    :polygon => icons.pentagon
  }
}
