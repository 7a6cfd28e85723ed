// The project that's open, its history, and where the illustrator is in it.
import storage
import extra/undo
import ../rules/grating { FrameCount, StripWidth }
import ../rules/hornbill { hornbill }
import ../rules/page { Bleed, Page }
import ../rules/project { Project }

// Changes that come in a run, and are undone together.
pub type Run = frame_count | strip_width | title | shape_name | nudges

live slot = storage.slot("project", hornbill(), area: :unsent, on.outside_change: forget_history())
var history = undo.History<Project>.new(max_steps: 200)
var latest_run: Run? = none
var chosen_frame = 0
var selected_id: Int? = none

// What the project would be if the drag that's under way ended now.
var draft: Project? = none

// This goes up at each interruption, so that a drag can tell that it's out of date.
pub var revision = 0

pub live project = @draft else @slot.value
pub live frame = min(@chosen_frame, @project.grating.frames - 1)
pub live selected = @project.shapes.first_where(shape => shape.id == @selected_id)
pub live is_unreadable = @slot.is_unreadable
pub live can_undo = @history.can_undo()
pub live can_redo = @history.can_redo()
pub live drawings = @project.drawings()

// The part of the drawing that the stage shows.
pub live stage = @project.page.with_bleed(@project.bleed_mm).bounds()

// The project without the draft, for work that's too slow to do at each move of the pointer.
pub live settled = @slot.value
pub live settled_drawings = @settled.drawings()

pub fn choose_frame(index: Int) {
  @chosen_frame = index.floor_mod(@project.grating.frames)
  interrupt()
}

pub fn select(id: Int?) {
  @selected_id = id
  interrupt()
}

// Saves a change as a step that can be undone, unless it changes nothing.
pub fn change(make_change: fn(edit Project), run: Run? = none) {
  var changed = copy @slot.value
  make_change(edit changed)
  if changed == @slot.value { return }
  if run is none or run != @latest_run { @history.record(@slot.value) }
  save(changed)
  @latest_run = run
}

// Shows a change in place of the last one that was tried, without saving it.
pub fn try_out(make_change: fn(edit Project)) {
  var changed = copy @slot.value
  make_change(edit changed)
  @draft = changed
}

pub fn keep_draft() {
  if @draft.take() is some(kept) { change(it => it = kept) }
  interrupt()
}

pub fn step_back() {
  var earlier = copy @slot.value
  if @history.undo(edit earlier) { save(earlier) }
}

pub fn step_forward() {
  var later = copy @slot.value
  if @history.redo(edit later) { save(later) }
}

pub fn set_title(title: Str) { change(it => it.title = title, run: :title) }

pub fn set_frames(count: FrameCount) { change(it => it.grating.frames = count, run: :frame_count) }

pub fn set_strip(width: StripWidth) { change(it => it.grating.strip = width, run: :strip_width) }

pub fn set_page(page: Page, scales_drawing: Bool) { change(it => it.resize(page, scales_drawing)) }

pub fn set_bleed(bleed_mm: Bleed) { change(it => it.bleed_mm = bleed_mm) }

pub fn set_reflection(is_on: Bool) { change(it => it.reflects_edges = is_on) }

fn save(changed: Project) {
  @slot.set(changed)
  interrupt()
}

// Undoing past another tab's change would erase it.
fn forget_history() {
  @history.clear()
  interrupt()
}

// Ends whatever was under way.
pub fn interrupt() {
  @latest_run = none
  @draft = none
  @revision += 1
}
