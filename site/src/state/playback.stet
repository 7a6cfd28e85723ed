// The playhead, which is how far the overlay has been slid.
import ./editor

// In strips, so a whole number shows that frame alone.
var playhead = 0.0

pub var is_playing = not Window.matches_media("(prefers-reduced-motion: reduce)")
pub var frames_a_second = 5

// At rest, the overlay is on the frame that's being drawn, or this far to one side of it.
var nudge = 0.0

live strips_slid = if @is_playing { @playhead } else { F64(editor.frame) + @nudge }
pub live position = @strips_slid.floor_mod(F64(editor.project.grating.frames))
pub live frame_shown = @position.round().to_int_clamped() % editor.project.grating.frames

task slide_overlay {
  run while @is_playing

  var before = await Window.next_frame()
  loop {
    now = await Window.next_frame()

    // A hidden tab gets no frames, so the gap is limited.
    @playhead = @position + min(now - before, 100.0) / 1000.0 * F64(@frames_a_second)
    before = now
  }
}

pub fn toggle() {
  if @is_playing { return scrub(@position.round()) }
  @playhead = @position
  @is_playing = true
}

// Stops the overlay there, and opens the nearest frame for drawing.
pub fn scrub(strips: F64) {
  @is_playing = false
  @nudge = strips - strips.round()
  editor.choose_frame(strips.round().to_int_clamped())
}

// A loop that's playing goes on, so that she can watch it while she poses each frame.
pub fn go_to_frame(index: Int) {
  @nudge = 0.0
  editor.choose_frame(index)
}

// Picks a shape, and opens one of its frames.
pub fn go_to_shape(id: Int, frame: Int) {
  editor.select(id)
  go_to_frame(frame)
}

pub fn set_speed(speed: Int) { @frames_a_second = speed }
