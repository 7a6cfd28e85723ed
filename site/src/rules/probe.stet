// Follows a colour between a scene's rows, where a slanting edge or the end of a tip can lie.
import ./grating { Band, widest_repeat }
import ./ink { Ink }
import ./scene { Scene, Stretch, middle }

// Levels begin as whole numbers. `are_bridged` halves the step between two each time that it halves
// a gap, which is less than a repeat. So every level is a whole number of these parts of a tenth.
const parts = F64(1 << widest_repeat.bit_width())

// All of a row's stretches ask about the same few lines between it and the next. So a probe reads
// each line once, and keeps it by its level in parts. That's all that its methods change.
pub type Probe { scene: read Scene, lines: Map<Int, List<Stretch>> = Map() }

pub fn Probe.new(scene: Scene) -> Probe { Probe { scene } }

fn Probe.line(edit self, level: F64) -> edit List<Stretch> {
  key = (level * parts).to_int_clamped()
  if not @lines.has(key) { @lines[key] = @scene.line(level) }
  @lines[key]
}

// Whether two stretches, in neighbouring rows and near each other, are in one piece.
pub fn Probe.are_joined(edit self, a: Stretch, b: Stretch) -> Bool {
  a.ink == b.ink and @are_bridged(a.ink, a.band, middle(a.top), b.band, middle(b.top))
}

// Whether a stretch's colour goes on to a line that's close by, and is still thin there.
pub fn Probe.is_thin_as_far_as(edit self, stretch: Stretch, level: F64) -> Bool {
  scene = @scene
  if level < 0.0 or level >= F64(scene.page.height()) { return false }
  line = @line(level)
  (from, to) = scene.near(stretch, line)
  line[from..to]
    .filter(next => next.ink == stretch.ink and scene.is_thin(next))
    .any(next => @are_bridged(stretch.ink, stretch.band, middle(stretch.top), next.band, level))
}

// A slanting edge steps sideways between rows, so two bands needn't touch to be in one piece. Then
// their colour goes on half way between them, and each look there at least halves the gap.
fn Probe.are_bridged(edit self, ink: Ink, a: Band, a_level: F64, b: Band, b_level: F64) -> Bool {
  if a.touches(b) { return true }
  x = (min(a.right, b.right) + max(a.left, b.left)) / 2
  level = (a_level + b_level) / 2.0
  line = @line(level)
  found = line[line.partition_point(stretch => stretch.band.right <= x)]
  bridge = found.band
  found.ink == ink
    and @are_bridged(ink, a, a_level, bridge, level)
    and @are_bridged(ink, bridge, level, b, b_level)
}
