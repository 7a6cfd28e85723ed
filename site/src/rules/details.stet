// Finds the thin parts of a finished frame: a leg or a long tip on a wide shape, a sliver that
// peeps out from behind another, or a narrow gap. scene.stet reads the frame's colours, and
// patches.stet joins the thin stretches up. This file judges which of the patches to mark.
import ./page { Page }
import ./patches { Patch, patches }
import ./probe { Probe }
import ./project { Figure }
import ./scene { Scene, Stretch, middle, row_height }

const shortest_claw = 20

// The stretches to mark on a frame, whose strips come once in every `repeat`. Every curve and
// corner is thin at its very end, and nobody misses such a tip. So a patch that's held by something
// wide is marked only if it's tall, or is a claw.
pub fn thin_details(figures: [Figure], page: Page, repeat: Int) -> List<Stretch> {
  scene = Scene(figures, page, repeat)
  var probe = Probe(scene), marks = List<Stretch>()
  for _, patch in patches(scene, (a, b) => probe.are_joined(a, b)) {
    is_marked = patch.is_tall()
      or not is_held(patch, scene, (a, b) => probe.are_joined(a, b))
      or is_claw(patch, (end, level) => probe.is_thin_as_far_as(end, level))
    if is_marked { marks += patch.stretches }
  }

  marks
}

// Whether any of its stretches joins something wide, in the row above or below.
fn is_held(patch: Patch, scene: Scene, are_joined: fn(Stretch, Stretch) -> Bool) -> Bool {
  for stretch in patch.stretches {
    own = stretch.top / row_height
    for index in [own - 1, own + 1] {
      row = scene.rows.get(index) else continue
      (from, to) = scene.near(stretch, row)
      if row[from..to].any(it => not scene.is_thin(it) and are_joined(stretch, it)) { return true }
    }
  }

  false
}

// A claw is at least 2 mm tall, and twice as tall as it's wide. Its ends lie between the rows, so
// its height is found to a tenth of a millimetre, unless it has too few rows for that to matter.
fn is_claw(patch: Patch, is_thin_as_far_as: fn(Stretch, F64) -> Bool) -> Bool {
  widest = patch.stretches.map(it => it.band.width()).max() else panic("a patch has a stretch")
  least = max(shortest_claw, 2 * widest)
  if (patch.rows() + 1) * row_height <= least { return false }

  (first, last) = (patch.first_top(), patch.last_top())
  above = reach(patch, first, -1, is_thin_as_far_as)
  below = reach(patch, last, 1, is_thin_as_far_as)
  above + (last - first + 1) + below >= least
}

// How many tenths a patch goes on for, up or down, from the middle of its row at `top`.
fn reach(
  patch: Patch,
  top: Int,
  direction: Int,
  is_thin_as_far_as: fn(Stretch, F64) -> Bool,
) -> Int {
  ends = patch.stretches.filter(stretch => stretch.top == top)
  for steps in 1..row_height {
    level = middle(top) + F64(steps * direction)
    if not ends.any(end => is_thin_as_far_as(end, level)) { return steps - 1 }
  }

  row_height - 1
}
