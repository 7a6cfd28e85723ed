// Finds the thin parts of a finished frame: a leg or a long tip on a wide shape, a sliver that
// peeps out from behind another, or a narrow gap. It reads the frame a row at a time.
import ./grating { Band }
import ./ink { Ink }
import ./page { Page }
import ./project { Figure }

pub const row_height = 4

// Every curve and corner is thin at its very end. That's only missed if it's 4 mm tall or more, or
// is a claw, which is at least 2 mm tall and twice as tall as it's wide.
const rows_in_a_tip = 10
const shortest_claw = 20

// What shows at a place: the shape that's in front, or bare paper.
pub type Source = shape(id: Int) | gap

// A stretch of one colour along a row, and all that shows in it, from left to right.
pub data Run { top: Int, band: Band, ink: Ink, sources: List<Source> } where sources.size > 0

// A frame's drawing on its page, whose strips come once in every `repeat`.
data Scene { figures: [Figure], page: Page, repeat: Int }

// White that reaches either side goes on into the sheet's margin.
fn Run.is_thin(self, scene: Scene) -> Bool {
  meets_margin = @ink == :paper and (@band.left == 0 or @band.right == scene.page.width())
  @band.width() < scene.repeat and not meets_margin
}

// Thin runs that join from row to row, listed from the top down.
data Patch { runs: List<Run> }

fn Patch.rows(self) -> Int { (@runs[@runs.size - 1].top - @runs[0].top) / row_height + 1 }

// Its ends lie between the rows, so its height is found to a tenth of a millimetre.
fn Patch.is_claw(self, scene: Scene) -> Bool {
  widest = @runs.map(run => run.band.width()).max() else panic("a patch has a run")
  least = max(shortest_claw, 2 * widest)
  if (@rows() + 1) * row_height <= least { return false }

  (first, last) = (@runs[0].top, @runs[@runs.size - 1].top)
  above = @reach(first, -1, scene)
  below = @reach(last, 1, scene)
  above + (last - first + 1) + below >= least
}

// How many tenths it goes on for, up or down, from the line where one of its rows was read.
fn Patch.reach(self, top: Int, direction: Int, scene: Scene) -> Int {
  ends = @runs.filter(run => run.top == top)
  for steps in 1..row_height {
    level = middle(top) + F64(steps * direction)
    if not ends.any(run => is_thin_as_far_as(run, level, scene)) { return steps - 1 }
  }

  row_height - 1
}

fn Patch.leads_to(self, run: Run, scene: Scene) -> Bool {
  for above in reverse @runs {
    if above.top < run.top - row_height { break }
    if are_joined(above, run, scene) { return true }
  }

  false
}

// The runs to mark on a frame, whose strips come once in every `repeat`.
pub fn thin_details(figures: [Figure], page: Page, repeat: Int) -> List<Run> {
  scene = Scene { figures, page, repeat }
  rows = List.filled_by(page.height() / row_height, i => read_row(scene, middle(i * row_height)))
  var patches = List<Patch>()
  for row in rows {
    for run in row {
      if run.is_thin(scene) { extend(edit patches, run, scene) }
    }
  }

  patches.retain(patch => {
    patch.rows() >= rows_in_a_tip
      or not patch.runs.any(run => is_held(run, rows, scene))
      or patch.is_claw(scene)
  })

  patches.flat_map(patch => patch.runs)
}

fn middle(top: Int) -> F64 { F64(top + row_height / 2) }

// A run that joins several patches makes one of them all.
fn extend(edit patches: List<Patch>, run: Run, scene: Scene) {
  first = patches.find_where(patch => patch.leads_to(run, scene))
  index = first else return patches.push(Patch { runs: [run] })
  for later in reverse index + 1..patches.size {
    if not patches[later].leads_to(run, scene) { continue }
    other = patches.remove(later)
    patches[index].runs += other.runs
    patches[index].runs.sort_by(it => it.top)
  }

  patches[index].runs.push(run)
}

// Whether it joins something wide, in the row above or below.
fn is_held(run: Run, rows: [List<Run>], scene: Scene) -> Bool {
  own = run.top / row_height
  rows[max(own - 1, 0)..min(own + 2, rows.size)].any(row => {
    row.any(other => not other.is_thin(scene) and are_joined(run, other, scene))
  })
}

// Whether its colour goes on to a line that's close by, and is still thin there.
fn is_thin_as_far_as(run: Run, level: F64, scene: Scene) -> Bool {
  if level < 0.0 or level >= F64(scene.page.height()) { return false }
  read_row(scene, level).any(next => {
    next.ink == run.ink
      and next.is_thin(scene)
      and gap(run, next).width() < scene.repeat
      and are_bridged(run, middle(run.top), next, level, scene)
  })
}

fn are_joined(a: Run, b: Run, scene: Scene) -> Bool {
  a.ink == b.ink
    and (a.top - b.top).abs() == row_height
    and gap(a, b).width() < scene.repeat
    and are_bridged(a, middle(a.top), b, middle(b.top), scene)
}

// Its width is 0 if the runs just touch, and negative if they overlap.
fn gap(a: Run, b: Run) -> Band {
  Band { left: min(a.band.right, b.band.right), right: max(a.band.left, b.band.left) }
}

// A slanting edge steps sideways between rows, so two runs needn't overlap to be in one piece. Then
// their colour goes on half way between them, and each look there at least halves the gap.
fn are_bridged(a: Run, a_level: F64, b: Run, b_level: F64, scene: Scene) -> Bool {
  between = gap(a, b)
  if between.width() <= 0 { return true }
  (x, level) = ((between.left + between.right) / 2, (a_level + b_level) / 2.0)
  bridge = read_row(scene, level).first_where(run => run.band.has(x)) else panic("a row is full")
  bridge.ink == a.ink
    and are_bridged(a, a_level, bridge, level, scene)
    and are_bridged(bridge, level, b, b_level, scene)
}

data Edge { x: Int, figure: Int, winding: Int }

// The colours that show along a level line, from left to right.
fn read_row(scene: Scene, level: F64) -> List<Run> {
  figures = scene.figures
  top = level.floor().to_int_clamped() / row_height * row_height
  var runs = List<Run>(), windings = List.filled(figures.size, 0)
  for edge in edges(scene, level) {
    front = windings.find_last_where(winding => winding != 0)
    match front {
      some(index) => paint(edit runs, top, edge.x, figures[index].ink, :shape(figures[index].id))
      none => paint(edit runs, top, edge.x, :paper, :gap)
    }

    windings[edge.figure] += edge.winding
  }

  paint(edit runs, top, scene.page.width(), :paper, :gap)
  runs
}

fn edges(scene: Scene, y: F64) -> List<Edge> {
  var found = List<Edge>()
  for index, figure in scene.figures {
    for crossing in figure.outline.crossings(y) {
      x = crossing.x.round().to_int_clamped(0, scene.page.width())
      found.push(Edge { x, figure: index, winding: crossing.winding })
    }
  }

  found.sorted_by(edge => edge.x)
}

// Carries a row on as far as `right`.
fn paint(edit runs: List<Run>, top: Int, right: Int, ink: Ink, source: Source) {
  left = runs.last()?.band.right else 0
  if right == left { return }
  if runs.last()?.ink == ink {
    edit run = runs[runs.size - 1]
    run.band.right = right
    if not run.sources.has(source) { run.sources.push(source) }
  } else {
    runs.push(Run { top, band: Band { left, right }, ink, sources: [source] })
  }
}
