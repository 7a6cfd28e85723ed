// Finds the thin parts of a finished frame: a leg or a long tip on a wide shape, a sliver that
// peeps out from behind another, or a narrow gap. It reads the frame a row at a time.
import ./grating { Band, picture_height, picture_width }
import ./ink { Ink }
import ./project { Figure }

pub const row_height = 4

// Every curve and corner is thin at its very end. That's only missed if it's 4 mm tall or more, or
// is a claw, which is at least 2 mm tall and twice as tall as it's wide.
const rows_in_a_tip = 10
const shortest_claw = 20

// What shows at a place: the shape that's in front, or bare paper.
pub type Source = shape(id: Int) | gap

// A stretch of one colour along a row, and all that shows in it, from left to right.
pub data Run { top: Int, band: Band, ink: Ink, sources: List<Source> } where sources.size > 0

// White that reaches either side goes on into the sheet's margin.
fn Run.is_thin(self, repeat: Int) -> Bool {
  meets_margin = @ink == :paper and (@band.left == 0 or @band.right == picture_width)
  @band.width() < repeat and not meets_margin
}

// Thin runs that join from row to row, listed from the top down.
data Patch { runs: List<Run> }

fn Patch.rows(self) -> Int { (@runs[@runs.size - 1].top - @runs[0].top) / row_height + 1 }

// Its ends lie between the rows, so its height is found to a tenth of a millimetre.
fn Patch.is_claw(self, figures: [Figure], repeat: Int) -> Bool {
  widest = @runs.map(run => run.band.width()).max() else panic("a patch has a run")
  least = max(shortest_claw, 2 * widest)
  if (@rows() + 1) * row_height <= least { return false }

  (first, last) = (@runs[0].top, @runs[@runs.size - 1].top)
  above = @reach(first, -1, figures, repeat)
  below = @reach(last, 1, figures, repeat)
  above + (last - first + 1) + below >= least
}

// How many tenths it goes on for, up or down, from the line where one of its rows was read.
fn Patch.reach(self, top: Int, direction: Int, figures: [Figure], repeat: Int) -> Int {
  ends = @runs.filter(run => run.top == top)
  for steps in 1..row_height {
    level = middle(top) + F64(steps * direction)
    if not ends.any(run => is_thin_as_far_as(run, level, figures, repeat)) { return steps - 1 }
  }

  row_height - 1
}

fn Patch.leads_to(self, run: Run, figures: [Figure], repeat: Int) -> Bool {
  for above in reverse @runs {
    if above.top < run.top - row_height { break }
    if are_joined(above, run, figures, repeat) { return true }
  }

  false
}

// The runs to mark on a frame, whose strips come once in every `repeat`.
pub fn thin_details(figures: [Figure], repeat: Int) -> List<Run> {
  rows = List.filled_by(picture_height / row_height, i => read_row(figures, middle(i * row_height)))
  var patches = List<Patch>()
  for row in rows {
    for run in row {
      if run.is_thin(repeat) { extend(edit patches, run, figures, repeat) }
    }
  }

  patches.retain(patch => {
    patch.rows() >= rows_in_a_tip
      or not patch.runs.any(run => is_held(run, rows, figures, repeat))
      or patch.is_claw(figures, repeat)
  })

  patches.flat_map(patch => patch.runs)
}

fn middle(top: Int) -> F64 { F64(top + row_height / 2) }

// A run that joins several patches makes one of them all.
fn extend(edit patches: List<Patch>, run: Run, figures: [Figure], repeat: Int) {
  first = patches.find_where(patch => patch.leads_to(run, figures, repeat))
  index = first else return patches.push(Patch { runs: [run] })
  for later in reverse index + 1..patches.size {
    if not patches[later].leads_to(run, figures, repeat) { continue }
    other = patches.remove(later)
    patches[index].runs += other.runs
    patches[index].runs.sort_by(it => it.top)
  }

  patches[index].runs.push(run)
}

// Whether it joins something wide, in the row above or below.
fn is_held(run: Run, rows: [List<Run>], figures: [Figure], repeat: Int) -> Bool {
  own = run.top / row_height
  rows[max(own - 1, 0)..min(own + 2, rows.size)].any(row => {
    row.any(other => not other.is_thin(repeat) and are_joined(run, other, figures, repeat))
  })
}

// Whether its colour goes on to a line that's close by, and is still thin there.
fn is_thin_as_far_as(run: Run, level: F64, figures: [Figure], repeat: Int) -> Bool {
  if level < 0.0 or level >= F64(picture_height) { return false }
  read_row(figures, level).any(next => {
    next.ink == run.ink
      and next.is_thin(repeat)
      and gap(run, next).width() < repeat
      and are_bridged(run, middle(run.top), next, level, figures)
  })
}

fn are_joined(a: Run, b: Run, figures: [Figure], repeat: Int) -> Bool {
  a.ink == b.ink
    and (a.top - b.top).abs() == row_height
    and gap(a, b).width() < repeat
    and are_bridged(a, middle(a.top), b, middle(b.top), figures)
}

// Its width is 0 if the runs just touch, and negative if they overlap.
fn gap(a: Run, b: Run) -> Band {
  Band { left: min(a.band.right, b.band.right), right: max(a.band.left, b.band.left) }
}

// A slanting edge steps sideways between rows, so two runs needn't overlap to be in one piece. Then
// their colour goes on half way between them, and each look there at least halves the gap.
fn are_bridged(a: Run, a_level: F64, b: Run, b_level: F64, figures: [Figure]) -> Bool {
  between = gap(a, b)
  if between.width() <= 0 { return true }
  (x, level) = ((between.left + between.right) / 2, (a_level + b_level) / 2.0)
  bridge = read_row(figures, level).first_where(run => run.band.has(x)) else panic("a row is full")
  bridge.ink == a.ink
    and are_bridged(a, a_level, bridge, level, figures)
    and are_bridged(bridge, level, b, b_level, figures)
}

data Edge { x: Int, figure: Int, winding: Int }

// The colours that show along a level line, from left to right.
fn read_row(figures: [Figure], level: F64) -> List<Run> {
  top = level.floor().to_int_clamped() / row_height * row_height
  var runs = List<Run>(), windings = List.filled(figures.size, 0)
  for edge in edges(figures, level) {
    front = windings.find_last_where(winding => winding != 0)
    match front {
      some(index) => paint(edit runs, top, edge.x, figures[index].ink, :shape(figures[index].id))
      none => paint(edit runs, top, edge.x, :paper, :gap)
    }

    windings[edge.figure] += edge.winding
  }

  paint(edit runs, top, picture_width, :paper, :gap)
  runs
}

fn edges(figures: [Figure], y: F64) -> List<Edge> {
  var found = List<Edge>()
  for index, figure in figures {
    for crossing in figure.outline.crossings(y) {
      x = crossing.x.round().to_int_clamped(0, picture_width)
      found.push(Edge { x, figure: index, winding: crossing.winding })
    }
  }

  found.sorted_by(edge => edge.x)
}

// Carries a row on as far as `right`.
fn paint(edit runs: List<Run>, top: Int, right: Int, ink: Ink, source: Source) {
  left = runs.last()?.band.right else 0
  if right == left { return }
  if runs.last()?.ink == ink {
    edit run = runs[runs.size - 1]
    run.band.right = right
    if not run.sources.has(source) { run.sources.push(source) }
  } else {
    runs.push(Run { top, band: Band { left, right }, ink, sources: [source] })
  }
}
