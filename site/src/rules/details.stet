// Finds the thin parts of a finished frame: a leg or a long tip on a wide shape, a sliver that
// peeps out from behind another, or a narrow gap. It reads the frame a row at a time.
import ./grating { Band, picture_height, picture_width }
import ./ink { Ink }
import ./project { Figure }

pub const row_height = 4

// Every curve and corner is thin at its very end. That's only missed if it's 4 mm tall or more.
const rows_in_a_tip = 10

// A stretch of one colour along a row.
pub data Run { top: Int, band: Band, ink: Ink }

// Thin runs that join from row to row, listed from the top down. It's attached if it joins
// something wide of its colour.
data Patch { runs: List<Run>, is_attached: Bool = false }

fn Patch.rows(self) -> Int { (@runs[@runs.size - 1].top - @runs[0].top) / row_height + 1 }

fn Patch.leads_to(self, run: Run, repeat: Int) -> Bool {
  for above in reverse @runs {
    if above.top < run.top - row_height { break }
    if are_joined(above, run, repeat) { return true }
  }

  false
}

// The runs to mark on a frame, whose strips come once in every `repeat`.
pub fn thin_details(figures: [Figure], repeat: Int) -> List<Run> {
  rows = List.filled_by(picture_height / row_height, i => read_row(figures, i * row_height))
  var patches = List<Patch>()
  for i, row in rows {
    for run in row {
      if run.band.width() >= repeat { continue }
      is_attached = rows[max(i - 1, 0)..min(i + 2, rows.size)].any(near => {
        near.any(other => other.band.width() >= repeat and are_joined(run, other, repeat))
      })

      extend(edit patches, run, is_attached, repeat)
    }
  }

  patches.retain(patch => patch.rows() >= rows_in_a_tip or not patch.is_attached)
  patches.flat_map(patch => patch.runs)
}

// A run that joins several patches makes one of them all.
fn extend(edit patches: List<Patch>, run: Run, is_attached: Bool, repeat: Int) {
  first = patches.find_where(patch => patch.leads_to(run, repeat))
  index = first else return patches.push(Patch { runs: [run], is_attached })
  for later in reverse index + 1..patches.size {
    if not patches[later].leads_to(run, repeat) { continue }
    other = patches.remove(later)
    patches[index].runs += other.runs
    patches[index].runs.sort_by(it => it.top)
    if other.is_attached { patches[index].is_attached = true }
  }

  patches[index].runs.push(run)
  if is_attached { patches[index].is_attached = true }
}

// A slanting edge steps sideways between rows, so the runs needn't quite overlap.
fn are_joined(a: Run, b: Run, repeat: Int) -> Bool {
  gap = max(a.band.left, b.band.left) - min(a.band.right, b.band.right)
  a.ink == b.ink and (a.top - b.top).abs() == row_height and gap < repeat
}

data Edge { x: Int, figure: Int, winding: Int }

// The colours that show along a row, from left to right.
fn read_row(figures: [Figure], top: Int) -> List<Run> {
  var runs = List<Run>(), windings = List.filled(figures.size, 0)
  for edge in edges(figures, F64(top + row_height / 2)) {
    front = windings.find_last_where(winding => winding != 0)
    paint(edit runs, top, edge.x, front.map(index => figures[index].ink) else :paper)
    windings[edge.figure] += edge.winding
  }

  paint(edit runs, top, picture_width, :paper)
  runs
}

fn edges(figures: [Figure], y: F64) -> List<Edge> {
  var found = List<Edge>()
  for index, figure in figures {
    for crossing in figure.outline.crossings(y) {
      x = crossing.x.round().to_int_clamped(0, picture_width)
      found.push(Edge { x, figure: index, winding: crossing.winding })
    }
  }

  found.sorted_by(edge => edge.x)
}

// Carries a row on as far as `right`.
fn paint(edit runs: List<Run>, top: Int, right: Int, ink: Ink) {
  left = runs.last()?.band.right else 0
  if right == left { return }
  if runs.last()?.ink == ink {
    runs[runs.size - 1].band.right = right
  } else {
    runs.push(Run { top, band: Band { left, right }, ink })
  }
}
