// Finds the thin parts of a finished frame: a leg or a long tip on a wide shape, a sliver that
// peeps out from behind another, or a narrow gap. It reads the frame a row at a time.
import graph { UnionFind }
import ./grating { Band }
import ./ink { Ink }
import ./outline { Crossing, Point }
import ./page { Page }
import ./project { Figure }

pub const row_height = 4

// Every curve and corner is thin at its very end. That's only missed if it's 4 mm tall or more, or
// is a claw, which is at least 2 mm tall and twice as tall as it's wide.
const rows_in_a_tip = 10
const shortest_claw = 20

// What shows at a place: the shape that's in front, or bare paper.
pub type Source = shape(id: Int) | gap

// A stretch of one colour along a row, and all that shows in it, from left to right.
pub data Stretch { top: Int, band: Band, ink: Ink, sources: List<Source> } where sources.size > 0

// A straight piece of a figure's outline.
data Segment { figure: Int, from: Point, to: Point }

// A frame's drawing on its page, whose strips come once in every `repeat`. Each row has the
// segments that pass through it. All of a row's stretches ask about the same few lines between it
// and the next, so each of those is read once, and kept by its level.
data Scene {
  figures: [Figure],
  page: Page,
  repeat: Int,
  segments: List<List<Segment>>,
  lines: Map<Int, List<Stretch>> = Map(),
}

fn Scene.new(figures: [Figure], page: Page, repeat: Int) -> Scene {
  var segments = List.filled(page.height().ceil_div(row_height), List<Segment>())
  for index, figure in figures {
    points = figure.outline.points
    for i, from in points {
      to = points[(i + 1) % points.size]
      (top, bottom) = (max(min(from.y, to.y), 0), min(max(from.y, to.y), page.height()))
      for row in top / row_height..bottom.ceil_div(row_height) {
        segments[row].push(Segment { figure: index, from, to })
      }
    }
  }

  Scene { figures, page, repeat, segments }
}

// Levels begin as whole numbers. A repeat is under 128 wide, so `are_bridged` halves the step
// between two at most seven times.
fn Scene.line(edit self, level: F64) -> edit List<Stretch> {
  key = (level * 128.0).to_int_clamped()
  if not @lines.has(key) { @lines[key] = read_row(self, level) }
  @lines[key]
}

// White that reaches either side goes on into the sheet's margin.
fn Stretch.is_thin(self, scene: Scene) -> Bool {
  meets_margin = @ink == :paper and (@band.left == 0 or @band.right == scene.page.width())
  @band.width() < scene.repeat and not meets_margin
}

// Thin stretches that join from row to row, listed from the top down.
data Patch { stretches: List<Stretch> }

fn Patch.rows(self) -> Int { rows_spanned(@stretches[0], @stretches[@stretches.size - 1]) }

fn rows_spanned(first: Stretch, last: Stretch) -> Int { (last.top - first.top) / row_height + 1 }

// Its ends lie between the rows, so its height is found to a tenth of a millimetre.
fn Patch.is_claw(self, edit scene: Scene) -> Bool {
  widest = @stretches.map(stretch => stretch.band.width()).max() else panic("a patch has a stretch")
  least = max(shortest_claw, 2 * widest)
  if (@rows() + 1) * row_height <= least { return false }

  (first, last) = (@stretches[0].top, @stretches[@stretches.size - 1].top)
  above = @reach(first, -1, edit scene)
  below = @reach(last, 1, edit scene)
  above + (last - first + 1) + below >= least
}

// How many tenths it goes on for, up or down, from the line where one of its rows was read.
fn Patch.reach(self, top: Int, direction: Int, edit scene: Scene) -> Int {
  ends = @stretches.filter(stretch => stretch.top == top)
  for steps in 1..row_height {
    level = middle(top) + F64(steps * direction)
    if not ends.any(stretch => is_thin_as_far_as(stretch, level, edit scene)) { return steps - 1 }
  }

  row_height - 1
}

// The stretches to mark on a frame, whose strips come once in every `repeat`.
pub fn thin_details(figures: [Figure], page: Page, repeat: Int) -> List<Stretch> {
  var scene = Scene(figures, page, repeat)
  rows = List.filled_by(page.height() / row_height, i => read_row(scene, middle(i * row_height)))
  var marks = List<Stretch>()
  for _, patch in patches(rows, edit scene) {
    is_marked = patch.rows() >= rows_in_a_tip
      or not patch.stretches.any(stretch => is_held(stretch, rows, edit scene))
      or patch.is_claw(edit scene)
    if is_marked { marks += patch.stretches }
  }

  marks
}

fn middle(top: Int) -> F64 { F64(top + row_height / 2) }

// The stretches are numbered from the top left, and each patch goes by the number of its first.
fn patches(rows: [List<Stretch>], edit scene: Scene) -> Map<Int, Patch> {
  var thin = List<Stretch>(), joins = UnionFind(), above = 0
  for row in rows {
    own = thin.size
    thin += row.filter(stretch => stretch.is_thin(scene))
    for number in own..thin.size {
      stretch = thin[number]
      (from, to) = near(thin[above..own], stretch.band, scene)
      for other in above + from..above + to {
        if thin[other].ink == stretch.ink and gap(thin[other].band, stretch.band).width() <= 0 {
          _ = joins.union(other, number)
        }
      }

      // Looking for a bridge is slow, and two patches that are too tall for tips don't need one.
      for other in above + from..above + to {
        are_tall = rows_spanned(thin[joins.find(other)], thin[other]) >= rows_in_a_tip
          and rows_spanned(thin[joins.find(number)], stretch) >= rows_in_a_tip
        if not are_tall and are_joined(thin[other], stretch, edit scene) {
          _ = joins.union(other, number)
        }
      }
    }

    above = own
  }

  var found = Map<Int, Patch>()
  for number, stretch in take thin {
    found.get_or_insert(joins.find(number), Patch { stretches: [] }).stretches.push(stretch)
  }

  found
}

// Where the stretches of a row that are less than a repeat from a band begin and end. No others
// could join it.
fn near(row: [Stretch], band: Band, scene: Scene) -> (Int, Int) {
  (left, right) = (band.left - scene.repeat, band.right + scene.repeat)
  (
    row.partition_point(it => it.band.right <= left),
    row.partition_point(it => it.band.left < right),
  )
}

// Whether it joins something wide, in the row above or below.
fn is_held(stretch: Stretch, rows: [List<Stretch>], edit scene: Scene) -> Bool {
  own = stretch.top / row_height
  [own - 1, own + 1].any(index => {
    row = rows.get(index) else return false
    (from, to) = near(row, stretch.band, scene)
    row[from..to].any(other => not other.is_thin(scene) and are_joined(stretch, other, edit scene))
  })
}

// Whether its colour goes on to a line that's close by, and is still thin there.
fn is_thin_as_far_as(stretch: Stretch, level: F64, edit scene: Scene) -> Bool {
  if level < 0.0 or level >= F64(scene.page.height()) { return false }
  line = scene.line(level)
  (from, to) = near(line, stretch.band, scene)
  line[from..to]
    .filter(next => next.ink == stretch.ink and next.is_thin(scene))
    .any(
      next => are_bridged(
        stretch.ink,
        stretch.band,
        middle(stretch.top),
        next.band,
        level,
        edit scene,
      )
    )
}

// They're in neighbouring rows, and near each other.
fn are_joined(a: Stretch, b: Stretch, edit scene: Scene) -> Bool {
  a.ink == b.ink and are_bridged(a.ink, a.band, middle(a.top), b.band, middle(b.top), edit scene)
}

// Its width is 0 if the bands just touch, and negative if they overlap.
fn gap(a: Band, b: Band) -> Band {
  Band { left: min(a.right, b.right), right: max(a.left, b.left) }
}

// A slanting edge steps sideways between rows, so two stretches needn't overlap to be in one piece.
// Then their colour goes on half way between them, and each look there at least halves the gap.
fn are_bridged(ink: Ink, a: Band, a_level: F64, b: Band, b_level: F64, edit scene: Scene) -> Bool {
  between = gap(a, b)
  if between.width() <= 0 { return true }
  (x, level) = ((between.left + between.right) / 2, (a_level + b_level) / 2.0)
  line = scene.line(level)
  found = line[line.partition_point(stretch => stretch.band.right <= x)]
  bridge = found.band
  found.ink == ink
    and are_bridged(ink, a, a_level, bridge, level, edit scene)
    and are_bridged(ink, bridge, level, b, b_level, edit scene)
}

data Boundary { x: Int, figure: Int, winding: Int }

// The colours that show along a level line, from left to right.
fn read_row(scene: Scene, level: F64) -> List<Stretch> {
  figures = scene.figures
  top = level.floor().to_int_clamped() / row_height * row_height
  var stretches = List<Stretch>(), windings = List.filled(figures.size, 0)
  for boundary in boundaries(scene, top / row_height, level) {
    front = windings.find_last_where(winding => winding != 0)
    match front {
      some(index) =>
        paint(edit stretches, top, boundary.x, figures[index].ink, :shape(figures[index].id))
      none => paint(edit stretches, top, boundary.x, :paper, :gap)
    }

    windings[boundary.figure] += boundary.winding
  }

  paint(edit stretches, top, scene.page.width(), :paper, :gap)
  stretches
}

fn boundaries(scene: Scene, row: Int, y: F64) -> List<Boundary> {
  var found = List<Boundary>()
  for segment in scene.segments[row] {
    crossing = Crossing.of(segment.from, segment.to, y) else continue
    x = crossing.x.round().to_int_clamped(0, scene.page.width())
    found.push(Boundary { x, figure: segment.figure, winding: crossing.winding })
  }

  found.sort_by(boundary => boundary.x)
  found
}

// Carries a row on as far as `right`.
fn paint(edit stretches: List<Stretch>, top: Int, right: Int, ink: Ink, source: Source) {
  left = stretches.last()?.band.right else 0
  if right == left { return }
  if stretches.last()?.ink == ink {
    edit stretch = stretches[stretches.size - 1]
    stretch.band.right = right
    if not stretch.sources.has(source) { stretch.sources.push(source) }
  } else {
    stretches.push(Stretch { top, band: Band { left, right }, ink, sources: [source] })
  }
}
