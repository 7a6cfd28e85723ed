// Reads the colours that show on a finished frame, along level lines.
import ./grating { Band }
import ./ink { Ink }
import ./outline { Crossing, Point }
import ./page { Area, Page }
import ./project { Figure }

pub const row_height = 4

// The level of the line along the middle of a row, which stands for all of it.
pub fn middle(top: Int) -> F64 { F64(top + row_height / 2) }

// What shows at a place: the shape that's in front, or bare paper.
pub type Source = shape(id: Int) | gap

// A stretch of one colour along a row, and all that shows in it, from left to right.
pub data Stretch { top: Int, band: Band, ink: Ink, sources: List<Source> } where sources.size > 0

pub fn Stretch.area(self) -> Area {
  Area { left: @band.left, top: @top, right: @band.right, bottom: @top + row_height }
}

// A straight piece of a figure's outline.
data Segment { figure: Int, from: Point, to: Point }

// A frame's drawing on its page, whose strips come once in every `repeat`. For each row, `segments`
// has those that pass through it, and `rows` has what shows along its middle.
pub type Scene {
  figures: [Figure],
  pub readonly page: Page,
  repeat: Int,
  segments: List<List<Segment>>,
  pub readonly rows: List<List<Stretch>> = [],
}

pub fn Scene.new(figures: [Figure], page: Page, repeat: Int) -> Scene {
  var scene = Scene { figures, page, repeat, segments: segments_by_row(figures, page) }
  scene.rows = List.filled_by(page.height() / row_height, i => scene.line(middle(i * row_height)))
  scene
}

fn segments_by_row(figures: [Figure], page: Page) -> List<List<Segment>> {
  var segments = List.filled(page.height().ceil_div(row_height), List<Segment>())
  for index, figure in figures {
    points = figure.outline.points
    for i, from in points {
      to = points[(i + 1) % points.size]
      (top, bottom) = (max(min(from.y, to.y), 0), min(max(from.y, to.y), page.height()))
      for row in top / row_height..bottom.ceil_div(row_height) {
        segments[row].push(Segment { figure: index, from, to })
      }
    }
  }

  segments
}

// The colours that show along a level line, from left to right.
pub fn Scene.line(self, level: F64) -> List<Stretch> {
  top = level.floor().to_int_clamped() / row_height * row_height
  var line = List<Stretch>(), windings = List.filled(@figures.size, 0)
  for boundary in @boundaries(top / row_height, level) {
    match windings.find_last_where(winding => winding != 0) {
      some(i) => paint(edit line, top, boundary.x, @figures[i].ink, :shape(@figures[i].id))
      none => paint(edit line, top, boundary.x, :paper, :gap)
    }

    windings[boundary.figure] += boundary.winding
  }

  paint(edit line, top, @page.width(), :paper, :gap)
  line
}

// A place where a line goes into or out of a figure.
data Boundary { x: Int, figure: Int, winding: Int }

fn Scene.boundaries(self, row: Int, level: F64) -> List<Boundary> {
  var found = List<Boundary>()
  for segment in @segments[row] {
    crossing = Crossing.of(segment.from, segment.to, level) else continue
    x = crossing.x.round().to_int_clamped(0, @page.width())
    found.push(Boundary { x, figure: segment.figure, winding: crossing.winding })
  }

  found.sort_by(boundary => boundary.x)
  found
}

// Carries a line on as far as `right`.
fn paint(edit line: List<Stretch>, top: Int, right: Int, ink: Ink, source: Source) {
  left = line.last()?.band.right else 0
  if right == left { return }
  if line.last()?.ink == ink {
    edit stretch = line[line.size - 1]
    stretch.band.right = right
    if not stretch.sources.has(source) { stretch.sources.push(source) }
  } else {
    line.push(Stretch { top, band: Band { left, right }, ink, sources: [source] })
  }
}

// White that reaches either side goes on into the sheet's margin.
pub fn Scene.is_thin(self, stretch: Stretch) -> Bool {
  band = stretch.band
  meets_margin = stretch.ink == :paper and (band.left == 0 or band.right == @page.width())
  band.width() < @repeat and not meets_margin
}

// Where those in another line that are less than a repeat from a stretch begin and end. No others
// could be in one piece with it.
pub fn Scene.near(self, stretch: Stretch, line: [Stretch]) -> (Int, Int) {
  (left, right) = (stretch.band.left - @repeat, stretch.band.right + @repeat)
  (
    line.partition_point(it => it.band.right <= left),
    line.partition_point(it => it.band.left < right),
  )
}
