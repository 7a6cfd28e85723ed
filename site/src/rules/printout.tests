// What a printer would put on a sheet, and what it ought to. The answers here are worked out from
// the brief, and use none of the code that lays the sheets out.
import ./grating { Grating }
import ./outline { Point }
import ./project { Project }

pub data Rect { left: Int, top: Int, right: Int, bottom: Int }

// A filled polygon. If it has a clip, it's printed only inside those rectangles.
pub data Mark { color: Text, corners: List<Point>, clip: List<Rect>? }

pub data Words { at: Point, height: Int, text: Text }

// Lengths are in tenths of a millimetre, and the marks are in the order that they're painted.
pub data Printout { width: Int, height: Int, marks: List<Mark> = [], words: List<Words> = [] }

// A length from a file, which has to be within a thousandth of a millimetre of the grid.
pub fn on_grid(tenths: F64) -> Int {
  if not tenths.is_near(tenths.round(), 0.01) { panic("{tenths} is off the grid") }
  tenths.round().to_int_clamped()
}

// Takes a place that's measured from the sheet's top left corner, and measures it from the
// picture's.
pub fn from_sheet(x: F64, y: F64) -> Point { Point { x: on_grid(x) - 685, y: on_grid(y) - 360 } }

pub fn Rect.through(corners: [Point]) -> Rect {
  [a, b, c, d] = corners else panic("a rectangle has four corners")
  if a.y != b.y or b.x != c.x or c.y != d.y or d.x != a.x { panic("this isn't a rectangle") }
  Rect { left: min(a.x, c.x), top: min(a.y, c.y), right: max(a.x, c.x), bottom: max(a.y, c.y) }
}

// Every column of the picture has just its own frame's shapes, from back to front.
pub fn expect_picture(sheet: Printout, project: Project) {
  var columns = List.filled(1600, List<Int>())
  for index, mark in sheet.marks {
    for rect in mark.clip else [] {
      expect 0 <= rect.left and rect.right <= 1600 and (rect.top, rect.bottom) == (0, 1200)
      for x in rect.left..rect.right { columns[x].push(index) }
    }
  }

  (frames, strip) = (project.grating.frames, project.grating.strip)
  for frame in 0..frames {
    printed = columns[frame * strip].map(i => (sheet.marks[i].color, sheet.marks[i].corners))
    expect printed == project.figures(frame).map(it => ("{it.ink.color}", it.outline.points))
  }

  for x, column in columns {
    expect (x, column) == (x, columns[x / strip % frames * strip])
  }

  expect_guides(black_rects(sheet))
  expect_labelled_a4(sheet, "PICTURE, for paper", 1570, project.grating)
}

// The slits are over the first frame's strips, and go on for 15 mm past each side of the picture.
pub fn expect_overlay(sheet: Printout, grating: Grating) {
  expect sheet.marks.all(mark => mark.clip is none)
  bars = black_rects(sheet).filter(is_bar)
  for x in -150..1750 {
    is_slit = x.floor_mod(grating.frames * grating.strip) < grating.strip
    expect (x, bars.any(bar => bar.left <= x < bar.right)) == (x, not is_slit)
  }

  expect_guides(black_rects(sheet).filter(rect => not is_bar(rect)))
  expect_labelled_a4(sheet, "OVERLAY, for clear film", 1615, grating)
}

fn is_bar(rect: Rect) -> Bool { (rect.top, rect.bottom) == (-60, 1260) }

fn black_rects(sheet: Printout) -> List<Rect> {
  unclipped = sheet.marks.filter(mark => mark.clip is none)
  expect unclipped.all(mark => mark.color == "#000000")
  unclipped.map(mark => Rect.through(mark.corners))
}

// Both sheets have a cross 14 mm above or below each corner of the picture, and a 100 mm ruler.
fn expect_guides(rects: [Rect]) {
  var wanted: List<Rect> = [Rect { left: 0, top: 1490, right: 1000, bottom: 1492 }]
  for x in 0..=1000 by 100 {
    wanted.push(Rect { left: x - 1, top: 1470, right: x + 1, bottom: 1492 })
  }

  for (x, y) in [(0, -140), (1600, -140), (0, 1340), (1600, 1340)] {
    wanted.push(Rect { left: x - 40, top: y - 1, right: x + 40, bottom: y + 1 })
    wanted.push(Rect { left: x - 1, top: y - 40, right: x + 1, bottom: y + 40 })
  }

  expect wanted.filter(rect => not rects.has(rect)) == []
  expect rects.filter(rect => not wanted.has(rect)) == []
}

fn expect_labelled_a4(sheet: Printout, heading: Str, line: Int, grating: Grating) {
  (strip, repeat) = (grating.strip, grating.frames * grating.strip)
  spacing = "{strip / 10}.{strip % 10} mm strips, {repeat / 10}.{repeat % 10} mm repeat"
  expect (sheet.width, sheet.height) == (2970, 2100)
  expect sheet.words.map(it => (it.at.x, it.at.y, it.height, it.text)) == [
    (1030, 1490, 32, "At actual size, this ruler is 100 mm."),
    (0, line, 32, "{heading}: {grating.frames} frames, {spacing}."),
  ]
}
