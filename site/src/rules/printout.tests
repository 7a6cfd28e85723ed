// What a printer would put on a sheet, and what it ought to. The answers here are worked out from
// the brief, and use none of the code that lays the sheets out.
import ./geometry { Vec }
import ./page { Page }
import ./project { Project }

// A reflection can be further from the page than any point of an outline.
pub data Place { x: Int, y: Int }

pub data Rect { left: Int, top: Int, right: Int, bottom: Int }

// A filled polygon. If it has a clip, it's printed only inside those rectangles.
pub data Mark { color: Text, corners: List<Place>, clip: List<Rect>? }

pub data Words { at: Place, height: Int, text: Text }

// Lengths are in tenths of a millimetre, and the marks are in the order that they're painted.
pub data Printout {
  width: Int,
  height: Int,
  marks: List<Mark> = [],
  words: List<Words> = [],
  trim_box: Rect? = none,
  bleed_box: Rect? = none,
}

// A length from a file, which has to be within a thousandth of a millimetre of the grid.
pub fn on_grid(tenths: F64) -> Int {
  if not tenths.is_near(tenths.round(), 0.01) { panic("{tenths} is off the grid") }
  tenths.round().to_int_clamped()
}

fn sheet_size(page: Page) -> (Int, Int) {
  (width, height) = match (page.width_mm, page.height_mm) {
    (80..=212, 80..=125) => (297, 210)
    (_, 80..=212) => (420, 297)
    (80..=212, _) => (297, 420)
    else => (594, 420)
  }

  (10 * width, 10 * height)
}

// Takes a place that's measured from the sheet's top left corner, and measures it from the page's.
pub fn from_sheet(page: Page, x: F64, y: F64) -> Place {
  (width, height) = sheet_size(page)
  Place {
    x: on_grid(x) - (width / 2 - 5 * page.width_mm),
    y: on_grid(y) - (height - 10 * (54 + page.height_mm)),
  }
}

pub fn Rect.through(corners: [Place]) -> Rect {
  [a, b, c, d] = corners else panic("a rectangle has four corners")
  if a.y != b.y or b.x != c.x or c.y != d.y or d.x != a.x { panic("this isn't a rectangle") }
  Rect { left: min(a.x, c.x), top: min(a.y, c.y), right: max(a.x, c.x), bottom: max(a.y, c.y) }
}

// The colour of the last mark that's there, or of bare paper.
pub fn Printout.color_at(self, place: Vec) -> Text {
  @marks.last_where(mark => mark.encloses(place) and not mark.is_clipped(place))?.color
    else "#ffffff"
}

fn Mark.is_clipped(self, place: Vec) -> Bool {
  clip = @clip else return false
  not clip.any(
    it => F64(it.left) <= place.x < F64(it.right) and F64(it.top) <= place.y < F64(it.bottom)
  )
}

// This is the nonzero rule.
fn Mark.encloses(self, place: Vec) -> Bool {
  var winding = 0
  for i, from in @corners {
    to = @corners[(i + 1) % @corners.size]
    if (F64(from.y) <= place.y) == (F64(to.y) <= place.y) { continue }
    share = (place.y - F64(from.y)) / F64(to.y - from.y)
    if F64(from.x) + share * F64(to.x - from.x) <= place.x { winding += (to.y - from.y).sign() }
  }

  winding != 0
}

// Every column of the page and its bleed has just its own frame's shapes, from back to front.
pub fn expect_picture(sheet: Printout, project: Project) {
  (width, height) = (10 * project.page.width_mm, 10 * project.page.height_mm)
  bleed = 10 * project.bleed_mm
  var columns = List.filled(width + 2 * bleed, List<Int>())
  for index, mark in sheet.marks {
    for rect in mark.clip else [] {
      expect -bleed <= rect.left and rect.right <= width + bleed
      expect (rect.top, rect.bottom) == (-bleed, height + bleed)
      for x in rect.left..rect.right { columns[bleed + x].push(index) }
    }
  }

  (frames, strip) = (project.grating.frames, project.grating.strip)
  for frame in 0..frames {
    printed =
      columns[bleed + frame * strip].map(i => (sheet.marks[i].color, sheet.marks[i].corners))
    expect printed == project.figures(frame).map(
      it => ("{it.ink.color}", it.outline.points.map(point => Place { x: point.x, y: point.y }))
    )
  }

  for x in -bleed..width + bleed {
    frame = (x + 100 * frames * strip) / strip % frames
    expect (x, columns[bleed + x]) == (x, columns[bleed + frame * strip])
  }

  expect_guides(black_rects(sheet), width, height, has_trim_marks: bleed > 0)
  expect_labelled(sheet, "PICTURE, for paper", height + 370, project)
}

// The slits are over the first frame's strips, and go on for 15 mm past each side of the picture.
pub fn expect_overlay(sheet: Printout, project: Project) {
  (width, height) = (10 * project.page.width_mm, 10 * project.page.height_mm)
  grating = project.grating
  expect sheet.marks.all(mark => mark.clip is none)
  bars = black_rects(sheet).filter(rect => (rect.top, rect.bottom) == (-60, height + 60))
  for x in -150..width + 150 {
    is_slit = x.floor_mod(grating.frames * grating.strip) < grating.strip
    expect (x, bars.any(bar => bar.left <= x < bar.right)) == (x, not is_slit)
  }

  expect_guides(black_rects(sheet).filter(rect => not bars.has(rect)), width, height)
  expect_labelled(sheet, "OVERLAY, for clear film", height + 415, project)
}

fn black_rects(sheet: Printout) -> List<Rect> {
  unclipped = sheet.marks.filter(mark => mark.clip is none)
  expect unclipped.all(mark => mark.color == "#000000")
  unclipped.map(mark => Rect.through(mark.corners))
}

// Both sheets have a cross 14 mm above or below each corner of the picture, and a 100 mm ruler.
fn expect_guides(rects: [Rect], width: Int, height: Int, has_trim_marks: Bool = false) {
  var wanted: List<Rect> = [Rect { left: 0, top: height + 290, right: 1000, bottom: height + 292 }]
  for x in 0..=1000 by 100 {
    wanted.push(Rect { left: x - 1, top: height + 270, right: x + 1, bottom: height + 292 })
  }

  for (x, y) in [(0, -140), (width, -140), (0, height + 140), (width, height + 140)] {
    wanted.push(Rect { left: x - 40, top: y - 1, right: x + 40, bottom: y + 1 })
    wanted.push(Rect { left: x - 1, top: y - 40, right: x + 1, bottom: y + 40 })
  }

  if has_trim_marks {
    for y in [0, height] {
      wanted.push(Rect { left: -90, top: y - 1, right: -60, bottom: y + 1 })
      wanted.push(Rect { left: width + 60, top: y - 1, right: width + 90, bottom: y + 1 })
    }

    for x in [0, width] {
      wanted.push(Rect { left: x - 1, top: -90, right: x + 1, bottom: -60 })
      wanted.push(Rect { left: x - 1, top: height + 60, right: x + 1, bottom: height + 90 })
    }
  }

  expect wanted.filter(rect => not rects.has(rect)) == []
  expect rects.filter(rect => not wanted.has(rect)) == []
}

fn expect_labelled(sheet: Printout, heading: Str, line: Int, project: Project) {
  grating = project.grating
  (strip, repeat) = (grating.strip, grating.frames * grating.strip)
  spacing = "{strip / 10}.{strip % 10} mm strips, {repeat / 10}.{repeat % 10} mm repeat"
  expect (sheet.width, sheet.height) == sheet_size(project.page)
  expect sheet.words.map(it => (it.at.x, it.at.y, it.height, it.text)) == [
    (1030, 10 * project.page.height_mm + 290, 32, "At actual size, this ruler is 100 mm."),
    (0, line, 32, "{heading}: {grating.frames} frames, {spacing}."),
  ]
}
