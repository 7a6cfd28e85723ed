// How the drawing fills the page and its bleed. It's either one tile that's drawn as it is, or the
// page with eight reflections round it.
import ./coverage { has_ink, ink_is_among_points }
import ./grating { Band }
import ./outline { Outline }
import ./page { Area, Bleed, Page }

// It shows the drawing reflected in an upright line at `mirror_x`, and a level one at `mirror_y`.
pub data Tile { area: Area, mirror_x: Int? = none, mirror_y: Int? = none }

pub fn Tile.is_reflection(self) -> Bool { @mirror_x is not none or @mirror_y is not none }

// Which of the drawing's columns or rows is shown in this one. Each is from `at` to `at + 1`.
pub spec fn source(at: Int, mirror: Int?) -> Int {
  if mirror is some(line) { 2 * line - (at + 1) } else { at }
}

pub spec fn Tile.inks(self, outline: Outline, x: Int, y: Int) -> Bool {
  has_ink(outline, source(x, @mirror_x), source(y, @mirror_y))
}

// The column or row that's as far inside the page as this one is outside it.
pub spec fn folded(at: Int, size: Int) -> Int {
  if at < 0 { -at - 1 } else if at >= size { size - 1 - (at - size) } else { at }
}

// The one that isn't a reflection comes first.
pub fn tiles(page: Page, bleed_mm: Bleed, reflects_edges: Bool) -> List<Tile> {
  // Each place on the page and its bleed is in just one tile, and no other place is in any.
  spec whole = page.with_bleed(bleed_mm)
  claim every x: Int {
    every y: Int {
      result.count(tile => tile.area.has(x, y)) == if whole.has(x, y) { 1 } else { 0 }
    }
  }

  // Ticked, a place shows the one that's as far inside the trim. Otherwise it shows itself.
  claim every tile in result {
    every x in tile.area.left..tile.area.right {
      source(x, tile.mirror_x) == if reflects_edges { folded(x, page.width()) } else { x }
    }
      and every y in tile.area.top..tile.area.bottom {
        source(y, tile.mirror_y) == if reflects_edges { folded(y, page.height()) } else { y }
      }
  }

  // No reflection reaches inside the trim, where it would spoil the picture.
  claim every tile in result {
    every x in 0..page.width() {
      every y in 0..page.height() { not (tile.is_reflection() and tile.area.has(x, y)) }
    }
  }

  if bleed_mm == 0 or not reflects_edges { return [Tile { area: page.with_bleed(bleed_mm) }] }
  var found = List<Tile>()
  for (top, bottom, mirror_y) in spans(page.height(), 10 * bleed_mm) {
    for (left, right, mirror_x) in spans(page.width(), 10 * bleed_mm) {
      found.push(Tile { area: Area { left, top, right, bottom }, mirror_x, mirror_y })
    }
  }

  found
}

// Across or down, the page and then the bleed at each end of it, with the edge that's its mirror.
fn spans(size: Int, past: Int) -> List<(Int, Int, Int?)> {
  [(0, size, none), (-past, 0, 0), (size, size + past, size)]
}

// The parts of these bands that are in the tile.
pub fn Tile.crop(self, bands: [Band]) -> List<Band> {
  claim every x: Int {
    result.any(it => it.has(x)) == (@area.left <= x < @area.right and bands.any(it => it.has(x)))
  }

  bands
    .map(band => Band { left: max(band.left, @area.left), right: min(band.right, @area.right) })
    .filter(band => band.left < band.right)
}

// A reflection leaves out what's nowhere near its edge, which is most of a drawing.
pub fn Tile.needs(self, outline: Outline) -> Bool {
  claim result or every x in @area.left..@area.right {
    every y in @area.top..@area.bottom { not @inks(outline, x, y) }
  }

  prove every x in @area.left..@area.right {
    every y in @area.top..@area.bottom {
      if @inks(outline, x, y) {
        coverage.is_among(outline.points, source(x, @mirror_x), source(y, @mirror_y))
      }
    }
  } by {
    ink_is_among_points(outline, source(x, @mirror_x), source(y, @mirror_y))
  }

  if not @is_reflection() { return true }
  points = outline.points
  points.any(it => reflected(it.x, @mirror_x) > @area.left)
    and points.any(it => reflected(it.x, @mirror_x) < @area.right)
    and points.any(it => reflected(it.y, @mirror_y) > @area.top)
    and points.any(it => reflected(it.y, @mirror_y) < @area.bottom)
}

fn reflected(place: Int, mirror: Int?) -> Int {
  if mirror is some(line) { 2 * line - place } else { place }
}

// The six numbers that put an outline in the tile, as both SVG and PDF take them.
pub fn Tile.matrix(self) -> Text {
  (x, y) = (reflected(0, @mirror_x), reflected(0, @mirror_y))
  "{reflected(1, @mirror_x) - x} 0 0 {reflected(1, @mirror_y) - y} {x} {y}"
}
