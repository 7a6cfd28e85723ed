// How the drawing fills the page and its bleed. It's either one tile that's drawn as it is, or the
// page with eight reflections round it.
import ./grating { Band }
import ./outline { Outline }
import ./page { Area, Bleed, Page }

// It shows the drawing reflected in an upright line at `mirror_x`, and a level one at `mirror_y`.
pub data Tile { area: Area, mirror_x: Int? = none, mirror_y: Int? = none }

pub fn Tile.is_reflection(self) -> Bool { @mirror_x is not none or @mirror_y is not none }

// The one that isn't a reflection comes first.
pub fn tiles(page: Page, bleed_mm: Bleed, reflects_edges: Bool) -> List<Tile> {
  if bleed_mm == 0 or not reflects_edges { return [Tile { area: page.with_bleed(bleed_mm) }] }
  var found = List<Tile>()
  for (top, bottom, mirror_y) in spans(page.height(), 10 * bleed_mm) {
    for (left, right, mirror_x) in spans(page.width(), 10 * bleed_mm) {
      found.push(Tile { area: Area { left, top, right, bottom }, mirror_x, mirror_y })
    }
  }

  found
}

// Across or down, the page and then the bleed at each end of it, with the edge that's its mirror.
fn spans(size: Int, past: Int) -> List<(Int, Int, Int?)> {
  [(0, size, none), (-past, 0, 0), (size, size + past, size)]
}

// The parts of these bands that are in the tile.
pub fn Tile.crop(self, bands: [Band]) -> List<Band> {
  bands
    .map(band => Band { left: max(band.left, @area.left), right: min(band.right, @area.right) })
    .filter(band => band.left < band.right)
}

// A reflection leaves out what's nowhere near its edge, which is most of a drawing.
pub fn Tile.needs(self, outline: Outline) -> Bool {
  if not @is_reflection() { return true }
  points = outline.points
  points.any(it => reflected(it.x, @mirror_x) > @area.left)
    and points.any(it => reflected(it.x, @mirror_x) < @area.right)
    and points.any(it => reflected(it.y, @mirror_y) > @area.top)
    and points.any(it => reflected(it.y, @mirror_y) < @area.bottom)
}

fn reflected(place: Int, mirror: Int?) -> Int {
  if mirror is some(line) { 2 * line - place } else { place }
}

// The six numbers that put an outline in the tile, as both SVG and PDF take them.
pub fn Tile.matrix(self) -> Text {
  (x, y) = (reflected(0, @mirror_x), reflected(0, @mirror_y))
  "{reflected(1, @mirror_x) - x} 0 0 {reflected(1, @mirror_y) - y} {x} {y}"
}
