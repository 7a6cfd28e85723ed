// Fits a sheet's pieces to its tiles, which are the page and any reflections of it in the bleed.
import ./coverage { has_ink }
import ./grating { Band }
import ./pieces { Piece, figures_on }
import ./project { Figure, Project }
import ./sheets { Sheet, picture }
import ./tiles { Tile, folded, source, tiles }

// A piece, with the parts of its bands that are in one tile.
pub data Cutting { piece: Piece, bands: List<Band> }

// What's printed in a tile, from back to front. The tile reflects a figure and not its bands, so
// the frames keep their order across the bleed. A narrow tile may have none of a frame's strips.
pub fn cuttings(sheet: Sheet, tile: Tile) -> List<Cutting> {
  // None runs into another tile, and what's left out had no ink in this one.
  claim every cutting in result {
    every x: Int {
      if cutting.has(x) { tile.area.left <= x < tile.area.right }
    }
  }

  claim every x in tile.area.left..tile.area.right {
    every y in tile.area.top..tile.area.bottom {
      printed_at(result, tile, x, y) == due_at(sheet, sheet.pieces, tile, x, y)
    }
  }

  var found = List<Cutting>()
  for done, piece in sheet.pieces {
    invariant every x in tile.area.left..tile.area.right {
      every y in tile.area.top..tile.area.bottom {
        printed_at(found, tile, x, y) == due_at(sheet, sheet.pieces[..done], tile, x, y)
      }
    }

    if not tile.needs(piece.figure.outline) { continue }
    bands = tile.crop(sheet.bands_for(piece))
    if not bands.is_empty() { found.push(Cutting { piece, bands }) }
  }

  found
}

spec fn Cutting.has(self, x: Int) -> Bool { @bands.any(band => band.has(x)) }

// The figures that put ink at a place in a tile, from back to front.
spec fn printed_at(found: [Cutting], tile: Tile, x: Int, y: Int) -> [Figure] {
  found
    .filter(it => it.has(x) and tile.inks(it.piece.figure.outline, x, y))
    .map(it => it.piece.figure)
}

// The figures that would, if no piece were cut to the tile or left out.
spec fn due_at(sheet: Sheet, pieces: [Piece], tile: Tile, x: Int, y: Int) -> [Figure] {
  pieces
    .filter(it => allows(sheet, it, x) and tile.inks(it.figure.outline, x, y))
    .map(it => it.figure)
}

spec fn allows(sheet: Sheet, piece: Piece, x: Int) -> Bool {
  frame =
    piece.frame else return -10 * sheet.bleed_mm <= x < sheet.page.width() + 10 * sheet.bleed_mm
  bands = sheet.strips.get(frame) else return false
  bands.any(band => band.has(x))
}

// Every place has the drawing of the frame whose strip it's in, even in a bleed that's reflected.
// There it's the part of that drawing that's as far inside the trim.
pub proof fn prints_own_frame(project: Project, tile: Tile, x: Int, y: Int) {
  require tiles(project.page, project.bleed_mm, project.reflects_edges).has(tile)
  require tile.area.has(x, y)

  spec from_x = if project.reflects_edges { folded(x, project.page.width()) } else { x }
  spec from_y = if project.reflects_edges { folded(y, project.page.height()) } else { y }
  spec owner = project.grating.owner_of(x)
  claim if picture(project) returns sheet
      and cuttings(sheet, tile) returns found
      and project.figures(owner) returns drawn {
    printed_at(found, tile, x, y) == with_ink(drawn, from_x, from_y)
  }

  prove project.page.with_bleed(project.bleed_mm).has(x, y)
  if picture(project) returns sheet { own_frame_is_due(sheet, sheet.pieces, tile, owner, x, y) }
}

spec fn with_ink(figures: [Figure], x: Int, y: Int) -> [Figure] {
  figures.filter(figure => has_ink(figure.outline, x, y))
}

proof fn own_frame_is_due(sheet: Sheet, pieces: [Piece], tile: Tile, frame: Int, x: Int, y: Int) {
  require every piece in pieces { allows(sheet, piece, x) == piece.is_on(frame) }
  claim due_at(sheet, pieces, tile, x, y)
    == with_ink(figures_on(pieces, frame), source(x, tile.mirror_x), source(y, tile.mirror_y))

  if pieces.size > 0 {
    own_frame_is_due(sheet, pieces[..pieces.size - 1], tile, frame, x, y)
  }
}
