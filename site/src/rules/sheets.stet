// What goes on the two printed sheets, for the SVG and PDF writers to share. Places are measured
// from the picture's top left corner, so the sheets line up when one is laid on the other.
import ./coverage { has_ink }
import ./grating { Band, Grating, shows_one_frame }
import ./guides {
  Block, Caption, bar_spare, captions, covers, guides, overlay_line, picture_line, trim_marks,
}
import ./page { Area, Bleed, Page }
import ./project { Figure, Project }
import ./tiles { Tile, folded, source, tiles }

// A figure that's printed only in one frame's strips, or whole if it has no frame.
pub data Piece { figure: Figure, frame: Int? }

// A piece, with the parts of its bands that are in one tile.
pub data Cutting { piece: Piece, bands: List<Band> }

// `strips` has the bands of each frame.
pub data Sheet {
  page: Page,
  bleed_mm: Bleed = 0,
  reflects_edges: Bool = false,
  strips: List<List<Band>> = [],
  pieces: List<Piece> = [],
  blocks: List<Block>,
  captions: List<Caption>,
}

// No piece is printed outside this.
pub fn Sheet.area(self) -> Area { @page.with_bleed(@bleed_mm) }

pub fn Sheet.whole_picture(self) -> Band { Band { left: @area().left, right: @area().right } }

// Where a piece may be printed. Even a whole one stops at the bleed's edges.
pub fn Sheet.bands_for(self, piece: Piece) -> List<Band> {
  frame = piece.frame else return [@whole_picture()]
  @strips[frame]
}

pub fn Sheet.tiles(self) -> List<Tile> { tiles(@page, @bleed_mm, @reflects_edges) }

// What's printed in a tile, from back to front. The tile reflects a figure and not its bands, so
// the frames keep their order across the bleed. A narrow tile may have none of a frame's strips.
pub fn Sheet.cuttings(self, tile: Tile) -> List<Cutting> {
  // None runs into another tile, and what's left out had no ink in this one.
  claim every cutting in result {
    every x: Int {
      if cutting.has(x) { tile.area.left <= x < tile.area.right }
    }
  }

  claim every x in tile.area.left..tile.area.right {
    every y in tile.area.top..tile.area.bottom {
      printed_at(result, tile, x, y) == @due_at(@pieces, tile, x, y)
    }
  }

  var found = List<Cutting>()
  for done, piece in @pieces {
    invariant every x in tile.area.left..tile.area.right {
      every y in tile.area.top..tile.area.bottom {
        printed_at(found, tile, x, y) == @due_at(@pieces[..done], tile, x, y)
      }
    }

    if not tile.needs(piece.figure.outline) { continue }
    bands = tile.crop(@bands_for(piece))
    if not bands.is_empty() { found.push(Cutting { piece, bands }) }
  }

  found
}

spec fn Cutting.has(self, x: Int) -> Bool { @bands.any(band => band.has(x)) }

// The figures that put ink at a place in a tile, from back to front.
spec fn printed_at(cuttings: [Cutting], tile: Tile, x: Int, y: Int) -> [Figure] {
  cuttings
    .filter(it => it.has(x) and tile.inks(it.piece.figure.outline, x, y))
    .map(it => it.piece.figure)
}

// The figures that would, if no piece were cut to the tile or left out.
spec fn Sheet.due_at(self, pieces: [Piece], tile: Tile, x: Int, y: Int) -> [Figure] {
  pieces.filter(it => @allows(it, x) and tile.inks(it.figure.outline, x, y)).map(it => it.figure)
}

spec fn Sheet.allows(self, piece: Piece, x: Int) -> Bool {
  frame = piece.frame else return -10 * @bleed_mm <= x < @page.width() + 10 * @bleed_mm
  bands = @strips.get(frame) else return false
  bands.any(band => band.has(x))
}

pub spec fn Piece.is_on(self, frame: Int) -> Bool { @frame is none or @frame == frame }

pub spec fn figures_on(pieces: [Piece], frame: Int) -> [Figure] {
  pieces.filter(piece => piece.is_on(frame)).map(piece => piece.figure)
}

pub fn picture(project: Project) -> Sheet {
  spec frames = project.grating.frames
  spec past = 10 * project.bleed_mm

  // A frame's pieces are just its drawing, from back to front.
  claim every frame in 0..frames {
    if project.figures(frame) returns drawn { figures_on(result.pieces, frame) == drawn }
  }

  // A piece is printed in all the strips of the frames that it's on, and nowhere else.
  claim every piece in result.pieces {
    every x: Int {
      result.bands_for(piece).any(band => band.has(x))
        == (-past <= x < project.page.width() + past and piece.is_on(project.grating.owner_of(x)))
    }
  }

  claim result.area() == Area {
    left: -past,
    top: -past,
    right: project.page.width() + past,
    bottom: project.page.height() + past,
  }

  claim (result.page, result.bleed_mm, result.reflects_edges)
    == (project.page, project.bleed_mm, project.reflects_edges)

  claim result.blocks == guides(project.page) + trim_marks(project.page, project.bleed_mm)

  (page, bleed_mm) = (project.page, project.bleed_mm)
  layers = List.filled_by(project.grating.frames, frame => project.layers(frame))
  Sheet {
    page,
    bleed_mm,
    reflects_edges: project.reflects_edges,
    strips: strips_by_frame(page, bleed_mm, project.grating),
    pieces: all_pieces(layers, project.shapes.size),
    blocks: guides(page) + trim_marks(page, bleed_mm),
    captions: captions(page, "PICTURE, for paper", picture_line, project.grating),
  }
}

fn strips_by_frame(page: Page, bleed_mm: Bleed, grating: Grating) -> List<List<Band>> {
  claim result.size == grating.frames
  claim every frame, bands in result {
    every x: Int {
      bands.any(band => band.has(x))
        == (-10 * bleed_mm <= x < page.width() + 10 * bleed_mm and frame == grating.owner_of(x))
    }
  }

  List.filled_by(grating.frames, frame => grating.bands_of(page, frame, bleed_mm: bleed_mm))
}

// Takes each frame's layers, and goes through them a shape at a time.
fn all_pieces(frames: [List<Figure?>], shapes: Int) -> List<Piece> {
  proved require frames.size > 0 and every layers in frames { layers.size == shapes }
  claim every piece in result { 0 <= (piece.frame else 0) < frames.size }
  claim every frame, layers in frames { figures_on(result, frame) == layers.filter_map(it => it) }

  var pieces = List<Piece>()
  for shape in 0..shapes {
    invariant every frame, layers in frames {
      figures_on(pieces, frame) == layers[..shape].filter_map(it => it)
    }

    pieces += pieces_of(frames.map(layers => layers[shape]))
  }

  pieces
}

// Takes one shape's figure on each frame. A shape that never moves is the same in every strip. It's
// left whole, so it can't show seams.
fn pieces_of(figures: [Figure?]) -> List<Piece> {
  require figures.size > 0
  claim every piece in result { 0 <= (piece.frame else 0) < figures.size }
  claim every frame, drawn in figures {
    figures_on(result, frame) == if drawn is some(figure) { [figure] } else { [] }
  }

  if figures[0] is some(figure) and figures.all(other => other == figure) {
    return [Piece { figure, frame: none }]
  }

  var pieces = List<Piece>()
  for frame, drawn in figures {
    invariant every other, seen in figures {
      figures_on(pieces, other)
        == if other < frame and seen is some(figure) { [figure] } else { [] }
    }

    if drawn is some(figure) { pieces.push(Piece { figure, frame }) }
  }

  pieces
}

pub fn overlay(page: Page, grating: Grating) -> Sheet {
  // Over the picture it has every bar, from top to bottom, and nothing else.
  claim every x: Int {
    every y in 0..page.height() {
      covers(result.blocks, x, y) == grating.bars(page).any(bar => bar.has(x))
    }
  }

  // Above and below the bars, it has just the guides that the picture has, in the same places.
  claim every x: Int {
    every y: Int {
      if y < -bar_spare or y >= page.height() + bar_spare {
        covers(result.blocks, x, y) == covers(guides(page), x, y)
      }
    }
  }

  bars = grating.bars(page).map(bar => Block {
    x: bar.left,
    y: -bar_spare,
    width: bar.width(),
    height: page.height() + 2 * bar_spare,
  })

  Sheet {
    page,
    blocks: bars + guides(page),
    captions: captions(page, "OVERLAY, for clear film", overlay_line, grating),
  }
}

// Lined up, and then slid by a strip for each frame, the overlay is clear over just that frame.
pub proof fn overlay_shows_one_frame(page: Page, grating: Grating, frame: Int, x: Int, y: Int) {
  require 0 <= frame < grating.frames and 0 <= x < page.width() and 0 <= y < page.height()

  spec is_covered = covers(overlay(page, grating).blocks, x - frame * grating.strip, y)
  claim is_covered == (x / grating.strip % grating.frames != frame)

  shows_one_frame(page, grating, frame, x)
  prove grating.bands_of(page, frame).any(band => band.has(x)) == (grating.owner_of(x) == frame)
}

// Inside the trim, the same shapes are printed in the same columns, whatever the bleed.
pub proof fn bleed_leaves_the_page_alone(project: Project, bleed_mm: Bleed, x: Int) {
  require 0 <= x < project.page.width()

  spec changed = Project { ..project, bleed_mm }
  claim if picture(project) returns before and picture(changed) returns after {
    after.pieces == before.pieces and every piece in before.pieces {
      after.bands_for(piece).any(band => band.has(x))
        == before.bands_for(piece).any(band => band.has(x))
    }
  }

  spec owner = project.grating.owner_of(x)
  prove if picture(project) returns before and picture(changed) returns after {
    identical(after.pieces, before.pieces)
  }

  prove if picture(project) returns sheet {
    every piece in sheet.pieces {
      sheet.bands_for(piece).any(band => band.has(x)) == piece.is_on(owner)
    }
  }

  prove if picture(changed) returns sheet {
    every piece in sheet.pieces {
      sheet.bands_for(piece).any(band => band.has(x)) == piece.is_on(owner)
    }
  }
}

// Every place has the drawing of the frame whose strip it's in, even in a bleed that's reflected.
// There it's the part of that drawing that's as far inside the trim.
pub proof fn prints_own_frame(project: Project, tile: Tile, x: Int, y: Int) {
  require tiles(project.page, project.bleed_mm, project.reflects_edges).has(tile)
  require tile.area.has(x, y)

  spec from_x = if project.reflects_edges { folded(x, project.page.width()) } else { x }
  spec from_y = if project.reflects_edges { folded(y, project.page.height()) } else { y }
  spec owner = project.grating.owner_of(x)
  claim if picture(project) returns sheet
      and sheet.cuttings(tile) returns cuttings
      and project.figures(owner) returns drawn {
    printed_at(cuttings, tile, x, y) == with_ink(drawn, from_x, from_y)
  }

  prove project.page.with_bleed(project.bleed_mm).has(x, y)
  if picture(project) returns sheet { own_frame_is_due(sheet, sheet.pieces, tile, owner, x, y) }
}

spec fn with_ink(figures: [Figure], x: Int, y: Int) -> [Figure] {
  figures.filter(figure => has_ink(figure.outline, x, y))
}

proof fn own_frame_is_due(sheet: Sheet, pieces: [Piece], tile: Tile, frame: Int, x: Int, y: Int) {
  require every piece in pieces { sheet.allows(piece, x) == piece.is_on(frame) }
  claim sheet.due_at(pieces, tile, x, y)
    == with_ink(figures_on(pieces, frame), source(x, tile.mirror_x), source(y, tile.mirror_y))

  if pieces.size > 0 {
    own_frame_is_due(sheet, pieces[..pieces.size - 1], tile, frame, x, y)
  }
}
