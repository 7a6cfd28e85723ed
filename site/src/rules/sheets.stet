// What goes on the two printed sheets, for the SVG and PDF writers to share. Places are measured
// from the picture's top left corner, so the sheets line up when one is laid on the other.
import ./grating { Band, Grating, shows_one_frame }
import ./guides {
  Block, Caption, bar_spare, captions, covers, guides, overlay_line, picture_line, trim_marks,
}
import ./page { Area, Bleed, Page }
import ./pieces { Piece, all_pieces, figures_on }
import ./project { Project }
import ./tiles { Tile, tiles }

// `strips` has the bands of each frame.
pub data Sheet {
  page: Page,
  bleed_mm: Bleed = 0,
  reflects_edges: Bool = false,
  strips: List<List<Band>> = [],
  pieces: List<Piece> = [],
  blocks: List<Block>,
  captions: List<Caption>,
}

// No piece is printed outside this.
pub fn Sheet.area(self) -> Area { @page.with_bleed(@bleed_mm) }

// From one side of the bleed to the other.
pub fn Sheet.full_width(self) -> Band { Band { left: @area().left, right: @area().right } }

// Where a piece may be printed. Even a whole one stops at the bleed's edges.
pub fn Sheet.bands_for(self, piece: Piece) -> List<Band> {
  frame = piece.frame else return [@full_width()]
  @strips[frame]
}

pub fn Sheet.tiles(self) -> List<Tile> { tiles(@page, @bleed_mm, @reflects_edges) }

pub fn picture(project: Project) -> Sheet {
  spec frames = project.grating.frames
  spec past = 10 * project.bleed_mm

  // A frame's pieces are just its drawing, from back to front.
  claim every frame in 0..frames {
    if project.figures(frame) returns drawn { figures_on(result.pieces, frame) == drawn }
  }

  // A piece is printed in all the strips of the frames that it's on, and nowhere else.
  claim every piece in result.pieces {
    every x: Int {
      result.bands_for(piece).any(band => band.has(x))
        == (-past <= x < project.page.width() + past and piece.is_on(project.grating.owner_of(x)))
    }
  }

  claim result.area() == Area {
    left: -past,
    top: -past,
    right: project.page.width() + past,
    bottom: project.page.height() + past,
  }

  claim (result.page, result.bleed_mm, result.reflects_edges)
    == (project.page, project.bleed_mm, project.reflects_edges)

  claim result.blocks == guides(project.page) + trim_marks(project.page, project.bleed_mm)

  (page, bleed_mm) = (project.page, project.bleed_mm)
  layers = List.filled_by(project.grating.frames, frame => project.layers(frame))
  Sheet {
    page,
    bleed_mm,
    reflects_edges: project.reflects_edges,
    strips: strips_by_frame(page, bleed_mm, project.grating),
    pieces: all_pieces(layers, project.shapes.size),
    blocks: guides(page) + trim_marks(page, bleed_mm),
    captions: captions(page, "PICTURE, for paper", picture_line, project.grating),
  }
}

fn strips_by_frame(page: Page, bleed_mm: Bleed, grating: Grating) -> List<List<Band>> {
  claim result.size == grating.frames
  claim every frame, bands in result {
    every x: Int {
      bands.any(band => band.has(x))
        == (-10 * bleed_mm <= x < page.width() + 10 * bleed_mm and frame == grating.owner_of(x))
    }
  }

  List.filled_by(grating.frames, frame => grating.bands_of(page, frame, bleed_mm: bleed_mm))
}

// Inside the trim, the same shapes are printed in the same columns, whatever the bleed.
pub proof fn bleed_leaves_the_page_alone(project: Project, bleed_mm: Bleed, x: Int) {
  require 0 <= x < project.page.width()

  spec changed = Project { ..project, bleed_mm }
  claim if picture(project) returns before and picture(changed) returns after {
    after.pieces == before.pieces and every piece in before.pieces {
      after.bands_for(piece).any(band => band.has(x))
        == before.bands_for(piece).any(band => band.has(x))
    }
  }

  spec owner = project.grating.owner_of(x)
  prove if picture(project) returns before and picture(changed) returns after {
    identical(after.pieces, before.pieces)
  }

  prove if picture(project) returns sheet {
    every piece in sheet.pieces {
      sheet.bands_for(piece).any(band => band.has(x)) == piece.is_on(owner)
    }
  }

  prove if picture(changed) returns sheet {
    every piece in sheet.pieces {
      sheet.bands_for(piece).any(band => band.has(x)) == piece.is_on(owner)
    }
  }
}

pub fn overlay(page: Page, grating: Grating) -> Sheet {
  // Over the picture it has every bar, from top to bottom, and nothing else.
  claim every x: Int {
    every y in 0..page.height() {
      covers(result.blocks, x, y) == grating.bars(page).any(bar => bar.has(x))
    }
  }

  // Above and below the bars, it has just the guides that the picture has, in the same places.
  claim every x: Int {
    every y: Int {
      if y < -bar_spare or y >= page.height() + bar_spare {
        covers(result.blocks, x, y) == covers(guides(page), x, y)
      }
    }
  }

  bars = grating.bars(page).map(bar => Block {
    x: bar.left,
    y: -bar_spare,
    width: bar.width(),
    height: page.height() + 2 * bar_spare,
  })

  Sheet {
    page,
    blocks: bars + guides(page),
    captions: captions(page, "OVERLAY, for clear film", overlay_line, grating),
  }
}

// Lined up, and then slid by a strip for each frame, the overlay is clear over just that frame.
pub proof fn overlay_shows_one_frame(page: Page, grating: Grating, frame: Int, x: Int, y: Int) {
  require 0 <= frame < grating.frames and 0 <= x < page.width() and 0 <= y < page.height()

  spec is_covered = covers(overlay(page, grating).blocks, x - frame * grating.strip, y)
  claim is_covered == (x / grating.strip % grating.frames != frame)

  shows_one_frame(page, grating, frame, x)
  prove grating.bands_of(page, frame).any(band => band.has(x)) == (grating.owner_of(x) == frame)
}
