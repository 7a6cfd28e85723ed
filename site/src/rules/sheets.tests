import ./geometry { vec }
import ./guides { letter_height }
import ./hornbill { hornbill }
import ./page { default_page }
import ./paper { Layout }

type Row = Int where 0 <= it < 1200

test "each place on the picture has the colour of the frame whose turn it is" (
  grating: Grating,
  y: Row,
) {
  project = Project { ..hornbill(), grating }
  (sheet, drawings) = (picture(project), project.drawings())
  for x in y % 37..1600 by 37 {
    place = vec(F64(x), F64(y)) + 0.5
    printed = sheet.pieces.last_where(piece => {
      sheet.bands_for(piece).any(band => band.has(x)) and piece.figure.outline.contains(place)
    })

    drawn =
      drawings[x / grating.strip % grating.frames].last_where(it => it.outline.contains(place))
    expect printed?.figure.ink == drawn?.ink
  }
}

test "the overlay fits on its sheet with 10 mm to spare" (grating: Grating) {
  for block in overlay(default_page, grating).blocks {
    expect 100 <= 685 + block.x <= 2970 - 100 - block.width
    expect 100 <= 360 + block.y <= 2100 - 100 - block.height
  }
}

// The top and bottom of a line of letters, tails and all.
fn extent(caption: Caption) -> (Int, Int) {
  (caption.y - letter_height, caption.y + letter_height / 4)
}

test "no words lie over different ones, however far it's slid, or come within 10 mm of an edge" {
  grating = Grating { frames: each(2..=8), strip: each(2..=15) }
  both =
    picture(Project { ..Project(""), grating }).captions + overlay(default_page, grating).captions
  for caption in both {
    (top, bottom) = extent(caption)
    for other in both {
      expect other == caption or extent(other).0 > bottom or extent(other).1 < top
    }

    // A line's letters are on average less than three quarters as wide as they're high.
    width = caption.text.size * letter_height * 3 / 4
    expect 100 <= 685 + caption.x <= 2970 - 100 - width
    expect 100 <= 360 + top and 360 + bottom <= 2100 - 100
  }
}

test "at any size, every bar, guide and caption is 10 mm inside its sheet" (
  page: Page,
  grating: Grating,
) {
  Layout { paper, left_margin, top_margin } = Layout.of(page)
  for sheet in [
    picture(Project { ..Project(""), page, grating, bleed_mm: 5 }),
    overlay(page, grating),
  ] {
    for block in sheet.blocks {
      expect 100 <= left_margin + block.x <= paper.width - 100 - block.width
      expect 100 <= top_margin + block.y <= paper.height - 100 - block.height
    }

    // In Helvetica these captions' letters are on average under half as wide as they're high.
    for caption in sheet.captions {
      width = caption.text.size * letter_height / 2
      expect 100 <= left_margin + caption.x <= paper.width - 100 - width
      expect top_margin + extent(caption).1 <= paper.height - 100
    }
  }
}
