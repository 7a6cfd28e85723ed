// What's printed round the page: crosses to line the sheets up by, a ruler, trim marks and
// captions. Places are in tenths of a millimetre from the page's top left corner. paper.stet proves
// that its margins have room for the crosses, the ruler and the trim marks.
import ./grating { Grating, millimetres }
import ./page { Bleed, Page }

// A solid black rectangle.
pub data Block { x: Int, y: Int, width: Int, height: Int }

pub spec fn covers(blocks: [Block], x: Int, y: Int) -> Bool {
  blocks.any(it => it.x <= x < it.x + it.width and it.y <= y < it.y + it.height)
}

// Every line is this thick.
const weight = 2

fn level_line(left: Int, y: Int, length: Int) -> Block {
  Block { x: left, y: y - weight / 2, width: length, height: weight }
}

fn upright_line(x: Int, top: Int, length: Int) -> Block {
  Block { x: x - weight / 2, y: top, width: weight, height: length }
}

// The overlay's bars run this far above and below the page, for a hand that doesn't slide quite
// level. The guides lie beyond them.
pub const bar_spare = 60

// A cross's middle is this far above or below a corner of the page.
const cross_distance = 140
const cross_arm = 40

// The ruler is this far below the page.
const ruler_drop = 290
const ruler_length = 1000
const tick_spacing = 100
const tick_height = 20

// Four crosses to line the sheets up by, and a ruler that shows whether a printer has scaled them.
pub fn guides(page: Page) -> List<Block> {
  // No guide is on the picture or among the bars, where it would spoil a frame or be lost.
  claim every guide in result {
    guide.y + guide.height <= -bar_spare or guide.y >= page.height() + bar_spare
  }

  claim every guide in result { guide.is_within_reach(page) }

  ruler_top = page.height() + ruler_drop
  var blocks: List<Block> = [Block { x: 0, y: ruler_top, width: ruler_length, height: weight }]
  for x in 0..=ruler_length by tick_spacing {
    blocks.push(upright_line(x, ruler_top - tick_height, tick_height + weight))
  }

  for x in [0, page.width()] {
    for y in [-cross_distance, page.height() + cross_distance] {
      blocks.push(level_line(x - cross_arm, y, 2 * cross_arm))
      blocks.push(upright_line(x, y - cross_arm, 2 * cross_arm))
    }
  }

  blocks
}

// A trim mark begins this far outside the page, which is past the widest bleed.
const trim_gap = 60
const trim_length = 30

// Two at each corner, in line with the page's edges.
pub fn trim_marks(page: Page, bleed_mm: Bleed) -> List<Block> {
  // None is printed on the page or its bleed, where a knife that slips would leave it.
  spec area = page.with_bleed(bleed_mm)
  claim every mark in result {
    mark.x + mark.width < area.left
      or mark.x > area.right
      or mark.y + mark.height < area.top
      or mark.y > area.bottom
  }

  claim every mark in result { mark.is_within_reach(page) }

  if bleed_mm == 0 { return [] }
  var marks = List<Block>()
  before = -(trim_gap + trim_length)
  for (x, beside) in [(0, before), (page.width(), page.width() + trim_gap)] {
    for (y, beyond) in [(0, before), (page.height(), page.height() + trim_gap)] {
      marks.push(level_line(beside, y, trim_length))
      marks.push(upright_line(x, beyond, trim_length))
    }
  }

  marks
}

// How far from the page the guides and trim marks go, which is what the margins need room for.
pub spec fn Block.is_within_reach(self, page: Page) -> Bool {
  beside = max(cross_arm, trim_gap + trim_length)
  -beside <= @x
    and @x + @width <= max(page.width() + beside, ruler_length + weight)
    and -(cross_distance + cross_arm) <= @y
    and @y + @height <= page.height() + ruler_drop + weight
}

// A PDF's own font has only plain letters, so the project's title is never in one of these.
pub data Caption { x: Int, y: Int, text: Text }

pub const letter_height = 32

// The ruler's own caption begins this far past its end.
const caption_gap = 30

// Each sheet's heading has its own line under the ruler, so both can be read with the film on.
pub const picture_line = 80
pub const overlay_line = picture_line + 45

pub fn captions(page: Page, heading: Str, line: Int, grating: Grating) -> List<Caption> {
  ruler_top = page.height() + ruler_drop
  spacing = "{millimetres(grating.strip)} strips, {millimetres(grating.repeat())} repeat"
  [
    Caption {
      x: ruler_length + caption_gap,
      y: ruler_top,
      text: "At actual size, this ruler is 100 mm.",
    },
    Caption { x: 0, y: ruler_top + line, text: "{heading}: {grating.frames} frames, {spacing}." },
  ]
}
