// The paper and film that a page is printed on, and where the page lies there.
import ./guides { guides, trim_marks }
import ./page { Bleed, Page }

// In the order that they're tried, and in tenths of a millimetre.
pub table Paper | label: Str       | width: Int | height: Int {
  a4_sideways   | "A4 on its side" | 2970       | 2100
  a3_sideways   | "A3 on its side" | 4200       | 2970
  a3_upright    | "A3 upright"     | 2970       | 4200
  a2_sideways   | "A2 on its side" | 5940       | 4200
}

// The room that's left each way for the bars, and for all that guides.stet puts round the page.
const spare = 850
const bottom_margin = 540

fn Paper.holds(self, page: Page) -> Bool {
  @width >= page.width() + spare and @height >= page.height() + spare
}

pub data Layout { paper: Paper, left_margin: Int, top_margin: Int }

pub fn Layout.of(page: Page) -> Layout {
  // The sheet is the first that's 85 mm wider and 85 mm taller.
  claim every paper: Paper {
    if Int(paper) <= Int(result.paper) {
      (paper == result.paper)
        == (paper.width >= page.width() + 850 and paper.height >= page.height() + 850)
    }
  }

  // The page is centred across it, and ends 54 mm above its bottom.
  claim 2 * result.left_margin + page.width() == result.paper.width
  claim result.top_margin + page.height() + 540 == result.paper.height

  paper = Paper.all.first_where(it => it.holds(page)) else panic("A2 holds every page")
  Layout {
    paper,
    left_margin: (paper.width - page.width()) / 2,
    top_margin: paper.height - bottom_margin - page.height(),
  }
}

// `spare` and `bottom_margin` leave room for every cross and trim mark, and for the ruler.
pub proof fn guides_are_10_mm_inside_the_sheet(page: Page, bleed_mm: Bleed) {
  spec layout = Layout.of(page)
  claim every it in guides(page) + trim_marks(page, bleed_mm) {
    100 <= layout.left_margin + it.x <= layout.paper.width - 100 - it.width
      and 100 <= layout.top_margin + it.y <= layout.paper.height - 100 - it.height
  }
}

// The whole sheet as an SVG's view box, with the page's top left corner at 0, 0.
pub fn Layout.view_box(self) -> Text {
  "{-@left_margin} {-@top_margin} {@paper.width} {@paper.height}"
}
