// Finds the shapes that come close to a side of the page but don't fill the bleed there, so that
// the knife could leave a white line.
import ./coverage { has_ink, inks_any_of }
import ./outline { Outline }
import ./page { Area, Bleed, Page }
import ./project { Figure }

pub type Side = left | right | top | bottom

pub data Shortfall { shape: Int, sides: List<Side> }

// It has ink in the outermost tenth of a millimetre of the page and this much bleed.
spec fn inks_edge(outline: Outline, page: Page, bleed_mm: Bleed, side: Side) -> Bool {
  (past, width, height) = (10 * bleed_mm, page.width(), page.height())
  match side {
    :left => any y in -past..height + past { has_ink(outline, -past, y) }
    :right => any y in -past..height + past { has_ink(outline, width + past - 1, y) }
    :top => any x in -past..width + past { has_ink(outline, x, -past) }
    :bottom => any x in -past..width + past { has_ink(outline, x, height + past - 1) }
  }
}

// It has ink in the page's outermost millimetre.
spec fn is_at(outline: Outline, page: Page, side: Side) -> Bool {
  (width, height) = (page.width(), page.height())
  match side {
    :left => any x in 0..10 {
      any y in 0..height { has_ink(outline, x, y) }
    }
    :right => any x in width - 10..width {
      any y in 0..height { has_ink(outline, x, y) }
    }
    :top => any x in 0..width {
      any y in 0..10 { has_ink(outline, x, y) }
    }
    :bottom => any x in 0..width {
      any y in height - 10..height { has_ink(outline, x, y) }
    }
  }
}

// Takes one frame's figures.
pub fn shortfalls(
  page: Page,
  bleed_mm: Bleed,
  reflects_edges: Bool,
  figures: [Figure],
) -> List<Shortfall> {
  // A shape is listed with just the sides where it's short, and only if there are some.
  claim every id: Int {
    every side: Side {
      result.any(it => it.shape == id and it.sides.has(side)) == figures.any(
        figure => figure.id == id
          and bleed_mm > 0
          and is_at(figure.outline, page, side)
          and not inks_edge(figure.outline, page, if reflects_edges { 0 } else { bleed_mm }, side)
      )
    }
  }

  claim every found in result { not found.sides.is_empty() }

  if bleed_mm == 0 { return [] }

  // A reflection fills the bleed from the page's own edge.
  to_fill = if reflects_edges { page.trimmed() } else { page.with_bleed(bleed_mm) }
  figures
    .map(figure => Shortfall {
      shape: figure.id,
      sides: short_sides(figure.outline, page, to_fill),
    })
    .filter(found => not found.sides.is_empty())
}

fn short_sides(outline: Outline, page: Page, to_fill: Area) -> List<Side> {
  Side.all.filter(side => {
    inks_any_of(outline, edge(page.trimmed(), side, 10))
      and not inks_any_of(outline, edge(to_fill, side, 1))
  })
}

// The outermost tenths of a millimetre on one side.
fn edge(area: Area, side: Side, tenths: Int) -> Area {
  match side {
    :left => Area { ..area, right: area.left + tenths }
    :right => Area { ..area, left: area.right - tenths }
    :top => Area { ..area, bottom: area.top + tenths }
    :bottom => Area { ..area, top: area.bottom - tenths }
  }
}
