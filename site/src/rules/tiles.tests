import ./page { default_page }
import ./samples { box }

test "with no bleed or no tick, one tile has the whole drawing as it is" {
  (bleed_mm, reflects_edges) = each((0, false), (0, true), (3, false))
  expect tiles(default_page, bleed_mm, reflects_edges)
    == [Tile { area: default_page.with_bleed(bleed_mm) }]
}

test "each side is reflected in its own edge, and each corner in two" {
  expect tiles(default_page, 3, true).map(tile => {
    Area { left, top, right, bottom } = tile.area
    (left, top, right, bottom, tile.matrix())
  })
    == [
      (0, 0, 1600, 1200, "1 0 0 1 0 0"),
      (-30, 0, 0, 1200, "-1 0 0 1 0 0"),
      (1600, 0, 1630, 1200, "-1 0 0 1 3200 0"),
      (0, -30, 1600, 0, "1 0 0 -1 0 0"),
      (-30, -30, 0, 0, "-1 0 0 -1 0 0"),
      (1600, -30, 1630, 0, "-1 0 0 -1 3200 0"),
      (0, 1200, 1600, 1230, "1 0 0 -1 0 2400"),
      (-30, 1200, 0, 1230, "-1 0 0 -1 0 2400"),
      (1600, 1200, 1630, 1230, "-1 0 0 -1 3200 2400"),
    ]
}

test "a reflection needs a shape that's on the page within a bleed's width of its edge" {
  (left, is_needed) = each((1470, false), (1471, true), (1599, true), (1600, false))
  outline = box(left, 500, 100, 100).outline()
  expect tiles(default_page, 3, true).filter(it => it.needs(outline)).map(it => it.area.left)
    == if is_needed { [0, 1600] } else { [0] }
}

test "bands are cut at a tile's sides, and those that only touch it are left out" {
  bands = [(-40, -30), (-30, -20), (-5, 5), (0, 5)].map(((left, right)) => Band { left, right })
  expect tiles(default_page, 3, true)[1].crop(bands)
    == [Band { left: -30, right: -20 }, Band { left: -5, right: 0 }]
}
