import ./page { default_page }

const three = Grating { frames: 3, strip: 7 }

test "the frames take turns, and the last strip stops at the picture's edge" {
  strips = three.strips(default_page)
  expect strips[..5].map(strip => strip.frame) == [0, 1, 2, 0, 1]
  expect strips.size == 229
  expect strips.last() == Strip { band: Band { left: 1596, right: 1600 }, frame: 0 }
}

test "a frame is printed once in each repeat" {
  expect three.bands_of(default_page, 1)[..2]
    == [Band { left: 7, right: 14 }, Band { left: 28, right: 35 }]
}

test "the overlay's bars leave a slit over each strip of the first frame" {
  bars = three.bars(default_page)
  expect bars.has(Band { left: -14, right: 0 }) and bars.has(Band { left: 7, right: 21 })
  expect bars.first()?.left == -161 and bars.last()?.right == 1785
}

test "a page that's 200 mm wide has 400 strips of 0.5 mm, and the last is the fourth frame's" {
  strips = Grating { frames: 4, strip: 5 }.strips(Page { width_mm: 200, height_mm: 200 })
  expect strips.size == 400
  expect strips.last() == Strip { band: Band { left: 1995, right: 2000 }, frame: 3 }
}

expect millimetres(25) == "2.5 mm"
