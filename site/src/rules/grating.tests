const three = Grating { frames: 3, strip: 7 }

test "the frames take turns, and the last strip stops at the picture's edge" {
  strips = three.strips()
  expect strips[..5].map(strip => strip.frame) == [0, 1, 2, 0, 1]
  expect strips.size == 229
  expect strips.last() == Strip { band: Band { left: 1596, right: 1600 }, frame: 0 }
}

test "a frame is printed once in each repeat" {
  expect three.bands_of(1)[..2] == [Band { left: 7, right: 14 }, Band { left: 28, right: 35 }]
}

test "the overlay's bars leave a slit over each strip of the first frame" {
  bars = three.bars()
  expect bars.has(Band { left: -14, right: 0 }) and bars.has(Band { left: 7, right: 21 })
  expect bars.first()?.left == -161 and bars.last()?.right == 1785
}

expect millimetres(25) == "2.5 mm"
