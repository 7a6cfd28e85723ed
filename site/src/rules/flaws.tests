import ./page { default_page }

const four = Grating { frames: 4, strip: 5 }

expect Flaws {}.sharpness(default_page, four) == 1.0

test "ink that spreads 0.1 mm from each side leaves 0.3 mm of a 0.5 mm strip" {
  expect Flaws { spread: 10 }.sharpness(default_page, four).is_near(0.6, 0.001)
  expect Flaws { spread: 30 }.sharpness(default_page, four) == 0.0
}

test "an overlay that's 0.5% out drifts 0.4 mm at the sides, and 0.2 mm on average" {
  expect Flaws { misfit: each(50, -50) }.sharpness(default_page, four).is_near(0.6, 0.001)
}

test "an overlay that's 0.2 degrees crooked drifts 0.105 mm on average" {
  expect Flaws { tilt: 20 }.sharpness(default_page, four).is_near(0.79, 0.001)
}

test "the same error in the overlay's size blurs a wide page more than a narrow one" {
  (width_mm, sharp) = each((160, 0.6), (80, 0.8), (200, 0.5))
  page = Page { width_mm, height_mm: each(120, 300) }
  expect Flaws { misfit: 50 }.sharpness(page, four).is_near(sharp, 0.001)
}

test "a crooked overlay blurs a page that's twice as tall twice as much" {
  tall = Page { width_mm: 160, height_mm: 240 }
  expect Flaws { tilt: 20 }.sharpness(tall, four).is_near(0.58, 0.002)
}
