const four = Grating { frames: 4, strip: 5 }

expect Flaws {}.sharpness(four) == 1.0

test "ink that spreads 0.1 mm from each side leaves 0.3 mm of a 0.5 mm strip" {
  expect Flaws { spread: 10 }.sharpness(four).is_near(0.6, 0.001)
  expect Flaws { spread: 30 }.sharpness(four) == 0.0
}

test "an overlay that's 0.5% out drifts 0.4 mm at the sides, and 0.2 mm on average" {
  expect Flaws { misfit: each(50, -50) }.sharpness(four).is_near(0.6, 0.001)
}

test "an overlay that's 0.2 degrees crooked drifts 0.105 mm on average" {
  expect Flaws { tilt: 20 }.sharpness(four).is_near(0.79, 0.001)
}
