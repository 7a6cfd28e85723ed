import ./samples { box }

test "every handle of a shape that fills the picture can be picked" {
  handles = for_posing(box(-50, -50, 1700, 1300))
  for handle in handles {
    expect 0.0 < handle.at.x < 1600.0 and 0.0 < handle.at.y < 1200.0
    expect nearest(handles, handle.at, 20.0) == handle
  }
}

test "a side that's dragged past the opposite one flips the shape, but never flattens it" {
  top = vec(0.0, -1.0)
  (y, expected) = each((300.0, -1.0), (200.0, 0.02))
  expect Grip.side(top).dragged(box(0, 100, 50, 100), vec(25.0, 100.0), vec(90.0, y))
    == :stretch(top, vec(1.0, expected))
}
