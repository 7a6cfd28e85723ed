import ./samples { box }

const stage = Bounds { low: vec(0.0, 0.0), high: vec(1600.0, 1200.0) }

test "every handle of a shape that fills the picture can be picked" {
  handles = for_posing(box(-50, -50, 1700, 1300), stage)
  for handle in handles {
    expect 0.0 < handle.at.x < 1600.0 and 0.0 < handle.at.y < 1200.0
    expect nearest(handles, handle.at, 20.0) == handle
  }
}

test "a side that's dragged past the opposite one flips the shape, but never flattens it" {
  top = vec(0.0, -1.0)
  (y, expected) = each((300.0, -1.0), (200.0, 0.02))
  expect Grip.side(top).dragged(box(0, 100, 50, 100), vec(25.0, 100.0), vec(90.0, y), stage)
    == :stretch(top, vec(1.0, expected))
}

test "on a stage that shows twice as much, the handles stand twice as far off" {
  tall = Bounds { ..stage, high: vec(1000.0, 2400.0) }
  handles = for_posing(box(400, 2000, 900, 100), tall)
  expect [handles[0].at, handles[4].at] == [vec(340.0, 1940.0), vec(972.0, 2160.0)]
}
