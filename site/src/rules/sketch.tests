test "a shaky circle becomes a few smooth nodes" {
  trail = List.filled_by(360, i => turned(vec(300.0 + F64(i % 3), 0.0), F64(i)))
  nodes = freehand(trail)
  expect 8 <= nodes.size <= 20 and nodes.all(node => not node.is_corner)
}

test "a traced triangle keeps its corners" {
  corners = [vec(0.0, 0.0), vec(400.0, 0.0), vec(0.0, 400.0)]
  trail =
    List.filled_by(31, i => corners[i / 10 % 3].mix(corners[(i / 10 + 1) % 3], F64(i % 10) / 10.0))
  expect freehand(trail) == polygon(corners)
}

test "a slim feather that's drawn down one side and up the other is kept" {
  corners = [vec(300.0, 300.0), vec(312.0, 700.0), vec(325.0, 300.0)]
  expect freehand(corners).map(node => node.at) == corners
}

expect pose_of(freehand([vec(1.0, 1.0)])) is none
expect pose_of(box(vec(0.0, 5.0), vec(90.0, 5.0))) is none
