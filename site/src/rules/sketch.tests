test "a shaky circle becomes a few smooth nodes" {
  trail = List.filled_by(360, i => turned(vec(300.0 + F64(i % 3), 0.0), F64(i)))
  nodes = freehand(trail)
  expect 8 <= nodes.size <= 20 and nodes.all(node => not node.is_corner)
}

test "a traced triangle keeps its corners" {
  corners = [vec(0.0, 0.0), vec(400.0, 0.0), vec(0.0, 400.0)]
  trail =
    List.filled_by(31, i => corners[i / 10 % 3].mix(corners[(i / 10 + 1) % 3], F64(i % 10) / 10.0))
  expect freehand(trail) == polygon(corners)
}

test "a slim feather that's drawn down one side and up the other is kept" {
  corners = [vec(300.0, 300.0), vec(312.0, 700.0), vec(325.0, 300.0)]
  expect freehand(corners).map(node => node.at) == corners
}

type Width = Int where 10 <= it <= 60
type Length = Int where 80 <= it <= 900
type Degrees = Int where 0 <= it < 360

test "a spike or a leg keeps every corner, however slim it is and however it leans" (
  width: Width,
  length: Length,
  degrees: Degrees,
  is_pointed: Bool,
) {
  (w, l) = (F64(width), F64(length))
  far_end: List<Vec> = if is_pointed { [vec(w / 2.0, l)] } else { [vec(0.0, l), vec(w, l)] }
  corners = ([vec(0.0, 0.0)] + far_end + [vec(w, 0.0)]).map(it => turned(it, F64(degrees)))
  expect freehand(corners).map(node => node.at) == corners
}

test "a line that ends a little off its start still closes there" {
  corners = [vec(0.0, 0.0), vec(400.0, 0.0), vec(400.0, 400.0), vec(0.0, 400.0)]
  end = turned(vec(20.0, 0.0), F64(each(0..12)) * 30.0)
  expect freehand(corners + [end]) == polygon(corners)
}

expect pose_of(freehand([vec(1.0, 1.0), vec(400.0, 400.0), vec(4.0, 1.0)])) is none
expect pose_of(freehand([vec(1.0, 1.0)])) is none
expect pose_of(box(vec(0.0, 5.0), vec(90.0, 5.0))) is none
