import ./samples { box }

fn path_after(changes: [Change]) -> Text {
  var pose = box(100, 100, 200, 100)
  for change in changes { pose = pose.changed(change) }
  pose.outline().path()
}

test "a shape moves, and turns clockwise about its pivot" {
  expect path_after([:move(vec(5.0, -10.0))]) == "M105 90L305 90L305 190L105 190Z"
  expect path_after([:turn(90.0)]) == "M250 50L250 250L150 250L150 50Z"
}

test "a stretch leaves the opposite side in place, even on a turned shape" {
  double = Change.stretch(vec(1.0, 0.0), vec(2.0, 1.0))
  expect path_after([double]) == "M100 100L500 100L500 200L100 200Z"
  expect path_after([:turn(90.0), double]) == "M250 50L250 450L150 450L150 50Z"
}

test "moving the pivot changes only how the shape turns" {
  to_corner = Change.move_pivot(vec(-100.0, -50.0))
  expect path_after([:turn(90.0), to_corner]) == path_after([:turn(90.0)])
  expect path_after([to_corner, :turn(90.0)]) == "M100 100L100 300L0 300L0 100Z"
}

test "a mirrored shape faces the other way in the same place" {
  off_middle = Change.move_pivot(vec(-70.0, 0.0))
  expect path_after([off_middle, :remove_node(0), :mirror]) == "M100 100L100 200L300 200Z"
}

test "a node is added half way along an edge" {
  expect path_after([:add_node(3), :set_corner(4, true), :move_node(4, vec(-30.0, 0.0))])
    == "M100 100L300 100L300 200L100 200L70 150Z"
}

test "a triangle keeps its three nodes" {
  expect path_after([:remove_node(0), :remove_node(0)]) == "M300 100L300 200L100 200Z"
}

test "an in-between turns the short way round" {
  from = Pose { ..box(0, 0, 10, 10), turn: 170.0 }
  expect from.toward(Pose { ..from, turn: -170.0 }, 0.25).turn == 175.0
}
