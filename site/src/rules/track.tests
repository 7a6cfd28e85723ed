import ./geometry { vec }
import ./samples { box }

fn of_six(index: Int) -> Frame { Frame { index, count: 6 } }

// Its middle is at 100 on the second of six frames, and at 500 on the fourth.
fn shuttle() -> Track {
  var track = Track(of_six(1), box(50, 0, 100, 100))
  track.change(:move(vec(400.0, 0.0)), of_six(3), :this_frame)
  track
}

fn places(track: Track, count: FrameCount = 6) -> List<F64> {
  List.filled_by(count, index => track.pose(Frame { index, count }).pivot.x)
}

test "the frames between keys are filled in, round the end of the loop too" {
  expect places(shuttle()) == [200.0, 100.0, 300.0, 500.0, 400.0, 300.0]
}

test "a change to all frames adds no key" {
  var track = shuttle()
  track.change(:move(vec(1.0, 0.0)), of_six(0), :all_frames)
  expect places(track) == [201.0, 101.0, 301.0, 501.0, 401.0, 301.0]
  expect not track.has_key(of_six(0))
}

test "a new key holds its frame still, and the last key stays" {
  var track = shuttle()
  for index in [2, 1, 3, 2] { track.toggle_key(of_six(index)) }
  expect places(track) == List.filled(6, 300.0)
}

test "the keys spread over a loop of another length" {
  expect places(shuttle(), count: 4).map(x => x.round()) == [233.0, 100.0, 500.0, 367.0]
  expect places(shuttle(), count: 2) == [100.0, 500.0]
}

test "of two keys that fall on one frame, the nearer is shown" {
  var track = shuttle()
  track.change(:move(vec(7.0, 0.0)), of_six(4), :this_frame)
  track.change(:move(vec(7.0, 0.0)), of_six(2), :this_frame)
  expect places(track, count: 2) == [100.0, 500.0]
}

test "a key that's hidden, as in a saved drawing, hides the shape until its next key" {
  var track = shuttle()
  track.set_key(of_six(5), track.pose(of_six(5)).changed(:set_hidden(true)))
  hidden = List.filled_by(6, index => track.pose(of_six(index)).is_hidden)
  expect hidden == [true, false, false, false, false, true]
}

test "hiding a shape on one frame keys that frame and the next, and no more" {
  var track = shuttle()
  track.change(:set_hidden(true), of_six(4), :this_frame)
  expect List.filled_by(6, i => track.has_key(of_six(i))) == [false, true, false, true, true, true]
  expect places(track) == places(shuttle())
}

test "a key lands on its own frame, and leaves the other keys alone" {
  count: FrameCount = each(2..=8)
  frame = Frame { index: each(0..count), count }
  var track = shuttle()
  track.set_key(frame, box(1, 2, 3, 4))
  expect track.pose(frame) == box(1, 2, 3, 4)
  for steps in 1..count {
    expect track.key_on(frame.plus(steps)) == shuttle().key_on(frame.plus(steps))
  }
}

test "a node is added to every frame" {
  var track = shuttle()
  track.change(:add_node(0), of_six(0), :this_frame)
  expect track.pose(of_six(each(0..6))).nodes.size == 5
}

test "every choice of keyframes is filled in evenly, in a loop of any length" {
  count: FrameCount = each(2..=8)
  for choice in 1..1 << count {
    keyed = List.filled_by(count, i => i).filter(i => ((choice >> i) & 1) == 1)
    var track = Track(Frame { index: keyed[0], count }, box(0, 0, 2, 2))
    for index in keyed {
      track.set_key(Frame { index, count }, box(index * index - 1, 0, 2, 2))
    }

    shown = places(track, count: count)
    for i, from in keyed {
      to = keyed.get(i + 1) else (keyed[0] + count)
      step = F64((to % count).pow(2) - from * from) / F64(to - from)
      for index in from..to {
        expect shown[index % count].is_near(F64(from * from) + step * F64(index - from), 0.001)
      }
    }
  }
}

test "a key moves to the nearest frame of any other loop, or the later of two" {
  before: FrameCount = each(2..=8)
  count: FrameCount = each(2..=8)
  for drawn_on in 0..before {
    track = Track(Frame { index: drawn_on, count: before }, box(0, 0, 2, 2))
    nearest = (F64(drawn_on * count) / F64(before)).round().to_int_clamped() % count
    for index in 0..count {
      expect track.has_key(Frame { index, count }) == (index == nearest)
    }
  }
}

test "a key that a shorter loop doesn't show comes back, though its frame was edited meanwhile" {
  var track = shuttle()
  track.change(:move(vec(7.0, 0.0)), of_six(4), :this_frame)
  track.change(:move(vec(5.0, 0.0)), Frame { index: 1, count: 2 }, :this_frame)
  expect places(track)[3..5] == [505.0, 407.0]
}

test "an edit in a loop of any other length changes at most one of the poses that she made" {
  made: FrameCount = each(2..=8)
  count: FrameCount = each(2..=8)
  var track = Track(Frame { index: 0, count: made }, box(0, 0, 2, 2))
  for index in 1..made {
    track.set_key(Frame { index, count: made }, box(100 * index, 0, 2, 2))
  }

  before = places(track, count: made)
  track.change(:move(vec(5.0, 0.0)), Frame { index: each(0..count), count }, :this_frame)
  after = places(track, count: made)
  moves = List.filled_by(made, i => after[i] - before[i]).filter(by => by != 0.0)
  expect moves.is_empty() or moves == [5.0]
}

type Place = Int where -40 <= it <= 40
type Slot = Int where 0 <= it <= 7
data Posing { slot: Slot, x: Place, turn: Place, is_hidden: Bool }
data Press { slot: Slot, hides: Bool }

// The keys are made in a loop of one length, and she presses Hide and Show in another. Small odd
// moves put in-between corners on the very half of a tenth, where the least error rounds otherwise.
test "Hide and Show on one frame leave every other just as it's drawn" (
  made: FrameCount,
  posings: List<Posing>,
  count: FrameCount,
  presses: List<Press>,
) {
  var track = Track(Frame { index: 0, count: made }, box(0, 0, 31, 20))
  for it in posings {
    pose = Pose { ..box(it.x, 0, 31, 20), turn: 45.0 * F64(it.turn / 8), is_hidden: it.is_hidden }
    track.set_key(Frame { index: it.slot % made, count: made }, pose)
  }

  frames = List.filled_by(count, index => Frame { index, count })
  for press in presses {
    open = frames[press.slot % count]
    var wanted = frames.map(frame => track.outline(frame))
    wanted[open.index] = if press.hides { none } else { track.pose(open).outline() }
    track.change(:set_hidden(press.hides), open, :this_frame)
    expect frames.map(frame => track.outline(frame)) == wanted
  }
}
