// A shape's keyframes, and the poses in between them.
import json { Json }
import ./grating { FrameCount }
import ./outline { Outline }
import ./page { Fit }
import ./pose { Change, Pose }

// Every frame count divides this, so every frame begins on a whole tick.
const loop_ticks = 840

// A key is timed as a share of the loop, and falls on whichever frame is nearest. So the number of
// frames can be changed, and changed back, without losing any.
data Key { tick: Int, pose: Pose } where 0 <= tick < loop_ticks
Key is Json

fn Key.frame(self, frames: FrameCount) -> Int {
  (@tick * frames + loop_ticks / 2) / loop_ticks % frames
}

fn Key.distance_from_frame(self, frames: FrameCount) -> Int {
  past = @tick * frames % loop_ticks
  min(past, loop_ticks - past)
}

// One frame of a loop that has `count` of them.
pub data Frame { index: Int, count: FrameCount } where 0 <= index < count

fn Frame.plus(self, steps: Int) -> Frame {
  Frame { ..self, index: (@index + steps).floor_mod(@count) }
}

pub type Track { keys: List<Key> }
  where keys.size > 0 and keys.all(key => key.pose.nodes.size == keys[0].pose.nodes.size)

pub Track is Json

fn key_at(frame: Frame, pose: Pose) -> Key {
  claim result.frame(frame.count) == frame.index and identical(result.pose, pose)

  Key { tick: frame.index * loop_ticks / frame.count, pose }
}

pub fn Track.new(frame: Frame, pose: Pose) -> Track { Track { keys: [key_at(frame, pose)] } }

pub fn Track.key_on(self, frame: Frame) -> Pose? { @keys[try @shown_on(frame)].pose }

// Of the keys that fall on a frame, the nearest is shown, or the older of two.
fn Track.shown_on(self, frame: Frame) -> Int? {
  List
    .filled_by(@keys.size, i => i)
    .filter(i => @keys[i].frame(frame.count) == frame.index)
    .min_by(i => @keys[i].distance_from_frame(frame.count))
}

pub fn Track.has_key(self, frame: Frame) -> Bool {
  @keys.any(key => key.frame(frame.count) == frame.index)
}

// A frame with no key is between the keys before and after it, going round the loop.
pub fn Track.pose(self, frame: Frame) -> Pose {
  if @key_on(frame) is some(pose) { return pose }
  (since, from) = @next_key(frame, -1)
  (until, to) = @next_key(frame, 1)
  from.toward(to, F64(since) / F64(since + until))
}

// What's drawn and printed on a frame, or none if it's hidden there.
pub fn Track.outline(self, frame: Frame) -> Outline? {
  pose = @pose(frame)
  if pose.is_hidden { none } else { pose.outline() }
}

// Returns how many frames away the key is, and its pose.
fn Track.next_key(self, frame: Frame, direction: Int) -> (Int, Pose) {
  for steps in 1..frame.count {
    if @key_on(frame.plus(steps * direction)) is some(pose) { return (steps, pose) }
  }

  panic("a track always has a key")
}

// allow(slow-guard): a track has only a few keys.
pub fn Track.set_key(edit self, frame: Frame, pose: Pose) {
  // The frame's key is then this one, and every other frame keeps the keys that it had.
  claim identical(@key_on(frame), some(pose))
  claim every key: Key {
    key.frame(frame.count) == frame.index
      or @keys.any(it => identical(it, key)) == (old @keys).any(it => identical(it, key))
  }

  claim every index in 0..frame.count {
    index == frame.index
      or identical(@key_on(Frame { ..frame, index }), (old self).key_on(Frame { ..frame, index }))
  }

  // Every key keeps its time, and no pose is lost but the one that the frame was showing.
  claim every key in old @keys {
    @keys.any(it => it.tick == key.tick)
      and (@keys.any(it => identical(it, key)) or identical(old @key_on(frame), some(key.pose)))
  }

  match @shown_on(frame) {
    some(shown) => @keys[shown].pose = pose
    none => @keys.push(key_at(frame, pose))
  }
}

pub fn Track.has_key_besides(self, frame: Frame) -> Bool {
  @keys.any(key => key.frame(frame.count) != frame.index)
}

// A new key holds the pose that the frame had. A shape's only key can't be removed.
// allow(slow-guard): a track has only a few keys.
pub fn Track.toggle_key(edit self, frame: Frame) {
  if not @has_key(frame) {
    @set_key(frame, @pose(frame))
  } else if @has_key_besides(frame) {
    @keys = @keys_off(frame)
  }
}

fn Track.keys_off(self, frame: Frame) -> List<Key> {
  @keys.filter(key => key.frame(frame.count) != frame.index)
}

// It has the same keys at the same times, even those that the loop doesn't show, each with its own
// pose scaled.
pub spec fn Track.is_scaled_from(self, other: Track, fit: Fit) -> Bool {
  @keys.size == other.keys.size and every i, key in other.keys {
    @keys[i].tick == key.tick and identical(@keys[i].pose, key.pose.scaled(fit))
  }
}

// allow(slow-guard): a track has only a few keys.
pub fn Track.scaled(self, fit: Fit) -> Track {
  claim result.is_scaled_from(self, fit)

  Track { keys: @keys.map(key => Key { ..key, pose: key.pose.scaled(fit) }) }
}

pub type Reach = this_frame | all_frames

// It draws the same as another track on each of the loop's other frames.
spec fn Track.is_alike_besides(self, other: Track, frame: Frame) -> Bool {
  every index in 0..frame.count {
    if @outline(Frame { ..frame, index }) returns own {
      if other.outline(Frame { ..frame, index }) returns others {
        index == frame.index or own == others
      }
    }
  }
}

// A change to one frame makes that a keyframe.
// allow(slow-guard): a track has only a few keys.
pub fn Track.change(edit self, change: Change, frame: Frame, reach: Reach) {
  // Hiding or showing it on one frame does that, and changes nothing that's drawn on any other.
  claim if reach == :this_frame and change is :set_hidden(is_hidden) {
    identical(@pose(frame), Pose { ..old @pose(frame), is_hidden })
      and @is_alike_besides(old self, frame)
  }

  if reach == :all_frames or change.is_structural() {
    @keys = @keys.map(key => Key { ..key, pose: key.pose.changed(change) })
  } else if change is :set_hidden(_) {
    @set_key_alone(frame, @pose(frame).changed(change))
  } else {
    @set_key(frame, @pose(frame).changed(change))
  }
}

// Any other frame that the new key would alter gets a key too, which holds the pose that it had.
// The frames after a key are hidden or shown with it, so that's usually just the next. But a frame
// that's filled in from different keys can also round differently.
fn Track.set_key_alone(edit self, frame: Frame, pose: Pose) {
  claim identical(@key_on(frame), some(pose))
  claim @is_alike_besides(old self, frame)

  before = copy self
  @set_key(frame, pose)
  while @first_altered(before, frame) is some(other) {
    invariant identical(@key_on(frame), some(pose))

    @set_key(other, before.pose(other))
  }
}

// Goes round the loop from the frame after this one.
fn Track.first_altered(self, before: Track, frame: Frame) -> Frame? {
  claim if result is some(other) { other.count == frame.count and other.index != frame.index }
  claim if result is none { @is_alike_besides(before, frame) }

  for steps in 1..frame.count {
    other = frame.plus(steps)
    if @outline(other) != before.outline(other) { return other }
  }

  none
}
