import json
import random
import test_tabs { BrowserTab, css }
import ../rules/geometry { vec }
import ../rules/ink { Ink }
import ../rules/pose { Pose }
import ../rules/project { Project }
import ../rules/samples { box, named, polygon, project_of, vine }
import ../rules/sketch
import ../rules/track { Track }
import ./steps { listed, on_every_frame, on_paper, open_with }

with test_tabs

const draw_wider =
  "Anything narrower than one repeat, 2.0 mm, can fall between its frame's strips. "
    + "Draw it wider, or use narrower strips or fewer frames."

const hide_it =
  "A shape that's off the picture isn't printed. If that's meant, hide it on that frame."

const move_points =
  "A shape that's squashed flat has no ink. Move its points on that frame, or change a key."

// It lies flat on the first frame. On the third it stands upright, from 24.0 mm to 25.0 mm, which
// are the strips of the first two frames.
fn open_stick() -> BrowserTab {
  var project = project_of([(:red, box(95, 500, 300, 10))])
  project.shapes[0].track.change(:turn(90.0), project.frame(2), :this_frame)
  open_with(project)
}

// Boxes that crowd together in a few colours, and stand somewhere else on each frame.
fn crowd(seed: Int) -> Project {
  var rng = random.new(seed), project = project_of([])
  for _ in 0..7 {
    var track = Track(project.frame(0), box(0, 0, 1, 1))
    for index in 0..4 {
      pose = box(6 * rng.below(12), 8 * rng.below(6), 4 + 4 * rng.below(12), 8 + 8 * rng.below(6))
      track.set_key(project.frame(index), pose)
    }

    project.add("Box", [Ink.black, :red, :paper][rng.below(3)], track)
  }

  project
}

// What a click would find at each place that's hatched on the stage.
fn under_hatching(tab: BrowserTab, project: Project, frame: Int) -> List<Text> {
  path = tab.attribute(css("#hatching"), "d") else panic("the hatching has no path")
  var names = List<Text>()
  for stretch in path.split('Z') {
    words = stretch.replace("M", "").replace("H", " ").replace("v", " ")
    [left, top, right, ..] = words.split(' ').list().filter_map(word => word.to_int()) else continue
    for x in left..right {
      id = project.shape_at(frame, vec(F64(x) + 0.5, F64(top + 2)))
      name = project.shapes.first_where(shape => shape.id == id)?.name else "Gaps"
      if not names.has(name) { names.push(name) }
    }
  }

  names
}

// Flags.

test "a narrow shape is flagged on its own frame alone, and really isn't printed there" {
  tab = open_stick()
  expect tab.texts(css(".flag")) == ["Frame 3: 1.0 mm, not printed"]
  expect tab.is_visible("Box, frame 3: key, too thin") and tab.is_visible("Box, frame 1: key")
  expect tab.texts(css(".thumbnail:has(.thin)")) == ["3"]
  expect tab.count(css(".ring")) == 0

  tab.click("Frame 3: 1.0 mm, not printed")
  expect tab.texts(css(".ring-label")) == ["Too thin: 1.0 mm"]
  expect [237, 242, 247, 252].all(x => on_paper(tab, x, 400) != "#d92b21")
}

test "the warning goes when a repeat is no wider than the shape" {
  tab = open_stick()
  tab.type("Strip width", "3")
  expect tab.texts(css(".flag")) == ["Frame 3: 1.0 mm"]
  tab.type("Strip width", "2")
  expect tab.texts(css("#warnings p"))
    == ["Nothing. Every shape is at least one repeat wide, which is 0.8 mm."]
}

test "the flags follow the number of frames, and leave out a frame where the shape is hidden" {
  var project = project_of([(:red, box(80, 100, 30, 300))])
  for index in [2, 3] {
    project.shapes[0].track.change(:set_hidden(index == 2), project.frame(index), :this_frame)
  }

  tab = open_with(project)
  expect tab.count(css(".flag")) == 0
  tab.type("Frames", "8")
  expect tab.texts(css(".thumbnail:has(.thin)")) == ["1", "2", "3", "4", "7", "8"]
  expect tab.texts(css(".flag.lost"))
    == ["Frame 7: 3.0 mm, not printed", "Frame 8: 3.0 mm, not printed"]
}

test "a vine and a flattened shape are listed, ringed, and mentioned before printing" {
  flat = polygon([(100, 100), (900, 100), (500, 100)])
  tab = open_with(project_of([(:red, flat), (:green, vine())]))
  expect tab.texts(css(".flag")) == [
    "Frame 1: 1.0 mm, not printed",
    "Frame 2: 1.0 mm",
    "Frame 3: 1.0 mm",
    "Frame 4: 1.0 mm, not printed",
    "Frame 1: squashed flat, not printed",
    "Frame 2: squashed flat, not printed",
    "Frame 3: squashed flat, not printed",
    "Frame 4: squashed flat, not printed",
  ]
  expect tab.texts(css(".ring-label")) == ["squashed flat", "Too thin: 1.0 mm"]
  tab.click("Print")
  expect tab.texts(css(".caution")) == [
    "1 shape is narrower than one repeat, and could vanish.",
    "1 shape is off the picture or squashed flat on some frames, and won't be printed there.",
    "4 frames have hatched details, which could vanish.",
  ]
}

test "a wing in mid flip is squashed flat, and a bird that hasn't flown in is off the picture" {
  (here, away) = (box(600, 400, 400, 200), box(-500, 400, 400, 200))
  var project = named([("Wing", :red, here), ("Bird", :black, away)])
  project.shapes[0].track.change(:mirror, project.frame(2), :this_frame)
  project.shapes[1].track.set_key(project.frame(2), here)
  tab = open_with(project)
  expect listed(tab) == [
    ["Bird", "Frame 1: off the picture, not printed"],
    ["Wing", "Frame 2: squashed flat, not printed", "Frame 4: squashed flat, not printed"],
  ]
  expect tab.texts(css("#warnings p")) == [move_points, hide_it]
  expect tab.texts(css(".ring-label, #off-picture")) == ["Off the picture: Bird."]
  tab.click("Frame 4")
  expect tab.texts(css(".ring-label, #off-picture")) == ["squashed flat"]
  tab.click("Print")
  expect tab.texts(css(".caution"))
    == ["2 shapes are off the picture or squashed flat on some frames, and won't be printed there."]
}

// Hatching.

test "a sun that peeps out from behind a hill is named, and a click leads to it" {
  (sun, hill) = (box(90, 100, 300, 100), box(100, 100, 300, 100))
  tab = open_with(named([("Sun", :red, sun), ("Hill", :black, hill)]))
  expect listed(tab) == [on_every_frame("Sun", "hatched")]
  expect tab.count(css(".flag")) == 0
  expect tab.texts(css("#warnings p")) == [draw_wider]

  tab.click("Sun, frame 3: hatched")
  expect tab.texts(css(".shape-row.selected .shape-name")) == ["Sun"]
  expect tab.is_visible("The drawing on frame 3")
}

test "a hatched gap names neither of the shapes beside it" {
  tab = open_with(project_of([
    (:black, box(100, 100, 300, 100)), (:black, box(408, 100, 300, 100)),
  ]))
  expect listed(tab) == [on_every_frame("Gaps", "hatched")]
  tab.click("Gaps, frame 2: hatched")
  expect tab.is_visible("The drawing on frame 2")
}

test "a click on a hatched gap opens its frame, and leaves the picked shape picked" {
  tab = open_with(project_of([
    (:black, box(100, 100, 300, 100)), (:black, box(408, 100, 300, 100)),
  ]))
  for button in ["Box", "Gaps, frame 3: hatched"] { tab.click(button) }
  expect tab.is_visible("The drawing on frame 3")
  expect tab.texts(css(".shape-row.selected .shape-name")) == ["Box"]
}

test "whatever shows in a hatched place is listed once for that frame, and nothing else is" {
  set_time_limit(3m)
  tab = open_with(project_of([]))
  for seed in 0..6 {
    project = crowd(seed)
    tab.store(:unsent, "project", json.encode(project))
    rows = listed(tab)
    for frame in 0..4 {
      tab.click("Frame {frame + 1}")
      flagged = narrow.flags(project.page, project.grating, frame, project.figures(frame))
        .map(flag => flag.shape)
      wanted = under_hatching(tab, project, frame).filter(name => {
        not project.shapes.any(shape => shape.name == name and flagged.has(shape.id))
      })

      hatched = rows.filter(row => row.has("Frame {frame + 1}: hatched")).map(row => row[0])
      expect (seed, frame, hatched.sorted()) == (seed, frame, wanted.sorted())
    }
  }
}

// Flags and hatching together.

test "a narrow box is hatched, but is listed only by its flags" {
  tab = open_with(project_of([(:black, box(200, 200, 10, 100))]))
  expect tab.attribute(css("#hatching"), "d") != ""
  expect listed(tab) == [
    [
      "Box",
      "Frame 1: 1.0 mm",
      "Frame 2: 1.0 mm",
      "Frame 3: 1.0 mm, not printed",
      "Frame 4: 1.0 mm, not printed",
    ],
  ]
}

test "a shape is flagged on one frame, and hatched on another, in the same row" {
  var project =
    named([("Sun", :red, box(90, 100, 300, 100)), ("Hill", :black, box(100, 50, 400, 200))])
  for index, pose in [box(90, 100, 300, 100), box(90, 100, 15, 100), box(200, 100, 50, 100)] {
    project.shapes[0].track.set_key(project.frame(index), pose)
  }

  tab = open_with(project)
  expect listed(tab) == [["Sun", "Frame 1: hatched", "Frame 2: 1.5 mm, not printed"]]
  expect tab.texts(css(".hatched:has(.hatch-sample)")) == ["Frame 1: hatched"]
  expect tab.texts(css(".flag:not(:has(.hatch-sample))")) == ["Frame 2: 1.5 mm, not printed"]
}

test "thirty reeds are flagged on all eight frames, and the gaps between them are hatched" {
  var project = project_of(List.filled_by(30, i => {
    corner = vec(F64(50 + 50 * i), 400.0)
    (Ink.green, Pose.drawn(sketch.oval(corner, corner + vec(30.0, 780.0)), corner))
  }))

  project.grating.frames = 8
  rows = listed(open_with(project))
  flags = rows[..30].map(row => row[1..].map(flag => flag.replace(", not printed", "")))
  expect flags == List.filled(30, List.filled_by(8, i => "Frame {i + 1}: 3.0 mm"))
  expect rows[29].filter(it => it.ends_with("not printed"))
    == ["Frame 1: 3.0 mm, not printed", "Frame 2: 3.0 mm, not printed"]
  expect rows[0].filter(it => it.ends_with("not printed"))
    == ["Frame 3: 3.0 mm, not printed", "Frame 4: 3.0 mm, not printed"]
  expect rows[30..] == [on_every_frame("Gaps", "hatched", frames: 8)]
}

test "each piece of advice and each caution is given just when some frame calls for it" {
  set_time_limit(3m)
  tab = open_with(project_of([]))
  for mix in 0..8 {
    (is_narrow, is_flat, is_off) = (mix % 2 == 1, mix / 2 % 2 == 1, mix / 4 == 1)

    // It's behind a cover, so nothing is hatched.
    var project = project_of([(:red, box(100, 100, 300, 100)), (:black, box(0, 0, 900, 900))])
    widths = [300, if is_narrow { 10 } else { 300 }, if is_flat { 0 } else { 300 }, 300]
    for index, width in widths {
      left = if index == 3 and is_off { 1700 } else { 100 }
      project.shapes[0].track.set_key(project.frame(index), box(left, 100, width, 100))
    }

    tab.store(:unsent, "project", json.encode(project))
    expect [draw_wider, move_points, hide_it].map(advice => tab.is_visible(advice))
      == [is_narrow, is_flat, is_off]
    tab.click("Print")
    var wanted = List<Text>()
    if is_narrow {
      wanted.push("1 shape is narrower than one repeat, and could vanish.")
    }

    if is_flat or is_off {
      wanted.push(
        "1 shape is off the picture or squashed flat on some frames, and won't be printed there."
      )
    }

    expect tab.texts(css(".caution")) == wanted
    tab.click("Close")
  }
}
