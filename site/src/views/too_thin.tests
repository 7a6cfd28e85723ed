import json
import random
import test_tabs { BrowserTab, css }
import ../rules/geometry { vec }
import ../rules/hornbill { hornbill }
import ../rules/ink { Ink }
import ../rules/pose { Pose }
import ../rules/project { Project }
import ../rules/samples { box, foot, named, polygon, project_of, vine }
import ../rules/sketch
import ../rules/track { Track }
import ./steps { hold, listed, on_paper, on_stage, open_with, point }

with test_tabs

// It lies flat on the first frame. On the third it stands upright, from 24.0 mm to 25.0 mm, which
// are the strips of the first two frames.
fn open_stick() -> BrowserTab {
  var project = project_of([(:red, box(95, 500, 300, 10))])
  project.shapes[0].track.change(:turn(90.0), project.frame(2), :this_frame)
  open_with(project)
}

test "a narrow shape is flagged on its own frame alone, and really isn't printed there" {
  tab = open_stick()
  expect tab.texts(css(".flag")) == ["Frame 3: 1.0 mm, not printed"]
  expect tab.is_visible("Box, frame 3: key, too thin") and tab.is_visible("Box, frame 1: key")
  expect tab.texts(css(".thumbnail:has(.thin)")) == ["3"]
  expect tab.count(css(".ring")) == 0

  tab.click("Frame 3: 1.0 mm, not printed")
  expect tab.texts(css(".ring-label")) == ["Too thin: 1.0 mm"]
  expect [237, 242, 247, 252].all(x => on_paper(tab, x, 400) != "#d92b21")
}

test "the warning goes when a repeat is no wider than the shape" {
  tab = open_stick()
  tab.type("Strip width", "3")
  expect tab.texts(css(".flag")) == ["Frame 3: 1.0 mm"]
  tab.type("Strip width", "2")
  expect tab.texts(css("#warnings p"))
    == ["Nothing. Every shape is at least one repeat wide, which is 0.8 mm."]
}

test "a sliver of a wide shape is hatched on the frames where it shows" {
  var project = project_of([(:red, box(90, 100, 300, 8)), (:black, box(100, 0, 300, 200))])
  for index in [2, 3] {
    project.shapes[0].track.change(:set_hidden(true), project.frame(index), :this_frame)
  }

  tab = open_with(project)
  expect tab.attribute(css("#hatching"), "d") == "M90 100H100v4H90ZM90 104H100v4H90Z"
  expect tab.texts(css("#warnings button")) == ["Frame 1: hatched", "Frame 2: hatched"]
  tab.click("Frame 3")
  expect tab.attribute(css("#hatching"), "d") == ""
}

test "a vine and a flattened shape are listed, ringed, and mentioned before printing" {
  flat = polygon([(100, 100), (900, 100), (500, 100)])
  tab = open_with(project_of([(:red, flat), (:green, vine())]))
  expect tab.texts(css(".flag")) == [
    "Frame 1: 1.0 mm, not printed",
    "Frame 2: 1.0 mm",
    "Frame 3: 1.0 mm",
    "Frame 4: 1.0 mm, not printed",
    "Frame 1: squashed flat, not printed",
    "Frame 2: squashed flat, not printed",
    "Frame 3: squashed flat, not printed",
    "Frame 4: squashed flat, not printed",
  ]
  expect tab.texts(css(".ring-label")) == ["squashed flat", "Too thin: 1.0 mm"]
  tab.click("Print")
  expect tab.texts(css(".caution")) == [
    "1 shape is narrower than one repeat, and could vanish.",
    "1 shape is off the picture or squashed flat on some frames, and won't be printed there.",
    "4 frames have hatched details, which could vanish.",
  ]
}

test "the flags follow the number of frames, and leave out a frame where the shape is hidden" {
  var project = project_of([(:red, box(80, 100, 30, 300))])
  for index in [2, 3] {
    project.shapes[0].track.change(:set_hidden(index == 2), project.frame(index), :this_frame)
  }

  tab = open_with(project)
  expect tab.count(css(".flag")) == 0
  tab.type("Frames", "8")
  expect tab.texts(css(".thumbnail:has(.thin)")) == ["1", "2", "3", "4", "7", "8"]
  expect tab.texts(css(".flag.lost"))
    == ["Frame 7: 3.0 mm, not printed", "Frame 8: 3.0 mm, not printed"]
}

test "a vine's ring goes round the vine, and not the branch that's off the picture" {
  tab = open_with(project_of([(:green, vine())]))
  expect ["x", "y", "width", "height"].map(name => tab.attribute(css(".ring"), name) else "")
    == ["483", "-22", "54", "644"]
}

test "a claw of 1 by 3.6 mm is hatched and mentioned before printing, and its foot isn't flagged" {
  tab = open_with(named([("Foot", :black, foot(10, 36))]))
  expect tab.attribute(css("#hatching"), "d")
    == List.filled_by(9, row => "M200 {200 + 4 * row}H210v4H200Z").join("")
  expect listed(tab) == [hatched_throughout("Foot")]
  expect tab.count(css(".flag")) == 0
  tab.click("Print")
  expect tab.texts(css(".caution")) == ["4 frames have hatched details, which could vanish."]
}

fn hatched_throughout(name: Str, frames: Int = 4) -> List<Text> {
  var row: List<Text> = [name]
  for frame in 1..=frames { row.push("Frame {frame}: hatched") }
  row
}

test "a sun that peeps out from behind a hill is named, and a click leads to it" {
  (sun, hill) = (box(90, 100, 300, 100), box(100, 100, 300, 100))
  tab = open_with(named([("Sun", :red, sun), ("Hill", :black, hill)]))
  expect listed(tab) == [hatched_throughout("Sun")]
  expect tab.count(css(".flag")) == 0
  expect tab.texts(css("#warnings p")) == [draw_wider]

  tab.click("Sun, frame 3: hatched")
  expect tab.texts(css(".shape-row.selected .shape-name")) == ["Sun"]
  expect tab.is_visible("The drawing on frame 3")
}

test "a hatched gap names neither of the shapes beside it" {
  tab = open_with(project_of([
    (:black, box(100, 100, 300, 100)), (:black, box(408, 100, 300, 100)),
  ]))
  expect listed(tab) == [hatched_throughout("Gaps")]
  tab.click("Gaps, frame 2: hatched")
  expect tab.is_visible("The drawing on frame 2")
}

test "a click on a hatched gap opens its frame, and leaves the picked shape picked" {
  tab = open_with(project_of([
    (:black, box(100, 100, 300, 100)), (:black, box(408, 100, 300, 100)),
  ]))
  for button in ["Box", "Gaps, frame 3: hatched"] { tab.click(button) }
  expect tab.is_visible("The drawing on frame 3")
  expect tab.texts(css(".shape-row.selected .shape-name")) == ["Box"]
}

test "a narrow box is hatched, but is listed only by its flags" {
  tab = open_with(project_of([(:black, box(200, 200, 10, 100))]))
  expect tab.attribute(css("#hatching"), "d") != ""
  expect listed(tab) == [
    [
      "Box",
      "Frame 1: 1.0 mm",
      "Frame 2: 1.0 mm",
      "Frame 3: 1.0 mm, not printed",
      "Frame 4: 1.0 mm, not printed",
    ],
  ]
}

test "thirty reeds are flagged on all eight frames, and the gaps between them are hatched" {
  var project = project_of(List.filled_by(30, i => {
    corner = vec(F64(50 + 50 * i), 400.0)
    (Ink.green, Pose.drawn(sketch.oval(corner, corner + vec(30.0, 780.0)), corner))
  }))

  project.grating.frames = 8
  rows = listed(open_with(project))
  flags = rows[..30].map(row => row[1..].map(flag => flag.replace(", not printed", "")))
  expect flags == List.filled(30, List.filled_by(8, i => "Frame {i + 1}: 3.0 mm"))
  expect rows[29].filter(it => it.ends_with("not printed"))
    == ["Frame 1: 3.0 mm, not printed", "Frame 2: 3.0 mm, not printed"]
  expect rows[0].filter(it => it.ends_with("not printed"))
    == ["Frame 3: 3.0 mm, not printed", "Frame 4: 3.0 mm, not printed"]
  expect rows[30..] == [hatched_throughout("Gaps", frames: 8)]
}

// What a click would find at each place that's hatched on the stage.
fn under_hatching(tab: BrowserTab, project: Project, frame: Int) -> List<Text> {
  path = tab.attribute(css("#hatching"), "d") else panic("the hatching has no path")
  var names = List<Text>()
  for stretch in path.split('Z') {
    words = stretch.replace("M", "").replace("H", " ").replace("v", " ")
    [left, top, right, ..] = words.split(' ').list().filter_map(word => word.to_int()) else continue
    for x in left..right {
      id = project.shape_at(frame, vec(F64(x) + 0.5, F64(top + 2)))
      name = project.shapes.first_where(shape => shape.id == id)?.name else "Gaps"
      if not names.has(name) { names.push(name) }
    }
  }

  names
}

// Boxes that crowd together in a few colours, and stand somewhere else on each frame.
fn crowd(seed: Int) -> Project {
  var rng = random.new(seed), project = project_of([])
  for _ in 0..7 {
    var track = Track(project.frame(0), box(0, 0, 1, 1))
    for index in 0..4 {
      pose = box(6 * rng.below(12), 8 * rng.below(6), 4 + 4 * rng.below(12), 8 + 8 * rng.below(6))
      track.set_key(project.frame(index), pose)
    }

    project.add("Box", [Ink.black, :red, :paper][rng.below(3)], track)
  }

  project
}

test "whatever shows in a hatched place is listed once for that frame, and nothing else is" {
  set_time_limit(3m)
  tab = open_with(project_of([]))
  for seed in 0..6 {
    project = crowd(seed)
    tab.store(:unsent, "project", json.encode(project))
    rows = listed(tab)
    for frame in 0..4 {
      tab.click("Frame {frame + 1}")
      flagged = narrow.flags(project.page, project.grating, frame, project.figures(frame))
        .map(flag => flag.shape)
      wanted = under_hatching(tab, project, frame).filter(name => {
        not project.shapes.any(shape => shape.name == name and flagged.has(shape.id))
      })

      hatched = rows.filter(row => row.has("Frame {frame + 1}: hatched")).map(row => row[0])
      expect (seed, frame, hatched.sorted()) == (seed, frame, wanted.sorted())
    }
  }
}

test "hatching that a drag makes is listed before she lets go" {
  tab = open_with(named([
    ("Sun", :red, box(100, 100, 300, 100)),
    ("Hill", :black, box(600, 100, 300, 100)),
  ]))
  hold(tab, [(700, 150), (210, 150)])
  expect listed(tab) == [["Sun", "Frame 1: hatched"]]
  tab.pointer_up()
  expect listed(tab) == [hatched_throughout("Sun")]
}

test "a narrow shape leaves the list as soon as a drag has brought enough of it in" {
  tab = open_with(project_of([(:black, box(-285, 100, 300, 100))]))
  expect tab.count(css(".flag")) == 4
  hold(tab, [(8, 120), (508, 120)])
  expect listed(tab) == []
}

test "a shape is flagged on one frame, and hatched on another, in the same row" {
  var project =
    named([("Sun", :red, box(90, 100, 300, 100)), ("Hill", :black, box(100, 50, 400, 200))])
  for index, pose in [box(90, 100, 300, 100), box(90, 100, 15, 100), box(200, 100, 50, 100)] {
    project.shapes[0].track.set_key(project.frame(index), pose)
  }

  tab = open_with(project)
  expect listed(tab) == [["Sun", "Frame 1: hatched", "Frame 2: 1.5 mm, not printed"]]
  expect tab.texts(css(".hatched:has(.hatch-sample)")) == ["Frame 1: hatched"]
  expect tab.texts(css(".flag:not(:has(.hatch-sample))")) == ["Frame 2: 1.5 mm, not printed"]
}

test "paper between a tree and the picture's side isn't hatched, or mentioned before printing" {
  tab = open_with(named([("Tree", :green, box(each(10, 1290), 100, 300, 600))]))
  expect tab.attribute(css("#hatching"), "d") == ""
  expect listed(tab) == []
  tab.click("Print")
  expect tab.is_visible("Two sheets make the page move") and tab.count(css(".caution")) == 0
}

test "a sliver of sky between a tree and the picture's side is hatched" {
  (sky, tree) = (box(0, 0, 1600, 1200), box(10, 100, 300, 600))
  tab = open_with(named([("Sky", :sky, sky), ("Tree", :green, tree)]))
  expect tab.attribute(css("#hatching"), "d")
    == List.filled_by(150, row => "M0 {100 + 4 * row}H10v4H0Z").join("")
  expect listed(tab) == [hatched_throughout("Sky")]
}

const draw_wider =
  "Anything narrower than one repeat, 2.0 mm, can fall between its frame's strips. "
    + "Draw it wider, or use narrower strips or fewer frames."

const hide_it =
  "A shape that's off the picture isn't printed. If that's meant, hide it on that frame."

const move_points =
  "A shape that's squashed flat has no ink. Move its points on that frame, or change a key."

test "a wing in mid flip is squashed flat, and a bird that hasn't flown in is off the picture" {
  (here, away) = (box(600, 400, 400, 200), box(-500, 400, 400, 200))
  var project = named([("Wing", :red, here), ("Bird", :black, away)])
  project.shapes[0].track.change(:mirror, project.frame(2), :this_frame)
  project.shapes[1].track.set_key(project.frame(2), here)
  tab = open_with(project)
  expect listed(tab) == [
    ["Bird", "Frame 1: off the picture, not printed"],
    ["Wing", "Frame 2: squashed flat, not printed", "Frame 4: squashed flat, not printed"],
  ]
  expect tab.texts(css("#warnings p")) == [move_points, hide_it]
  expect tab.texts(css(".ring-label, #off-picture")) == ["Off the picture: Bird."]
  tab.click("Frame 4")
  expect tab.texts(css(".ring-label, #off-picture")) == ["squashed flat"]
  tab.click("Print")
  expect tab.texts(css(".caution"))
    == ["2 shapes are off the picture or squashed flat on some frames, and won't be printed there."]
}

test "a shape with no ink is off the picture just when none of its outline is inside the edges" {
  off = [
    box(-400, 100, 400, 200),
    box(1600, 100, 400, 200),
    box(100, -200, 400, 200),
    box(100, 1200, 400, 200),
    polygon([(-900, 100), (-100, 100), (-500, 100)]),
    polygon([(100, 0), (900, 0), (500, 0)]),
    polygon([(-300, 300), (300, -300), (-300, -300)]),
    polygon([(-90, -90), (900, -90), (900, -9), (-9, -9), (-9, 900), (-90, 900)]),
  ]

  flat = [
    box(100, 100, 0, 200),
    box(100, 100, 400, 0),
    box(100, 100, 0, 0),
    box(-400, 100, 401, 0),
    box(-400, 100, 2400, 0),
    polygon([(-300, 301), (301, -300), (-300, 301)]),
  ]

  tab = open_with(project_of((off[..] + flat).map(pose => (Ink.black, pose))))
  reasons =
    List<Text>.filled(off.size, "off the picture") + List<Text>.filled(flat.size, "squashed flat")
  expect tab.texts(css(".ring-label")) == reasons[off.size..]
  expect off_picture_line(tab) == ["Off the picture: Box 8, Box 7, Box 6, Box 5 and 4 more."]
  expect tab.texts(css(".flag")) == reasons.reversed().flat_map(why => {
    [1, 2, 3, 4].map(frame => "Frame {frame}: {why}, not printed")
  })
}

test "each piece of advice and each caution is given just when some frame calls for it" {
  set_time_limit(3m)
  tab = open_with(project_of([]))
  for mix in 0..8 {
    (is_narrow, is_flat, is_off) = (mix % 2 == 1, mix / 2 % 2 == 1, mix / 4 == 1)

    // It's behind a cover, so nothing is hatched.
    var project = project_of([(:red, box(100, 100, 300, 100)), (:black, box(0, 0, 900, 900))])
    widths = [300, if is_narrow { 10 } else { 300 }, if is_flat { 0 } else { 300 }, 300]
    for index, width in widths {
      left = if index == 3 and is_off { 1700 } else { 100 }
      project.shapes[0].track.set_key(project.frame(index), box(left, 100, width, 100))
    }

    tab.store(:unsent, "project", json.encode(project))
    expect [draw_wider, move_points, hide_it].map(advice => tab.is_visible(advice))
      == [is_narrow, is_flat, is_off]
    tab.click("Print")
    var wanted = List<Text>()
    if is_narrow {
      wanted.push("1 shape is narrower than one repeat, and could vanish.")
    }

    if is_flat or is_off {
      wanted.push(
        "1 shape is off the picture or squashed flat on some frames, and won't be printed there."
      )
    }

    expect tab.texts(css(".caution")) == wanted
    tab.click("Close")
  }
}

test "with a bleed the treetops are listed apart, a click leads to them, and she can still print" {
  tab = open_with(hornbill())
  too_thin = listed(tab)
  expect tab.count(css("#short")) == 0
  tab.store(:unsent, "project", json.encode(Project { ..hornbill(), bleed_mm: 3 }))
  expect listed(tab) == too_thin
  expect listed(tab, panel: "#short") == [
    [
      "Treetops",
      "Frame 1: left, right, bottom",
      "Frame 2: left, right, bottom",
      "Frame 3: left, right, bottom",
      "Frame 4: left, right, bottom",
    ],
  ]

  tab.click("Treetops, frame 3: left, right, bottom")
  expect tab.texts(css(".shape-row.selected .shape-name")) == ["Treetops"]
  expect tab.is_visible("The drawing on frame 3")
  for button in ["Print", "Download both as a PDF"] { tab.click(button) }
  expect tab.texts(css(".caution")) == [
    "1 shape is narrower than one repeat, and could vanish.",
    "4 frames have hatched details, which could vanish.",
    "1 shape is short of the bleed, and could leave a white line.",
  ]
  expect tab.downloads().size == 1
}

test "a shape is short only on the frames and sides where it is, and not where it's hidden" {
  var project =
    named([("Kite", :red, box(300, 300, 200, 200)), ("Wall", :black, box(1500, 500, 110, 200))])
  project.bleed_mm = 3
  for index, pose in [box(300, 300, 200, 200), box(300, -10, 200, 200), box(-20, -30, 200, 200)] {
    project.shapes[0].track.set_key(project.frame(index), pose)
  }

  for index in 0..4 {
    project.shapes[1].track.change(:set_hidden(index < 3), project.frame(index), :this_frame)
  }

  tab = open_with(project)
  expect listed(tab, panel: "#short")
    == [["Wall", "Frame 4: right"], ["Kite", "Frame 2: top", "Frame 3: left"]]
  tab.click("Print")
  expect tab.texts(css(".caution"))
    == ["2 shapes are short of the bleed, and could leave a white line."]
}

test "a shape leaves the list as soon as a drag has taken it across the bleed" {
  tab = open_with(Project { ..project_of([(:red, box(-20, 200, 320, 200))]), bleed_mm: 3 })
  expect tab.count(css("#short button")) == 4
  hold(tab, [(200, 300), (150, 300)])
  expect tab.texts(css("#short p"))
    == ["Nothing. Every shape at the page's edge goes on to the bleed's."]
  tab.pointer_up()
  tab.click("Print")
  expect tab.is_visible("Two sheets make the page move") and tab.count(css(".caution")) == 0
}

fn short_throughout(name: Str, sides: Str, frames: Int = 4) -> List<Text> {
  var row: List<Text> = [name]
  for frame in 1..=frames { row.push("Frame {frame}: {sides}") }
  row
}

fn open_background(pose: Pose, bleed_mm: Int, reflects_edges: Bool) -> BrowserTab {
  open_with(Project { ..project_of([(:sky, pose)]), bleed_mm, reflects_edges })
}

const across_the_bleed =
  "A knife that slips would leave a white line. Draw these out to the edge of the bleed, or "
    + "move them in from the trim line."

const past_the_trim =
  "The reflection would have a white line where the knife goes. Draw these past the trim line, or "
    + "move them in from it."

test "a background that begins just inside the corner is short, ticked or not, if there's a bleed" {
  (bleed_mm, is_ticked) = (each(3, 0), each(false, true))
  tab = open_background(box(2, 4, 1698, 1296), bleed_mm, is_ticked)
  tab.click("Print")
  if bleed_mm == 0 {
    expect tab.count(css("#short")) == 0 and tab.count(css(".caution")) == 0
  } else {
    expect listed(tab, panel: "#short") == [short_throughout("Box", "left, top")]
    expect tab.texts(css("#short p")) == [if is_ticked { past_the_trim } else { across_the_bleed }]
    expect tab.texts(css(".caution"))
      == ["1 shape is short of the bleed, and could leave a white line."]
  }
}

test "a background that begins right at the corner is short only until it's ticked" {
  tab = open_background(box(0, 0, 1700, 1300), 3, false)
  expect listed(tab, panel: "#short") == [short_throughout("Box", "left, top")]
  tab.click("Reflect the edges")
  expect listed(tab, panel: "#short") == []
}

test "a box that ends 1 mm from the side isn't short, and one that's any nearer is" {
  is_ticked = each(false, true)
  expect listed(open_background(box(1500, 500, 90, 200), 3, is_ticked), panel: "#short") == []
  expect listed(open_background(box(1500, 500, 91, 200), 3, is_ticked), panel: "#short")
    == [short_throughout("Box", "right")]
}

test "a kite is short between its keys too, and hiding it on one frame leaves the others listed" {
  var project = Project { ..named([("Kite", :red, box(-10, 300, 200, 200))]), bleed_mm: 3 }
  project.shapes[0].track.set_key(project.frame(2), box(20, 300, 200, 200))
  tab = open_with(project)
  expect listed(tab, panel: "#short")
    == [["Kite", "Frame 1: left", "Frame 2: left", "Frame 4: left"]]
  tab.click("Reflect the edges")
  expect listed(tab, panel: "#short") == [["Kite", "Frame 2: left", "Frame 4: left"]]
  for button in ["Kite, frame 4: left", "Hide"] { tab.click(button) }
  expect listed(tab, panel: "#short") == [["Kite", "Frame 2: left"]]
  tab.click("Frame 2")
  expect on_stage(tab) == ["M5 300L205 300L205 500L5 500Z"]
}

test "a sky that just fills the largest page's bleed is short on the left after one nudge" {
  var project = Project { ..named([("Sky", :sky, box(-50, -50, 3100, 3100))]), bleed_mm: 5 }
  (project.page.width_mm, project.page.height_mm) = (300, 300)
  (project.grating.frames, project.grating.strip) = (8, 15)
  tab = open_with(project)
  expect listed(tab) == [] and listed(tab, panel: "#short") == []
  tab.click("Print")
  expect tab.count(css(".caution")) == 0 and tab.texts(css("#sheet-size")) == ["A2 on its side"]
  for button in ["Close", "Sky"] { tab.click(button) }
  tab.press_in(css("#stage"), "right")
  expect listed(tab, panel: "#short") == [short_throughout("Sky", "left", frames: 8)]
}

fn off_picture_line(tab: BrowserTab) -> List<Text> { tab.texts(css("#off-picture")) }

test "shapes that a smaller page cuts off are named beside the drawing, and not labelled on it" {
  tab = open_with(hornbill())
  for button in ["Scale the drawing", "297 by 210", "Scale the drawing", "148 by 210"] {
    tab.click(button)
  }

  expect tab.texts(css("#stage text")) == []
  expect off_picture_line(tab) == ["Off the picture: Loose feather, Eye, Bill and Casque."]
  expect tab.count(css(".ring")) == 4
  tab.click("Undo")
  expect off_picture_line(tab) == []
}

test "of six shapes that are off the picture, the front four are named" {
  names: List<Text> = ["Ant", "Bee", "Cat", "Dog", "Eel", "Fox"]
  tab = open_with(named(names.map(name => (name, Ink.red, box(1700, 100, 200, 200)))))
  expect off_picture_line(tab) == ["Off the picture: Fox, Eel, Dog, Cat and 2 more."]
}

test "a shape whose name has been rubbed out still has a word in the line" {
  tab = open_with(named([(" ", :red, box(1700, 100, 200, 200))]))
  expect off_picture_line(tab) == ["Off the picture: Unnamed."]
}

type Standing = wide | thin | flat | off | hidden

// The last of the places that are off the picture is in the bleed.
fn pose_for(standing: Standing, edit rng: random.Rng) -> Pose {
  (x, y) = (rng.below(1500), rng.below(1100))
  places_off = [(-300, y), (1700, y), (x, -300), (x, 1300), (1605, y)]
  (far_x, far_y) = places_off[rng.below(places_off.size)]
  match standing {
    :wide => box(x, y, 100, 100)
    :thin => box(x, y, 10, 100)
    :flat => box(x, y + 1, 100, 0)
    :off => box(far_x, far_y, 20, 100)
    :hidden => box(far_x, far_y, 20, 100).changed(:set_hidden(true))
  }
}

test "only shapes that are on the picture are labelled there, and the line accounts for the rest" {
  set_time_limit(3m)
  var rng = random.new(each(0..8)), project = Project { ..project_of([]), bleed_mm: 3 }

  // Each frame has more shapes off the picture than the one before, on the whole.
  standings = List.filled_by(4, frame => List.filled_by(7, _ => {
    if rng.below(4) < frame { Standing.off } else { Standing.all[rng.below(5)] }
  }))

  for shape in 0..7 {
    var track = Track(project.frame(0), box(0, 0, 1, 1))
    for frame in 0..4 {
      track.set_key(project.frame(frame), pose_for(standings[frame][shape], edit rng))
    }

    project.add("Shape {shape}", :red, track)
  }

  tab = open_with(project)
  for frame, own in standings {
    tab.click("Frame {frame + 1}")
    ringed = own.filter(it => it is :thin | :flat | :off)
    labels: List<Text> = ringed
      .filter(it => it != :off)
      .map(it => if it == :thin { "Too thin: 1.0 mm" } else { "squashed flat" })
    expect tab.count(css(".ring")) == ringed.size
    expect tab.texts(css("#stage text")) == labels

    off = project.shapes.filter(shape => own[shape.id - 1] == :off).map(it => it.name).reversed()
    line: Text? = match off {
      [] => none
      [a] => a
      [a, b] => "{a} and {b}"
      [a, b, c] => "{a}, {b} and {c}"
      [a, b, c, d] => "{a}, {b}, {c} and {d}"
      [a, b, c, d, ..] => "{a}, {b}, {c}, {d} and {off.size - 4} more"
    }

    expect off_picture_line(tab) == [line].filter_map(it => it.map(s => "Off the picture: {s}."))
  }
}

test "the drawing stays still as a drag makes the line come and go, however long its names" {
  (width, height) = each((1280, 800), (360, 760))
  var shapes = List.filled_by(each(0, 5), i => ("{i}".repeat(30), Ink.red, box(1700, 0, 99, 99)))
  shapes.push(("Kite", :sky, box(100, 100, 200, 200)))
  tab = open_with(Project { ..project_of([]), bleed_mm: 3 })
  tab.resize(width, height)
  before = tab.bounding_box(css("#stage"))
  tab.store(:unsent, "project", json.encode(Project { ..named(shapes), bleed_mm: 3 }))
  line_before = off_picture_line(tab)

  // A drag stops at the stage's edge, so it takes a bleed to drag a shape right off the picture.
  hold(tab, [(285, 200), (-25, 200)])
  expect off_picture_line(tab).any(line => line.starts_with("Off the picture: Kite"))
  expect tab.bounding_box(css("#stage")) == before and not tab.overflows_horizontally(css("html"))
  expect tab.bounding_box(css("#off-picture")).y >= before.y + before.height

  point(tab, 285, 200)
  expect off_picture_line(tab) == line_before and tab.bounding_box(css("#stage")) == before
}
