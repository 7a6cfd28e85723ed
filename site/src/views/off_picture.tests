import json
import random
import test_tabs { BrowserTab, css }
import ../rules/hornbill { hornbill }
import ../rules/ink { Ink }
import ../rules/pose { Pose }
import ../rules/project { Project }
import ../rules/samples { box, named, polygon, project_of }
import ../rules/track { Track }
import ./steps { hold, open_with, point }

with test_tabs

type Standing = wide | thin | flat | off | hidden

// The last of the places that are off the picture is in the bleed.
fn pose_for(standing: Standing, edit rng: random.Rng) -> Pose {
  (x, y) = (rng.below(1500), rng.below(1100))
  places_off = [(-300, y), (1700, y), (x, -300), (x, 1300), (1605, y)]
  (far_x, far_y) = places_off[rng.below(places_off.size)]
  match standing {
    :wide => box(x, y, 100, 100)
    :thin => box(x, y, 10, 100)
    :flat => box(x, y + 1, 100, 0)
    :off => box(far_x, far_y, 20, 100)
    :hidden => box(far_x, far_y, 20, 100).changed(:set_hidden(true))
  }
}

fn off_picture_line(tab: BrowserTab) -> List<Text> { tab.texts(css("#off-picture")) }

test "a shape with no ink is off the picture just when none of its outline is inside the edges" {
  off = [
    box(-400, 100, 400, 200),
    box(1600, 100, 400, 200),
    box(100, -200, 400, 200),
    box(100, 1200, 400, 200),
    polygon([(-900, 100), (-100, 100), (-500, 100)]),
    polygon([(100, 0), (900, 0), (500, 0)]),
    polygon([(-300, 300), (300, -300), (-300, -300)]),
    polygon([(-90, -90), (900, -90), (900, -9), (-9, -9), (-9, 900), (-90, 900)]),
  ]

  flat = [
    box(100, 100, 0, 200),
    box(100, 100, 400, 0),
    box(100, 100, 0, 0),
    box(-400, 100, 401, 0),
    box(-400, 100, 2400, 0),
    polygon([(-300, 301), (301, -300), (-300, 301)]),
  ]

  tab = open_with(project_of((off[..] + flat).map(pose => (Ink.black, pose))))
  reasons =
    List<Text>.filled(off.size, "off the picture") + List<Text>.filled(flat.size, "squashed flat")
  expect tab.texts(css(".ring-label")) == reasons[off.size..]
  expect off_picture_line(tab) == ["Off the picture: Box 8, Box 7, Box 6, Box 5 and 4 more."]
  expect tab.texts(css(".flag")) == reasons.reversed().flat_map(why => {
    [1, 2, 3, 4].map(frame => "Frame {frame}: {why}, not printed")
  })
}

test "shapes that a smaller page cuts off are named beside the drawing, and not labelled on it" {
  tab = open_with(hornbill())
  for button in ["Scale the drawing", "297 by 210", "Scale the drawing", "148 by 210"] {
    tab.click(button)
  }

  expect tab.texts(css("#stage text")) == []
  expect off_picture_line(tab) == ["Off the picture: Loose feather, Eye, Bill and Casque."]
  expect tab.count(css(".ring")) == 4
  tab.click("Undo")
  expect off_picture_line(tab) == []
}

test "of six shapes that are off the picture, the front four are named" {
  names: List<Text> = ["Ant", "Bee", "Cat", "Dog", "Eel", "Fox"]
  tab = open_with(named(names.map(name => (name, Ink.red, box(1700, 100, 200, 200)))))
  expect off_picture_line(tab) == ["Off the picture: Fox, Eel, Dog, Cat and 2 more."]
}

test "a shape whose name has been rubbed out still has a word in the line" {
  tab = open_with(named([(" ", :red, box(1700, 100, 200, 200))]))
  expect off_picture_line(tab) == ["Off the picture: Unnamed."]
}

test "only shapes that are on the picture are labelled there, and the line accounts for the rest" {
  set_time_limit(3m)
  var rng = random.new(each(0..8)), project = Project { ..project_of([]), bleed_mm: 3 }

  // Each frame has more shapes off the picture than the one before, on the whole.
  standings = List.filled_by(4, frame => List.filled_by(7, _ => {
    if rng.below(4) < frame { Standing.off } else { Standing.all[rng.below(5)] }
  }))

  for shape in 0..7 {
    var track = Track(project.frame(0), box(0, 0, 1, 1))
    for frame in 0..4 {
      track.set_key(project.frame(frame), pose_for(standings[frame][shape], edit rng))
    }

    project.add("Shape {shape}", :red, track)
  }

  tab = open_with(project)
  for frame, own in standings {
    tab.click("Frame {frame + 1}")
    ringed = own.filter(it => it is :thin | :flat | :off)
    labels: List<Text> = ringed
      .filter(it => it != :off)
      .map(it => if it == :thin { "Too thin: 1.0 mm" } else { "squashed flat" })
    expect tab.count(css(".ring")) == ringed.size
    expect tab.texts(css("#stage text")) == labels

    off = project.shapes.filter(shape => own[shape.id - 1] == :off).map(it => it.name).reversed()
    line: Text? = match off {
      [] => none
      [a] => a
      [a, b] => "{a} and {b}"
      [a, b, c] => "{a}, {b} and {c}"
      [a, b, c, d] => "{a}, {b}, {c} and {d}"
      [a, b, c, d, ..] => "{a}, {b}, {c}, {d} and {off.size - 4} more"
    }

    expect off_picture_line(tab) == [line].filter_map(it => it.map(s => "Off the picture: {s}."))
  }
}

test "the drawing stays still as a drag makes the line come and go, however long its names" {
  (width, height) = each((1280, 800), (360, 760))
  var shapes = List.filled_by(each(0, 5), i => ("{i}".repeat(30), Ink.red, box(1700, 0, 99, 99)))
  shapes.push(("Kite", :sky, box(100, 100, 200, 200)))
  tab = open_with(Project { ..project_of([]), bleed_mm: 3 })
  tab.resize(width, height)
  before = tab.bounding_box(css("#stage"))
  tab.store(:unsent, "project", json.encode(Project { ..named(shapes), bleed_mm: 3 }))
  line_before = off_picture_line(tab)

  // A drag stops at the stage's edge, so it takes a bleed to drag a shape right off the picture.
  hold(tab, [(285, 200), (-25, 200)])
  expect off_picture_line(tab).any(line => line.starts_with("Off the picture: Kite"))
  expect tab.bounding_box(css("#stage")) == before and not tab.overflows_horizontally(css("html"))
  expect tab.bounding_box(css("#off-picture")).y >= before.y + before.height

  point(tab, 285, 200)
  expect off_picture_line(tab) == line_before and tab.bounding_box(css("#stage")) == before
}
