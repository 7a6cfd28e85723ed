import json
import test_tabs { BrowserTab, css }
import ../rules/hornbill { hornbill }
import ../rules/pose { Pose }
import ../rules/project { Project }
import ../rules/samples { box, named, project_of, show_only_on }
import ./steps { listed, on_every_frame, on_stage, open_with }

with test_tabs

const across_the_bleed =
  "A knife that slips would leave a white line. Draw these out to the edge of the bleed, or "
    + "move them in from the trim line."

const past_the_trim =
  "The reflection would have a white line where the knife goes. Draw these past the trim line, or "
    + "move them in from it."

fn open_background(pose: Pose, bleed_mm: Int, reflects_edges: Bool) -> BrowserTab {
  open_with(Project { ..project_of([(:sky, pose)]), bleed_mm, reflects_edges })
}

test "with a bleed the treetops are listed apart, a click leads to them, and she can still print" {
  tab = open_with(hornbill())
  too_thin = listed(tab)
  expect tab.count(css("#short")) == 0
  tab.store(:unsent, "project", json.encode(Project { ..hornbill(), bleed_mm: 3 }))
  expect listed(tab) == too_thin
  expect listed(tab, panel: "#short") == [
    [
      "Treetops",
      "Frame 1: left, right, bottom",
      "Frame 2: left, right, bottom",
      "Frame 3: left, right, bottom",
      "Frame 4: left, right, bottom",
    ],
  ]

  tab.click("Treetops, frame 3: left, right, bottom")
  expect tab.texts(css(".shape-row.selected .shape-name")) == ["Treetops"]
  expect tab.is_visible("The drawing on frame 3")
  for button in ["Print", "Download both as a PDF"] { tab.click(button) }
  expect tab.texts(css(".caution")) == [
    "1 shape is narrower than one repeat, and could vanish.",
    "4 frames have hatched details, which could vanish.",
    "1 shape is short of the bleed, and could leave a white line.",
  ]
  expect tab.downloads().size == 1
}

test "a shape is short only on the frames and sides where it is, and not where it's hidden" {
  var project =
    named([("Kite", :red, box(300, 300, 200, 200)), ("Wall", :black, box(1500, 500, 110, 200))])
  project.bleed_mm = 3
  for index, pose in [box(300, 300, 200, 200), box(300, -10, 200, 200), box(-20, -30, 200, 200)] {
    project.shapes[0].track.set_key(project.frame(index), pose)
  }

  show_only_on(edit project, id: 2, frame: 3)
  tab = open_with(project)
  expect listed(tab, panel: "#short")
    == [["Wall", "Frame 4: right"], ["Kite", "Frame 2: top", "Frame 3: left"]]
  tab.click("Print")
  expect tab.texts(css(".caution"))
    == ["2 shapes are short of the bleed, and could leave a white line."]
}

test "a kite is short between its keys too, and hiding it on one frame leaves the others listed" {
  var project = Project { ..named([("Kite", :red, box(-10, 300, 200, 200))]), bleed_mm: 3 }
  project.shapes[0].track.set_key(project.frame(2), box(20, 300, 200, 200))
  tab = open_with(project)
  expect listed(tab, panel: "#short")
    == [["Kite", "Frame 1: left", "Frame 2: left", "Frame 4: left"]]
  tab.click("Reflect the edges")
  expect listed(tab, panel: "#short") == [["Kite", "Frame 2: left", "Frame 4: left"]]
  for button in ["Kite, frame 4: left", "Hide"] { tab.click(button) }
  expect listed(tab, panel: "#short") == [["Kite", "Frame 2: left"]]
  tab.click("Frame 2")
  expect on_stage(tab) == ["M5 300L205 300L205 500L5 500Z"]
}

test "a background that begins just inside the corner is short, ticked or not, if there's a bleed" {
  (bleed_mm, is_ticked) = (each(3, 0), each(false, true))
  tab = open_background(box(2, 4, 1698, 1296), bleed_mm, is_ticked)
  tab.click("Print")
  if bleed_mm == 0 {
    expect tab.count(css("#short")) == 0 and tab.count(css(".caution")) == 0
  } else {
    expect listed(tab, panel: "#short") == [on_every_frame("Box", "left, top")]
    expect tab.texts(css("#short p")) == [if is_ticked { past_the_trim } else { across_the_bleed }]
    expect tab.texts(css(".caution"))
      == ["1 shape is short of the bleed, and could leave a white line."]
  }
}

test "a background that begins right at the corner is short only until it's ticked" {
  tab = open_background(box(0, 0, 1700, 1300), 3, false)
  expect listed(tab, panel: "#short") == [on_every_frame("Box", "left, top")]
  tab.click("Reflect the edges")
  expect listed(tab, panel: "#short") == []
}

test "a box that ends 1 mm from the side isn't short, and one that's any nearer is" {
  is_ticked = each(false, true)
  expect listed(open_background(box(1500, 500, 90, 200), 3, is_ticked), panel: "#short") == []
  expect listed(open_background(box(1500, 500, 91, 200), 3, is_ticked), panel: "#short")
    == [on_every_frame("Box", "right")]
}

test "a sky that just fills the largest page's bleed is short on the left after one nudge" {
  var project = Project { ..named([("Sky", :sky, box(-50, -50, 3100, 3100))]), bleed_mm: 5 }
  (project.page.width_mm, project.page.height_mm) = (300, 300)
  (project.grating.frames, project.grating.strip) = (8, 15)
  tab = open_with(project)
  expect listed(tab) == [] and listed(tab, panel: "#short") == []
  tab.click("Print")
  expect tab.count(css(".caution")) == 0 and tab.texts(css("#sheet-size")) == ["A2 on its side"]
  for button in ["Close", "Sky"] { tab.click(button) }
  tab.press_in(css("#stage"), "right")
  expect listed(tab, panel: "#short") == [on_every_frame("Sky", "left", frames: 8)]
}
