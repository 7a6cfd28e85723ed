import test_tabs { BrowserTab, css }
import ../rules/geometry { vec }
import ../rules/samples { box, project_of }
import ./steps { on_stage, open_with }

with test_tabs

const still = "M0 0L50 0L50 50L0 50Z"

// The second box moves 400 to the right by the third frame.
fn open_boxes() -> BrowserTab {
  var project = project_of([(:red, box(0, 0, 50, 50)), (:green, box(100, 100, 100, 100))])
  project.shapes[1].track.change(:move(vec(400.0, 0.0)), project.frame(2), :this_frame)
  open_with(project)
}

test "a cell opens its frame and picks its shape" {
  tab = open_boxes()
  expect tab.is_visible("Box 2, frame 3: key") and tab.is_visible("Box, frame 3: in between")
  tab.click("Box 2, frame 2: in between")
  expect on_stage(tab) == [still, "M300 100L400 100L400 200L300 200Z"]
  expect tab.texts(css(".shape-row.selected")) == ["Box 2"]
}

test "the keys spread out when there are more frames, and close up when there are fewer" {
  tab = open_boxes()
  tab.type("Frames", "8")
  expect tab.is_visible("Box 2, frame 5: key")
  tab.type("Frames", "2")
  expect tab.is_visible("Box 2, frame 2: key")
}

test "moving a row down puts its shape behind" {
  tab = open_boxes()
  tab.press_in(css(".timeline li:first-child > button"), "space")
  for key in ["down", "space"] { tab.press(key) }
  expect tab.texts(css(".shape-name")) == ["Box", "Box 2"]
  expect on_stage(tab)[1] == still
}

test "a screen reader is told why a shape is flagged on each frame" {
  var project = project_of([(:red, box(100, 100, 300, 100))])
  for index, pose in [box(100, 100, 10, 100), box(100, 100, 0, 100), box(1700, 100, 300, 100)] {
    project.shapes[0].track.set_key(project.frame(index + 1), pose)
  }

  tab = open_with(project)
  expect [1, 2, 3, 4].filter_map(i => tab.attribute(css(".cell:nth-child({i})"), "aria-label")) == [
    "Box, frame 1: key",
    "Box, frame 2: key, too thin",
    "Box, frame 3: key, squashed flat",
    "Box, frame 4: key, off the picture",
  ]
}
