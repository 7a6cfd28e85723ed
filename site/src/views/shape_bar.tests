import json
import test_tabs { BrowserTab, css }
import ../rules/pdf
import ../rules/samples { box, named, project_of }
import ../rules/sheets
import ../rules/svg
import ./steps { on_paper, on_stage, open_box, open_with, print_and_download }

with test_tabs

fn open_triangle() -> BrowserTab {
  tab = open_with(project_of([(:red, box(200, 200, 400, 200).changed(:remove_node(0)))]))
  expect tab.is_disabled("Delete")
  tab.click("Box")
  tab
}

test "a shape is renamed, copied, recoloured and deleted" {
  tab = open_triangle()
  tab.type("Shape name", "Fin")
  for button in ["Duplicate", "Green"] { tab.click(button) }
  expect tab.texts(css(".shape-name")) == ["Fin 2", "Fin"]
  expect on_paper(tab, 582, 230) == "#d92b21" and on_paper(tab, 582, 390) == "#0c8a4d"
  tab.click("Delete")
  expect tab.texts(css(".shape-name")) == ["Fin"] and tab.is_disabled("Delete")
}

test "removing a key takes its change away, and the only key can't be removed" {
  tab = open_triangle()
  expect tab.is_disabled("Remove this key")
  for button in ["Frame 3", "Mirror"] { tab.click(button) }
  expect on_stage(tab) == ["M200 200L200 400L600 400Z"]
  tab.click("Remove this key")
  expect on_stage(tab) == ["M600 200L600 400L200 400Z"]
}

test "the timeline shows where a shape is hidden, and the key that brings it back" {
  tab = open_triangle()
  for button in ["Frame 2", "Hide"] { tab.click(button) }
  expect ["1: key", "2: hidden", "3: key", "4: in between"].all(
    it => tab.is_visible("Box, frame {it}")
  )
}

// The paths on the stage, frame by frame.
fn on_each_frame(tab: BrowserTab) -> List<List<Text>> {
  List.filled_by(tab.count(css(".thumbnail")), index => {
    tab.click("Frame {index + 1}")
    on_stage(tab)
  })
}

test "hiding a shape where it's off the picture leaves it on the other frames, and in the files" {
  (away, halfway, here) =
    (box(-500, 400, 400, 200), box(50, 400, 400, 200), box(600, 400, 400, 200))
  var project = project_of([(:red, away)])
  project.shapes[0].track.set_key(project.frame(2), here)
  tab = open_with(project)
  for button in ["Frame 1: off the picture, not printed", "Hide"] { tab.click(button) }
  expect on_each_frame(tab) == [
    [],
    ["M50 400L450 400L450 600L50 600Z"],
    ["M600 400L1000 400L1000 600L600 600Z"],
    ["M50 400L450 400L450 600L50 600Z"],
  ]
  expect tab.count(css(".flag")) == 0

  var wanted = copy project
  for index, pose in [away.changed(:set_hidden(true)), halfway, here, halfway] {
    wanted.shapes[0].track.set_key(wanted.frame(index), pose)
  }

  (picture, overlay) = (sheets.picture(wanted), sheets.overlay(wanted.page, wanted.grating))
  files = print_and_download(tab)
  expect files.picture.body == svg.write(picture).bytes
  expect files.pdf.body == pdf.write([picture, overlay])

  for button in ["Close", "Undo"] { tab.click(button) }
  expect tab.stored(:unsent, "project") == json.encode(project) and tab.is_disabled("Undo")
  expect tab.texts(css(".flag")) == ["Frame 1: off the picture, not printed"]
}

test "a shape with one key is hidden or shown on the open frame alone, or on all of them" {
  (buttons, showing) = each(
    ("Hide", [false, true, true, true]),
    ("Frame 2, Hide", [true, false, true, true]),
    ("All frames, Hide", [false, false, false, false]),
    ("All frames, Hide, This frame, Frame 2, Show", [false, true, false, false]),
  )
  tab = open_triangle()
  for button in buttons.split_text(", ") { tab.click(button) }
  expect on_each_frame(tab).map(paths => not paths.is_empty()) == showing
}

fn frames_without_shapes(tab: BrowserTab) -> List<Int> {
  var found = List<Int>()
  for index, paths in on_each_frame(tab) {
    if paths.is_empty() { found.push(index + 1) }
  }

  found
}

test "a shape that's hidden on one frame of four is hidden on two of eight, and on one again" {
  tab = open_box()
  for button in ["Box", "Frame 2", "Hide"] { tab.click(button) }
  tab.type("Frames", "8")
  expect frames_without_shapes(tab) == [3, 4]
  tab.type("Frames", "4")
  expect frames_without_shapes(tab) == [2]
}

test "a copy is in front and 4 mm aside on every frame, and is hidden where its original is" {
  var project = named([("Fin", :red, box(200, 200, 400, 200))])
  project.shapes[0].track.set_key(project.frame(2), box(600, 200, 400, 200))
  tab = open_with(project)
  for button in ["Fin", "Frame 4", "Hide", "Duplicate"] { tab.click(button) }
  expect tab.texts(css(".shape-name")) == ["Fin 2", "Fin"]
  expect on_each_frame(tab) == [
    ["M200 200L600 200L600 400L200 400Z", "M240 240L640 240L640 440L240 440Z"],
    ["M400 200L800 200L800 400L400 400Z", "M440 240L840 240L840 440L440 440Z"],
    ["M600 200L1000 200L1000 400L600 400Z", "M640 240L1040 240L1040 440L640 440Z"],
    [],
  ]
}
