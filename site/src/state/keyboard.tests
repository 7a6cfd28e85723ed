import test_tabs { BrowserTab, css }
import ../rules/geometry { Bounds, vec }
import ../rules/handles
import ../rules/samples { box, project_of }
import ./tools { Tool }
import ../views/steps { at_rest, hold, on_stage, open_box, open_with, point, stroke }

with test_tabs

test "Escape, another frame or another tool ends a drag with nothing changed" {
  tab = open_box()
  for key in ["escape", ".", "o"] {
    hold(tab, [(300, 300), (500, 300)])
    tab.press(key)
    point(tab, 700, 500)
    tab.pointer_up()
    expect on_stage(tab) == [at_rest] and tab.is_disabled("Undo")
  }
}

test "a run of nudges is one step to undo" {
  tab = open_box()
  stroke(tab, [(300, 300)])
  for key in ["right", "right", "shift+up"] { tab.press(key) }
  expect on_stage(tab) == ["M210 150L610 150L610 350L210 350Z"]
  tab.press("ctrl+z")
  expect on_stage(tab) == [at_rest]
}

test "Backspace deletes a shape, but not from its name or from behind a dialog" {
  tab = open_box()
  tab.click("Box")
  tab.press_in("Shape name", "backspace")
  tab.click("How it works")
  for key in ["backspace", "escape"] { tab.press(key) }
  expect on_stage(tab) == [at_rest]
  tab.press("backspace")
  expect on_stage(tab).is_empty()
}

test "with any tool, Undo takes back what's unfinished before any finished step" {
  set_time_limit(2m)
  tab = open_box()
  stroke(tab, [(300, 300), (400, 300)])
  finished = on_stage(tab)
  tab.click("{Tool.all[each(0..Tool.all.size)].label} tool")
  hold(tab, [(400, 250), (900, 250), (900, 700)])
  tab.press("ctrl+z")
  tab.pointer_up()
  expect on_stage(tab) == finished and tab.attribute(css("polyline"), "points") == ""
  tab.press("ctrl+z")
  expect on_stage(tab) == [at_rest]
}

test "Delete that's held a moment too long removes a point, and not the whole shape" {
  key = each("delete", "backspace")
  tab = open_box()
  for button in ["Box", "Reshape tool"] { tab.click(button) }
  stroke(tab, [(200, 400)])
  tab.key_down(key)
  tab.key_repeat(key)
  tab.key_up(key)
  expect on_stage(tab) == ["M200 200L600 200L600 400Z"]
}

test "a key that's held acts once, unless it steps, turns, undoes or redoes" {
  set_time_limit(2m)
  tab = open_box()
  for command in commands {
    if command.id is :handle(_) | :step(_) | :turn(_) | :undo | :redo { continue }
    if tab.is_visible("Pause") { tab.click("Pause") }
    for button in ["Reshape tool", "Box", "Duplicate", "Box 2"] { tab.click(button) }
    tab.key_down(command.keys)
    once = tab.screen()
    tab.key_repeat(command.keys)
    tab.key_up(command.keys)
    expect (command.label, tab.screen()) == (command.label, once)
  }

  tab.click("Frame 1")
  tab.key_down(".")
  tab.key_repeat(".")
  expect tab.attribute("Frame 3", "aria-pressed") == "true"
}

test "a shape is drawn and widened with the keyboard alone" {
  tab = open_with(project_of([]))
  for key in ["b", "n"] { tab.press(key) }
  expect on_stage(tab) == ["M650 450L950 450L950 750L650 750Z"]
  for key in ["shift+h", "h", "h", "h", "h", "shift+right"] { tab.press(key) }
  expect on_stage(tab) == ["M650 450L1000 450L1000 750L650 750Z"]
  for key in ["escape", "left"] { tab.press(key) }
  expect on_stage(tab) == ["M645 450L995 450L995 750L645 750Z"]
}

test "every tool that draws can make a shape from the keyboard" {
  tab = open_with(project_of([]))
  for command in commands {
    if command.id is :pick(tool) {
      for key in [command.keys, "n"] { tab.press(key) }
      expect tab.texts(css(".shape-name")).has(tool.label) == tool.draws()
    }
  }

  expect tab.count(css(".flag")) == 0
}

test "the key for a new shape closes a polygon that's begun" {
  tab = open_with(project_of([]))
  tab.press("g")
  for place in [(100, 100), (500, 100), (300, 400)] { stroke(tab, [place]) }
  tab.press("n")
  expect on_stage(tab) == ["M100 100L500 100L300 400Z"]
}

test "the keys can move every handle, to just where the pointer would" {
  set_time_limit(3m)
  pose = box(200, 200, 400, 200)
  stage = Bounds { low: vec(0.0, 0.0), high: vec(1600.0, 1200.0) }
  (tool, found) =
    each(("m", handles.for_posing(pose, stage)), ("r", handles.for_reshaping(pose, stage)))
  tab = open_box()
  tab.click("Box")
  tab.press(tool)
  for index, handle in found {
    (x, y) = (handle.at.x.to_int_clamped(), handle.at.y.to_int_clamped())
    stroke(tab, [(x, y), (x + 50, y)])
    by_pointer = stage_marks(tab)
    for key in ["ctrl+z", "escape", "escape", "escape"] { tab.press(key) }
    tab.click("Box")
    tab.press(tool)
    for _ in 0..=index { tab.press("h") }
    tab.press("shift+right")
    expect (index, stage_marks(tab)) == (index, by_pointer)
    tab.press("ctrl+z")
    expect on_stage(tab) == [at_rest] and tab.is_disabled("Undo")
  }
}

// The outlines, and where the pivot is to the nearest pixel.
fn stage_marks(tab: BrowserTab) -> (List<Text>, F64) {
  (on_stage(tab), tab.bounding_box(css("path.handle")).x.round())
}
