import json
import test_tabs { BrowserTab, css }
import ../rules/ink { Ink }
import ../rules/page { Page }
import ../rules/pose { Pose }
import ../rules/project { Project }
import ../rules/samples { box, polygon, project_of }
import ./steps { at_rest, hold, on_stage, open_box, open_with, point, stroke }

with test_tabs

test "dragging a shape makes a keyframe, which is one step to undo" {
  tab = open_box()
  tab.click("Frame 3")
  stroke(tab, [(300, 300), (400, 400), (700, 500)])
  expect on_stage(tab) == ["M600 400L1000 400L1000 600L600 600Z"]
  tab.click("Frame 4")
  expect on_stage(tab) == ["M400 300L800 300L800 500L400 500Z"]
  expect tab.attribute(css(".onion:has(+ .onion)"), "d") == "M600 400L1000 400L1000 600L600 600Z"
  expect tab.attribute(css(".onion + .onion"), "d") == at_rest
  tab.click("Undo")
  expect on_stage(tab) == [at_rest] and tab.is_disabled("Undo")
}

test "with All frames, a drag moves the whole loop" {
  tab = open_box()
  tab.click("Frame 3")
  tab.click("All frames")
  stroke(tab, [(300, 300), (400, 300)])
  tab.click("Frame 1")
  expect on_stage(tab) == ["M300 200L700 200L700 400L300 400Z"]
}

test "the knob turns a shape, and a side then stretches it along its own length" {
  tab = open_box()
  stroke(tab, [(300, 300)])
  stroke(tab, [(400, 110), (900, 300)])
  expect on_stage(tab) == ["M500 100L500 500L300 500L300 100Z"]
  stroke(tab, [(400, 530), (450, 830)])
  expect on_stage(tab) == ["M500 100L500 800L300 800L300 100Z"]
}

test "a shaky click selects a shape without moving it, and a click on the paper lets it go" {
  tab = open_box()
  stroke(tab, [(300, 300), (303, 302)])
  expect tab.count(css(".shape-row.selected")) == 1 and tab.is_disabled("Undo")
  stroke(tab, [(1000, 1000)])
  expect tab.count(css(".shape-row.selected")) == 0
}

test "a touch that's interrupted changes nothing" {
  tab = open_box()
  tab.finger_down(css("#stage"), 300.0, 300.0)
  tab.finger_move(css("#stage"), 700.0, 300.0)
  expect on_stage(tab) != [at_rest]
  tab.cancel_touch()
  expect on_stage(tab) == [at_rest] and tab.is_disabled("Undo")
}

test "a second finger doesn't disturb a drag" {
  tab = open_box()
  tab.finger_down(css("#stage"), 300.0, 300.0)
  tab.finger_down(css("#stage"), 1200.0, 900.0, finger: 2)
  tab.finger_up(finger: 2)
  tab.finger_move(css("#stage"), 400.0, 300.0)
  tab.finger_up()
  expect on_stage(tab) == ["M300 200L700 200L700 400L300 400Z"]
}

test "a drag ends if another tab takes the shape away" {
  tab = open_box()
  hold(tab, [(300, 300), (500, 300)])
  tab.store(:unsent, "project", json.encode(project_of([])))
  point(tab, 600, 300)
  tab.pointer_up()
  expect on_stage(tab).is_empty()
}

fn open_to_reshape() -> BrowserTab {
  tab = open_box()
  for button in ["Box", "Reshape tool"] { tab.click(button) }
  tab
}

test "a point that's pulled out of an edge is on every frame, and moves on this one" {
  tab = open_to_reshape()
  tab.click("Frame 3")
  stroke(tab, [(400, 400), (400, 800)])
  for button in ["Make sharp", "Frame 2"] { tab.click(button) }
  expect on_stage(tab) == ["M200 200L600 200L600 400L400 600L200 400Z"]
}

test "points can be removed until three are left" {
  tab = open_to_reshape()
  stroke(tab, [(200, 400)])
  tab.click("Remove point")
  expect on_stage(tab) == ["M200 200L600 200L600 400Z"]
  stroke(tab, [(200, 200)])
  expect tab.is_disabled("Remove point")
}

test "undoing a new point takes its buttons away" {
  tab = open_to_reshape()
  stroke(tab, [(200, 300)])
  expect tab.is_visible("Make sharp")
  tab.click("Undo")
  expect not tab.is_visible("Make sharp") and on_stage(tab) == [at_rest]
}

test "a point that's pulled out of an edge goes again if the drag is called off" {
  tab = open_to_reshape()
  hold(tab, [(400, 200), (400, 100)])
  tab.press("escape")
  tab.pointer_up()
  expect on_stage(tab) == [at_rest] and tab.is_disabled("Undo")
}

test "undoing a new point doesn't leave one of the old corners picked in its place" {
  tab = open_to_reshape()
  stroke(tab, [(400, 200)])
  expect tab.is_visible("Remove point")
  tab.click("Undo")
  expect not tab.is_visible("Remove point")
}

test "a new point can't be changed by a key or a button until it's let go" {
  tab = open_to_reshape()
  hold(tab, [(400, 200), (400, 100)])
  has_buttons = tab.is_visible("Remove point")
  tab.press("right")
  tab.pointer_up()
  expect on_stage(tab) == ["M205 200L605 200L605 400L205 400Z"] and not has_buttons
}

test "a shape turns about wherever its pivot was put" {
  tab = open_to_reshape()
  stroke(tab, [(400, 300), (400, 400)])
  tab.click("Move tool")
  stroke(tab, [(400, 110), (400, 900)])
  expect on_stage(tab) == ["M600 600L200 600L200 400L600 400Z"]
}

test "with any handle, a drag is one step to undo, and one that's called off is none" {
  set_time_limit(2m)
  (tool, x, y) = each(
    ("Move tool", 400, 300),
    ("Move tool", 630, 430),
    ("Move tool", 400, 110),
    ("Reshape tool", 400, 300),
    ("Reshape tool", 600, 200),
    ("Reshape tool", 600, 300),
  )
  tab = open_box()
  for button in ["Box", tool] { tab.click(button) }
  saved = tab.stored(:unsent, "project")
  hold(tab, [(x, y), (900, 700)])
  expect tab.stored(:unsent, "project") == saved
  tab.press("escape")
  tab.pointer_up()
  expect on_stage(tab) == [at_rest] and tab.is_disabled("Undo")

  stroke(tab, [(x, y), (900, 700)])
  tab.click("Undo")
  expect tab.stored(:unsent, "project") == saved and tab.is_disabled("Undo")
}

fn open_sized(width_mm: Int, height_mm: Int) -> BrowserTab {
  project = project_of([(:red, box(200, 200, 400, 200))])
  open_with(Project { ..project, page: Page { width_mm, height_mm } })
}

test "on a tall page a shape is dragged as far as the corner, and a new one is put in the middle" {
  tab = open_sized(100, 250)
  stroke(tab, [(300, 300), (1200, 2600)])
  for key in ["b", "n"] { tab.press(key) }
  expect on_stage(tab)
    == ["M900 2400L1300 2400L1300 2600L900 2600Z", "M350 1100L650 1100L650 1400L350 1400Z"]
}

test "the stage, thumbnails and preview take the page's shape, and a tall one fits the window" {
  set_time_limit(3m)
  (width_mm, height_mm) = each((80, 300), (148, 210), (300, 300), (300, 80))
  tab = open_sized(width_mm, height_mm)
  for (across, down) in [(1280, 720), (800, 600), (360, 760)] {
    tab.resize(across, down)
    expect not tab.overflows_horizontally(css("html"))
    for picture in ["#stage", ".thumbnail:first-child > svg", "#printed-page"] {
      size = tab.bounding_box(css(picture))
      expect size.height.is_near(size.width * F64(height_mm) / F64(width_mm), 1.0)
      expect size.height <= 0.7 * F64(down)
    }
  }
}

test "a handle is much the same size on the screen, whatever the page's size" {
  (width_mm, height_mm) = each((80, 80), (160, 120), (300, 300))
  tab = open_sized(width_mm, height_mm)
  tab.resize(1280, 720)
  tab.click("Box")
  expect 7.0 < tab.bounding_boxes(css("rect.handle"))[0].width < 11.0
}

test "the stage shows the bleed beyond a trim line, and she can draw there" {
  tab = open_with(project_of([]))
  expect tab.count(css(".trim")) == 0
  tab.store(:unsent, "project", json.encode(Project { ..project_of([]), bleed_mm: 5 }))
  (stage, trim) = (tab.bounding_box(css("#stage")), tab.bounding_box(css(".trim.dashes")))
  pixels = stage.width / 1700.0
  expect (trim.x - stage.x).is_near(50.0 * pixels, 1.0) and trim.width.is_near(1600.0 * pixels, 2.0)
  expect (trim.y - stage.y).is_near(50.0 * pixels, 1.0)
    and trim.height.is_near(1200.0 * pixels, 2.0)

  tab.click("Box tool")
  stroke(tab, [(-40, -30), (300, 200)])
  expect on_stage(tab) == ["M-40 -30L300 -30L300 200L-40 200Z"]
  stroke(tab, [(50, 50), (1900, 1500)])
  expect on_stage(tab) == ["M1560 1170L1900 1170L1900 1400L1560 1400Z"]
}

fn open_reflected(pose: Pose) -> BrowserTab {
  open_with(Project { ..project_of([(Ink.black, pose)]), bleed_mm: 3, reflects_edges: true })
}

// The left, top, right and bottom of each reflected shape, as the browser has laid it out.
fn reflections(tab: BrowserTab) -> List<List<Int>> {
  shapes = css(".reflection path")
  if tab.count(shapes) == 0 { return [] }
  stage = tab.bounding_box(css("#stage"))
  tab.bounding_boxes(shapes).map(it => {
    (x, y) = (it.x - stage.x, it.y - stage.y)
    [x, y, x + it.width, y + it.height].map(at => {
      (at * 1660.0 / stage.width).round().to_int_clamped() - 30
    })
  })
}

// The corner and size of the box that the shapes in a group are cut to.
fn clip_of(tab: BrowserTab, group: Str) -> Text {
  link = tab.attribute(css("#stage > g:has(> {group} > path)"), "clip-path")
  id = link?.strip_prefix("url(")?.strip_suffix(")") else panic("it has no clip")
  ["x", "y", "width", "height"].filter_map(name => tab.attribute(css("{id} rect"), name)).join(" ")
}

test "the stage reflects a triangle beyond the trim line, where a click picks nothing" {
  tab = open_reflected(polygon([(400, 1000), (800, 1000), (600, 1200)]))
  expect reflections(tab) == [[400, 1200, 800, 1400]]
  expect clip_of(tab, ".reflection") == "0 1200 1600 30"
  stroke(tab, [(600, 1220)])
  expect tab.count(css(".shape-row.selected")) == 0
  stroke(tab, [(600, 1100)])
  expect tab.count(css(".shape-row.selected")) == 1
}

test "the reflection keeps up with a drag, and is the open frame's" {
  tab = open_reflected(box(200, 200, 400, 200))
  tab.click("Frame 3")
  hold(tab, [(300, 300), (110, 120)])
  expect reflections(tab) == [[-410, 20, -10, 220], [10, -220, 410, -20], [-410, -220, -10, -20]]
  tab.pointer_up()
  tab.click("Frame 1")
  expect reflections(tab) == []
}

test "what she drew in the bleed doesn't show until it's unticked, and can still be dragged" {
  tab = open_reflected(box(-30, 800, 20, 200))
  expect clip_of(tab, ".figures") == "0 0 1600 1200"
  expect reflections(tab) == [] and tab.texts(css("#off-picture")) == ["Off the picture: Box."]
  stroke(tab, [(-20, 900), (-20, 700)])
  expect on_stage(tab) == ["M-30 600L-10 600L-10 800L-30 800Z"]
  tab.click("Reflect the edges")
  expect clip_of(tab, ".figures") == "-30 -30 1660 1260" and tab.count(css(".reflection")) == 0
}
