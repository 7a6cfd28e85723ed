import json
import test_tabs { BrowserTab, css, role }
import ../rules/hornbill { hornbill }
import ../rules/ink { Ink }
import ../rules/project { Project }
import ../rules/samples { box, project_of }
import ./steps { listed, on_every_frame, on_paper, on_stage, open_paused, open_with }

with test_tabs

const bad_size = "The width and height must each be a whole number from 80 to 300 mm."
const bad_bleed = "The bleed must be a whole number from 0 to 5 mm."

fn type_bleed(tab: BrowserTab, bleed: Str) {
  tab.type("Bleed, mm", bleed)
  tab.press("enter")
}

fn type_size(tab: BrowserTab, width: Str, height: Str) {
  tab.type("Width, mm", width)
  tab.type("Height, mm", height)
  tab.click("Set size")
}

fn stage_box(tab: BrowserTab) -> Text? { tab.attribute(css("#stage"), "viewBox") }

fn feather_flags(tab: BrowserTab) -> List<Text> {
  tab.texts(css(".flag")).map(text => text.cut(',').0)
}

test "a hornbill that was kept with no size opens at 160 by 120" {
  saved = json.encode(hornbill())
  tab = open_with(project_of([]))
  tab.store(:unsent, "project", saved.cut_text(`,"page":`).0 + "}")
  expect not tab.is_visible(role(:alert)) and stage_box(tab) == "0 0 1600 1200"
  expect (tab.value("Width, mm"), tab.value("Height, mm")) == ("160", "120")
  expect feather_flags(tab) == ["Frame 1: 1.8 mm", "Frame 3: 1.8 mm"]
}

test "a size that's out of range or not whole is refused with the range, and nothing changes" {
  set_time_limit(2m)
  tab = open_paused()
  tab.click("Scale the drawing")
  for bad in ["79", "301", "150.5", "", "wide", "99999999999999999999"] {
    for (width, height) in [(bad, "200"), ("200", bad)] {
      type_size(tab, width, height)
      expect tab.texts(role(:alert)) == [bad_size]
      expect stage_box(tab) == "0 0 1600 1200" and tab.is_disabled("Undo")
      tab.click("160 by 120")
      expect not tab.is_visible(role(:alert)) and tab.value("Height, mm") == "120"
    }
  }

  type_size(tab, "80", " 300 ")
  expect stage_box(tab) == "0 0 800 3000"
}

test "a new size moves no shape, is one step to undo, and is kept" {
  tab = open_paused()
  before = on_stage(tab)
  tab.click("200 by 200")
  expect on_stage(tab) == before and stage_box(tab) == "0 0 2000 2000"
  expect feather_flags(tab) == ["Frame 1: 1.8 mm", "Frame 3: 1.8 mm"]
  tab.click("Undo")
  expect stage_box(tab) == "0 0 1600 1200" and tab.is_disabled("Undo")
  expect tab.value("Width, mm") == "160"
  tab.click("Redo")
  tab.reload()
  expect stage_box(tab) == "0 0 2000 2000" and tab.value("Height, mm") == "200"
  for button in ["New", "Blank page", "Replace"] { tab.click(button) }
  expect stage_box(tab) == "0 0 1600 1200"
}

test "one click gives each usual size, and Print names its sheet" {
  tab = open_with(project_of([]))
  for (size, shown, sheet) in [
    ("200 by 200", "0 0 2000 2000", "A3 on its side"),
    ("148 by 210", "0 0 1480 2100", "A3 on its side"),
    ("297 by 210", "0 0 2970 2100", "A3 on its side"),
    ("160 by 120", "0 0 1600 1200", "A4 on its side"),
  ] {
    for button in [size, "Print"] { tab.click(button) }
    expect stage_box(tab) == shown and tab.texts(css("#sheet-size")) == [sheet]
    tab.click("Close")
  }
}

test "a typed size scales the drawing once, and one Undo takes back both" {
  tab = open_with(project_of([(:green, box(100, 100, 16, 200))]))
  tab.click("Scale the drawing")
  type_size(tab, "200", "200")
  expect on_stage(tab) == ["M125 375L145 375L145 625L125 625Z"] and tab.count(css(".flag")) == 0
  expect tab.value("Strip width") == "5"
  tab.click("Undo")
  expect on_stage(tab) == ["M100 100L116 100L116 300L100 300Z"] and tab.count(css(".flag")) == 4
  expect stage_box(tab) == "0 0 1600 1200" and tab.is_disabled("Undo")
}

test "the sharpness follows the page's width" {
  tab = open_paused()
  tab.type("Overlay size error", "50")
  for (width, percent) in [("160", 60), ("80", 80), ("200", 50)] {
    type_size(tab, width, "120")
    expect tab.texts(css("#sharpness b")) == ["{percent}% sharp."]
  }
}

test "a file with a size that's out of range is refused with the range" {
  tab = open_paused()
  saved = json.encode(project_of([])).replace("160", each("79", "301", "150.5"))
  tab.add_file("book.json", "application/json", saved)
  tab.type("Open", "book.json")
  expect tab.is_visible("book.json can't be opened. {bad_size}") and tab.is_disabled("Undo")
}

test "a bleed is one step to undo, outlasts a change of size, and is kept" {
  tab = open_paused()
  before = on_stage(tab)
  tab.click("Scale the drawing")
  type_bleed(tab, "3")
  expect stage_box(tab) == "-30 -30 1660 1260" and on_stage(tab) == before
  tab.click("Undo")
  expect tab.value("Bleed, mm") == "0" and tab.is_disabled("Undo")
  for button in ["Redo", "200 by 200"] { tab.click(button) }
  tab.reload()
  expect stage_box(tab) == "-30 -30 2060 2060" and tab.value("Bleed, mm") == "3"
}

test "any other bleed is refused with the range, typed or in a file" {
  tab = open_paused()
  for bad in ["6", "-1", "2.5", ""] {
    type_bleed(tab, bad)
    expect tab.texts(css("#page-setup .alert")) == [bad_bleed] and tab.value("Bleed, mm") == "0"
  }

  saved = json.encode(project_of([])).replace(`"bleed_mm":0`, `"bleed_mm":6`)
  tab.add_file("book.json", "application/json", saved)
  tab.type("Open", "book.json")
  expect tab.is_visible("book.json can't be opened. {bad_bleed}") and tab.is_disabled("Undo")
  type_bleed(tab, "5")
  expect tab.count(css("#page-setup .alert")) == 0
}

const reflect = "Reflect the edges"

test "the tick takes the treetops off the list and out of Print's cautions, and is one step to undo" {
  tab = open_with(Project { ..hornbill(), bleed_mm: 3 })
  (shapes, short) = (on_stage(tab), listed(tab, panel: "#short"))
  expect short == [on_every_frame("Treetops", "left, right, bottom")]
    and not tab.is_checked(reflect)
  tab.click(reflect)
  expect on_stage(tab) == shapes and listed(tab, panel: "#short") == []
  expect tab.texts(css("#short p")) == ["Nothing. The page's edges are reflected into the bleed."]
  tab.click("Print")
  expect tab.texts(css(".caution")) == [
    "1 shape is narrower than one repeat, and could vanish.",
    "4 frames have hatched details, which could vanish.",
  ]
  for button in ["Close", "Undo"] { tab.click(button) }
  expect not tab.is_checked(reflect)
    and listed(tab, panel: "#short") == short
    and tab.is_disabled("Undo")
}

test "a box at the edge is short again once it's unticked, and the keys undo either change" {
  tab = open_with(Project { ..project_of([(:red, box(0, 200, 100, 200))]), bleed_mm: 3 })
  tab.click(reflect)
  expect listed(tab, panel: "#short") == []
  tab.click(reflect)
  expect listed(tab, panel: "#short") == [on_every_frame("Box", "left")]
  for was_ticked in [true, false] {
    tab.press("ctrl+z")
    expect tab.is_checked(reflect) == was_ticked
  }
}

test "the tick is kept and saved with the drawing, even with no bleed, and a new one has none" {
  tab = open_paused()
  tab.click(reflect)
  expect stage_box(tab) == "0 0 1600 1200" and tab.count(css("#short")) == 0
  type_bleed(tab, "3")
  tab.reload()
  expect tab.is_checked(reflect)
  for button in ["Save", "New", "Blank page", "Replace"] { tab.click(button) }
  expect not tab.is_checked(reflect)
  tab.add_file("bird.json", "application/json", tab.downloads()[0].body)
  tab.type("Open", "bird.json")
  expect tab.is_checked(reflect)
  expect json.decode<Project>(tab.stored(:unsent, "project") else "")
    == Project { ..hornbill(), bleed_mm: 3, reflects_edges: true }
}

// All that goes by the trimmed page alone.
fn inside_the_trim(tab: BrowserTab) -> List<Text> {
  var seen = tab.texts(css("#warnings, #sharpness, .ring-label, #off-picture"))
  seen += [
    tab.attribute(css("#hatching"), "d"),
    tab.attribute(css(".thumbnail:first-child > svg"), "viewBox"),
  ].filter_map(it => it)
  seen + [0, 2, 990, 999].map(x => on_paper(tab, x, 300, page: tall))
}

const tall = Page { width_mm: 100, height_mm: 150 }

test "neither the bleed nor its reflection changes a flag, the hatching or the preview" {
  set_time_limit(2m)
  boxes = [
    box(985, 200, 115, 200), box(1005, 600, 95, 200), box(200, 1300, 400, 150),
    box(-99, 200, 99, 200), box(10, 600, 300, 300),
  ]
  var project = project_of(boxes.map(pose => (Ink.red, pose)))
  project.page = tall
  tab = open_with(project)
  for button in ["Copier", "Overlay off"] { tab.click(button) }
  before = inside_the_trim(tab)
  type_bleed(tab, "3")
  expect stage_box(tab) == "-30 -30 1060 1560" and inside_the_trim(tab) == before
  tab.click(reflect)
  expect inside_the_trim(tab) == before
  expect tab.texts(css(".ring-label")) == ["Too thin: 1.5 mm"]
  expect tab.texts(css("#off-picture")) == ["Off the picture: Box 4 and Box 2."]
  expect tab.texts(css("#warnings li:last-child .flag"))
    == ["Frame 1: 1.5 mm, not printed", "Frame 2: 1.5 mm", "Frame 3: 1.5 mm", "Frame 4: 1.5 mm"]
}
