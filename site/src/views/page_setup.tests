import json
import test_tabs { BrowserTab, css, role }
import ../rules/hornbill { hornbill }
import ../rules/samples { box, project_of }
import ./steps { on_stage, open_paused, open_with }

with test_tabs

const bad_size = "The width and height must each be a whole number from 80 to 300 mm."

fn type_size(tab: BrowserTab, width: Str, height: Str) {
  tab.type("Width, mm", width)
  tab.type("Height, mm", height)
  tab.click("Set size")
}

fn stage_box(tab: BrowserTab) -> Text? { tab.attribute(css("#stage"), "viewBox") }

fn feather_flags(tab: BrowserTab) -> List<Text> {
  tab.texts(css(".flag")).map(text => text.cut(',').0)
}

test "a hornbill that was kept before there were sizes opens at 160 by 120" {
  saved = json.encode(hornbill())
  tab = open_with(project_of([]))
  tab.store(:unsent, "project", saved.cut_text(`,"page":`).0 + "}")
  expect not tab.is_visible(role(:alert)) and stage_box(tab) == "0 0 1600 1200"
  expect (tab.value("Width, mm"), tab.value("Height, mm")) == ("160", "120")
  expect feather_flags(tab) == ["Frame 1: 1.8 mm", "Frame 3: 1.8 mm"]
}

test "a size that's out of range or not whole is refused with the range, and nothing changes" {
  set_time_limit(2m)
  tab = open_paused()
  tab.click("Scale the drawing")
  for bad in ["79", "301", "150.5", "", "wide", "99999999999999999999"] {
    for (width, height) in [(bad, "200"), ("200", bad)] {
      type_size(tab, width, height)
      expect tab.texts(role(:alert)) == [bad_size]
      expect stage_box(tab) == "0 0 1600 1200" and tab.is_disabled("Undo")
      tab.click("160 by 120")
      expect not tab.is_visible(role(:alert)) and tab.value("Height, mm") == "120"
    }
  }

  type_size(tab, "80", " 300 ")
  expect stage_box(tab) == "0 0 800 3000"
}

test "a new size moves no shape, is one step to undo, and is kept" {
  tab = open_paused()
  before = on_stage(tab)
  tab.click("200 by 200")
  expect on_stage(tab) == before and stage_box(tab) == "0 0 2000 2000"
  expect feather_flags(tab) == ["Frame 1: 1.8 mm", "Frame 3: 1.8 mm"]
  tab.click("Undo")
  expect stage_box(tab) == "0 0 1600 1200" and tab.is_disabled("Undo")
  expect tab.value("Width, mm") == "160"
  tab.click("Redo")
  tab.reload()
  expect stage_box(tab) == "0 0 2000 2000" and tab.value("Height, mm") == "200"
  for button in ["New", "Blank page", "Replace"] { tab.click(button) }
  expect stage_box(tab) == "0 0 1600 1200"
}

test "one click gives each usual size, and Print names its sheet" {
  tab = open_with(project_of([]))
  for (size, shown, sheet) in [
    ("200 by 200", "0 0 2000 2000", "A3 on its side"),
    ("148 by 210", "0 0 1480 2100", "A3 on its side"),
    ("297 by 210", "0 0 2970 2100", "A3 on its side"),
    ("160 by 120", "0 0 1600 1200", "A4 on its side"),
  ] {
    for button in [size, "Print"] { tab.click(button) }
    expect stage_box(tab) == shown and tab.texts(css("#sheet-size")) == [sheet]
    tab.click("Close")
  }
}

test "a typed size scales the drawing once, and one Undo takes back both" {
  tab = open_with(project_of([(:green, box(100, 100, 16, 200))]))
  tab.click("Scale the drawing")
  type_size(tab, "200", "200")
  expect on_stage(tab) == ["M125 375L145 375L145 625L125 625Z"] and tab.count(css(".flag")) == 0
  expect tab.value("Strip width") == "5"
  tab.click("Undo")
  expect on_stage(tab) == ["M100 100L116 100L116 300L100 300Z"] and tab.count(css(".flag")) == 4
  expect stage_box(tab) == "0 0 1600 1200" and tab.is_disabled("Undo")
}

test "the sharpness follows the page's width" {
  tab = open_paused()
  tab.type("Overlay size error", "50")
  for (width, percent) in [("160", 60), ("80", 80), ("200", 50)] {
    type_size(tab, width, "120")
    expect tab.texts(css("#sharpness b")) == ["{percent}% sharp."]
  }
}

test "a file with a size that's out of range is refused with the range" {
  tab = open_paused()
  saved = json.encode(project_of([])).replace("160", each("79", "301", "150.5"))
  tab.add_file("book.json", "application/json", saved)
  tab.type("Open", "book.json")
  expect tab.is_visible("book.json can't be opened. {bad_size}") and tab.is_disabled("Undo")
}
